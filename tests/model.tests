// The spec, done the slow way: a list whose items are laid out one by one. It calls none of the
// package's code, and works in i128 so that it can describe a layout that's too large.

import aligned { Bytes, Found, Gap, Item, Move, Placement, Sequence, TooLarge }

pub data Model { items: List<Item<Int>> = [] }

pub data Span { padded_from: i128, offset: i128, end: i128 }

pub fn Model.spans(self) -> List<Span> {
  var spans = List<Span>(), end = i128(0)
  for item in @items {
    excess = end % item.alignment
    offset = if excess == 0 { end } else { end - excess + item.alignment }
    spans.push(Span { padded_from: end, offset, end: offset + item.size })
    end = offset + item.size
  }

  spans
}

pub fn Model.end(self) -> i128 { @spans().last()?.end else 0 }

pub fn Model.placements(self) -> List<Placement> {
  spans = @spans()
  List.filled_by(spans.size, index => Placement {
    index,
    offset: Int(spans[index].offset),
    size: @items[index].size,
    alignment: @items[index].alignment,
    padding: Int(spans[index].offset - spans[index].padded_from),
  })
}

// Compares each item's offsets in two layouts, and joins neighbors that moved equally far. An item
// is known by its value.
pub fn moves_between(before: Model, after: Model) -> List<Move> {
  old_offsets = Map.of(before.placements(), at => (before.items[at.index].value, at.offset))
  var moves = List<Move>()
  for at in after.placements() {
    old_offset = old_offsets.get(after.items[at.index].value) else continue
    if old_offset == at.offset { continue }

    var move = Move { index: at.index, count: 1, old_offset, new_offset: at.offset, size: at.size }
    if moves.last() is some(last)
        and last.index + last.count == at.index
        and last.new_offset - last.old_offset == at.offset - old_offset {
      move = Move { ..last, count: last.count + 1, size: at.offset + at.size - last.new_offset }
      _ = moves.pop()
    }

    moves.push(move)
  }

  moves
}

pub fn found_in(placements: [Placement], offset: Int) -> Found {
  for placement in placements {
    if placement.offset <= offset < placement.offset + placement.size { return :item(placement) }
    gap = placement.offset - placement.padding
    if gap <= offset < placement.offset {
      return :padding(Gap { offset: gap, size: placement.padding, next_index: placement.index })
    }
  }

  :outside
}

pub fn Model.expect_same_layout(self, sequence: Sequence<Int>) {
  expect sequence.count() == @items.size
  expect sequence.end() == @end()
  for index, placement in @placements() {
    expect sequence.placement(index) == placement
    expect sequence.offset(index) == placement.offset
    expect sequence.value(index) == @items[index].value

    // These are the first and last bytes of the item and of its padding, where it has any.
    start = placement.offset
    for offset in [start - placement.padding, start - 1, start, start + placement.size - 1] {
      found = found_in([placement], offset)
      if found is not :outside { expect sequence.find(offset) == found }
    }
  }

  expect sequence.find(-1) == :outside and sequence.find(sequence.end()) == :outside
}

pub type Edit = insert(Size, Item<Int>) | resize(Size, Bytes) | remove(Size)

pub fn Model.after(self, change: Edit) -> Model {
  var items = copy @items
  match change {
    :insert(index, item) => items.insert(index, item)
    :resize(index, size) => items[index].size = size
    :remove(index) => _ = items.remove(index)
  }

  Model { items }
}

pub fn apply(edit sequence: Sequence<Int>, change: Edit) -> List<Move> {
  match change {
    :insert(index, item) => sequence.insert(index, item)
    :resize(index, size) => sequence.resize(index, size)
    :remove(index) => {
      at = sequence.placement(index)
      expected = Item { size: at.size, alignment: at.alignment, value: sequence.value(index) }
      (item, moves) = sequence.remove(index)
      expect item == expected
      moves
    }
  }
}

// Makes an edit in both, and compares their moves. It has to be refused just if it doesn't fit.
pub fn edit_both(edit sequence: Sequence<Int>, edit model: Model, change: Edit) {
  after = model.after(change)
  if after.end() > Int.max_value() {
    expect apply(edit sequence, change) fails TooLarge {}
    return
  }

  moves = apply(edit sequence, change)
  expect moves.sorted_by(move => move.index) == moves_between(model, after)
  model = after
}
