// The spec, done the slow way: a list whose items are laid out one by one. It calls none of the
// package's code, and works in i128 so that it can describe a layout that's too large.

import aligned { Alignment, Bytes, Found, Gap, Item, Move, Patch, Placement, Sequence, TooLarge }

pub data Model { items: List<Item<Int>> = [] }

pub data Span { padded_from: i128, offset: i128, end: i128 }

pub fn Model.spans(self) -> List<Span> {
  var spans = List<Span>(), end = i128(0)
  for item in @items {
    excess = end % item.alignment
    offset = if excess == 0 { end } else { end - excess + item.alignment }
    spans.push(Span { padded_from: end, offset, end: offset + item.size })
    end = offset + item.size
  }

  spans
}

pub fn Model.end(self) -> i128 { @spans().last()?.end else 0 }

pub fn Model.placements(self) -> List<Placement> {
  spans = @spans()
  List.filled_by(spans.size, index => Placement {
    index,
    offset: Int(spans[index].offset),
    size: @items[index].size,
    alignment: @items[index].alignment,
    padding: Int(spans[index].offset - spans[index].padded_from),
  })
}

// Compares each item's offsets in two layouts, and joins neighbors that moved equally far. An item
// is known by its value.
pub fn moves_between(before: Model, after: Model) -> List<Move> {
  old_offsets = Map.of(before.placements(), at => (before.items[at.index].value, at.offset))
  var moves = List<Move>()
  for at in after.placements() {
    old_offset = old_offsets.get(after.items[at.index].value) else continue
    if old_offset == at.offset { continue }

    var move = Move { index: at.index, count: 1, old_offset, new_offset: at.offset, size: at.size }
    if moves.last() is some(last)
        and last.index + last.count == at.index
        and last.new_offset - last.old_offset == at.offset - old_offset {
      move = Move { ..last, count: last.count + 1, size: at.offset + at.size - last.new_offset }
      _ = moves.pop()
    }

    moves.push(move)
  }

  moves
}

pub fn found_in(placements: [Placement], offset: Int) -> Found {
  for placement in placements {
    if placement.offset <= offset < placement.offset + placement.size { return :item(placement) }
    gap = placement.offset - placement.padding
    if gap <= offset < placement.offset {
      return :padding(Gap { offset: gap, size: placement.padding, next_index: placement.index })
    }
  }

  :outside
}

pub fn Model.expect_same_layout(self, sequence: Sequence<Int>) {
  expect sequence.count() == @items.size
  expect sequence.end() == @end()
  for index, placement in @placements() {
    expect sequence.placement(index) == placement
    expect sequence.offset(index) == placement.offset
    expect sequence.value(index) == @items[index].value

    // These are the first and last bytes of the item and of its padding, where it has any.
    start = placement.offset
    for offset in [start - placement.padding, start - 1, start, start + placement.size - 1] {
      found = found_in([placement], offset)
      if found is not :outside { expect sequence.find(offset) == found }
    }
  }

  expect sequence.find(-1) == :outside and sequence.find(sequence.end()) == :outside
}

// One call that edits a sequence. Unlike a batch's `Edit`, it can change an alignment.
pub type SingleEdit =
  | insert(Size, Item<Int>)
  | resize(Size, Bytes)
  | realign(Size, Alignment)
  | remove(Size)

pub fn Model.after(self, change: SingleEdit) -> Model {
  var items = copy @items
  match change {
    :insert(index, item) => items.insert(index, item)
    :resize(index, size) => items[index].size = size
    :realign(index, alignment) => items[index].alignment = alignment
    :remove(index) => _ = items.remove(index)
  }

  Model { items }
}

pub fn make_edit(edit sequence: Sequence<Int>, change: SingleEdit) -> List<Move> {
  match change {
    :insert(index, item) => sequence.insert(index, item)
    :resize(index, size) => sequence.resize(index, size)
    :realign(index, alignment) => sequence.realign_with_gaps(index, alignment).moves
    :remove(index) => {
      at = sequence.placement(index)
      expected = Item { size: at.size, alignment: at.alignment, value: sequence.value(index) }
      (item, moves) = sequence.remove(index)
      expect item == expected
      moves
    }
  }
}

fn make_edit_with_gaps(edit sequence: Sequence<Int>, change: SingleEdit) -> Patch {
  match change {
    :insert(index, item) => sequence.insert_with_gaps(index, item)
    :resize(index, size) => sequence.resize_with_gaps(index, size)
    :realign(index, alignment) => sequence.realign_with_gaps(index, alignment)
    :remove(index) => {
      value = copy sequence.value(index)
      (item, patch) = sequence.remove_with_gaps(index)
      expect item.value == value
      patch
    }
  }
}

// Whether a gap's bytes were all padding, among placements that end at `end`.
fn was_padding(gap: Gap, placements: [Placement], end: i128) -> Bool {
  gap_end = gap.offset + gap.size
  next = placements.partition_point(at => at.offset + at.size <= gap.offset)
  gap_end <= end
    and not (placements[next..].first_where(at => at.size > 0) is some(at) and at.offset < gap_end)
}

// A gap has to be listed if no move brings it and it wasn't padding already. It may be if it's
// beside an edit or a move, and isn't inside one. `is_beside_edit` takes the gap's next index.
pub fn expect_right_gaps(
  before: Model,
  after: Model,
  patch: Patch,
  is_beside_edit: fn(Size) -> Bool,
) {
  (old_placements, old_end) = (before.placements(), before.end())
  var listed = List<Gap>()
  for at in after.placements() {
    if at.padding == 0 { continue }

    gap = Gap { offset: at.offset - at.padding, size: at.padding, next_index: at.index }
    is_inside = patch.moves.any(move => move.index < at.index < move.index + move.count)
    if not patch.gaps.has(gap) {
      expect is_inside or was_padding(gap, old_placements, old_end)
      continue
    }

    is_beside_move = patch.moves.any(move => [move.index, move.index + move.count].has(at.index))
    expect (is_beside_edit(at.index) or is_beside_move) and not is_inside
    listed.push(gap)
  }

  expect patch.gaps == listed
}

// Makes an edit in both, and compares their moves. It has to be refused just if it doesn't fit. A
// copy of the sequence gets the same edit with gaps.
pub fn edit_both(edit sequence: Sequence<Int>, edit model: Model, change: SingleEdit) {
  after = model.after(change)
  var twin = copy sequence
  if after.end() > Int.max_value() {
    expect make_edit(edit sequence, change) fails TooLarge {}
    expect make_edit_with_gaps(edit twin, change) fails TooLarge {}
    return
  }

  moves = make_edit(edit sequence, change)
  expect moves.sorted_by(move => move.index) == moves_between(model, after)
  patch = make_edit_with_gaps(edit twin, change)
  expect patch.moves == moves and patch.gaps.size <= moves.size + 2
  expect_right_gaps(model, after, patch, next => match change {
    :insert(index, _) | :resize(index, _) | :realign(index, _) => index <= next <= index + 1
    :remove(index) => next == index
  })

  model = after
}
