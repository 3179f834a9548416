// What a batch does, worked out item by item from the rules in README.md.

import aligned { Edit, Item, Move, Placement, Sequence, TooLarge }
import ./model { Model, expect_right_gaps }

// An item after the batch. One that was inserted has no old index.
data Entry { item: Item<Int>, old_index: Size?, is_written: Bool }

fn entries_after(before: Model, edits: [Edit<Int>]) -> List<Entry> {
  var inserted = List.filled(before.items.size + 1, List<Item<Int>>())
  var sizes = Map<Int, Int>(), removed = Set<Int>()
  for asked in edits {
    match asked {
      :insert(index, item) => inserted[index].push(item)
      :resize(index, size) => sizes[index] = size
      :remove(index) => removed.add(index)
    }
  }

  var entries = List<Entry>()
  for index, items in inserted {
    for item in items {
      entries.push(Entry { item, old_index: none, is_written: true })
    }

    if before.items.get(index) is some(kept) and not removed.has(index) {
      item = Item { ..kept, size: sizes.get(index) else kept.size }
      entries.push(Entry { item, old_index: index, is_written: sizes.has(index) })
    }
  }

  entries
}

// Gives each item that moved a move of its own, unless it can share its neighbor's.
fn moves_for(entries: [Entry], before: [Placement], after: [Placement]) -> List<Move> {
  var moves = List<Move>()
  for at in after {
    was = before[entries[at.index].old_index else continue]
    if was.offset == at.offset { continue }

    size = min(was.size, at.size)
    if moves.last() is some(last)
        and last.index + last.count == at.index
        and last.new_offset - last.old_offset == at.offset - was.offset
        and entries[at.index - 1].old_index == was.index - 1
        and after[at.index - 1].size == before[was.index - 1].size {
      moves[moves.size - 1] = Move {
        ..last,
        count: last.count + 1,
        size: at.offset + size - last.new_offset,
      }
    } else {
      moves.push(Move {
        index: at.index,
        count: 1,
        old_offset: was.offset,
        new_offset: at.offset,
        size,
      })
    }
  }

  moves.sorted_by(move => if move.new_offset < move.old_offset {
    (0, move.index)
  } else {
    (1, -move.index)
  })
}

// Whether the padding before an index is beside an item to write or a removed item's place.
fn is_beside_edit(entries: [Entry], index: Size) -> Bool {
  (previous, next) = (entries[index - 1], entries[index])
  previous.is_written
    or next.is_written
    or previous.old_index.map(old_index => old_index + 1) != next.old_index
}

// Asks about a batch, and makes it in both. It has to be refused just if its final layout doesn't
// fit.
pub fn batch_both(edit sequence: Sequence<Int>, edit model: Model, edits: List<Edit<Int>>) {
  entries = entries_after(model, edits)
  after = Model { items: entries.map(entry => entry.item) }
  if after.end() > Int.max_value() {
    expect sequence.end_after(edits) fails TooLarge {}
    expect sequence.edit_all(edits) fails TooLarge {}
    return
  }

  expect sequence.end_after(edits) == after.end()
  outcome = sequence.edit_all(edits)
  expect sequence.end() == after.end()
  placements = after.placements()
  expect outcome.patch.moves == moves_for(entries, model.placements(), placements)
  expect_right_gaps(model, after, outcome.patch, next => is_beside_edit(entries, next))
  expect outcome.writes == placements.filter(at => entries[at.index].is_written)

  var new_indexes = List<Size?>.filled(model.items.size, none), removed = List<Item<Int>>()
  for index, entry in entries {
    if entry.old_index is some(old_index) { new_indexes[old_index] = index }
  }

  for old_index, index in new_indexes {
    expect outcome.renumbering.new_index(old_index) == index
    if index is none { removed.push(model.items[old_index]) }
  }

  expect outcome.removed == removed
  model = after
}
