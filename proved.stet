// This file is only here for its proofs. They're about harm that a caller must never come to, so
// they make the calls that a caller would.

part proved_batch, proofs/proved, proofs/proved_batch

import ./aligned { Alignment, Bytes, Edit, Gap, Item, Move, Patch, Placement, Sequence, TooLarge }
import ./change { Change, is_forward, is_inside_move, is_reported }
import ./layout {
  end_before, end_of, end_of_range, ends_are_in_order, items_are_in_order, offset_of,
}
import ./revision { Revision }
import ./tree { Tree }

// After an insert and its copies, the buffer has every other item's bytes at its new offset.
pub fn insert_and_copy(
  edit layout: Sequence<Int>,
  edit buffer: List<u8>,
  index: Size,
  item: Item<Int>,
) fails TooLarge {
  spec before = (old layout).items()

  require index <= layout.count(), buffer.size == layout.end()

  claim if succeeds {
    every other, kept in before {
      have_same_bytes(
        buffer,
        offset_of(layout.items(), if other < index { other } else { other + 1 }),
        old buffer,
        offset_of(before, other),
        kept.size,
      )
    }
  }

  moves = layout.insert(index, item)
  spec change = Change<Int>.of_insert(before, index, item)
  copy_moves(edit buffer, moves, layout.end(), proof_only(change))
  proof items_are_in_buffer(before)
  proof items_are_in_buffer(change.after)
}

// The same goes for a resize, and the item itself keeps as many of its bytes as it has room for.
pub fn resize_and_copy(edit layout: Sequence<Int>, edit buffer: List<u8>, index: Size, size: Bytes)
    fails TooLarge {
  spec before = (old layout).items()

  require index < layout.count(), buffer.size == layout.end()

  claim if succeeds {
    every other, kept in before {
      have_same_bytes(
        buffer,
        offset_of(layout.items(), other),
        old buffer,
        offset_of(before, other),
        if other == index { min(kept.size, size) } else { kept.size },
      )
    }
  }

  moves = layout.resize(index, size)
  spec change = Change<Int>.of_resize(before, index, size)
  copy_moves(edit buffer, moves, layout.end(), proof_only(change))
  proof items_are_in_buffer(before)
  proof items_are_in_buffer(change.after)
}

pub fn remove_and_copy(edit layout: Sequence<Int>, edit buffer: List<u8>, index: Size) {
  spec before = (old layout).items()

  require index < layout.count(), buffer.size == layout.end()

  claim every other, kept in before {
    other == index
      or have_same_bytes(
        buffer,
        offset_of(layout.items(), if other < index { other } else { other - 1 }),
        old buffer,
        offset_of(before, other),
        kept.size,
      )
  }

  (_, moves) = layout.remove(index)
  spec change = Change<Int>.of_remove(before, index)
  copy_moves(edit buffer, moves, layout.end(), proof_only(change))
  proof items_are_in_buffer(before)
  proof items_are_in_buffer(change.after)
}

// Whether two ranges of some size are inside their buffers, and have the same bytes.
spec fn have_same_bytes(a: [u8], a_offset: Int, b: [u8], b_offset: Int, size: Int) -> Bool {
  0 <= a_offset <= a.size - size
    and 0 <= b_offset <= b.size - size
    and every k in 0..size { a[a_offset + k] == b[b_offset + k] }
}

// This is the first loop in README.md. An item takes its padding along, if the edit has kept that.
fn copy_moves(edit buffer: List<u8>, moves: [Move], end: Bytes, change: ProofOnly<Change<Int>>) {
  proved require change.has_moves(moves)
    and change.needs_each(moves)
    and buffer.size >= end_of(change.before, 0)
    and end == end_of(change.after, 0)

  claim never panics
  claim buffer.size == end
  claim every index in 0..change.after.size {
    is_whole_at(buffer, offset_of(change.after, index), old buffer, change, index)
  }

  buffer.grow_to(end, 0)
  for copied, move in moves {
    // Each item is whole, at its new offset if its move has been copied, and otherwise at its old.
    invariant every index in 0..change.after.size {
      is_whole_at(buffer, place_of(change, moves, copied, index), old buffer, change, index)
    }

    proof move_is_in_buffer(change, move)
    buffer.copy_items(move.old_offset, move.new_offset, move.size)
    prove every index in 0..change.after.size {
      is_whole_at(buffer, place_of(change, moves, copied + 1, index), old buffer, change, index)
    } by {
      copy_carries_or_spares(change, moves, copied, index)
    }
  }

  buffer.truncate(end)
  prove every index in 0..change.after.size {
    is_whole_at(buffer, offset_of(change.after, index), old buffer, change, index)
  } by {
    every_item_arrives(change, moves, index)
    item_is_in_buffer(change.after, index)
  }
}

// After an insert and all that README.md does about it, the buffer is the one that I'd get by
// writing every item afresh into filler. `contents` has each item's bytes from before the edit.
pub fn insert_and_patch(
  edit layout: Sequence<Int>,
  edit buffer: List<u8>,
  contents: ProofOnly<List<List<u8>>>,
  filler: u8,
  index: Size,
  alignment: Alignment,
  bytes: List<u8>,
) fails TooLarge {
  require index <= layout.count(), buffer.size >= layout.end()

  claim if succeeds and is_written(old buffer, (old layout).items(), contents, filler) {
    is_written(buffer, layout.items(), contents[..index] + [bytes] + contents[index..], filler)
      and buffer.size == layout.end()
  }

  spec before = layout.items()
  item = Item { size: bytes.size, alignment, value: 0 }
  patch = layout.insert_with_gaps(index, item)
  spec change = Change<Int>.of_insert(before, index, item)
  apply(edit buffer, patch, layout.end(), filler, proof_only(change))
  write(edit buffer, layout.offset(index), bytes, proof_only(change.after), proof_only(index))
}

pub fn resize_and_patch(
  edit layout: Sequence<Int>,
  edit buffer: List<u8>,
  contents: ProofOnly<List<List<u8>>>,
  filler: u8,
  index: Size,
  bytes: List<u8>,
) fails TooLarge {
  require index < layout.count(), buffer.size >= layout.end()

  claim if succeeds and is_written(old buffer, (old layout).items(), contents, filler) {
    is_written(buffer, layout.items(), contents.with_item_at(index, bytes), filler)
      and buffer.size == layout.end()
  }

  spec before = layout.items()
  patch = layout.resize_with_gaps(index, bytes.size)
  spec change = Change<Int>.of_resize(before, index, bytes.size)
  apply(edit buffer, patch, layout.end(), filler, proof_only(change))
  write(edit buffer, layout.offset(index), bytes, proof_only(change.after), proof_only(index))
}

pub fn remove_and_patch(
  edit layout: Sequence<Int>,
  edit buffer: List<u8>,
  contents: ProofOnly<List<List<u8>>>,
  filler: u8,
  index: Size,
) {
  require index < layout.count(), buffer.size >= layout.end()

  claim if is_written(old buffer, (old layout).items(), contents, filler) {
    is_written(buffer, layout.items(), contents.without(index), filler)
      and buffer.size == layout.end()
  }

  spec before = layout.items()
  (_, patch) = layout.remove_with_gaps(index)
  spec change = Change<Int>.of_remove(before, index)
  apply(edit buffer, patch, layout.end(), filler, proof_only(change))
}

// After a change of alignment and just `apply`, every item has all its old bytes, whatever the
// padding held. The contents are the same as before, and nothing is written.
pub fn realign_and_patch(
  edit layout: Sequence<Int>,
  edit buffer: List<u8>,
  contents: ProofOnly<List<List<u8>>>,
  filler: u8,
  index: Size,
  alignment: Alignment,
) fails TooLarge {
  spec before = (old layout).items()

  require index < layout.count(), buffer.size >= layout.end()

  claim if succeeds {
    every other, kept in before {
      have_same_bytes(
        buffer,
        offset_of(layout.items(), other),
        old buffer,
        offset_of(before, other),
        kept.size,
      )
    }
  }

  claim if succeeds and is_written(old buffer, before, contents, filler) {
    is_written(buffer, layout.items(), contents, filler) and buffer.size == layout.end()
  }

  patch = layout.realign_with_gaps(index, alignment)
  spec change = Change<Int>.of_realign(before, index, alignment)
  apply(edit buffer, patch, layout.end(), filler, proof_only(change))
  proof items_are_in_buffer(before)
  proof items_are_in_buffer(change.after)
}

// This is `apply` in README.md.
fn apply(
  edit buffer: List<u8>,
  patch: Patch,
  end: Bytes,
  filler: u8,
  change: ProofOnly<Change<Int>>,
) {
  proved require patch.is_of(change)
  proved require change.first_gap <= change.before.size and every index in 0..change.first_gap {
    end_before(change.after, index) == end_before(change.before, index)
  }

  proved require buffer.size >= end_of(change.before, 0) and end == end_of(change.after, 0)

  claim never panics
  claim buffer.size == end
  claim every index, item in change.after {
    carries(buffer, offset_of(change.after, index), old buffer, source_of(change, index), item.size)
  }

  claim if is_padded(old buffer, change.before, filler) { is_padded(buffer, change.after, filler) }

  copy_moves(edit buffer, patch.moves, end, proof_only(change))
  spec copied = buffer
  clear_gaps(edit buffer, patch.gaps, filler, proof_only(change.after))
  proof items_are_in_buffer(change.after)
  spec was_padded = is_padded(old buffer, change.before, filler)
  prove every index in 0..change.after.size {
    not was_padded
      or is_filled(buffer, end_before(change.after, index), offset_of(change.after, index), filler)
  } by {
    if was_padded and (index < change.first_gap or change.keeps_padding(index)) {
      kept_padding_is_clean(copied, old buffer, change, index, filler)
    }
  }
}

fn clear_gaps(edit buffer: List<u8>, gaps: [Gap], filler: u8, items: ProofOnly<List<Item<Int>>>) {
  proved require buffer.size == end_of(items, 0) and every gap in gaps { gap.is_whole(items) }

  claim never panics
  claim is_cleared(buffer, old buffer, gaps, filler, items)

  for gap in gaps {
    proof gap_is_only_padding(gap, items)
    buffer[gap.offset..gap.offset + gap.size].fill(filler)
  }
}

// This is `write` in README.md, for the item at an index.
fn write(
  edit buffer: List<u8>,
  offset: Bytes,
  bytes: [u8],
  items: ProofOnly<List<Item<Int>>>,
  index: ProofOnly<Int>,
) {
  proved require 0 <= index < items.size and buffer.size == end_of(items, 0)
  proved require offset == offset_of(items, index) and bytes.size == items[index].size

  claim never panics
  claim buffer.size == old buffer.size and have_same_bytes(buffer, offset, bytes, 0, bytes.size)
  claim every other, item in items {
    other == index
      or have_same_bytes(
        buffer,
        offset_of(items, other),
        old buffer,
        offset_of(items, other),
        item.size,
      )
  }

  claim every filler: u8 {
    if is_padded(old buffer, items, filler) { is_padded(buffer, items, filler) }
  }

  proof items_are_in_buffer(items)
  proof items_are_in_order(items)
  buffer[offset..offset + bytes.size].copy_from(bytes)
}

// No byte of a listed gap is an item's, or past the end.
pub proof fn gap_is_only_padding(gap: Gap, items: [Item<Int>]) {
  require gap.is_whole(items)

  claim gap.offset + gap.size <= end_of(items, 0)
  claim every index, item in items {
    are_apart(gap.offset, gap.size, offset_of(items, index), item.size)
  } by {
    if index < gap.next_index { ends_are_in_order(items, index + 1, gap.next_index, 0) }
  }
}

// Whether each item's bytes are at its offset, with only filler before them. Any bytes may follow
// the last item, so the claims above hold whatever a buffer has grown with.
spec fn is_written(buffer: [u8], items: [Item<Int>], contents: [List<u8>], filler: u8) -> Bool {
  contents.size == items.size
    and (every index, item in items {
      contents[index].size == item.size
        and have_same_bytes(buffer, offset_of(items, index), contents[index], 0, item.size)
    })
    and is_padded(buffer, items, filler)
}

spec fn is_padded(buffer: [u8], items: [Item<Int>], filler: u8) -> Bool {
  every index in 0..items.size {
    is_filled(buffer, end_before(items, index), offset_of(items, index), filler)
  }
}

spec fn is_filled(buffer: [u8], from: Int, to: Int, filler: u8) -> Bool {
  every offset in from..to { 0 <= offset < buffer.size and buffer[offset] == filler }
}

// An edit has at most one move for each different alignment, however many items move. A realigned
// item counts with the looser of its two.
pub proof fn moves_are_few(change: Change<Int>, moves: [Move]) {
  require change.has_moves(moves), change.needs_each(moves)

  claim moves.size <= 63
  claim every j in 0..moves.size {
    every i in 0..j {
      change.alignment(moves[i].index) != change.alignment(moves[j].index)
    }
  } by {
    alignments_rise(change, moves, i, j)
  }

  if moves.size > 0 { alignments_rise(change, moves, 0, moves.size - 1) }
}

// The calls that take a closure end, and don't panic, if that is true of the closure. This isn't
// claimed on the calls themselves, since then every caller would have to prove it of their own
// closure.
pub fn visit_and_edit(edit layout: Sequence<Int>, index: Size, count: Size) {
  require index < layout.count(), index + count <= layout.count()

  claim never panics except ["deep recursion"]
  claim terminates

  layout.each((_, _) => {})
  layout.each_in(index, count, (_, _) => {})
  layout.edit_value(index, (edit value) => { value = 0 })
}

// The rules in callbacks.stet start from the range or the index that the tree is given. These show
// that it's given the caller's, and just once.
pub fn visit_all(layout: Sequence<Int>) {
  claim Tree.each.calls.size == 1 and Tree.each(from: 0, to: layout.count()) called

  layout.each((_, _) => {})
}

pub fn visit_range(layout: Sequence<Int>, index: Size, count: Size) {
  require index + count <= layout.count()

  claim Tree.each.calls.size == 1 and Tree.each(from: index, to: index + count) called

  layout.each_in(index, count, (_, _) => {})
}

pub fn clear_value(edit layout: Sequence<Int>, index: Size) {
  require index < layout.count()

  claim Tree.edit_value.calls.size == 1 and Tree.edit_value(index: index) called

  layout.edit_value(index, (edit value) => { value = 0 })
}
