// The calls that a caller makes for a batch, and what follows for them.

part of proved

// After a batch and all that README.md does about it, the buffer is the one that I'd get by writing
// every item afresh into filler. `contents` has each item's bytes from before the batch, and
// `new_contents` has them from after it. Only those of the items to write are read.
pub fn edit_all_and_patch(
  edit layout: Sequence<Int>,
  edit buffer: List<u8>,
  contents: ProofOnly<List<List<u8>>>,
  filler: u8,
  edits: List<Edit<Int>>,
  new_contents: [List<u8>],
) fails TooLarge {
  spec revision = Revision { before: (old layout).items(), edits }

  require buffer.size >= layout.end()

  proved require are_contents_after(new_contents, contents, revision)

  claim if succeeds and is_written(old buffer, revision.before, contents, filler) {
    is_written(buffer, layout.items(), new_contents, filler) and buffer.size == layout.end()
  }

  outcome = layout.edit_all(edits)
  apply_batch(edit buffer, outcome.patch, layout.end(), filler, proof_only(revision))
  write_items(edit buffer, outcome.writes, new_contents, proof_only(revision))
  spec was_written = is_written(old buffer, revision.before, contents, filler)
  prove every index, item in revision.after() {
    not was_written
      or have_same_bytes(
        buffer,
        offset_of(revision.after(), index),
        new_contents[index],
        0,
        item.size,
      )
  } by {
    if was_written and not revision.is_written(index) {
      old_index = revision.old_index(index)
      prove have_same_bytes(
        old buffer,
        offset_of(revision.before, old_index),
        contents[old_index],
        0,
        item.size,
      )
    }
  }
}

// An item that the batch inserted or resized may have any bytes, and the rest have their old ones.
spec fn are_contents_after(now: [List<u8>], was: [List<u8>], revision: Revision<Int>) -> Bool {
  now.size == revision.after().size and every index, bytes in now {
    bytes.size == revision.new_size(index)
      and (revision.is_written(index) or was.get(revision.old_index(index)) == bytes)
  }
}

// A batch ends where I was told that it would, and is refused just if I was told that.
pub fn ask_and_edit_all(edit layout: Sequence<Int>, edits: List<Edit<Int>>) -> Bool {
  claim result

  told: Bytes? = layout.end_after(edits) catch _ { none }
  _ = layout.edit_all(edits) catch _ { return told is none }
  told == layout.end()
}

// A listed gap is beside an item to write, a move or a removed item's place, and isn't inside a
// move. An item was removed between two neighbors if their old indexes aren't consecutive.
pub proof fn batch_gap_may_be_listed(revision: Revision<Int>, patch: Patch, k: Int) {
  spec index = patch.gaps[k].next_index

  require revision.has_moves(patch.moves), revision.has_gaps(patch.gaps, revision.after().size)
  require 0 <= k < patch.gaps.size

  claim revision.is_written(index - 1)
    or revision.is_written(index)
    or is_reported(index - 1, patch.moves)
    or is_reported(index, patch.moves)
    or revision.old_index(index) > revision.old_index(index - 1) + 1
  claim not is_inside_move(index, patch.moves)

  revision.has_old_items()
  if revision.survives(index - 1) and revision.survives(index) {
    revision.keeps_order(index - 1, index)
  }
}

// This is `apply` in README.md, for a batch. Every surviving item keeps the bytes that it has room
// for.
fn apply_batch(
  edit buffer: List<u8>,
  patch: Patch,
  end: Bytes,
  filler: u8,
  revision: ProofOnly<Revision<Int>>,
) {
  spec after = revision.after()

  proved require revision.has_moves(patch.moves) and revision.has_gaps(patch.gaps, after.size)
  proved require buffer.size >= end_of(revision.before, 0) and end == end_of(after, 0)

  claim never panics
  claim buffer.size == end
  claim every index in 0..after.size {
    carries(
      buffer,
      offset_of(after, index),
      old buffer,
      old_offset(revision, index),
      revision.kept_size(index),
    )
  }

  claim if is_padded(old buffer, revision.before, filler) { is_padded(buffer, after, filler) }

  copy_batch_moves(edit buffer, patch.moves, end, revision)
  spec copied = buffer
  proof unfold revision.has_gaps(patch.gaps, after.size)
  clear_gaps(edit buffer, patch.gaps, filler, proof_only(after))
  proof items_are_in_buffer(after)
  spec was_padded = is_padded(old buffer, revision.before, filler)
  prove every index in 0..after.size {
    not was_padded or is_filled(buffer, end_before(after, index), offset_of(after, index), filler)
  } by {
    if was_padded and revision.is_joined(index) {
      joined_padding_is_clean(copied, old buffer, revision, index, filler)
    }
  }
}

fn copy_batch_moves(
  edit buffer: List<u8>,
  moves: [Move],
  end: Bytes,
  revision: ProofOnly<Revision<Int>>,
) {
  spec after = revision.after()

  proved require revision.has_moves(moves)
  proved require buffer.size >= end_of(revision.before, 0) and end == end_of(after, 0)

  claim never panics
  claim buffer.size == end
  claim every index in 0..after.size {
    is_kept_at(buffer, offset_of(after, index), old buffer, revision, index)
  }

  buffer.grow_to(end, 0)
  for copied, move in moves {
    // Each item's bytes are at its new offset if its move has been copied, and otherwise at its
    // old.
    invariant every index in 0..after.size {
      is_kept_at(
        buffer,
        place_in_batch(revision, moves, copied, index),
        old buffer,
        revision,
        index,
      )
    }

    proof batch_move_is_in_buffer(revision, move)
    buffer.copy_items(move.old_offset, move.new_offset, move.size)
    prove every index in 0..after.size {
      is_kept_at(
        buffer,
        place_in_batch(revision, moves, copied + 1, index),
        old buffer,
        revision,
        index,
      )
    } by {
      if revision.survives(index) { batch_copy_carries_or_spares(revision, moves, copied, index) }
    }
  }

  buffer.truncate(end)
  prove every index in 0..after.size {
    is_kept_at(buffer, offset_of(after, index), old buffer, revision, index)
  } by {
    if revision.survives(index) { every_survivor_arrives(revision, moves, index) }
    item_is_in_buffer(after, index)
  }
}

// This is the loop over a batch's items to write in README.md.
fn write_items(
  edit buffer: List<u8>,
  writes: [Placement],
  contents: [List<u8>],
  revision: ProofOnly<Revision<Int>>,
) {
  spec after = revision.after()

  proved require revision.has_writes(writes, after.size) and buffer.size == end_of(after, 0)
  proved require contents.size == after.size
    and every index, item in after { contents[index].size == item.size }

  claim never panics
  claim buffer.size == old buffer.size
  claim every index in 0..after.size {
    has_item(buffer, old buffer, contents, after, index, revision.is_written(index))
  }

  claim every filler: u8 {
    if is_padded(old buffer, after, filler) { is_padded(buffer, after, filler) }
  }

  proof items_are_in_buffer(after)
  for k, at in writes {
    invariant every index in 0..after.size {
      has_item(buffer, old buffer, contents, after, index, any i in 0..k {
        writes[i].index == index
      })
    }

    write(edit buffer, at.offset, contents[at.index], proof_only(after), proof_only(at.index))
  }
}
