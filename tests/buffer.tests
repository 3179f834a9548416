// What a caller's buffer holds after an edit, if they do as README.md says.

import aligned { Alignment, Item, Patch, Sequence }
import random

// Each item's value is its bytes.
data File { layout: Sequence<List<u8>>, buffer: List<u8>, filler: u8 }

fn file_of(items: [(Str, Alignment)], filler: u8 = '.') -> File {
  var layout = Sequence<List<u8>>.new()
  for (text, alignment) in items {
    layout.push(Item { size: text.size, alignment, value: copy text.bytes })
  }

  File { buffer: written_afresh(layout, filler), layout, filler }
}

// This doesn't ask the package for any offset.
fn written_afresh(layout: Sequence<List<u8>>, filler: u8) -> List<u8> {
  var buffer = List<u8>()
  layout.each((at, bytes) => {
    while buffer.size % at.alignment != 0 { buffer.push(filler) }
    buffer.extend(bytes)
  })

  buffer
}

fn File.insert(edit self, index: Size, bytes: [u8], alignment: Alignment) -> Patch {
  patch = @layout.insert_with_gaps(index, Item { size: bytes.size, alignment, value: copy bytes })
  @follow(patch)
  @write(index, bytes)
  patch
}

fn File.resize(edit self, index: Size, bytes: [u8]) -> Patch {
  @layout.edit_value(index, (edit value) => { value = copy bytes })
  patch = @layout.resize_with_gaps(index, bytes.size)
  @follow(patch)
  @write(index, bytes)
  patch
}

fn File.remove(edit self, index: Size) -> Patch {
  (_, patch) = @layout.remove_with_gaps(index)
  @follow(patch)
  patch
}

// These are the loops in README.md, except that the buffer grows with something other than filler.
fn File.follow(edit self, patch: Patch) {
  @buffer.grow_to(@layout.end(), '?')
  for move in patch.moves {
    @buffer.copy_items(move.old_offset, move.new_offset, move.size)
  }

  @buffer.truncate(@layout.end())
  for gap in patch.gaps { @buffer[gap.offset..gap.offset + gap.size].fill(@filler) }
}

fn File.write(edit self, index: Size, bytes: [u8]) {
  at = @layout.placement(index)
  @buffer[at.offset..at.end()].copy_from(bytes)
}

fn File.text(self) -> Text { @buffer.utf8_lossy() }

fn offsets_moved(patch: Patch) -> List<(Int, Int)> {
  patch.moves.map(move => (move.old_offset, move.new_offset))
}

fn ranges_cleared(patch: Patch) -> List<(Int, Int)> {
  patch.gaps.map(gap => (gap.offset, gap.size))
}

test "a removed item's bytes aren't left in the padding" {
  var file = file_of([("A", 1), ("secret", 1), ("B", 8)])
  expect file.text() == "Asecret.B"
  patch = file.remove(1)
  expect patch.moves == [] and ranges_cleared(patch) == [(1, 7)]
  expect file.text() == "A.......B"
}

test "a shorter item leaves nothing behind it, or behind the items that follow it back" {
  var file = file_of([("AAAAA", 1), ("BB", 4), ("C", 16)])
  expect file.text() == "AAAAA...BB......C"
  patch = file.resize(0, "A")
  expect offsets_moved(patch) == [(8, 4)] and ranges_cleared(patch) == [(1, 3), (6, 10)]
  expect file.text() == "A...BB..........C"
}

test "the padding before a new item is cleared" {
  var file = file_of([("A", 1), ("BBBBBB", 1), ("C", 16)])
  expect file.text() == "ABBBBBB.........C"
  patch = file.insert(1, "N", 4)
  expect offsets_moved(patch) == [(1, 5)] and ranges_cleared(patch) == [(1, 3), (11, 5)]
  expect file.text() == "A...NBBBBBB.....C"
}

test "gaps come in order of offset, though moves toward the end come last first" {
  var file = file_of([("AAAAAAA", 1), ("B", 1), ("CCC", 4), ("D", 8)])
  expect file.text() == "AAAAAAABCCC.....D"
  patch = file.resize(0, "AAAAAAAA")
  expect offsets_moved(patch) == [(8, 12), (7, 8)] and ranges_cleared(patch) == [(9, 3), (15, 1)]
  expect file.text() == "AAAAAAAAB...CCC.D"
}

test "an empty item divides the padding to clear into two gaps" {
  var file = file_of([("A", 1), ("secret", 1), ("", 4), ("B", 16)])
  expect file.text() == "Asecret.........B"
  patch = file.remove(1)
  expect offsets_moved(patch) == [(8, 4)] and ranges_cleared(patch) == [(1, 3), (4, 12)]
  expect file.text() == "A...............B"
}

test "nothing past the end is cleared, and padding in a buffer's new bytes is" {
  var file = file_of([("A", 1), ("BB", 4)])
  expect file.text() == "A...BB"
  expect file.remove(1).gaps == []
  expect file.text() == "A"
  expect ranges_cleared(file.insert(1, "N", 4)) == [(1, 3)]
  expect file.text() == "A...N"
}

// Small limits make empty items, and items that touch, common.
test "after any edits, the buffer is the one that's written afresh" (seed: u32) {
  var rng = random.new(seed), file = file_of([], filler: u8(rng.below(256)))
  (size_limit, power_limit) = (1 + rng.below(1 << rng.below(9)), 1 + rng.below(9))
  for _ in 0..100 {
    count = file.layout.count()
    bytes = List.filled_by(rng.below(size_limit), _ => u8(rng.below(256)))
    if rng.below(60) >= count {
      _ = file.insert(rng.below(count + 1), bytes, 1 << rng.below(power_limit))
    } else if rng.below(2) == 0 {
      _ = file.resize(rng.below(count), bytes)
    } else {
      _ = file.remove(rng.below(count))
    }

    expect file.buffer == written_afresh(file.layout, file.filler)
  }
}
