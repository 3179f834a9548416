// What a caller's buffer holds after an edit, if they do as README.md says.

import aligned { Alignment, Item, Move, Sequence }
import random

// Each item's value is its bytes.
data File { layout: Sequence<List<u8>>, buffer: List<u8>, filler: u8 }

fn file_of(items: [(Str, Alignment)], filler: u8 = '.') -> File {
  var layout = Sequence<List<u8>>.new()
  for (text, alignment) in items {
    layout.push(Item { size: text.size, alignment, value: copy text.bytes })
  }

  File { buffer: written_afresh(layout, filler), layout, filler }
}

// This doesn't ask the package for any offset.
fn written_afresh(layout: Sequence<List<u8>>, filler: u8) -> List<u8> {
  var buffer = List<u8>()
  layout.each((at, bytes) => {
    while buffer.size % at.alignment != 0 { buffer.push(filler) }
    buffer.extend(bytes)
  })

  buffer
}

fn File.insert(edit self, index: Size, bytes: [u8], alignment: Alignment) {
  @follow(@layout.insert(index, Item { size: bytes.size, alignment, value: copy bytes }))
  @write(index, bytes)
}

fn File.resize(edit self, index: Size, bytes: [u8]) {
  @layout.edit_value(index, (edit value) => { value = copy bytes })
  @follow(@layout.resize(index, bytes.size))
  @write(index, bytes)
}

fn File.remove(edit self, index: Size) {
  (_, moves) = @layout.remove(index)
  @follow(moves)
}

// This is the loop in README.md, except that the buffer grows with something other than filler.
fn File.follow(edit self, moves: [Move]) {
  @buffer.grow_to(@layout.end(), '?')
  for move in moves {
    @buffer.copy_items(move.old_offset, move.new_offset, move.size)
  }

  @buffer.truncate(@layout.end())
}

fn File.write(edit self, index: Size, bytes: [u8]) {
  at = @layout.placement(index)
  @buffer[at.offset..at.end()].copy_from(bytes)
}

fn File.text(self) -> Text { @buffer.utf8_lossy() }

test "a removed item's bytes aren't left in the padding" {
  var file = file_of([("A", 1), ("secret", 1), ("B", 8)])
  expect file.text() == "Asecret.B"
  file.remove(1)
  expect file.text() == "A.......B"
}

// Small limits make empty items, and items that touch, common.
test "after any edits, the buffer is the one that's written afresh" (seed: u32) {
  var rng = random.new(seed), file = file_of([], filler: u8(rng.below(256)))
  (size_limit, power_limit) = (1 + rng.below(1 << rng.below(9)), 1 + rng.below(9))
  for _ in 0..100 {
    count = file.layout.count()
    bytes = List.filled_by(rng.below(size_limit), _ => u8(rng.below(256)))
    if rng.below(60) >= count {
      file.insert(rng.below(count + 1), bytes, 1 << rng.below(power_limit))
    } else if rng.below(2) == 0 {
      file.resize(rng.below(count), bytes)
    } else {
      file.remove(rng.below(count))
    }

    expect file.buffer == written_afresh(file.layout, file.filler)
  }
}
