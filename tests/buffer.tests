// What a caller's buffer holds after an edit, if they do as README.md says.

import aligned { Alignment, Bytes, Item, Move, Sequence }

// Each item's value is its bytes.
data File { layout: Sequence<List<u8>>, buffer: List<u8>, filler: u8 }

fn file_of(items: [(Str, Alignment)], filler: u8 = '.') -> File {
  var layout = Sequence<List<u8>>.new()
  for (text, alignment) in items {
    layout.push(Item { size: text.size, alignment, value: copy text.bytes })
  }

  File { buffer: written_afresh(layout, filler), layout, filler }
}

// This doesn't ask the package for any offset.
fn written_afresh(layout: Sequence<List<u8>>, filler: u8) -> List<u8> {
  var buffer = List<u8>()
  layout.each((at, bytes) => {
    while buffer.size % at.alignment != 0 { buffer.push(filler) }
    buffer.extend(bytes)
  })

  buffer
}

fn File.remove(edit self, index: Size) {
  (_, moves) = @layout.remove(index)
  @follow(moves)
}

// This is the loop in README.md, except that the buffer grows with something other than filler.
fn File.follow(edit self, moves: [Move]) {
  @buffer.grow_to(@layout.end(), '?')
  for move in moves {
    @buffer.copy_items(move.old_offset, move.new_offset, move.size)
  }

  @buffer.truncate(@layout.end())
}

fn File.text(self) -> Text { @buffer.utf8_lossy() }

test "a removed item's bytes aren't left in the padding" {
  var file = file_of([("A", 1), ("secret", 1), ("B", 8)])
  expect file.text() == "Asecret.B"
  file.remove(1)
  expect file.text() == "A.......B"
}
