// A program that uses the package. It keeps a file's sections in one buffer, and after each edit
// copies only the ranges that moved.

import aligned { Alignment, Item, Move, Sequence }

// A real file would have zeros here, but dots are easier to see.
const filler: u8 = '.'

// Each section's value is its name.
type File { sections: Sequence<Text>, bytes: List<u8> }

fn File.new() -> File { File { sections: Sequence<Text>.new(), bytes: [] } }

fn File.insert(
  edit self,
  index: Size,
  name: Str,
  alignment: Alignment,
  contents: [u8],
) -> List<Move> {
  moves = @sections.insert(index, Item { size: contents.size, alignment, value: copy name })
  @follow(index, moves)
  @write(index, contents)
  moves
}

fn File.rewrite(edit self, index: Size, contents: [u8]) -> List<Move> {
  moves = @sections.resize(index, contents.size)
  @follow(index, moves)
  @write(index, contents)
  moves
}

fn File.remove(edit self, index: Size) -> List<Move> {
  (_, moves) = @sections.remove(index)
  @follow(index, moves)
  moves
}

// Brings the buffer up to date after an edit at an index.
fn File.follow(edit self, index: Size, moves: [Move]) {
  end = @sections.end()
  @bytes.grow_to(max(@bytes.size, end), filler)
  for move in moves {
    @bytes.copy_items(move.old_offset, move.new_offset, move.size)
  }

  @bytes.truncate(end)

  // Old contents can be left in the padding around the edit and after each move, and nowhere else.
  @clear_padding_before(index)
  @clear_padding_before(index + 1)
  for move in moves { @clear_padding_before(move.index + move.count) }
}

fn File.clear_padding_before(edit self, index: Size) {
  if index >= @sections.count() { return }
  at = @sections.placement(index)
  @bytes[at.offset - at.padding..at.offset].fill(filler)
}

fn File.write(edit self, index: Size, contents: [u8]) {
  at = @sections.placement(index)
  @bytes[at.offset..at.end()].copy_from(contents)
}

fn File.describe(self, offset: Int) -> Text {
  match @sections.find(offset) {
    :item(at) => "byte {offset - at.offset} of {@sections.value(at.index)}"
    :padding(gap) => "padding before {@sections.value(gap.next_index)}"
    :outside => "outside the file"
  }
}

fn File.print(self, title: Str, moves: [Move]) {
  Console.print("{title.pad_end(18)}{@bytes.utf8_lossy()}")
  for move in moves {
    var names = List<Text>()
    @sections.each_in(move.index, move.count, (_, name) => names.push(name))
    Console.print("  moved {names.join(", ")} from {move.old_offset} to {move.new_offset}")
  }
}

fn main() {
  var file = File.new()
  _ = file.insert(0, "header", 1, "HHH")
  _ = file.insert(1, "index", 4, "IIIIIIII")
  _ = file.insert(2, "labels", 1, "LL")
  _ = file.insert(3, "vertices", 16, "VVVVVVVVVVVVVVVV")
  file.print("at first", [])

  file.print("grow the header", file.rewrite(0, "HHHH"))
  file.print("insert a flag", file.insert(2, "flag", 1, "F"))
  file.print("grow the header", file.rewrite(0, "HHHHH"))
  file.print("remove the index", file.remove(1))

  for offset in [6, 10, 40] { Console.print("offset {offset} is {file.describe(offset)}") }
}
