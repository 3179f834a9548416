// A program that uses the package. It keeps a file's sections in one buffer, and after each edit
// copies only the ranges that moved, and clears only the padding that it's told to.

import aligned { Alignment, Item, Move, Patch, Sequence }

// A real file would have zeros here, but dots are easier to see.
const filler: u8 = '.'

// Each section's value is its name.
type File { sections: Sequence<Text>, bytes: List<u8> }

fn File.new() -> File { File { sections: Sequence<Text>.new(), bytes: [] } }

fn File.insert(
  edit self,
  index: Size,
  name: Str,
  alignment: Alignment,
  contents: [u8],
) -> List<Move> {
  item = Item { size: contents.size, alignment, value: copy name }
  patch = @sections.insert_with_gaps(index, item)
  @apply(patch)
  @write(index, contents)
  patch.moves
}

fn File.rewrite(edit self, index: Size, contents: [u8]) -> List<Move> {
  patch = @sections.resize_with_gaps(index, contents.size)
  @apply(patch)
  @write(index, contents)
  patch.moves
}

fn File.remove(edit self, index: Size) -> List<Move> {
  (_, patch) = @sections.remove_with_gaps(index)
  @apply(patch)
  patch.moves
}

// Brings the buffer up to date after an edit, apart from the edited section's own bytes.
fn File.apply(edit self, patch: Patch) {
  end = @sections.end()
  @bytes.grow_to(end, filler)
  for move in patch.moves {
    @bytes.copy_items(move.old_offset, move.new_offset, move.size)
  }

  @bytes.truncate(end)
  for gap in patch.gaps { @bytes[gap.offset..gap.offset + gap.size].fill(filler) }
}

fn File.write(edit self, index: Size, contents: [u8]) {
  at = @sections.placement(index)
  @bytes[at.offset..at.end()].copy_from(contents)
}

fn File.describe(self, offset: Int) -> Text {
  match @sections.find(offset) {
    :item(at) => "byte {offset - at.offset} of {@sections.value(at.index)}"
    :padding(gap) => "padding before {@sections.value(gap.next_index)}"
    :outside => "outside the file"
  }
}

fn File.print(self, title: Str, moves: [Move]) {
  Console.print("{title.pad_end(18)}{@bytes.utf8_lossy()}")
  for move in moves {
    var names = List<Text>()
    @sections.each_in(move.index, move.count, (_, name) => names.push(name))
    Console.print("  moved {names.join(", ")} from {move.old_offset} to {move.new_offset}")
  }
}

fn main() {
  var file = File.new()
  _ = file.insert(0, "header", 1, "HHH")
  _ = file.insert(1, "index", 4, "IIIIIIII")
  _ = file.insert(2, "labels", 1, "LL")
  _ = file.insert(3, "vertices", 16, "VVVVVVVVVVVVVVVV")
  file.print("at first", [])

  file.print("grow the header", file.rewrite(0, "HHHH"))
  file.print("insert a flag", file.insert(2, "flag", 1, "F"))
  file.print("grow the header", file.rewrite(0, "HHHHH"))
  file.print("remove the index", file.remove(1))

  for offset in [6, 10, 40] { Console.print("offset {offset} is {file.describe(offset)}") }
}
