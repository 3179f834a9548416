// What a caller's buffer holds after an edit, if they do as README.md says.

import aligned { Alignment, Edit, Item, Outcome, Patch, Sequence }
import random
import ./helpers { sequence_of }

// Each item's value is its bytes.
data File { layout: Sequence<List<u8>>, buffer: List<u8>, filler: u8 }

fn item_of(bytes: [u8], alignment: Alignment = 1) -> Item<List<u8>> {
  Item { size: bytes.size, alignment, value: copy bytes }
}

fn file_of(items: [(Str, Alignment)], filler: u8 = '.') -> File {
  layout = sequence_of(items.map(((text, alignment)) => item_of(text, alignment)))
  File { buffer: written_afresh(layout, filler), layout, filler }
}

// This doesn't ask the package for any offset.
fn written_afresh(layout: Sequence<List<u8>>, filler: u8) -> List<u8> {
  var buffer = List<u8>()
  layout.each((at, bytes) => {
    while buffer.size % at.alignment != 0 { buffer.push(filler) }
    buffer.extend(bytes)
  })

  buffer
}

fn File.insert(edit self, index: Size, bytes: [u8], alignment: Alignment) -> Patch {
  patch = @layout.insert_with_gaps(index, item_of(bytes, alignment))
  @apply(patch)
  @write(index, bytes)
  patch
}

fn File.resize(edit self, index: Size, bytes: [u8]) -> Patch {
  @layout.edit_value(index, (edit value) => { value = copy bytes })
  patch = @layout.resize_with_gaps(index, bytes.size)
  @apply(patch)
  @write(index, bytes)
  patch
}

fn File.remove(edit self, index: Size) -> Patch {
  (_, patch) = @layout.remove_with_gaps(index)
  @apply(patch)
  patch
}

// Nothing is written, so the moves have to bring the item's bytes.
fn File.realign(edit self, index: Size, alignment: Alignment) -> Patch {
  patch = @layout.realign_with_gaps(index, alignment)
  @apply(patch)
  patch
}

// A resized item keeps its first bytes, and is filled up with copies of the first.
fn File.edit_all(edit self, edits: List<Edit<List<u8>>>) -> Outcome<List<u8>> {
  outcome = @layout.edit_all(edits)
  @apply(outcome.patch)
  for at in outcome.writes {
    was = copy @layout.value(at.index)
    bytes = List.filled_by(at.size, k => was.get(k) else was.first() else '+')
    @layout.edit_value(at.index, (edit value) => { value = copy bytes })
    @buffer[at.offset..at.end()].copy_from(bytes)
  }

  outcome
}

// This is `apply` in README.md, except that the buffer grows with something other than filler.
fn File.apply(edit self, patch: Patch) {
  @buffer.grow_to(@layout.end(), '?')
  for move in patch.moves {
    @buffer.copy_items(move.old_offset, move.new_offset, move.size)
  }

  @buffer.truncate(@layout.end())
  for gap in patch.gaps { @buffer[gap.offset..gap.offset + gap.size].fill(@filler) }
}

fn File.write(edit self, index: Size, bytes: [u8]) {
  at = @layout.placement(index)
  @buffer[at.offset..at.end()].copy_from(bytes)
}

fn File.text(self) -> Text { @buffer.utf8_lossy() }

fn offsets_moved(patch: Patch) -> List<(Int, Int)> {
  patch.moves.map(move => (move.old_offset, move.new_offset))
}

fn ranges_cleared(patch: Patch) -> List<(Int, Int)> {
  patch.gaps.map(gap => (gap.offset, gap.size))
}

test "a removed item's bytes aren't left in the padding" {
  var file = file_of([("A", 1), ("secret", 1), ("B", 8)])
  expect file.text() == "Asecret.B"
  patch = file.remove(1)
  expect patch.moves == [] and ranges_cleared(patch) == [(1, 7)]
  expect file.text() == "A.......B"
}

test "a shorter item leaves nothing behind it, or behind the items that follow it back" {
  var file = file_of([("AAAAA", 1), ("BB", 4), ("C", 16)])
  expect file.text() == "AAAAA...BB......C"
  patch = file.resize(0, "A")
  expect offsets_moved(patch) == [(8, 4)] and ranges_cleared(patch) == [(1, 3), (6, 10)]
  expect file.text() == "A...BB..........C"
}

test "the padding before a new item is cleared" {
  var file = file_of([("A", 1), ("BBBBBB", 1), ("C", 16)])
  expect file.text() == "ABBBBBB.........C"
  patch = file.insert(1, "N", 4)
  expect offsets_moved(patch) == [(1, 5)] and ranges_cleared(patch) == [(1, 3), (11, 5)]
  expect file.text() == "A...NBBBBBB.....C"
}

test "gaps come in order of offset, though moves toward the end come last first" {
  var file = file_of([("AAAAAAA", 1), ("B", 1), ("CCC", 4), ("D", 8)])
  expect file.text() == "AAAAAAABCCC.....D"
  patch = file.resize(0, "AAAAAAAA")
  expect offsets_moved(patch) == [(8, 12), (7, 8)] and ranges_cleared(patch) == [(9, 3), (15, 1)]
  expect file.text() == "AAAAAAAAB...CCC.D"
}

test "an empty item divides the padding to clear into two gaps" {
  var file = file_of([("A", 1), ("secret", 1), ("", 4), ("B", 16)])
  expect file.text() == "Asecret.........B"
  patch = file.remove(1)
  expect offsets_moved(patch) == [(8, 4)] and ranges_cleared(patch) == [(1, 3), (4, 12)]
  expect file.text() == "A...............B"
}

test "nothing past the end is cleared, and padding in a buffer's new bytes is" {
  var file = file_of([("A", 1), ("BB", 4)])
  expect file.text() == "A...BB"
  expect file.remove(1).gaps == []
  expect file.text() == "A"
  expect ranges_cleared(file.insert(1, "N", 4)) == [(1, 3)]
  expect file.text() == "A...N"
}

// Small limits make empty items, and items that touch, common.
test "after any edits, the buffer is the one that's written afresh" (seed: u32) {
  var rng = random.new(seed), file = file_of([], filler: u8(rng.below(256)))
  (size_limit, power_limit) = (1 + rng.below(1 << rng.below(9)), 1 + rng.below(9))
  for _ in 0..125 {
    count = file.layout.count()
    bytes = List.filled_by(rng.below(size_limit), _ => u8(rng.below(256)))
    if count > 0 and rng.below(5) == 0 {
      _ = file.realign(rng.below(count), 1 << rng.below(power_limit))
    } else if rng.below(60) >= count {
      _ = file.insert(rng.below(count + 1), bytes, 1 << rng.below(power_limit))
    } else if rng.below(2) == 0 {
      _ = file.resize(rng.below(count), bytes)
    } else {
      _ = file.remove(rng.below(count))
    }

    expect file.buffer == written_afresh(file.layout, file.filler)
  }
}

fn moves_of(patch: Patch) -> List<(Int, Int, Int, Int, Int)> {
  patch.moves.map(move => (move.index, move.count, move.old_offset, move.new_offset, move.size))
}

fn writes_of(outcome: Outcome<List<u8>>) -> List<(Int, Int)> {
  outcome.writes.map(at => (at.index, at.offset))
}

test "a resized item takes along as many bytes as it has room for" {
  var file = file_of([("AAAA", 1), ("BBBB", 1), ("CC", 1), ("DD", 1)])
  outcome = file.edit_all([:resize(0, 6), :resize(1, 2)])
  expect moves_of(outcome.patch) == [(1, 1, 4, 6, 2)] and outcome.patch.gaps == []
  expect writes_of(outcome) == [(0, 0), (1, 6)]
  expect file.text() == "AAAAAABBCCDD"
}

test "a batch's moves toward the start come first, and those toward the end last first" {
  var file = file_of([("AAAAA", 1), ("BB", 1), ("CC", 4), ("D", 1), ("EE", 4), ("F", 8)])
  expect file.text() == "AAAAABB.CCD.EE..F"
  edits: List<Edit<List<u8>>> = [:insert(3, item_of("NNNNNNNN")), :resize(0, 1)]
  expect file.layout.end_after(edits) == 25 and file.layout.end() == 17
  outcome = file.edit_all(edits)
  expect moves_of(outcome.patch) == [(1, 2, 5, 1, 5), (6, 1, 16, 24, 1), (4, 2, 10, 14, 4)]
  expect ranges_cleared(outcome.patch) == [(18, 6)] and writes_of(outcome) == [(0, 0), (3, 6)]
  expect file.text() == "ABB.CCNNNNNNNND.EE......F"
}

test "neighbors don't share a move across a removed item's place" {
  var file = file_of([("A", 4), ("ss", 1), ("B", 4)])
  expect file.text() == "Ass.B"
  outcome = file.edit_all([:remove(1), :insert(0, item_of("NNN"))])
  expect moves_of(outcome.patch) == [(2, 1, 4, 8, 1), (1, 1, 0, 4, 1)]
  expect ranges_cleared(outcome.patch) == [(3, 1), (5, 3)] and writes_of(outcome) == [(0, 0)]
  expect outcome.removed == [item_of("ss")]
  expect file.text() == "NNN.A...B"
}

test "inserts at one index keep their order, and take a removed item's place" {
  var file = file_of([("AA", 1), ("BBB", 1), ("C", 4)])
  expect file.text() == "AABBB...C"
  outcome = file.edit_all([
    :insert(3, item_of("Z")),
    :insert(1, item_of("X")),
    :remove(1),
    :insert(1, item_of("YY", 2)),
  ])
  expect outcome.patch.moves == [] and ranges_cleared(outcome.patch) == [(3, 1), (6, 2)]
  expect writes_of(outcome) == [(1, 2), (2, 4), (4, 9)]
  expect List.filled_by(3, index => outcome.renumbering.new_index(index)) == [0, none, 3]
  expect file.text() == "AAX.YY..CZ"
}

test "an item's last size counts, and a removal beats any resize and happens once" {
  var file = file_of([("A", 1), ("BB", 1), ("CC", 1), ("DD", 1), ("E", 1)])
  outcome = file.edit_all([
    :resize(1, 9),
    :remove(0),
    :resize(0, 7),
    :remove(0),
    :resize(1, 2),
    :resize(3, 4),
  ])
  expect moves_of(outcome.patch) == [(0, 3, 1, 0, 6), (3, 1, 7, 8, 1)] and outcome.patch.gaps == []
  expect writes_of(outcome) == [(0, 0), (2, 4)] and outcome.removed == [item_of("A")]
  expect file.text() == "BBCCDDDDE"
}

test "after any batches, the buffer is the one that's written afresh" (seed: u32) {
  var rng = random.new(seed), file = file_of([], filler: u8(rng.below(256)))
  (size_limit, power_limit) = (1 + rng.below(1 << rng.below(7)), 1 + rng.below(7))
  for _ in 0..30 {
    count = file.layout.count()
    _ = file.edit_all(List.filled_by(rng.below(1 << rng.below(6)), _ => {
      bytes = List.filled_by(rng.below(size_limit), _ => u8(rng.below(256)))
      if rng.below(60) >= count {
        Edit<List<u8>>.insert(rng.below(count + 1), item_of(bytes, 1 << rng.below(power_limit)))
      } else if rng.below(2) == 0 {
        :resize(rng.below(count), bytes.size)
      } else {
        :remove(rng.below(count))
      }
    }))

    expect file.buffer == written_afresh(file.layout, file.filler)
  }
}

test "a realigned item shares a move with the items that go equally far" {
  var file = file_of([("AAA", 1), ("BB", 1), ("C", 1)])
  patch = file.realign(1, 4)
  expect moves_of(patch) == [(1, 2, 3, 4, 3)] and ranges_cleared(patch) == [(3, 1)]
  expect file.text() == "AAA.BBC"
}

test "a realigned item moves alone if padding absorbs the change" {
  var file = file_of([("A", 1), ("BB", 1), ("C", 8)])
  expect file.text() == "ABB.....C"
  patch = file.realign(1, 4)
  expect moves_of(patch) == [(1, 1, 1, 4, 2)] and ranges_cleared(patch) == [(1, 3), (6, 2)]
  expect file.text() == "A...BB..C"
}

test "a realigned item that goes forward is copied after the items that it pushes" {
  var file = file_of([("A", 1), ("BB", 1), ("CC", 4), ("D", 8)])
  expect file.text() == "ABB.CC..D"
  patch = file.realign(1, 4)
  expect moves_of(patch) == [(3, 1, 8, 16, 1), (2, 1, 4, 8, 2), (1, 1, 1, 4, 2)]
  expect ranges_cleared(patch) == [(1, 3), (6, 2), (10, 6)]
  expect file.text() == "A...BB..CC......D"
}

test "a later edit goes by a stricter alignment that moved nothing" {
  var file = file_of([("AAAA", 1), ("BB", 1), ("C", 1)])
  expect file.realign(1, 4) == Patch { moves: [], gaps: [] }
  expect file.layout.placement(1).alignment == 4
  expect moves_of(file.resize(0, "AAAAA")) == [(1, 2, 4, 8, 3)]
  expect file.text() == "AAAAA...BBC"
}

test "a later batch goes by a looser alignment that moved nothing" {
  var file = file_of([("AAAAAAAA", 1), ("BB", 8), ("C", 1)])
  expect file.realign(1, 2) == Patch { moves: [], gaps: [] }
  expect moves_of(file.edit_all([:resize(0, 9)]).patch) == [(1, 2, 8, 10, 3)]
  expect file.text() == "AAAAAAAAA.BBC"
}

test "an empty item is moved by its new alignment" {
  var file = file_of([("AAAAA", 1), ("", 1)])
  patch = file.realign(1, 8)
  expect moves_of(patch) == [(1, 1, 5, 8, 0)] and ranges_cleared(patch) == [(5, 3)]
  expect file.text() == "AAAAA..."
}

test "a looser alignment takes an item back to the least padding" {
  var file = file_of([("A", 1), ("BB", 8), ("C", 1)])
  expect file.text() == "A.......BBC"
  patch = file.realign(1, 2)
  expect moves_of(patch) == [(1, 2, 8, 2, 3)] and ranges_cleared(patch) == [(1, 1)]
  expect file.text() == "A.BBC"
}

test "a realigned item that goes back is copied first, and leaves none of its bytes behind" {
  var file = file_of([("A", 1), ("BB", 8), ("CC", 4), ("D", 16)])
  expect file.text() == "A.......BB..CC..D"
  patch = file.realign(1, 1)
  expect moves_of(patch) == [(1, 1, 8, 1, 2), (2, 1, 12, 4, 2)]
  expect ranges_cleared(patch) == [(3, 1), (6, 10)]
  expect file.text() == "ABB.CC..........D"
}

test "giving an item the alignment that it has moves nothing" {
  var file = file_of([("A", 1), ("BB", 4), ("C", 8)])
  expect file.realign(1, 4).moves == []
  expect file.text() == "A...BB..C"
}

test "an item that takes a removed one's place leaves only filler behind it" {
  var file = file_of([("A", 1), ("BB", 4), ("C", 8)])
  expect file.text() == "A...BB..C"
  patch = file.remove(0)
  expect moves_of(patch) == [(0, 1, 4, 0, 2)] and ranges_cleared(patch) == [(2, 6)]
  expect file.text() == "BB......C"
}

test "a sequence that has lost its only item is like a new one" {
  var file = file_of([("AAA", 4)])
  expect file.layout.remove_with_gaps(0) == (item_of("AAA", 4), Patch { moves: [], gaps: [] })
  expect file.layout.count() == 0 and file.layout.end() == 0 and file.layout.find(0) == :outside
  expect file.insert(0, "NN", 256) == Patch { moves: [], gaps: [] }
  expect file.layout.offset(0) == 0 and file.layout.end() == 2
}

test "an empty item at the end keeps the buffer's size rounded up" {
  var file = file_of([("AAAAA", 1), ("", 16)])
  expect file.layout.end() == 16
  patch = file.resize(0, "A".repeat(17))
  expect moves_of(patch) == [(1, 1, 16, 32, 0)] and ranges_cleared(patch) == [(17, 15)]
  expect file.layout.end() == 32
}

test "an item that a batch resizes to 0 has a move of no bytes" {
  var file = file_of([("A", 1), ("BBB", 1), ("C", 1)])
  outcome = file.edit_all([:resize(0, 3), :resize(1, 0)])
  expect moves_of(outcome.patch) == [(2, 1, 4, 3, 1), (1, 1, 1, 3, 0)] and outcome.patch.gaps == []
  expect writes_of(outcome) == [(0, 0), (1, 3)]
  expect file.text() == "AAAC"
}

test "a batch can replace every item" {
  var file = file_of([("AAA", 1), ("BB", 4)])
  edits: List<Edit<List<u8>>> = [:remove(1), :insert(2, item_of("N", 8)), :remove(0)]
  expect file.layout.end_after(edits) == 1
  outcome = file.edit_all(edits)
  expect outcome.patch == Patch { moves: [], gaps: [] } and writes_of(outcome) == [(0, 0)]
  expect outcome.removed == [item_of("AAA"), item_of("BB", 4)]
  expect outcome.renumbering.new_index(0) is none and outcome.renumbering.new_index(1) is none
}
