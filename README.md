# aligned
This package works out where things go in a file or a graphics buffer, when each has to start at a multiple of 4, 16 or some other power of two. That number is an item's *alignment*, and the unused bytes that it leaves before the item are *padding*.

You give the package each item's size and alignment, and it lays them out in order from offset 0, with the least padding. You can then ask where an item is, or what lies at an offset. When you insert, resize, realign or remove an item, it tells you which bytes to copy and which to clear, so you needn't write the whole buffer again. That stays quick with millions of items. The bytes themselves stay with you.

## Keeping a buffer up to date
Add the package to a project with `stet add PATH_TO_THIS_FOLDER local/aligned`. Each edit then takes three steps.
1. Make the edit with a call whose name ends in `_with_gaps`. It returns a `Patch`, which has the `moves` to copy and the `gaps` of padding to clear.
2. Apply the patch to your buffer, as `apply` does below.
3. If you inserted or resized an item, write its bytes.

Save this program as src/main.stet, and run it with `stet run src/main.stet`. The comments show what it prints.

```stet
import local/aligned { Item, Patch, Sequence }

// A real file would have zeros here, but dots are easier to see.
const filler: u8 = '.'

// Copies an edit's moves, and then clears the padding that may have old bytes in it.
fn apply(edit buffer: List<u8>, patch: Patch, end: Int) {
  buffer.grow_to(end, filler)
  for move in patch.moves { buffer.copy_items(move.old_offset, move.new_offset, move.size) }
  buffer.truncate(end)
  for gap in patch.gaps { buffer[gap.offset..gap.offset + gap.size].fill(filler) }
}

fn write(edit buffer: List<u8>, offset: Int, bytes: [u8]) {
  buffer[offset..offset + bytes.size].copy_from(bytes)
}

fn main() {
  var layout = Sequence<Text>.new()
  layout.push(Item { size: 3, alignment: 1, value: "header" })    // at 0
  layout.push(Item { size: 8, alignment: 4, value: "index" })     // at 4
  layout.push(Item { size: 4, alignment: 16, value: "vertices" }) // at 16
  var buffer = List.filled(layout.end(), filler)
  for index, bytes in ["HHH", "IIIIIIII", "VVVV"] {
    write(edit buffer, layout.offset(index), bytes)
  }

  Console.print(buffer.utf8_lossy())  // HHH.IIIIIIII....VVVV

  // A longer header moves the index, but the padding before the vertices absorbs the change.
  patch = layout.resize_with_gaps(0, 6)
  apply(edit buffer, patch, layout.end())
  write(edit buffer, layout.offset(0), "HHHHHH")
  Console.print(buffer.utf8_lossy())  // HHHHHH..IIIIIIIIVVVV

  match layout.find(7) {
    :item(at) => Console.print("7 is in {layout.value(at.index)}")
    :padding(gap) => Console.print("7 is in {gap.size} bytes of padding")  // 2 bytes
    :outside => Console.print("7 is past the end")
  }

  // With a new alignment, the index is in the moves itself, so there's nothing to write.
  stricter = layout.realign_with_gaps(1, 16)
  apply(edit buffer, stricter, layout.end())
  Console.print(buffer.utf8_lossy())  // HHHHHH..........IIIIIIII........VVVV

  looser = layout.realign_with_gaps(1, 2)
  apply(edit buffer, looser, layout.end())
  Console.print(buffer.utf8_lossy())  // HHHHHHIIIIIIII..VVVV
}
```

demo/main.stet is a longer example that also inserts and removes. You can run it from this folder with `stet run demo/main.stet`.

## Three things to watch for
- **A plain `insert`, `resize` or `remove` can leave old bytes in padding,** even those of an item that you removed, because it returns only the moves. If you keep a buffer, use the edits with gaps.
- **A looser alignment can move an item back.** Every item gets the least padding, so it goes back if it now needs less. Apply the patch after every change of alignment.
- **A refused edit drops its new items.** A push, an insert or a batch that fails doesn't give them back. If you'd need them, put the inserts in a batch and ask `end_after` first.

## The calls
A `Sequence` names its items by index, as a list does. Each `Item` has a `size`, an `alignment` and a `value` of your own, such as a name.

| Call | What it does |
|-|-|
| `push(item)` | Adds an item at the end. |
| `insert_with_gaps(index, item)` | Adds an item at an index, and returns a `Patch`. |
| `resize_with_gaps(index, size)` | Changes an item's size, and returns a `Patch`. |
| `remove_with_gaps(index)` | Returns the item that it took out, and a `Patch`. |
| `insert`, `resize`, `remove` | Make the same edits faster, and return just the moves in place of a `Patch`. |
| `realign_with_gaps(index, alignment)` | Changes an item's alignment, and returns a `Patch`. See Changing an alignment, below. |
| `edit_all(edits)` | Makes a batch of edits as one, and returns an `Outcome`. See Batches, below. |
| `end_after(edits)` | Returns where the items would end after a batch, and changes nothing. |
| `count()`, `end()` | Return the number of items, and where the last one ends. |
| `offset(index)` | Returns an item's offset. |
| `placement(index)` | Returns its `index`, `offset`, `size` and `alignment`, and the `padding` before it. |
| `value(index)`, `edit_value(index, change)` | Read or change the value that you stored with it. |
| `find(offset)` | Returns `:item(placement)`, `:padding(gap)` or `:outside`. |
| `each(visit)`, `each_in(index, count, visit)` | Visit placements and values in order. |

An alignment is any power of two, and a size is 0 or more. Any other, or an index that's out of range, is the caller's mistake and panics, so check numbers from outside with `Alignment.of(n)` and `Bytes.of(n)`. An edit is refused if the items would end past the largest Int. It then fails with `TooLarge`, and changes nothing.

### Moves
A `Move` says that `count` items, starting at `index`, went from `old_offset` to `new_offset`. They take `size` bytes, with the padding between them. The index is from after the edit, and an item that you insert or resize is never in that edit's moves.

The moves come in the order in which it's safe to copy them within one buffer, so moves toward the end come last first. Write an inserted or resized item's bytes after them. An edit has at most one move for each different alignment among the items, however many items move. A realigned item counts with the looser of its old and new alignments.

### Gaps
A `Gap` is all the padding before the item at `next_index`, just as `find` describes it. A patch lists every gap that could hold anything but filler once you've copied the moves, if all padding held filler before. That's so for any filler, and whatever the buffer's new bytes held when it grew. Clear the gaps after you copy the moves, since a move's bytes may still be in one until then.

The gaps are at their offsets after the edit, in order, and none is empty. One may be clean already, but each borders on the edited item, the removed item's place or a move, and none is inside a move. So an edit has at most two more gaps than moves. Bytes past the new end are yours to drop. A push has no patch, because its item's `placement` gives its padding.

### Changing an alignment
`realign_with_gaps(index, alignment)` gives an item a new alignment, which its placement shows and later edits and batches go by. It keeps its index, size and value. A batch can't make this edit.

The item gets the least padding that its new alignment allows, as every item does.
- With a stricter alignment, it stays if it's at a multiple already. Otherwise it goes forward to the next one, and pushes later items along.
- With a looser alignment, it goes back if it now needs less padding, and later items may follow it.

If the item moves, it's in the moves with all its bytes, and shares a move with the items after it that moved equally far. So `apply` is all that your buffer needs, and there's nothing to write.

## Batches
Each single edit may shift all that follows it, so it can be cheaper to make many as one *batch*. A batch copies each byte at most once, straight to where it ends up, and happens wholly or not at all. `apply` and `write` are the same as above.

```stet
import local/aligned { Edit, Item, Patch, Sequence }

const filler: u8 = '.'

fn apply(edit buffer: List<u8>, patch: Patch, end: Int) {
  buffer.grow_to(end, filler)
  for move in patch.moves { buffer.copy_items(move.old_offset, move.new_offset, move.size) }
  buffer.truncate(end)
  for gap in patch.gaps { buffer[gap.offset..gap.offset + gap.size].fill(filler) }
}

fn write(edit buffer: List<u8>, offset: Int, bytes: [u8]) {
  buffer[offset..offset + bytes.size].copy_from(bytes)
}

// Each mesh's value is the letter that it's drawn with.
fn mesh(letter: Str, size: Int, alignment: Int) -> Item<Text> {
  Item { size, alignment, value: letter }
}

fn main() {
  var layout = Sequence<Text>.new()
  for item in [mesh("A", 5, 1), mesh("B", 2, 1), mesh("C", 3, 4), mesh("D", 2, 4)] {
    layout.push(item)
  }

  var buffer = List.filled(layout.end(), filler)
  layout.each((at, letter) => write(edit buffer, at.offset, letter.repeat(at.size)))
  Console.print(buffer.utf8_lossy())  // AAAAABB.CCC.DD

  // Every index is from before the batch, so the order doesn't matter here.
  edits: List<Edit<Text>> = [:insert(3, mesh("N", 6, 2)), :remove(1), :resize(0, 2)]

  // This changes nothing. It fails with TooLarge if the batch would.
  capacity = 32
  if layout.end_after(edits) > capacity { return Console.print("the buffer is too small") }

  outcome = layout.edit_all(edits)
  apply(edit buffer, outcome.patch, layout.end())
  for at in outcome.writes {
    write(edit buffer, at.offset, layout.value(at.index).repeat(at.size))
  }

  Console.print(buffer.utf8_lossy())  // AA..CCC.NNNNNN..DD

  for item in outcome.removed { Console.print("{item.value} was removed") }  // B
  if outcome.renumbering.new_index(2) is some(index) { Console.print("C is now item {index}") }  // 1
}
```

A batch is a list of `:insert(index, item)`, `:resize(index, size)` and `:remove(index)`, in any order.
- Every index is from before the batch, and one that's out of range panics.
- An insert goes before the item at its index, or in that item's place if it's removed, or at the end. Inserts at one index keep their order.
- If an item is resized twice, the last size counts. A removal beats any resize, and removing an item twice removes it once.
- `edit_all` and `end_after` fail with `TooLarge` exactly when the final layout wouldn't fit. Then nothing changes, and `edit_all` drops the new items.

The indexes in an `Outcome` are from after the batch.

| Field | What it has |
|-|-|
| `patch.moves` | It has every surviving item whose offset changed, once. A resized item takes along as many of its first bytes as it has room for, and a move's size counts only those. Neighbors that moved equally far share a move, unless an item was inserted or removed between them, or the first one's size changed. Moves toward the start come first, by rising index, and then those toward the end, by falling index. |
| `patch.gaps` | It has every gap that could hold anything but filler after the copies. They're whole and in order, and none is empty. One may be clean already, but each borders on a move, an item to write or a removed item's place, and none is inside a move. |
| `writes` | It has the `Placement` of every inserted item, and of every surviving item that was resized, even to the same size, in order. |
| `removed` | It has the removed items, in their old order and with their old sizes. |
| `renumbering` | Its `new_index(old_index)` returns an item's new index, or none if it was removed, in logarithmic time. |

## Speed
With n items, a lookup takes O(log n) time, and an edit with k moves takes O((k + 1) log n). A batch of e edits, or asking about one, takes O((e + k) log(n + e)).

All the times here are for native builds. JavaScript gives the same answers far more slowly, and took 20 s for the load below. bench/main.stet measured a call at a random position, with about two moves for each edit.

| Items | `offset` | `find` | `resize` |
|-:|-:|-:|-:|
| 1,000 | 10 ns | 27 ns | 90 ns |
| 1,000,000 | 30 ns | 70 ns | 165 ns |
| 10,000,000 | 130 ns | 240 ns | 400 ns |

With its gaps, a resize took between 1.3 and 1.9 times as long. In a batch of 100, it took between 1.5 and 3.5 times as long. A change of alignment took no longer than a resize with its gaps.

bench/load.stet pushes a million items, makes five million mixed calls and visits every item ten times. That took 0.75 s and peaked at 15.4 MB, which is about 15 bytes for an item with an Int for its value. A long sequence mostly waits for memory, so when other programs were crowding the processor's cache, the load took up to 1.2 s and the table's larger times were about twice as long.

Items of 64 KB or more, counting their alignment, take about 9 more bytes each, as do their neighbors, and are somewhat slower. bench/unusual.stet times those, tiny sequences and other odd cases.

## What's proved and what's only tested
A rule that's *proved* has been checked by Stet's prover for every input, after any series of edits, in the code that you run. One that's *tested* has only been tried on examples.

### Proved
These rules are about the answers that you get.
- **Offsets are right.** `offset`, `placement` and `end` agree with laying the items out one by one with the least padding. `count` and `value` agree with the list of items.
- **Padding is never taken for an item.** `find` returns an item exactly when the offset is one of that item's bytes. Otherwise it returns the padding that the offset is in, or says truly that it's outside.
- **An edit does just what you asked,** and a batch leaves just the items that the rules under Batches give. `edit_value` changes nothing but the one value.
- **A refusal changes nothing.** An edit or a batch is refused exactly when the items would end past the largest Int. `end_after` gives the same end as the batch, or the same refusal.
- **Moves are exact.** An edit's moves name every item whose offset changed, with its true distance, and no item that stayed. They're in copying order, and neighbors that moved equally far share one. No two of a single edit's moves begin at items of the same alignment, so there are at most 63. Here a realigned item counts with the looser of its two alignments.
- **Gaps are only padding.** Each listed gap is all the padding before one item, so none of its bytes is an item's or past the end. The gaps are in order, and none is empty or inside a move. Each borders on an edit or a move, and a single edit has at most two more gaps than moves.
- **A batch's outcome is right.** Its moves, gaps, items to write, removed items and new indexes are the ones that the table under Batches describes.
- **A valid lookup, edit or batch ends,** and doesn't panic or overflow. A batch with an index that's out of range does panic.

These rules are about your buffer. It's *clean* if it is, byte for byte, what you'd get by writing every item afresh into filler.
- **No byte is lost.** Once you've copied the moves of an edit or a batch, every item that's left has its old bytes at its new offset. A resized item keeps as many as it has room for, and a realigned one keeps them all.
- **No old byte is left.** If you make an edit with gaps or a batch, apply its patch and write the inserted and resized items, a clean buffer is clean again. It doesn't matter what its new bytes held when it grew.

### Only tested, wholly or in part
- **Logarithmic time is only partly proved.** The items are kept in a tree. It's proved that the tree has at most log2(n) levels, or one if it's tiny, and that a lookup goes down it once. It's also proved that an edit or a batch searches it only a few times for each edit and each move, where a refused batch counts the moves that it would have had. Those proofs wouldn't notice other slow work, and they leave out `push`, `each`, `each_in`, `edit_value`, `new_index` and sorting a batch. Tests check that edits and batches stay quick among a million items, that calls visit little of the tree, and that the tree stays compact.
- **The calls of your closures are only partly proved.** Inside the package, it's proved that a visit reaches each item in your range once and in order, with its true placement and value, unless it fails. It's also proved that `edit_value` lends out the one value once, and keeps what's left there. That your closure is passed along unchanged, and that nothing else calls it, is only tested.
- **Values other than Ints are only tested.** The proofs use Ints for values, and this repository's own closures, though the package never looks inside a value. To have a rule proved for your own type, put a claim on a function of yours that makes the call.
- **The examples on this page are only tested.** The rules about your buffer are proved of copies of `apply` and `write`, in proved.stet and proved_batch.stet.

The tests also compare all of the answers with a plain list that's laid out one by one, and check that a bad index, size or alignment panics. Scripts check an optimized build's answers, and that a program can import the package without proving it again.

### Not covered
- The proofs that nothing panics leave out running out of memory or stack, and having more than 2^56 items. An edit, a batch or a visit recurses once for each level of the tree. For `each`, `each_in` and `edit_value`, those proofs only use closures that do next to nothing.
- A program that says `must not panic` can't use the package, since your numbers are checked at run time, and a build keeps many of the package's own checks. One that says `must only panic explicitly` can, if it tests each index against `count()` first.
- The times and the memory above were measured by hand, and nothing checks them.

If you'd like to change the package, AGENTS.md says how it works and where things are.
