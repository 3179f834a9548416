# aligned
An editable sequence of sized items with alignment requirements, for file builders and graphics buffers. Items are laid out in order from offset 0, each after the least padding that its alignment allows. You can insert, resize, realign and remove items, ask for any item's offset, and find what lies at an offset, all in logarithmic time. Each edit, or each batch of edits, can tell you the ranges that moved and the padding to clear. The bytes themselves stay with you.

Add it to a project with `stet add PATH_TO_THIS_FOLDER local/aligned`, and then:

```stet
import local/aligned { Item, Patch, Sequence }

// A real file would have zeros here, but dots are easier to see.
const filler: u8 = '.'

// Copies an edit's moves, and then clears the padding that may have old bytes in it.
fn apply(edit buffer: List<u8>, patch: Patch, end: Int) {
  buffer.grow_to(end, filler)
  for move in patch.moves { buffer.copy_items(move.old_offset, move.new_offset, move.size) }
  buffer.truncate(end)
  for gap in patch.gaps { buffer[gap.offset..gap.offset + gap.size].fill(filler) }
}

fn write(edit buffer: List<u8>, offset: Int, bytes: [u8]) {
  buffer[offset..offset + bytes.size].copy_from(bytes)
}

fn main() {
  var layout = Sequence<Text>.new()
  layout.push(Item { size: 3, alignment: 1, value: "header" })    // at 0
  layout.push(Item { size: 8, alignment: 4, value: "index" })     // at 4
  layout.push(Item { size: 4, alignment: 16, value: "vertices" }) // at 16
  var buffer = List.filled(layout.end(), filler)
  for index, bytes in ["HHH", "IIIIIIII", "VVVV"] {
    write(edit buffer, layout.offset(index), bytes)
  }

  Console.print(buffer.utf8_lossy())  // HHH.IIIIIIII....VVVV

  // A longer header moves the index, but the padding before the vertices absorbs the change.
  patch = layout.resize_with_gaps(0, 6)
  apply(edit buffer, patch, layout.end())
  write(edit buffer, layout.offset(0), "HHHHHH")
  Console.print(buffer.utf8_lossy())  // HHHHHH..IIIIIIIIVVVV

  match layout.find(7) {
    :item(at) => Console.print("7 is in {layout.value(at.index)}")
    :padding(gap) => Console.print("7 is in {gap.size} bytes of padding")  // 2 bytes
    :outside => Console.print("7 is past the end")
  }

  // With a new alignment, the index is in the moves itself, so there's nothing to write.
  stricter = layout.realign_with_gaps(1, 16)
  apply(edit buffer, stricter, layout.end())
  Console.print(buffer.utf8_lossy())  // HHHHHH..........IIIIIIII........VVVV

  looser = layout.realign_with_gaps(1, 2)
  apply(edit buffer, looser, layout.end())
  Console.print(buffer.utf8_lossy())  // HHHHHHIIIIIIII..VVVV
}
```

An insert takes the same three steps: edit, apply and write. A removal has nothing to write. demo/main.stet is a small file builder that inserts, resizes and removes. Run it with `stet run demo/main.stet`.

| Call | What it does |
|-|-|
| `push(item)` | Adds an item at the end. |
| `insert_with_gaps(index, item)` | Adds an item at an index, and returns a `Patch`, which has the `moves` to copy and the `gaps` to clear. |
| `resize_with_gaps(index, size)` | Changes an item's size, and returns a `Patch`. |
| `remove_with_gaps(index)` | Returns the item that it took out, and a `Patch`. |
| `insert`, `resize`, `remove` | Make the same edits, and return just the moves in place of a `Patch`. They're faster, but copying only the moves can leave old bytes in padding, even those of an item that you removed. |
| `realign_with_gaps(index, alignment)` | Changes an item's alignment, and returns a `Patch`. See Changing an alignment, below. |
| `edit_all(edits)` | Makes a batch of edits as one, and returns an `Outcome`. See Batches, below. |
| `end_after(edits)` | Returns where the items would end after a batch, and changes nothing. |
| `count()`, `end()` | Return the number of items, and where the last one ends. |
| `offset(index)` | Returns an item's offset. |
| `placement(index)` | Returns its `index`, `offset`, `size` and `alignment`, and the `padding` before it. |
| `value(index)`, `edit_value(index, change)` | Read or change the value that you stored with it. |
| `find(offset)` | Returns `:item(placement)`, `:padding(gap)` or `:outside`. |
| `each(visit)`, `each_in(index, count, visit)` | Visit placements and values in order. |

An alignment is any power of two, and a size is 0 or more. Any other, or an index that's out of range, is the caller's mistake and panics, so check numbers from outside with `Alignment.of(n)` and `Bytes.of(n)`. An edit fails with `TooLarge` if the items would end past the largest Int. A refused `push` or `insert`, with gaps or without, doesn't give its item back.

## Moves
A `Move` says that `count` items, starting at `index`, went from `old_offset` to `new_offset`. They take `size` bytes, with the padding between them. The index is from after the edit, and an item that you insert or resize is never in that edit's moves.

The moves come in the order in which it's safe to copy them within one buffer, so moves toward the end come last first. Write an inserted or resized item's bytes after them. An edit has at most one move for each different alignment among the items, however many items move. A realigned item counts with the looser of its old and new alignments.

## Gaps
A `Gap` is all the padding before the item at `next_index`, just as `find` describes it. A patch lists every gap that could hold anything but filler once you've copied the moves, if all padding held filler before. That's so for any filler, and whatever the buffer's new bytes held when it grew. Clear the gaps after you copy the moves, since a move's bytes may still be in one until then.

The gaps are at their offsets after the edit, in order, and none is empty. One may be clean already, but each borders on the edited item, the removed item's place or a move, and none is inside a move. So an edit with k moves has at most k + 2, and it takes one lookup to find each. Bytes past the new end are yours to drop. A push has no patch, because its item's `placement` gives its padding.

## Changing an alignment
`realign_with_gaps(index, alignment)` gives an item a new alignment, which its placement shows and later edits and batches go by. It keeps its index, size and value. A batch can't make this edit.

The item gets the least padding that its new alignment allows, as every item does.
- With a stricter alignment, it stays if it's at a multiple already. Otherwise it goes forward to the next one, and pushes later items along.
- With a looser alignment, **it goes back if it now needs less padding**, and later items may follow it. So apply the patch in this case too.

If the item moves, it's in the moves with all its bytes, and shares a move with the items after it that moved equally far. So `apply` is all that your buffer needs, and there's nothing to write.

## Batches
Each single edit may shift all that follows it. A batch copies each byte at most once, straight to where it ends up, and happens wholly or not at all. `apply` and `write` are the same as above.

```stet
import local/aligned { Edit, Item, Patch, Sequence }

const filler: u8 = '.'

fn apply(edit buffer: List<u8>, patch: Patch, end: Int) {
  buffer.grow_to(end, filler)
  for move in patch.moves { buffer.copy_items(move.old_offset, move.new_offset, move.size) }
  buffer.truncate(end)
  for gap in patch.gaps { buffer[gap.offset..gap.offset + gap.size].fill(filler) }
}

fn write(edit buffer: List<u8>, offset: Int, bytes: [u8]) {
  buffer[offset..offset + bytes.size].copy_from(bytes)
}

// Each mesh's value is the letter that it's drawn with.
fn mesh(letter: Str, size: Int, alignment: Int) -> Item<Text> {
  Item { size, alignment, value: letter }
}

fn main() {
  var layout = Sequence<Text>.new()
  for item in [mesh("A", 5, 1), mesh("B", 2, 1), mesh("C", 3, 4), mesh("D", 2, 4)] {
    layout.push(item)
  }

  var buffer = List.filled(layout.end(), filler)
  layout.each((at, letter) => write(edit buffer, at.offset, letter.repeat(at.size)))
  Console.print(buffer.utf8_lossy())  // AAAAABB.CCC.DD

  // Every index is from before the batch, so the order doesn't matter here.
  edits: List<Edit<Text>> = [:insert(3, mesh("N", 6, 2)), :remove(1), :resize(0, 2)]

  // This changes nothing. It fails with TooLarge if the batch would.
  capacity = 32
  if layout.end_after(edits) > capacity { return Console.print("the buffer is too small") }

  outcome = layout.edit_all(edits)
  apply(edit buffer, outcome.patch, layout.end())
  for at in outcome.writes {
    write(edit buffer, at.offset, layout.value(at.index).repeat(at.size))
  }

  Console.print(buffer.utf8_lossy())  // AA..CCC.NNNNNN..DD

  for item in outcome.removed { Console.print("{item.value} was removed") }  // B
  if outcome.renumbering.new_index(2) is some(index) { Console.print("C is now item {index}") }  // 1
}
```

A batch is a list of `:insert(index, item)`, `:resize(index, size)` and `:remove(index)`, in any order.
- Every index is from before the batch, and one that's out of range panics.
- An insert goes before the item at its index, or in that item's place if it's removed, or at the end. Inserts at one index keep their order.
- If an item is resized twice, the last size counts. A removal beats any resize, and removing an item twice removes it once.
- `edit_all` and `end_after` fail with `TooLarge` exactly when the final layout wouldn't fit. Then nothing changes, and `edit_all` drops the new items.

The indexes in an `Outcome` are from after the batch.

| Field | What it has |
|-|-|
| `patch.moves` | Every surviving item whose offset changed, once. A resized item takes along as many of its first bytes as it has room for, and a move's size counts only those. Neighbors that moved equally far share a move, unless an item was inserted or removed between them, or the first one's size changed. Moves toward the start come first, by rising index, and then those toward the end, by falling index. |
| `patch.gaps` | Every gap that could hold anything but filler after the copies, whole, not empty and in order. One may be clean already, but each borders on a move, an item to write or a removed item's place, and none is inside a move. |
| `writes` | The `Placement` of every inserted item, and of every surviving item that was resized, even to the same size, in order. |
| `removed` | The removed items, in their old order and with their old sizes. |
| `renumbering` | `new_index(old_index)` returns an item's new index, or none if it was removed, in logarithmic time. |

## How it works
Wherever a stretch of items starts, three numbers say where it ends: its size from offset 0, its strictest alignment, and how many bytes the padding before that item can absorb. A B-tree keeps each node laid out as if it started at 0, with those numbers for every prefix of it, so a lookup does a few steps at each level. An edit only visits the items whose padding can change, and shifts the rest with vector instructions. A lookup takes O(log n) time, and an edit with k moves takes O((k + 1) log n).

A batch is sorted, and its final layout is worked out from the old tree, with a few lookups for each edit and each move. That's all that `end_after` does. `edit_all` then edits the tree without looking for moves, and makes the removals and shrinks first, so that the items fit at every step. With e edits and k moves, either takes O((e + k) log(n + e)) time.

bench/main.stet measured these times for a call at a random position, with about two moves for each edit:

| Items | `offset` | `find` | `resize` |
|-:|-:|-:|-:|
| 1,000 | 10 ns | 27 ns | 90 ns |
| 1,000,000 | 30 ns | 70 ns | 165 ns |
| 10,000,000 | 130 ns | 240 ns | 400 ns |

With its gaps, a resize took between 1.3 and 1.9 times as long. In a batch of 100, it took between 1.5 and 3.5 times as long. A change of alignment took no longer than a resize with its gaps.

bench/load.stet pushes a million items, makes five million mixed calls and visits every item ten times. That took 0.75 s and peaked at 15.4 MB, which is about 15 bytes for an item with an Int for its value. A long sequence mostly waits for memory, so when other programs were crowding the processor's cache, the load took up to 1.2 s and the table's larger times were about twice as long.

Items of 64 KB or more, counting their alignment, take about 9 more bytes each, as do their neighbors, and are somewhat slower. bench/unusual.stet times those, tiny sequences and other odd cases.

## What's proved
These hold for the code that callers run, after any series of edits, within the limits in the next section. Below, n is the number of items, k the number of moves and e the number of edits in a batch.

Lookups and single edits, whose claims are in aligned.stet:
- **Offsets.** `offset`, `placement` and `end` agree with laying the items out one by one with the least padding. `count` and `value` agree with the list of items.
- **Finding.** `find` returns an item exactly when the offset is one of that item's bytes. Otherwise it returns the padding that the offset is in, or says truly that it's outside.
- **Edits.** A push, an insert, a resize, a removal or a change of alignment does just what was asked to the list of items. It's refused exactly when the items would end past the largest Int, and then changes nothing. `edit_value` changes nothing but the one value.
- **Moves.** An edit's moves name every item whose offset changed, with its true distance, and no item that stayed. They're in copying order, and neighbors that moved equally far share one.
- **Gaps.** Each listed gap is all the padding before one item, and isn't empty. It borders on the edit or on a move, and isn't inside a move. They're in order, and there are at most k + 2.
- **Steps.** The tree has at most log2(n) levels, or one if it's tiny. A lookup goes down it once. An edit goes down it at most three times, apart from finding its moves and gaps. An accepted edit works out at most k + 3 offsets at each level, and k + 2 more for its gaps.
- **No panics.** A valid lookup or edit ends, and doesn't panic or overflow.

Your buffer, in proved.stet. A *clean* buffer is, byte for byte, what you'd get by writing every item afresh into one filler byte.
- **No old byte is left.** After an edit with gaps, and the `apply` and `write` shown above, a clean buffer is clean again. It doesn't matter what its new bytes held when it grew.
- **A realigned item needs no writing.** After `realign_with_gaps` and just `apply`, every item has all its old bytes at its new offset, and a clean buffer is clean again.
- **Only padding is cleared.** No byte of a listed gap is an item's, or past the end.
- **No byte is lost.** After you copy the moves of a plain `insert`, `resize` or `remove`, every other item has its bytes at its new offset. A resized item keeps as many of its bytes as it has room for.
- **Moves are few.** No two of an edit's moves begin at items of the same alignment, so there are at most 63. A realigned item counts with the looser of its old and new alignments.

Batches, in aligned.stet, batch.stet and proved_batch.stet:
- **All or nothing.** `edit_all` leaves just the items that the rules under Batches give. It's refused exactly when those wouldn't fit, and then changes nothing. `end_after` gives the same end, or the same refusal.
- **A batch's answer.** Its moves, gaps, items to write, removed items and new indexes are the ones that the table under Batches describes.
- **A batch's steps.** Making a batch, or asking about it, takes at most 3k + 9e + 6 lookups in the tree. Making it also edits the tree at most 2e times. Each of those goes down the tree at most twice. For a refused batch, k counts the moves that it would have had.
- **No panics in a batch.** A batch panics if an index is out of range. Otherwise it ends, and doesn't panic or overflow.
- **No old byte is left by a batch.** After `apply` and writing the listed items, a clean buffer is clean again.
- **No byte is lost by a batch.** After `apply`, every surviving item has as many of its old bytes as it has room for, at its new offset.

Closures, in callbacks.stet and proved.stet. These two rules are proved of the tree inside a sequence, and so is that it gets your range or index. That it gets your closure unchanged, and that nothing else calls the closure, is only tested.
- **Visits.** `each` and `each_in` visit each item in the range once and in order, with its true placement and its value, unless a visit fails.
- **Changing a value.** `edit_value` calls the closure once, with the item's value, and what it leaves there is kept.

The claims' terms are defined in layout.stet, change.stet, gaps.stet, revision.stet and outcome.stet, and proofs/ has the lemmas.

## Where the proofs stop
- The proofs are checked for values that are Ints, and for the closures that this repository uses. The tree never looks inside a value. To have a claim proved for your own type, put a claim on a function of yours that makes the call.
- Logarithmic time as a whole is only tested. The proofs count just the steps named above, and wouldn't notice other slow work. Nothing is proved about the time of `push`, `each`, `each_in`, `edit_value` or `new_index`, or of sorting a batch.
- "No panics" leaves out running out of memory or stack, and having more than 2^56 items. An edit, a batch or a visit recurses once for each level of the tree. For `each`, `each_in` and `edit_value`, it's only proved with closures that do next to nothing.
- The rules about your buffer are proved of copies of `apply` and `write`, in proved.stet and proved_batch.stet. The examples above are only tested, by test/readme.sh.
- Your indexes, sizes and alignments are checked at run time, and a build keeps many of the package's own checks, though they're proved never to fail. So a program that says `must not panic` can't use the package. One that says `must only panic explicitly` can, if it tests each index against `count()` first.

## What's only tested
- Nodes stay at least a quarter full, apart from the root, the last leaf and the last branch at each depth, and pushes fill them. The proof only needs two entries in each.
- Apart from its own path, an edit enters at most one node at each level for each of its moves, and for the item that absorbs it. A push, a short visit and an edit of a value only enter the nodes on their way. tree.tests counts them.
- `find`'s first guess within a leaf is right from the leaf's strictest item on. Before that item, it may have to step through the leaf.
- An edit that moves half a million items is quick, and so is finding the gaps of one that moves a million.
- A change of alignment that moves a million items is quick. One with an index that's out of range, or an alignment that isn't a power of two, panics.
- A batch that moves a million items is quick, and so are asking about it, sorting 200,000 edits, and finding new indexes after 100,000.
- A batch's edits of the tree enter no node to look for moves that a later edit would undo. tree.tests counts them.

The tests also compare all of the answers with a plain list that's laid out one by one. test/load.sh checks that an optimized build gives the benchmark's load the answers that the package gave before it was tuned. test/import.sh checks that a program can import the package without proving it again.

The times and the memory above were measured by hand, and nothing checks them.
