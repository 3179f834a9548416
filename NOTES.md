# Notes

## Rules that must always hold
1. **Offsets.** Every item is where I'd put it by laying the items out one by one from offset 0, with the least padding that its alignment allows. That's so even if a looser alignment takes it back.
2. **Finding.** An offset is attributed to an item exactly when it's one of that item's bytes, and never when it's in padding.
3. **Moves.** An edit reports every item that moved, with its old and new offsets, and no item that stayed. So the moves stop where padding has absorbed the change.
4. **My buffer.** If I copy the moves of an edit or a batch in the order given, I lose no byte of another item, and a realigned item keeps all its own. If I then clear the listed gaps and write the inserted and resized items, my buffer is, byte for byte, the one that I'd get by writing every item afresh into filler. Nothing that I'm told to clear is an item's byte, or past the end.
5. **Refusals.** An edit or a batch happens wholly or not at all, and no offset ever wraps around. A batch's end, or its refusal, is just what I was told beforehand.
6. **Time.** A lookup takes logarithmic time, whatever edits came before. An edit, its gaps, a batch and a question about a batch take logarithmic time for each edit and each move, however many items there are or move.

## Other rules
- There are no handles to items that outlast an insert or a removal.
- An item of size 0 is aligned like any other, and is reported when its offset changes, so a move's size can be 0. It has no bytes, so `find` never returns it.
- A gap is the padding before one item, so an item of size 0 can divide a run of padding into two gaps.
- There's no padding after the last item. To round a buffer's size up, end it with an item of size 0 that has that alignment.
- Every index in a batch is checked before anything else. So one that's out of range panics with nothing changed, whether I ask about the batch or make it, and even if the batch is also too large.
- Turning an old index into a new one panics unless there was an item at that index. The old count isn't such an index.
- A move of a batch can have a size of 0 because its item was resized to 0 or from 0.
- Giving an item the alignment that it already has is allowed, and moves nothing.
