# Notes

## Open questions
- **May an item move back when its alignment is lowered?** The ticket "Change an item's alignment" says that an item that's already at a multiple of its new alignment "has no need to move". SPEC.md and rule 1 below ask for the least padding. They clash when a lower alignment needs less padding than the item has. I kept rule 1: in `A.......BBC`, lowering BB from 8 to 2 gives `A.BBC`, and the moves say so. If the item should stay, rule 1 has to change, since offsets would then depend on earlier edits.

## Rules that must always hold
1. Every item is where I'd put it by laying the items out one by one from offset 0, with the least padding that its alignment allows.
2. An offset is attributed to an item exactly when it's one of that item's bytes, and never when it's in padding.
3. An edit reports every item that moved, with its old and new offsets, and no item that stayed. So the moves stop where padding has absorbed the change.
4. If I copy the moves within my buffer in the order given, I lose no byte of another item.
5. An edit that's refused changes nothing, and no offset ever wraps around.
6. A lookup takes logarithmic time, whatever edits came before, and an edit takes no longer for moving many items.
7. If I copy the moves, clear the listed padding and write the edited item, my buffer is, byte for byte, the one that I'd get by writing every item afresh into filler.
8. Nothing that I'm told to clear is an item's byte, or past the end.
9. Learning what to clear takes logarithmic time for the edit and for each of its moves, however many items moved.
10. If I copy a batch's moves in order, clear its gaps and write its items, my buffer is, byte for byte, the one that I'd get by writing every item afresh into filler.
11. A batch happens wholly or not at all, and its end or its refusal is just what I was told beforehand.
12. A batch, or asking about one, takes logarithmic time for each edit and each move, however many items there are or move.
13. If I change an item's alignment, copy the moves and clear the gaps, the item has all its old bytes, and I have nothing to write.
14. Changing an alignment takes logarithmic time for the edit and for each of its moves, however many items move.

## Other rules
- Items are named by index, as in a list. There are no handles that outlast an insert or a removal.
- An item of size 0 is aligned like any other, and is reported when its offset changes, so a move's size can be 0. It has no bytes, so `find` never returns it.
- A gap is the padding before one item, so an item of size 0 can divide a run of padding into two gaps.
- There's no padding after the last item. To round a buffer's size up, end it with an item of size 0 that has that alignment.
- Every index in a batch is checked before anything else. So one that's out of range panics with nothing changed, whether I ask about the batch or make it, and even if the batch is also too large.
- Turning an old index into a new one panics unless there was an item at that index. The old count isn't such an index.
- A move of a batch can have a size of 0 because its item was resized to 0 or from 0.
- Giving an item the alignment that it already has is allowed, and moves nothing.
