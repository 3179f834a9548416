# Reviews

## 2027-01-09, of d7e22de
**I found no bug.**

### For the owner to decide
README.md or NOTES.md already names each of these. I tried them, and each could hurt a user.
1. **A plain `remove`, `resize` or `insert` can leave old bytes in padding.** With A, BBB and C [4], `remove(1)` returns no moves, so the buffer is still `ABBBC`, and a file saved from it has the removed item in it. The edits `_with_gaps` clear it, but the plain ones have the shorter names.
2. **A looser alignment can move an item back,** though the ticket says that it "has no need to move". With A, BB [8] and C, aligning 1 to 2 gives the move (1, 2, 8, 2, 3). That's SPEC.md's least padding, but a caller who skips the patch there reads the wrong bytes. It's the open question in NOTES.md.
3. **A refused `push`, `insert` or `edit_all` drops the new items.** After an item of size 2^63 - 1, I pushed one whose value can't be copied, and got `TooLarge` with no way to get the value back. It takes a layout near 2^63 bytes, as a size read from a bad file could give.

### What I tried
All of it was in optimized builds of programs that import the package.
- **Answers.** About 90,000 single edits and 34,000 batches were accepted and 9,000 more refused, with lookups and visits after each. All matched a model that I wrote separately, in Python. The sequences began with up to 50,000 items, and were copied and swapped along the way. I used empty items, sizes around 64 KB and over 4 GB, alignments up to 2^62, ends within a few bytes of the largest Int, and batches with many edits at one index. About a fifth of this ran under valgrind, which has no AVX-512.
- **Values that aren't Ints,** which the proofs leave out: texts, Bools, empty records, 64 KB arrays and sequences inside a sequence. Each stayed with its item.
- **Time.** Six awkward layouts, each with 10,000 and with 10 million items, such as all empty items, 50 rising alignments, and one alignment of 2^62 at the end. Lookups, edits and refusals took under 2 µs each. A batch that removed nearly all of 10 million items took about 2 s.
- **Mistakes.** Negative sizes, bad alignments and indexes out of range, in 17 kinds of call, all panicked.
- **Importing.** A program that says `must only panic explicitly`, and makes edits with gaps and a batch, passed `stet release`.

### What's called proved
README.md said more than the claims do about closures. In a scratch copy, I made `each_in` skip empty items and `edit_value` call its closure twice, and `stet prove` still passed. The tests caught both, and the committed code has neither slip. README.md now says which part is only tested.
