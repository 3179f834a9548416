# Reviews

## 2027-01-09, of d7e22de
**I found no bug.**

### For the owner to decide
README.md or NOTES.md already names each of these. I tried them, and each could hurt a user.
1. **A plain `remove`, `resize` or `insert` can leave old bytes in padding.** With A, BBB and C [4], `remove(1)` returns no moves, so the buffer is still `ABBBC`, and a file saved from it has the removed item in it. The edits `_with_gaps` clear it, but the plain ones have the shorter names.
2. **A looser alignment can move an item back,** though the ticket says that it "has no need to move". With A, BB [8] and C, aligning 1 to 2 gives the move (1, 2, 8, 2, 3). That's SPEC.md's least padding, but a caller who skips the patch there reads the wrong bytes. It's the open question in NOTES.md.
3. **A refused `push`, `insert` or `edit_all` drops the new items.** After an item of size 2^63 - 1, I pushed one whose value can't be copied, and got `TooLarge` with no way to get the value back. It takes a layout near 2^63 bytes, as a size read from a bad file could give.

### What I tried
All of it was in optimized builds of programs that import the package.
- **Answers.** About 90,000 single edits and 34,000 batches were accepted and 9,000 more refused, with lookups and visits after each. All matched a model that I wrote separately, in Python. The sequences began with up to 50,000 items, and were copied and swapped along the way. I used empty items, sizes around 64 KB and over 4 GB, alignments up to 2^62, ends within a few bytes of the largest Int, and batches with many edits at one index. About a fifth of this ran under valgrind, which has no AVX-512.
- **Values that aren't Ints,** which the proofs leave out: texts, Bools, empty records, 64 KB arrays and sequences inside a sequence. Each stayed with its item.
- **Time.** Six awkward layouts, each with 10,000 and with 10 million items, such as all empty items, 50 rising alignments, and one alignment of 2^62 at the end. Lookups, edits and refusals took under 2 µs each. A batch that removed nearly all of 10 million items took about 2 s.
- **Mistakes.** Negative sizes, bad alignments and indexes out of range, in 17 kinds of call, all panicked.
- **Importing.** A program that says `must only panic explicitly`, and makes edits with gaps and a batch, passed `stet release`.

### What's called proved
README.md said more than the claims do about closures. In a scratch copy, I made `each_in` skip empty items and `edit_value` call its closure twice, and `stet prove` still passed. The tests caught both, and the committed code has neither slip. README.md now says which part is only tested.

## 2027-01-09, of e3d398c
**I found no bug.** I looked where the review above didn't, and have nothing to add to its list for the owner.

### What I tried
- **Other kinds of build.** A million random edits and batches matched a plain model, with the same output from a release, a plain build, `--dev`, `--min`, `--no-avx512`, JavaScript and Wasm. Half of the runs also patched a real buffer, with junk in its new bytes. Builds for aarch64 and riscv64 compiled, but I couldn't run them. This machine can't build for macOS or Windows.
- **The largest Int,** in all of those but the release. Of 120,000 edits and batches around that limit, 31,540 were refused, and about a fifth left the end exactly on it. Refusals, offsets and moves matched a model in 128 bits.
- **Growing and emptying.** In 18 million more edits, sequences grew to 200 or 120,000 items and were emptied, twice each, from the front, the back, the middle or at random. They matched the model. So did sequences of 60,000 on a stack of 128 KB.
- **Values with a cleanup.** Each of 187,370 was cleaned up exactly once, through removals, `edit_value`, batches that removed an item twice, and refused batches. Values of 256 KB, sequences nested 10,000 deep, and copies edited in four tasks all worked.
- **Closures.** Among 4,000 items, `each_in` was right for every range of up to 130, and `each` stopped at a failure at every index. The compiler refuses a visit that edits the sequence, and an `edit_value` closure that reads it.
- **Time that isn't proved.** With a million items, `edit_value`, short visits, empty batches, use as a queue, and inserting a value from the same sequence each took under 0.5 µs. A batch of a million inserts took 0.4 to 0.7 s in each of eight orders, including all at one index. bench/load.stet took 0.7 s, as README.md says, and 20 s as JavaScript.
- **Memory over a long life.** A million items peaked at under 19 MB through 30 million replacements. Fifty such sequences, each cut to 10 items in turn and kept, peaked at 16 MB in all.
- **README.md's advice on claims.** Claims of my own about resizing and realigning in a sequence of records were proved, in a program that says `must only panic explicitly`. `stet release` of the package passed too.
