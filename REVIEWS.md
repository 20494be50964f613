# Reviews

## 2027-01-08, of 35e7741 (cycles)

**No bug found.**

### What I tried
- About 1,000 random sets of generators, as lists and cycles, including wreath products, affine groups
  and groups with several orbits. Counts and answers agree with SymPy's, each word replays to its
  target, and both kinds of certificate pass `check`.
- About 15,000 targets files, against a parser of my own, with odd spacing, comments, damaged lines
  and sizes at the buffers' edges, from files and pipes. Each certificate was also checked with a byte
  changed. These runs and the ones above were split between builds with and without AVX-512.
- Every near target, and all that need one step more, for three groups, against a search of my own.
- 50 million targets, a million generators, and lines of 100 MB.
- Pipes that stall for two minutes, named pipes, a terminal, links, a full disk, byte-order marks, two
  certificates in one file, and output appended to the input.
- A targets file that's overwritten, cut, extended, replaced or removed during a reading.

### For the owner to decide
README.md, NOTES.md or the ticket allows each of these, but each could hurt a user. The *square* is
README.md's example, whose count is 8.

1. **A typo that repeats a point in another cycle changes the problem, with no warning.** With
   `(1,4)(2,4)` for the square's `(1,4)(2,3)`, `count` prints 24, and that file's certificate gets
   `generators match`. This is the open question in NOTES.md.
2. **So does a file that's cut short just after a `)`.** Without its last six bytes, the square ends
   in `(1,4)`, and `count` prints 24. A list that's cut partway is rejected. The ticket's cases accept
   a last line with no line ending, so the program can't tell the two apart.
3. **A change that goes unnoticed gives answers about a mixture of two files.** While `test` read 20
   million lines of `(1,3)` for the square, I overwrote them with `(1,2)` and put the modification
   time back. It printed about 3 million `reachable` and 17 million `unreachable`, and exited with 0.
   The same happened, without putting the time back, behind a standard input that was open for
   writing too.
4. **A certificate's long lines add up in memory.** `check` took 1 GB for one line of 100 MB, as
   README.md warns, and 2.1 GB on four cores for eight such lines.
5. **`words` can take over a minute for a one-step answer.** With all 45,360 eight-cycles of nine
   points as generators, and the first as the only target, it took 79 s to print `shortest 1: g1`.
   `test` took 0.03 s. The ticket says that this limit can stay.
