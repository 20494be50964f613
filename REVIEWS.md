# Reviews

## 2027-01-08, of 35e7741 (cycles)

**No bug found.**

### What I tried
- About 1,000 random sets of generators, as lists and cycles, including wreath products, affine groups
  and groups with several orbits. Counts and answers agree with SymPy's, each word replays to its
  target, and both kinds of certificate pass `check`.
- About 15,000 targets files, against a parser of my own, with odd spacing, comments, damaged lines
  and sizes at the buffers' edges, from files and pipes. Each certificate was also checked with a byte
  changed. These runs and the ones above were split between builds with and without AVX-512.
- Every near target, and all that need one step more, for three groups, against a search of my own.
- 50 million targets, a million generators, and lines of 100 MB.
- Pipes that stall for two minutes, named pipes, a terminal, links, a full disk, byte-order marks, two
  certificates in one file, and output appended to the input.
- A targets file that's overwritten, cut, extended, replaced or removed during a reading.

### For the owner to decide
README.md, NOTES.md or the ticket allows each of these, but each could hurt a user. The *square* is
README.md's example, whose count is 8.

1. **A typo that repeats a point in another cycle changes the problem, with no warning.** With
   `(1,4)(2,4)` for the square's `(1,4)(2,3)`, `count` prints 24, and that file's certificate gets
   `generators match`. This is the open question in NOTES.md.
2. **So does a file that's cut short just after a `)`.** Without its last six bytes, the square ends
   in `(1,4)`, and `count` prints 24. A list that's cut partway is rejected. The ticket's cases accept
   a last line with no line ending, so the program can't tell the two apart.
3. **A change that goes unnoticed gives answers about a mixture of two files.** While `test` read 20
   million lines of `(1,3)` for the square, I overwrote them with `(1,2)` and put the modification
   time back. It printed about 3 million `reachable` and 17 million `unreachable`, and exited with 0.
   The same happened, without putting the time back, behind a standard input that was open for
   writing too.
4. **A certificate's long lines add up in memory.** `check` took 1 GB for one line of 100 MB, as
   README.md warns, and 2.1 GB on four cores for eight such lines.
5. **`words` can take over a minute for a one-step answer.** With all 45,360 eight-cycles of nine
   points as generators, and the first as the only target, it took 79 s to print `shortest 1: g1`.
   `test` took 0.03 s. The ticket says that this limit can stay.

## 2027-01-08, of 46af7ba (a second look)

**No bug found.**

### What I tried
- 1,000 true certificates from a writer of my own, with other chains and recipes of up to 70 names.
  All pass `check`. About 16,000 variants were each rejected with the right line or difference. Most
  had a false line, a dropped line, an early `end` or a cut, at the edge of a batch or a piece.
- 30,000 odd or damaged generators files, against a parser of my own. It agrees on which are accepted,
  what they mean, and which line is bad.
- `words` on about 900 awkward sets of generators, such as two cycles that barely meet, a few
  involutions, and 100,000 repeats. Every word replays to its target. The longest had 308 steps, and
  the slowest run took 2.5 s. With exactly 1,000,000 arrangements within one step, a generator is
  near, and with 1,000,001 it isn't.
- 120 problems written as lists, through this build and the one from before cycles. `count`, `test`,
  `words` and both kinds of `certify` print the same bytes.
- 4.3 billion targets in an 8.6 GB file, through `test`, `certify` and `check`. The totals and a bad
  last line's number are right past 2^32.
- A generators file or a certificate that's overwritten, cut, extended, replaced or removed during a
  reading.
- Closed and non-blocking streams, sockets, slow readers, stopping and resuming, odd file names and
  command lines, limits on memory and file size, and `STET_CORES` from 1 to 256.

### For the owner to decide
These go on from the five above.

6. **A list in round brackets is read as a cycle, with no warning.** That's how Python prints a tuple
   of images. With the square's lists written as `(2, 3, 4, 1)` and `(4, 3, 2, 1)`, `count` prints 4,
   and that file's certificate gets `generators match`. The ticket asks for this reading. Before it,
   such a file was rejected.
7. **A line that's wrapped between two cycles becomes two permutations.** With the square's `(1,4)` on
   one line and an indented `(2,3)` on the next, `count` prints 24. A wrapped list is rejected.
8. **One pipe can be named for both files, and then the targets become generators.**
   `cat square targets | permproof certify /dev/stdin -` writes a valid certificate with four
   generators, a count of 24 and no targets. `test` prints nothing, and exits with 0. A `-` for the
   generators is refused, but `/dev/stdin` isn't.
9. **A comment runs on past a form feed, a vertical tab, U+0085 or U+2028,** which some viewers show as
   a new line. With `# flip`, one of those, and then `(1,4)(2,3)` as the square's last line, `count`
   prints 4. The same line with a CR is rejected.
10. **Running out of memory exits with 102, which README.md doesn't list,** though it advises limiting
    the memory of `check`. I saw it from `check /dev/zero` under `ulimit -v 1000000`.
