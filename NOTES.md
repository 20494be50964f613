# Notes

## Open questions
None.

## Rules that must always hold
1. Every recipe, replayed by a plain checker, produces its target exactly.
2. A target is called unreachable only if no sequence of the starting permutations produces it.
3. The count of reachable arrangements is exact, and doesn't depend on the order of the input.
4. Any input that repeats or omits a point is rejected. No point appears twice on a line, even in
   different cycles. A point outside a line's cycles isn't omitted, since it's its own image.
5. The checker accepts no certificate that says something false. This rule and the one above hold
   whichever options are given.
6. `check` says that generators or targets match only if the certificate lists exactly the user's, in
   the user's order, on the user's number of points.
7. A certificate that `certify` wrote from the user's files, with or without `--words`, passes when
   it's checked against them.
8. The checker searches for nothing, replays each recipe one name at a time, and shares no code with
   what writes certificates. It may use vector instructions and several cores, and the user's
   generators and targets may go through the readers that `certify` uses.
9. Every word, replayed in the user's generators, gives its target exactly, and a target gets a word
   just when it's reachable.
10. No word is called `shortest` if a shorter one gives its target.
11. No answer, word or certificate depends on whether a permutation was given as cycles or as a list.
12. A file of lists that was accepted before cycles could be read gets the same output as it did then,
    unless a comment holds a vertical tab, a form feed, U+0085, U+2028 or U+2029.
13. No command answers from one pipe that was given for two of its inputs.

## Other rules
- Points are labeled 1 to n.
- `()` may have spaces inside, but has to be alone on its line, so `()(1,2)` and `()()` are rejected.
- One cycle may have both kinds of separator, as in `(1,2 3)`. A comma between two cycles is stray.
- Recipes name entries of the chain. With `--words`, a target's recipe is a word in the generators,
  but an entry's still names other entries.
- A target that needs L steps is *near* if at most 1,000,000 arrangements, counting the unmoved one,
  take L steps or fewer. It gets the first of its shortest words, in the order `g1`, `g1'`, `g2`, ….
  No other target's word is called `shortest`, even if it is.
- Steps that move the points alike go by the first of their names, in every word. No step undoes the
  one before it.
- A target's word depends only on it and the generators.
- A line that goes on after a CR is rejected, even in a comment.
- A name has one spelling, so `e01` is rejected.
- A line has no greatest length, and README.md has to warn of the memory that one can take.
- One bad line rejects its whole file. The message names that line, and nothing goes to standard
  output. So `test` holds a bit for each target until the input ends. `certify` reads a large file
  twice, and holds 8 bytes for each target of any other input. `words` and `certify --words` read
  any input once, and hold 8 bytes for each target.
- If a file is overwritten between those two readings, the certificate is about the second, whatever
  its size. A bad line there still rejects the file, and leaves a certificate with no `end` line.
- If a file's size or modification time changes during a reading, the command exits with 2, and any
  certificate has no `end` line. A change that keeps both isn't noticed. Nor is one behind standard
  input, if that's already partly read or is open for writing too.
- Answers come in the order of the targets, with one for each repeat.
- Generators may repeat or move nothing. With none, only the unmoved arrangement is reachable.
- Without `--words`, a target's recipe has at most 15 entries, and needn't be the shortest. Entries,
  recipes and words may change with the order of the generators.
- Spaces, tabs and form feeds separate the words of a line. It may end with several CRs.
- A point or a count may be written with leading zeros.
- A certificate has no blank lines or comments, and one without its `end` line is rejected.
- `check` reads the generators, then the targets, then the certificate, each once and to its end, and
  names the first file that's at fault. The targets are read on the generators file's number of points.
- Giving `--generators` or `--targets` twice is a wrong command line, so no file is silently ignored.
- A file or a terminal may be given for two inputs, and is read for each in turn.
- A named pipe that's given twice is never opened, so its writer may be left waiting.
