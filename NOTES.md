# Notes

## Rules that must always hold
1. Every recipe or word, replayed by a plain checker, produces its target exactly.
2. A target gets a recipe or a word just when some sequence of the generators produces it, and is
   called unreachable only if none does.
3. No word is called `shortest` if a shorter one gives its target.
4. The count of reachable arrangements is exact, and doesn't depend on the order of the input.
5. Any input that repeats or omits a point is rejected, whichever options are given. No point appears
   twice on a line, even in different cycles. A point outside a line's cycles isn't omitted, since it's
   its own image.
6. No answer, word or certificate depends on whether a permutation was given as cycles or as a list.
7. The checker accepts no certificate that says something false, whichever options are given.
8. `check` says that generators or targets match only if the certificate lists exactly the user's, in
   the user's order, on the user's number of points.
9. A certificate that `certify` wrote from the user's files, with or without `--words`, passes when
   it's checked against them.
10. The checker searches for nothing, replays each recipe one name at a time, and shares no code with
    what writes certificates. It may use vector instructions and several cores, and the user's
    generators and targets may go through the readers that `certify` uses.
11. No command answers from one pipe that was given for two of its inputs.

## Other rules
- Spaces, tabs and form feeds separate the parts of a line. It may end with several CRs.
- A point or a count may be written with leading zeros.
- `()` may have spaces inside, but has to be alone on its line, so `()(1,2)` and `()()` are rejected.
- One cycle may have both kinds of separator, as in `(1,2 3)`. A comma between two cycles is stray.
- Generators may repeat or move nothing. With none, only the unmoved arrangement is reachable.
- A target that's repeated gets an answer each time.
- Without `--words`, a target's recipe names at most 15 entries of the chain, and needn't be the
  shortest. Entries, recipes and words may change with the order of the generators.
- Steps that move the points alike go by the first of their names, in every word.
- A certificate has no blank lines or comments.
- One bad line rejects its whole file. The message names that line, and nothing goes to standard
  output. So `test` holds a bit for each target until the input ends. `certify` reads a large file
  twice, and holds the targets of any other input. `words` and `certify --words` read any input once.
- If a file is overwritten between `certify`'s two readings, the certificate is about the second,
  whatever its size. A bad line there still rejects the file, and leaves a certificate with no `end` line.
- If a file's size or modification time changes during a reading, the command exits with 2, and any
  certificate has no `end` line. A change that keeps both isn't noticed. Nor is one behind standard
  input, if that's already partly read or is open for writing too.
- `check` reads the generators, then the targets, then the certificate, each once and to its end, and
  names the first file that's at fault. The targets are read on the generators file's number of points.
- Giving `--generators` or `--targets` twice is a wrong command line, so no file is silently ignored.
- A file or a terminal may be given for two inputs, and is read for each in turn.
- A named pipe that's given twice is never opened, so its writer may be left waiting.
