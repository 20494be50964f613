# Notes

## Open questions
- **Is cycle notation wanted?** It leaves out fixed points, and the spec rejects any input that omits
  a point. So a permutation is written only as the full list of its images.
- **May points have other labels than 1 to n?** For now they may not.
- **Should a recipe be one flat word in the starting permutations?** Such a word can be
  astronomically long. So a recipe names entries of the chain, and the certificate makes each entry
  from the starting permutations and earlier entries.
- **How plain must the plain checker be?** Here it means that the checker searches for nothing,
  replays each recipe one name at a time, and shares no code with what wrote the certificate. For
  speed, it does use vector instructions and several cores. test/independent.py uses neither.
- **Is `e01` another spelling of `e1`?** For now it's rejected, since a collaborator's checker is
  likely to compare names as text.
- **Should a CR alone end a line?** Editors disagree, so for now a line that goes on after one is
  rejected, even in a comment.
- **Should `check` also take the generators and targets that you mean?** For now it says only that a
  certificate is true of those that it lists, so one about a different problem is valid too.
- **Should a line have a greatest length?** The spec gives none, so a line of some gigabytes can use
  up the memory before it's rejected.

## Rules that must always hold
1. Every recipe, replayed by a plain checker, produces its target exactly.
2. A target is called unreachable only if no sequence of the starting permutations produces it.
3. The count of reachable arrangements is exact, and doesn't depend on the order of the input.
4. Any input that repeats or omits a point is rejected.
5. The checker accepts no certificate that says something false.

## Other rules
- One bad line rejects its whole file. The message names that line, and nothing goes to standard
  output. So `test` holds a bit for each target until the input ends. `certify` reads a large file
  twice, and holds 8 bytes for each target of any other input.
- If a file is overwritten between those two readings, the certificate is about the second, whatever
  its size. A bad line there still rejects the file, and leaves a certificate with no `end` line.
- If a file's size or modification time changes during a reading, the command exits with 2, and any
  certificate has no `end` line. A change that keeps both isn't noticed. Nor is one behind standard
  input, if that's already partly read or is open for writing too.
 in the order of the targets, with one for each repeat.
- Generators may repeat or move nothing. With none, only the unmoved arrangement is reachable.
- A target's recipe has at most 15 entries, and needn't be the shortest. Entries and recipes may
  change with the order of the generators.
- Spaces, tabs and form feeds separate the words of a line. It may end with several CRs.
- A point or a count may be written with leading zeros.
- A certificate has no blank lines or comments, and one without its `end` line is rejected.
