# Notes

## Open questions
- **Is cycle notation wanted?** It leaves out fixed points, and the spec rejects any input that omits
  a point. So a permutation is written only as the full list of its images.
- **May points have other labels than 1 to n?** For now they may not.
- **Should a recipe be one flat word in the starting permutations?** Such a word can be
  astronomically long. So a recipe names entries of the chain, and the certificate makes each entry
  from the starting permutations and earlier entries.

## Rules that must always hold
1. Every recipe, replayed by a plain checker, produces its target exactly.
2. A target is called unreachable only if no sequence of the starting permutations produces it.
3. The count of reachable arrangements is exact, and doesn't depend on the order of the input.
4. Any input that repeats or omits a point is rejected.
5. The checker accepts no certificate that says something false.

## Other rules
