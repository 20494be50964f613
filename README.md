# permproof

Given some starting permutations (*generators*) of up to sixteen points, permproof counts the
arrangements that they can reach, decides which targets are among them, and writes a certificate
that anyone can check. It builds a stabilizer chain, and composes permutations with 16-byte SIMD
shuffles.

## Using it

    stet build -o tmp/permproof

    printf 'points 4\n2 3 4 1\n4 3 2 1\n' > tmp/square
    printf '2 1 4 3\n2 1 3 4\n' > tmp/targets

    tmp/permproof count tmp/square               # 8
    tmp/permproof test tmp/square tmp/targets    # reachable, then unreachable
    tmp/permproof certify tmp/square tmp/targets > tmp/certificate
    tmp/permproof check tmp/certificate          # valid certificate, and its totals

A permutation is a line that lists where points 1, 2, … go, so `2 3 4 1` sends 1 to 2 and 4 to 1.
A generators file begins with `points N`, and a targets file has only permutations. Both may have
blank lines and `#` comments. For the targets or a certificate, `-` means standard input.

The exit code is 0 for success, even if targets are unreachable, 1 for rejected input or a false
certificate, 2 for a wrong command line or an unreadable file, and 3 if output was lost.

It uses every core, unless `STET_CORES` sets a limit. These times are for 50 million targets in a
cached file, on four cores with AVX-512, with the output discarded. With only AVX2 they about double.

| Targets                          | `test` | `certify` | `check` |
|----------------------------------|--------|-----------|---------|
| 16 points                        | 0.22 s | 0.48 s    | 0.50 s  |
| 16 points, in columns with CR LF | 0.29 s | 0.63 s    | 0.50 s  |
| 12 points                        | 0.16 s | 0.37 s    | 0.37 s  |
| Peak memory                      | 13 MB  | 12 MB     | 5 MB    |

Files and pipes add their own time: saving the 3.8 GB certificate brings `certify` to about 2 s.
If its targets come from a pipe, it also needs about 9 bytes of memory for each. slow/load.py makes
these batches, and times them with the output saved.

## Certificates

The example writes this:

    permproof certificate 1
    points 4
    generator g1: 2 3 4 1
    generator g2: 4 3 2 1
    chain
    entry e1: 2 3 4 1 = g1
    entry e2: 4 3 2 1 = g2
    entry e3: 3 4 1 2 = e1 e1
    entry e4: 1 4 3 2 = e1 e2 e3'
    count 8
    reachable 2 1 4 3 = e4 e1
    unreachable 2 1 3 4
    end

A *recipe* follows each `=`. Apply its names from left to right, where `e3'` is the inverse of `e3`.
An empty recipe moves nothing. Lines come in the order shown, and names are numbered from 1.

A certificate stands alone, and is about the generators and targets that it lists, so see that those
are the ones you mean. To check the rest without this program:

1. See that every list of images has each point once.
2. Replay each recipe, using only names from earlier lines. It has to give that line's images.
3. File each entry under the first point that it moves, which is its *level*. No two entries of a
   level may send its point to the same place.
4. To *sift* a permutation, go through the points in order. If it moves that point, follow it with
   the inverse of that level's entry that sends the point to the same place. It fails if there's none.
5. Every generator has to sift, and so does every product of two entries. Then the chain is complete.
6. The count has to be the product, over the levels, of one more than the number of entries.
7. Each unreachable target has to fail to sift.

src/checker/ does this, and shares no code with the rest. So does `check` in test/independent.py.
The first takes lines about targets a batch at a time, if they're spelled as `certify` writes them.
It reads any other batch line by line, which is about twenty times slower.

## What's proved, and what's tested

*Reachable* means made by some sequence of the generators and their inverses. That definition, in
src/checker/arrangement.stet, says nothing of chains.

**Proved,** for calls that return:
- The entries in the recipe that the plain sift finds for a target, applied in order, produce that
  target exactly.
- If the checker accepts a count, exactly that many arrangements are reachable. Such a count is the
  same for any order of the generators.
- A target that passes the checker's replay is reachable, and one that fails to sift there isn't,
  whether it's checked alone or in a batch.
- The plain reader accepts a permutation's line just when it lists each point once, and returns
  those images.

**Checked on every run:** the search for a chain isn't proved. Before `count`, `test` or `certify`
answers, the checker has to accept the chain and its count.

**Only tested:**
- That the fast reader agrees with the plain one, and so accepts no line that the plain one rejects.
- That `certify`, which sifts two levels at a time, writes the recipes that the plain sift finds.
- The answers of `test`, and that `certify` finds a recipe for every reachable target. They're
  compared with exhaustive search and with both checkers. `check` confirms them for a certificate.
- That `check` accepts true certificates, and rejects a wrong recipe for a target that is reachable.
- That `check` accepts a batch only if it would accept each of its lines.
- Writing and parsing a certificate's text, sharing the lines among cores and adding up their
  results, and the command line.
