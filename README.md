# permproof

permproof is for mathematicians who share claims about permutations of up to sixteen points. You give
it some starting permutations, called *generators*, and some *targets*. It counts the arrangements
that the generators can reach, and says which targets are among them. It can also write a
*certificate* of those answers, which a collaborator can check with or without this program.

## A first example

Run these commands at the top of a checkout. You need the Stet toolchain, `stet`.

    stet build -o tmp/permproof

    printf 'points 4\n(1,2,3,4)\n(1,4)(2,3)\n' > tmp/square
    printf '(1,2)(3,4)\n2 1 3 4\n' > tmp/targets

    tmp/permproof certify tmp/square tmp/targets > tmp/certificate
    tmp/permproof check tmp/certificate --generators tmp/square --targets tmp/targets

The generators turn and flip the four corners of a square. They can reach the first target, which is
another flip, but not the second, which swaps only corners 1 and 2. `certify` writes a certificate
that says so. `check` confirms that it's true and is about your files, and prints this:

    valid certificate
    points: 4
    generators: 2
    arrangements: 8
    reachable targets: 1
    unreachable targets: 1
    generators match
    targets match

Three more commands answer without a certificate. `count` counts the reachable arrangements, `test`
says whether each target is reachable, and `words` shows how to make each one from your generators.

    tmp/permproof count tmp/square               # 8
    tmp/permproof test tmp/square tmp/targets    # reachable, then unreachable
    tmp/permproof words tmp/square tmp/targets   # shortest 3: g1 g1 g2, then unreachable

## How far you can trust it

It's proved that the count is exact, that a target is called reachable just when it is, and that each
way given to make a target produces it exactly. It's also proved that every line that `check` accepts
is true. The searches behind the answers aren't proved, so the program checks what they find on every
run. It's only tested that every line of your files reaches the proved code, and that every answer is
printed. [The last section](#whats-proved-and-whats-tested) has the whole list.

## Writing your files

A generators file begins with `points N`, where N is from 1 to 16, and the points are labeled 1 to N.
The generators follow. A targets file has only permutations. Both may have blank lines and `#` comments.

A permutation is one line, written as a list or as cycles, and a file may have both. A list says where
points 1, 2, … go, so `2 3 4 1` sends 1 to 2 and 4 to 1. The cycle `(1,2,3,4)` does the same: it sends
each of its points to the next, and the last to the first.

- Points outside a line's cycles stay where they are, and `()` alone moves nothing.
- No point may appear twice on a line, even in different cycles. So `(1,2)(2,3)` is rejected, and isn't
  a product. Of several repeats, the message names the point whose second appearance comes first.
- A cycle has at least two points, each from 1 to N. So `(12)` is rejected.
- Points are separated by one comma or by spaces. Spaces may also stand around any bracket or comma.

**Round brackets always mean cycles,** so write a list without them, and don't paste a tuple. The list
`4 3 2 1` swaps 1 with 4, and 2 with 3. But `(4, 3, 2, 1)` is the cycle that sends 4 to 3, 3 to 2,
2 to 1 and 1 to 4, whose list is `4 1 2 3`.

**Each line is one whole permutation,** so a line that's broken just after a `)` isn't noticed. If the
square's `(2,3)` is wrapped onto the next line, or cut off the end of the file, `count` prints 24.

A certificate shows each generator and target as it was read, as a list, so look there for either slip.

In every file, lines end with LF or CR LF. A line that goes on after a CR is rejected, even in a comment.

A comment can't hold a vertical tab, a form feed, or U+0085, U+2028 or U+2029 in UTF-8, since some
viewers show those *breaks* as a new line. Other text, such as `Å` or `…`, is fine. Outside a comment,
a form feed is a space.

## Checking a certificate against your files

With `--generators` and `--targets`, the certificate has to have your number of points, and list just
your generators and targets, in your order and with your repeats. It needn't have come from `certify`,
since any true chain and recipes will do. You can leave out `--targets`, or both options.

If nothing else is wrong, the message gives the first difference, as in `target 2 differs`. `check`
looks at the points, then the generators, then the targets. The number counts permutations from 1, and
not lines.

**Limit the memory of a `check` whose certificate you don't trust.** A line of any file may be of any
length. It's held whole, and can take ten times its size. Several long lines in a certificate add up:
`check` took 1 GB for one line of 100 MB, and 2.1 GB on four cores for eight such lines.

## Pipes

For the targets or a certificate, `-` means standard input, but they can't both be `-`.

Any input may be a pipe, such as `/dev/stdin` or a named pipe, but each needs its own. Giving one pipe
for two inputs, under any names, is a wrong command line, and nothing is read. To tell which pipe `-`
is, the program looks at `/dev/stdin`, so it can't on a system that lacks that name.

## Exit codes

| Code | Meaning                                                                     |
|------|-----------------------------------------------------------------------------|
| 0    | The command succeeded, even if some targets are unreachable.                |
| 1    | Input was rejected, or the certificate is false or differs from your files. |
| 2    | The command line is wrong, or a file is unreadable or changes as it's read. |
| 3    | Output was lost.                                                            |
| 102  | The program ran out of memory.                                              |
| 141  | The output's pipe was closed, as it is by `head`.                           |

## Words

A *word* is a list of steps, applied from left to right. A step is one of your generators, such as
`g2`, or its inverse, `g2'`. `words` prints a line for each target, which depends only on that target
and the generators:

- `shortest 3: g1 g2' g1` if the target is *near*: it needs L steps, and at most 1,000,000
  arrangements take L steps or fewer. Of its shortest words, this is the first in dictionary order,
  with steps ordered `g1`, `g1'`, `g2` and so on. The unmoved arrangement gets `shortest 0:`.
- `word 172: g2 g1' …` for any other reachable target. No step undoes the one before it, but the word
  can be several times as long as the shortest. It isn't called `shortest`, even if it is.
- `unreachable` otherwise.

`certify GENERATORS TARGETS --words` uses those words as the targets' recipes. The certificate is
otherwise the same, and doesn't say that any word is shortest.

## Certificates

A certificate has only lists, and never cycles. The example writes this:

    permproof certificate 1
    points 4
    generator g1: 2 3 4 1
    generator g2: 4 3 2 1
    chain
    entry e1: 2 3 4 1 = g1
    entry e2: 4 3 2 1 = g2
    entry e3: 3 4 1 2 = e1 e1
    entry e4: 1 4 3 2 = e1 e2 e3'
    count 8
    reachable 2 1 4 3 = e4 e1
    unreachable 2 1 3 4
    end

The entries form a stabilizer *chain*, which is a set of tables that fixes one point at a time.
A *recipe* follows each `=`. Apply its names from left to right, where `e3'` is the inverse of `e3`.
An empty recipe moves nothing. Only `entry` and `reachable` lines have an `=`. Lines come in the
order shown, and only generators, entries and targets may be absent. Names are numbered from 1, with
no leading zeros.

A certificate stands alone, and is about the generators and targets that it lists, so see that those
are the ones you mean, as `check`'s options do. To check the rest without this program:

1. See that every list of images has each point once.
2. Replay each recipe, using only names from earlier lines. It has to give that line's images.
3. File each entry under the first point that it moves, which is its *level*. No two entries of a
   level may send its point to the same place.
4. To *sift* a permutation, go through the points in order. If it moves that point, follow it with
   the inverse of that level's entry that sends the point to the same place. It fails if there's none.
5. Every generator has to sift, and so does every product of two entries. Then the chain is complete.
6. The count has to be the product, over the levels, of one more than the number of entries.
7. Each unreachable target has to fail to sift.

src/checker/ does this, and uses none of the code outside it. So does `check` in
test/independent.py, which compares the two on about 9,000 certificates that have been tampered with.

## Time and memory

The program composes permutations with 16-byte SIMD shuffles. It uses every core, unless `STET_CORES`
sets a limit. Each generator takes over 100 bytes of memory.

### Large batches

These times are for 50 million targets in a cached file, on four cores with AVX-512, with the output
discarded. With only AVX2 (a build with `--no-avx512`) they're 1.1 to 1.4 times as long.

| Targets                          | `test` | `certify` | `check` | with `--targets` |
|----------------------------------|--------|-----------|---------|------------------|
| 16 points                        | 0.22 s | 0.48 s    | 0.50 s  | 0.69 s           |
| 16 points, in columns with CR LF | 0.29 s | 0.63 s    | 0.50 s  | 0.74 s           |
| 12 points                        | 0.16 s | 0.37 s    | 0.37 s  | 0.59 s           |
| Peak memory                      | 13 MB  | 12 MB     | 5 MB    | 415 MB           |

Files and pipes add their own time: saving the 3.8 GB certificate brings `certify` to about 3 s,
though runs on one machine took from 1 to 4.5 s. If its targets come from a pipe, it also needs about
9 bytes of memory for each. `check --targets` needs 8, from a file or a pipe. slow/load.py makes
these batches, and times them with the output saved.

Those times are for lists. Cycles are read without vector code, and so are any lists within about
16 KB of one. For shuffles of 16 points, that makes `test` and `certify` about twenty times slower.

`check` takes lines about targets a batch at a time, if they're spelled as `certify` writes them
without `--words`. It reads any other batch line by line, which is about twenty times slower.

### Finding words

These figures are for 100,000 random targets of 16 points, as in test/words.py:

| Generators                                  | Average steps | Peak memory |
|---------------------------------------------|---------------|-------------|
| Swap 1 and 2; turn all sixteen points       | 122           | 100 MB      |
| Turn a row or a column of a 4 by 4 grid     | 22            | 90 MB       |
| Two shuffles                                | 56            | 90 MB       |

`words` and `certify --words` each take about a second, much of it to build their tables, and `check`
takes under 0.2 s. Further targets add about 9 bytes each, from a file or a pipe. With the first row's
generators, `words` takes about 40 s for 50 million.

The search for near arrangements tries every step from each of them, so it's slow if many generators
keep making the same few. A million shuffles of 16 points take 3 s, but 1,000 shuffles of nine points
with a swap of two others take over a minute.

## What's proved, and what's tested

*Reachable* means made by some sequence of the generators and their inverses. That definition, in
src/checker/arrangement.stet, says nothing of chains.

### Proved

These hold of the code that the commands run, unless it panics or hangs. The proofs cover the lines
that this code is given. That it's given every line of your files, and that its answers are all
printed, is only tested. `stet prove --thorough` checks the proofs.
- **Your files are read as they're written.** A generator or a target is accepted just when it lists
  each point once or is well-formed cycles, and targets keep their order. Blank lines and comments are
  skipped, but any line that goes on after a CR, or has a break in its comment, is rejected.
  `points N` is read as N, just when that's from 1 to 16.
- **Cycles give the same permutation as their list does.** They're accepted just when they follow the
  rules under "Writing your files". So no accepted line has a point twice, even in different cycles.
- **The count is exactly the number of reachable arrangements.** So it's the same for any order of the
  generators.
- **`test` calls a target `reachable` just when it is.** Each target gets one line, in order.
- **`certify` gives each reachable target a recipe that produces it exactly,** when the checker reads
  and replays it. Any other target is called `unreachable`. This holds with `--words` too. Without it,
  each target is also proved to get one line, in order.
- **`words` gives each reachable target a word in your generators that produces it exactly.** The
  number counts its steps. If it's called `shortest`, no shorter word gives that target. Any other
  target is called `unreachable`.
- **Every line that `check` accepts is true** of the certificate's generators, and was read as it's
  written. So each list has each point once, each recipe gives its line's list, the count is exact,
  and no target that's called unreachable can be reached. The last line was `end`, and the totals are
  those of the lines.
- **`check` finds no difference just when the certificate is about your problem.** That means that it
  has your number of points, your generators and any targets that you gave, in order and with the same
  repeats. Otherwise `check` finds the first difference.

### Checked on every run

Two searches aren't proved. The program checks what they find, and panics if it's wrong. The proofs
about `count`, `test`, `certify` and `words` rest on these checks.
- **The chain is checked first.** Before those commands answer, they write out a certificate's lines down to `count`,
  in memory. The checker has to accept those lines, and find in them the number of points, the
  generators and the chain that the command is using.
- **The word for a target that isn't near is replayed** before `words` or `certify --words` prints it.
  A reachable target has to have one.

### Only tested

`stet test --thorough --scripts` runs the tests. They're the only evidence for these statements:
- Every line of a file is used exactly once and in order, as it's read, held and shared among the
  cores. So it isn't proved that `check` sees every line of a certificate.
- Each command hands the proved code the number of points, generators and targets that it read.
- The count, the answers and the totals are printed as they were found, and `check` prints `match`
  only if it found no difference.
- A command's whole output is the same for cycles as for their lists.
- The searches always succeed, and no input makes the program panic or hang. The parsers that take one
  line at a time are proved never to panic, but most lines go through faster ones, which aren't.
- Just the near targets are called `shortest`, and they get the first word in dictionary order.
- Other words are short, and no step undoes the one before it.
- `words` and `certify --words` give the same words, and put each answer on a line of its own.
- `check` accepts a true certificate, such as one from `certify`.
- Ordinary input goes through the faster parsers.
- One pipe is refused for two inputs, and a message names the right one of several repeats.
- The command line, the exit codes, and the wording and line numbers of messages are right, and so is
  the handling of a file that's overwritten while a command runs.
