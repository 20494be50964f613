#!/bin/sh
# Runs a million lines of 16 points through each command of the built program, $PROGRAM.
set -eu

# The generators make the even permutations, so counting each shuffle's swaps gives its answer.
cat > even <<END
points 16
2 3 1 4 5 6 7 8 9 10 11 12 13 14 15 16
1 3 4 5 6 7 8 9 10 11 12 13 14 15 16 2
END
python3 - <<'END'
import random

random.seed(1)
images, swaps, targets, answers = [str(point) for point in range(1, 17)], 0, [], []
for _ in range(100_000):
    for _ in range(random.randint(1, 4)):
        a, b = random.sample(range(16), 2)
        images[a], images[b] = images[b], images[a]
        swaps += 1
    targets.append(" ".join(images) + "\n")
    answers.append("unreachable\n" if swaps % 2 else "reachable\n")
for path, lines in ("targets", targets), ("expected", answers):
    with open(path, "w") as file:
        file.writelines(lines * 10)
END

"$PROGRAM" test even targets > answers
cmp expected answers
sed 's/ /  /; s/$/\r/' targets | "$PROGRAM" test even - | cmp expected -

# The first bad line is named, whichever core finds one first.
sed '700001s/^/1 /; 760000s/^/x/' targets > bad
for command in test certify words 'certify --words'; do
  if "$PROGRAM" $command even bad > out 2> err; then exit 1; fi
  test ! -s out
  grep -qx 'permproof: bad:700001: point 1 is repeated' err
done

cat targets | "$PROGRAM" certify even - > certificate
"$PROGRAM" certify even targets | cmp certificate -
"$PROGRAM" certify even - < targets | cmp certificate -
"$PROGRAM" check certificate > summary
grep -qx 'arrangements: 10461394944000' summary
grep -qx "reachable targets: $(grep -cx reachable expected)" summary
grep -qx "unreachable targets: $(grep -cx unreachable expected)" summary

printf 'generators match\ntargets match\n' >> summary
"$PROGRAM" check certificate --generators even --targets targets | cmp summary -
cat certificate | "$PROGRAM" check - --generators even --targets targets | cmp summary -
sed '0~5000s/ /  /' certificate > untidy
cat targets | "$PROGRAM" check untidy --generators even --targets - | cmp summary -

# Edits the certificate and the targets with sed, and expects check to give this message.
expect_rejected() {
  sed "$1" certificate > theirs
  sed "$2" targets > mine
  code=0
  "$PROGRAM" check theirs --generators even --targets mine > out 2> err || code=$?
  test $code = 1
  test ! -s out
  grep -qF "$3" err
}

expect_rejected '' '700001d; 760000d' 'target 700001 differs'
expect_rejected '' '$d' 'target 1000000 differs'
expect_rejected '' '$p' 'target 1000001 differs'
expect_rejected '' '1d; $s/^/x/' 'mine:999999: '
expect_rejected '900000s/^/x/' '1d' 'theirs:900000: '

cat even targets > many
test "$("$PROGRAM" count many)" = 20922789888000
"$PROGRAM" certify many /dev/null | "$PROGRAM" check - --generators many | grep -qx 'generators match'
head -n 1000 targets > few
"$PROGRAM" certify many few --words | "$PROGRAM" check - --generators many --targets few > summary
"$PROGRAM" words even targets | sed '/:/c reachable' | cmp expected -
