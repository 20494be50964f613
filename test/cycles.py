#!/usr/bin/env python3
"""Compares how the built program, $PROGRAM, reads cycles with a plain model that follows
README.md, and sees that no command's output depends on the notation."""
import random
import re
from pathlib import Path

from program import run

CYCLE = r"\( *[0-9]+(( *, *| +)[0-9]+)+ *\)"


def as_list(line, degree):
    """The line's cycles as a list of images, or None if it's a bad line."""
    if "\r" in line.rstrip("\r") or re.search("#.*[\v\f\x85\u2028\u2029]", line):
        return None
    text = re.sub("[\t\f\r]", " ", line.partition("#")[0])
    if not re.fullmatch(rf" *\( *\) *|( *{CYCLE})+ *", text):
        return None
    points = images = range(1, degree + 1)
    written = list(map(int, re.findall("[0-9]+", text)))
    if len(set(written) & set(points)) < len(written):
        return None
    for part in text.split(")"):
        cycle = list(map(int, re.findall("[0-9]+", part)))
        moves = dict(zip(cycle, cycle[1:] + cycle[:1]))
        images = [moves.get(image, image) for image in images]
    return " ".join(map(str, images))


def some_cycles(degree):
    def gap():
        return random.choice(["", "", "", " ", "\t", " \f"])

    def spell(cycle):
        first, *rest = (gap() + str(point).zfill(random.randrange(4)) + gap() for point in cycle)
        return gap() + "(" + first + "".join(random.choice(", ") + each for each in rest) + ")"

    unused, cycles = random.sample(range(1, degree + 1), random.randint(0, degree)), []
    while len(unused) >= 2:
        cycles.append([unused.pop() for _ in range(random.randint(2, len(unused)))])
    return ("".join(map(spell, cycles)) or f"({gap()})") + random.choice(["", " ", "\r", "# (1,"])


def text_of(lines):
    return "".join(line + "\n" for line in lines).encode()


def outputs(degree, generators, targets, commands):
    Path("g").write_bytes(text_of([f"points {degree}", *generators]))
    Path("t").write_bytes(targets)
    for command in commands:
        result = run(command, input=targets if command.endswith("-") else b"")
        assert result.returncode == 0, (command, result.stderr)
        yield result.stdout


def compare_notations(degree, generators, targets, repeats=1):
    generator_lists = [as_list(line, degree) for line in generators]
    lists = [as_list(line, degree) for line in targets]
    plain, mixed = text_of(lists + lists) * repeats, text_of(targets + lists) * repeats
    Path("c").write_bytes(*outputs(degree, generator_lists, plain, ["certify g t"]))
    readers = "test g", "words g", "certify g", "certify --words g", "check c --generators g --targets"
    commands = ["count g"] + [f"{reader} {file}" for reader in readers for file in "t-"]
    expected = list(outputs(degree, generator_lists, plain, commands))
    assert list(outputs(degree, generators, mixed, commands)) == expected, generators


def compare_slips(line):
    """Tries the line with a character removed, changed or added, at each place but the first."""
    Path("g").write_text("points 12\n")
    for at in range(1, len(line) + 1):
        for other in ["", *"(), \t\f\v\r013#+x"]:
            for slip in line[:at] + other + line[at + 1:], line[:at] + other + line[at:]:
                result = run("certify g -", input=text_of(["()", slip]))
                if images := as_list(slip, 12):
                    verdict = result.stdout.decode().splitlines()[-2]
                    assert verdict in (f"unreachable {images}", f"reachable {images} ="), slip
                else:
                    assert (result.returncode, result.stdout) == (1, b""), slip
                    assert b":2: " in result.stderr, slip


random.seed(1)
for degree in range(1, 17):
    generators = [some_cycles(degree) for _ in range(3 if degree <= 8 else 1)]
    compare_notations(degree, generators, [some_cycles(degree) for _ in range(200)])

# These have many pieces. In the second, a piece has far more targets than lists could give it.
compare_notations(16, ["(1,2)", "(1,2,3,4)"], [some_cycles(16) for _ in range(2_000)], 125)
compare_notations(16, ["(1,2)", "(1,2,3,4)"], ["()"] * 100_000 + ["(1,3)", "(1,9)"] * 25_000)

for line in "()", "(1,2)", "(1 12)(2, 3,1)", "(1 12)(2, 3,10)", "()#Å…":
    compare_slips(line)
