#!/usr/bin/env python3
"""Runs 100,000 targets through `words`, `certify --words` and `check` in $PROGRAM. It replays the
words, and sees that they're as short, and take as little time and memory, as README.md says."""
import random
from pathlib import Path
from subprocess import Popen, check_call

from program import cost_of, output_of

UNMOVED = bytes(range(16))


def turn(*points):
    images = bytearray(UNMOVED)
    for point, image in zip(points, points[1:] + points[:1]):
        images[point] = image
    return bytes(images)


def parse(line):
    return bytes(int(label) - 1 for label in line.split())


def spell(images):
    return " ".join(str(image + 1) for image in images)


def save(generators, targets):
    Path("g").write_text("\n".join(["points 16", *map(spell, generators)]))
    Path("t").write_text("".join(spell(target) + "\n" for target in targets))


def named_steps(generators):
    """Each step is a table for bytes.translate."""
    steps = {}
    for number, images in enumerate(generators, 1):
        steps[f"g{number}"] = bytes.maketrans(UNMOVED, images)
        steps[f"g{number}'"] = bytes.maketrans(images, UNMOVED)
    return steps


def replay(steps, word):
    before, made = None, UNMOVED
    for name in word:
        after = made.translate(steps[name])
        assert after != before, f"a step undoes the one before it in {word}"
        before, made = made, after
    return made


def try_batch(generators, wanted_average):
    targets = [bytes(random.sample(UNMOVED, 16)) for _ in range(100_000)]
    save(generators, targets)
    for command in (
        "words g t > words",
        "certify g t --words > certificate",
        "check certificate --generators g --targets t > summary",
    ):
        seconds, memory = cost_of(Popen(f'"$PROGRAM" {command}', shell=True))
        assert seconds < 10 and memory < 200e6, (command, seconds, memory)

    steps, total = named_steps(generators), 0
    with open("words") as lines, open("certificate") as certificate:
        recipes = (line.split("=")[1] for line in certificate if line.startswith("reachable"))
        for target, line, recipe in zip(targets, lines, recipes, strict=True):
            word = recipe.split()
            assert line in (f"word {len(word)}:{recipe}", f"shortest {len(word)}:{recipe}"), line
            assert replay(steps, word) == target, line
            total += len(word)
    assert total / len(targets) <= wanted_average, total

    # A line doesn't depend on the other targets, the cores or a pipe.
    check_call('tac t | STET_CORES=1 "$PROGRAM" words g - | tac | cmp - words', shell=True)


def try_further_targets(generators):
    target = spell(turn(0, 1))
    save(generators, [])
    for command in "words g -", "certify g - --words":
        reader = f'"$PROGRAM" {command} > /dev/null'
        few, many = (
            cost_of(Popen(f"yes {target} | head -n {count} | {reader}", shell=True))[1]
            for count in (100_000, 10_100_000)
        )
        assert many - few < 10 * 10_000_000, (command, few, many)


def try_edge_of_near(generators, radius):
    """Compares the last near layer, and the next one, with a plain search."""
    steps, seen, layers = named_steps(generators), {UNMOVED}, [{UNMOVED: ""}]
    while len(seen) <= 1_000_000:
        layers.append({})
        for made, word in layers[-2].items():
            for name, step in steps.items():
                if (after := made.translate(step)) not in seen:
                    seen.add(after)
                    layers[-1][after] = f"{word} {name}"

    near, far = layers[radius:]
    far = random.sample(list(far), 10_000)
    save(generators, [*near, *far])
    lines = output_of("words g t").splitlines()
    assert lines[: len(near)] == [f"shortest {radius}:{word}" for word in near.values()]
    for target, line in zip(far, lines[len(near) :], strict=True):
        assert line.startswith("word ") and replay(steps, line.split()[2:]) == target, line


random.seed(1)
swap_and_turn = [turn(0, 1), turn(*range(16))]
rows = [turn(*range(4 * row, 4 * row + 4)) for row in range(4)]
columns = [turn(*range(column, 16, 4)) for column in range(4)]
pair = "8 10 9 3 6 15 16 2 1 7 4 13 14 11 12 5", "13 11 14 3 4 15 16 9 7 6 1 8 2 10 5 12"
renumbered = random.sample(range(16), 16)

try_further_targets(swap_and_turn)
try_batch(swap_and_turn, 200)
try_batch([turn(*renumbered[:2]), turn(*renumbered)], 200)
try_batch(rows + columns, 50)
try_batch(list(map(parse, pair)), 200)

# This comes last, since a child's peak memory counts what this script held when it was started.
try_edge_of_near(swap_and_turn, 20)
