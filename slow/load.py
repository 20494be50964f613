#!/usr/bin/env python3
"""Times the built program, $PROGRAM, on batches of 50 million targets, and checks its answers.
It needs 7 GB in the working folder. An argument gives another number of millions."""
import os
import random
import subprocess
import sys
import tempfile
import time

REPEATS = int(sys.argv[1]) if sys.argv[1:] else 50
PROGRAM = os.path.abspath(os.environ["PROGRAM"])


def cycles(degree, *all_cycles):
    images = list(range(degree))
    for cycle in map(list, all_cycles):
        for point, image in zip(cycle, cycle[1:] + cycle[:1]):
            images[point - 1] = image - 1
    return tuple(images)


def shuffle(degree):
    return tuple(random.sample(range(degree), degree))


# Each group is its generators, a way to draw a target, and a test of whether that's reachable.
def even():
    def is_even(images):
        return sum(a > b for at, b in enumerate(images) for a in images[:at]) % 2 == 0

    return [cycles(16, [1, 2, 3]), cycles(16, range(2, 17))], lambda: shuffle(16), is_even


def blocks():
    def draw():
        member = [4 * block + point for block in shuffle(4) for point in shuffle(4)]
        return random.choice([member, shuffle(16)])

    generators = [
        cycles(16, [1, 2]),
        cycles(16, [1, 2, 3, 4]),
        cycles(16, [1, 5], [2, 6], [3, 7], [4, 8]),
        cycles(16, *(range(point, 17, 4) for point in range(1, 5))),
    ]
    return generators, draw, lambda images: len({(a // 4, b // 4) for a, b in enumerate(images)}) == 4


def mathieu():
    generators = [
        cycles(12, range(1, 12)),
        cycles(12, [3, 7, 11, 8], [4, 10, 5, 6]),
        cycles(12, [1, 12], [2, 11], [3, 6], [4, 8], [5, 9], [7, 10]),
    ]
    members, found = [cycles(12)], {cycles(12)}
    for member in members:
        products = {tuple(each[image] for image in member) for each in generators} - found
        found |= products
        members += products
    return generators, lambda: random.choice([random.choice(members), shuffle(12)]), found.__contains__


def tidy(images):
    return " ".join(str(image + 1) for image in images) + "\n"


def padded(images):
    return " ".join(f"{image + 1:2}" for image in images) + "\r\n"


def save(path, text, repeats=1):
    with open(path, "wb") as file:
        file.writelines([text.encode()] * repeats)


def run(output, *arguments):
    with open(output, "wb") as file:
        start = time.monotonic()
        subprocess.run([PROGRAM, *arguments], stdout=file, check=True)
        name = "check with options" if "--targets" in arguments else arguments[0]
        print(f"  {name} {time.monotonic() - start:.2f} s", end="", flush=True)


def time_batch(group, spell):
    generators, draw, is_reachable = group()
    targets = [draw() for _ in range(1_000_000)]
    verdicts = list(map(is_reachable, targets))
    save("generators", f"points {len(targets[0])}\n" + "".join(map(tidy, generators)))
    save("targets", "".join(map(spell, targets)), REPEATS)

    run("output", "test", "generators", "targets")
    answers = b"".join(b"reachable\n" if each else b"unreachable\n" for each in verdicts)
    with open("output", "rb") as file:
        assert all(file.read(len(answers)) == answers for _ in range(REPEATS)) and not file.read()

    os.remove("output")
    run("output", "certify", "generators", "targets")
    run("summary", "check", "output")
    with open("summary") as file:
        assert file.read().splitlines()[-2:] == [
            f"reachable targets: {verdicts.count(True) * REPEATS}",
            f"unreachable targets: {verdicts.count(False) * REPEATS}",
        ]

    run("summary", "check", "output", "--generators", "generators", "--targets", "targets")
    with open("summary") as file:
        assert file.read().splitlines()[-2:] == ["generators match", "targets match"]


random.seed(1)
home = os.getcwd()
for group, spell in (even, tidy), (even, padded), (blocks, tidy), (mathieu, tidy):
    print(f"{group.__name__}, {spell.__name__}:", end="")
    with tempfile.TemporaryDirectory(dir=home) as folder:
        os.chdir(folder)
        time_batch(group, spell)
        os.chdir(home)
    print()
