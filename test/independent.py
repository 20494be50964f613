#!/usr/bin/env python3
"""Checks the certificates of the built program, $PROGRAM, as a collaborator would: with a
checker in another language, which follows README.md."""
import math
import os
import random
import subprocess


def then(first, second):
    return tuple(second[image - 1] for image in first)


def inverse(images):
    return tuple(images.index(point) + 1 for point in sorted(images))


def check(certificate):
    """Returns the generators, the count, and each target with its verdict."""
    title, points, *lines, end = certificate.splitlines()
    assert (title, end) == ("permproof certificate 1", "end")
    identity = tuple(range(1, int(points.removeprefix("points ")) + 1))
    levels = [{point: identity} for point in identity]
    named, generators, count, verdicts = {}, [], None, []

    def sifts(rest):
        for at, level in enumerate(levels):
            if rest[at] not in level:
                return False
            rest = then(rest, inverse(level[rest[at]]))
        return True

    def replay(recipe):
        product = identity
        for term in recipe.split():
            value = named[term.removesuffix("'")]
            product = then(product, inverse(value) if term.endswith("'") else value)
        return product

    for line in lines:
        left, _, recipe = line.partition("=")
        kind, *words = left.split()
        if kind == "chain":
            continue
        if kind == "count":
            entries = [entry for level in levels for entry in level.values()]
            assert all(map(sifts, generators))
            assert all(sifts(then(a, b)) for a in entries for b in entries)
            count = int(words[0])
            assert count == math.prod(map(len, levels))
            continue

        name = words.pop(0).removesuffix(":") if count is None else None
        images = tuple(map(int, words))
        assert tuple(sorted(images)) == identity, line
        if name and kind == "generator":
            named[name] = images
            generators.append(images)
        elif name and kind == "entry":
            assert replay(recipe) == images, line
            named[name] = images
            at = next(at for at, image in enumerate(images) if image != at + 1)
            assert images[at] not in levels[at], line
            levels[at][images[at]] = images
        else:
            assert count is not None and kind in ("reachable", "unreachable"), line
            assert replay(recipe) == images if kind == "reachable" else not sifts(images), line
            verdicts.append((images, kind))

    return generators, count, verdicts


def run(*arguments):
    return subprocess.check_output([os.environ["PROGRAM"], *arguments], text=True)


def save(path, header, permutations):
    with open(path, "w") as file:
        file.write(header + "".join(" ".join(map(str, each)) + "\n" for each in permutations))


def few_swaps(degree):
    images = list(range(1, degree + 1))
    for _ in range(random.randrange(degree + 1)):
        a, b = random.randrange(degree), random.randrange(degree)
        images[a], images[b] = images[b], images[a]
    return tuple(images)


random.seed(1)
for degree in list(range(1, 17)) * 4:
    generators = [few_swaps(degree) for _ in range(random.randint(1, 4))]
    targets = [generators[0]]
    for _ in range(100):
        targets.append(then(targets[-1], random.choice(generators)))
    targets += [few_swaps(degree) for _ in range(100)]
    save("generators", f"points {degree}\n", generators)
    save("reordered", f"points {degree}\n", reversed(generators))
    save("targets", "", targets)

    listed, count, verdicts = check(run("certify", "generators", "targets"))
    assert listed == generators
    assert verdicts == list(zip(targets, run("test", "generators", "targets").split(), strict=True))
    assert run("count", "reordered") == f"{count}\n"
