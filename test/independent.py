#!/usr/bin/env python3
"""Checks the certificates of the built program, $PROGRAM, as a collaborator would: with a
checker in another language, which follows README.md. Then compares that checker with the
program's own, on certificates that have been tampered with."""
import math
import random
import re
from concurrent.futures import ThreadPoolExecutor

from program import output_of, run

# The first word of each line.
ORDER = "permproof points( generator)* chain( entry)* count( reachable| unreachable)* end"


def then(first, second):
    return tuple(second[image - 1] for image in first)


def inverse(images):
    return tuple(images.index(point) + 1 for point in sorted(images))


class Rejected(Exception):
    pass


def require(condition):
    if not condition:
        raise Rejected


def number(word):
    require(re.fullmatch("[0-9]+", word))
    return int(word.lstrip("0") or "0")


def words_in(text):
    return re.findall(r"[^ \t\r\f]+", text)


def split_line(line):
    """Returns its first word, the others before any "=", and those after it."""
    require("\r" not in line.rstrip("\r"))
    left, equals, right = line.partition("=")
    require(words_in(left))
    kind, *words = words_in(left)
    require(bool(equals) == (kind in ("entry", "reachable")))
    return kind, words, words_in(right)


def check(certificate):
    """Returns the generators, the count, and each target with its verdict, or raises Rejected."""
    text = certificate.removeprefix("\ufeff").removesuffix("\n")
    lines = list(map(split_line, text.split("\n")))
    kinds = " ".join(kind for kind, _, _ in lines)
    require(re.fullmatch(ORDER, kinds))
    (_, title, _), (_, points, _), *lines = lines
    require(title == ["certificate", "1"] and len(points) == 1 and 1 <= number(points[0]) <= 16)
    identity = tuple(range(1, number(points[0]) + 1))
    levels = [{point: identity} for point in identity]
    named, generators, entries, verdicts = {}, [], [], []

    def sifts(rest):
        for at, level in enumerate(levels):
            if rest[at] not in level:
                return False
            rest = then(rest, inverse(level[rest[at]]))
        return True

    def replay(recipe):
        product = identity
        for term in recipe:
            value = named.get(term.removesuffix("'"))
            require(value)
            product = then(product, inverse(value) if term.endswith("'") else value)
        return product

    def read_images(words):
        images = tuple(map(number, words))
        require(tuple(sorted(images)) == identity)
        return images

    def define(letter, earlier, words):
        name = f"{letter}{len(earlier) + 1}"
        require(words[:1] == [name + ":"])
        named[name] = read_images(words[1:])
        earlier.append(named[name])
        return named[name]

    for kind, words, recipe in lines:
        if kind == "generator":
            define("g", generators, words)
        elif kind == "entry":
            images = replay(recipe)
            require(define("e", entries, words) == images != identity)
            at = next(at for at, image in enumerate(images) if image != at + 1)
            require(images[at] not in levels[at])
            levels[at][images[at]] = images
        elif kind == "count":
            require(all(map(sifts, generators)))
            require(all(sifts(then(a, b)) for a in entries for b in entries))
            count = math.prod(map(len, levels))
            require(list(map(number, words)) == [count])
        elif kind in ("reachable", "unreachable"):
            images = read_images(words)
            require(replay(recipe) == images if kind == "reachable" else not sifts(images))
            verdicts.append((images, kind))
        else:
            require(not words)

    return generators, count, verdicts


def save(path, header, permutations):
    with open(path, "w") as file:
        file.write(header + "".join(" ".join(map(str, each)) + "\n" for each in permutations))


def few_swaps(degree):
    images = list(range(1, degree + 1))
    for _ in range(random.randrange(degree + 1)):
        a, b = random.randrange(degree), random.randrange(degree)
        images[a], images[b] = images[b], images[a]
    return tuple(images)


def check_true_certificates():
    for degree in list(range(1, 17)) * 4:
        generators = [few_swaps(degree) for _ in range(random.randint(1, 4))]
        targets = [generators[0]]
        for _ in range(100):
            targets.append(then(targets[-1], random.choice(generators)))
        targets += [few_swaps(degree) for _ in range(100)]
        save("generators", f"points {degree}\n", generators)
        save("reordered", f"points {degree}\n", reversed(generators))
        save("targets", "", targets)

        listed, count, verdicts = check(output_of("certify generators targets"))
        assert listed == generators
        assert verdicts == list(zip(targets, output_of("test generators targets").split(), strict=True))
        assert output_of("count reordered") == f"{count}\n"


EXAMPLE = """\
permproof certificate 1
points 4
generator g1: 2 3 4 1
generator g2: 4 3 2 1
chain
entry e1: 2 3 4 1 = g1
entry e2: 4 3 2 1 = g2
entry e3: 3 4 1 2 = e1 e1
entry e4: 1 4 3 2 = e1 e2 e3'
count 8
reachable 2 1 4 3 = e4 e1
unreachable 2 1 3 4
end
"""


def is_accepted(certificate):
    """Returns both checkers' verdict, after seeing that they agree on it and on the totals."""
    result = run("check -", input=certificate.encode())
    try:
        generators, count, verdicts = check(certificate)
    except Rejected:
        assert (result.returncode, result.stdout) == (1, b""), certificate[:500]
        return False

    kinds = [kind for _, kind in verdicts]
    assert result.returncode == 0 and result.stdout.decode().splitlines()[2:] == [
        f"generators: {len(generators)}",
        f"arrangements: {count}",
        f"reachable targets: {kinds.count('reachable')}",
        f"unreachable targets: {kinds.count('unreachable')}",
    ], certificate[:500]
    return True


def with_a_slip(text):
    """Yields the text with a character removed, changed or added, at each place."""
    for at in range(len(text) + 1):
        yield text[:at] + text[at + 1:]
        for other in "012 \t\r\n\v\f=':+_eg\ufeff":
            yield text[:at] + other + text[at + 1:]
            yield text[:at] + other + text[at:]


def compare_checkers():
    assert is_accepted(EXAMPLE) and is_accepted(EXAMPLE.replace("\n", "\r\n"))
    assert not is_accepted("permproof certificate 1\npoints 4\nend\n")
    assert not is_accepted(EXAMPLE.replace("2 1 3 4", "2 1 3 4 = junk"))
    assert not is_accepted(EXAMPLE.replace("e4 e1", "e4 e01"))

    lines = EXAMPLE.splitlines(keepends=True)
    for first in range(len(lines) + 1):
        for second in range(len(lines) + 1):
            is_accepted("".join(lines[:first] + lines[second:]))
            is_accepted("".join(lines[:first] + lines[second:][:1] + lines[first:]))

    # The program goes line by line through the batch that has the "end", so this keeps that apart.
    ending = "unreachable 2 1 3 4\n" * 900 + "end\n"
    targets = random.sample(list(with_a_slip("".join(lines[-3:-1]))), 300)
    batches = ["".join(lines[:-3]) + text + ending for text in targets]
    with ThreadPoolExecutor(4) as pool:
        for texts in with_a_slip(EXAMPLE), batches:
            assert set(pool.map(is_accepted, texts)) == {True, False}


if __name__ == "__main__":
    random.seed(1)
    check_true_certificates()
    compare_checkers()
