#!/usr/bin/env python3
"""Gives pipes to each command of $PROGRAM, for any of its inputs and under many names. It has to
refuse one pipe for two inputs, with nothing read, and otherwise answer as it does from files."""
import os
from itertools import combinations, product
from pathlib import Path
from threading import Thread

from program import run

# A command that takes this many seconds is stuck on a pipe.
STUCK = 30

# The inputs are the files g, t and c, unless a run gives other names for them.
COMMANDS = [
    "count g",
    "test g t",
    "words g t",
    "certify g t",
    "certify g t --words",
    "check c",
    "check c --generators g",
    "check c --generators g --targets t",
]


def renamed(command, names):
    return " ".join(names.get(word, word) for word in command.split())


def pipe_of(text):
    reader, writer = os.pipe()
    os.write(writer, text)
    os.close(writer)
    return reader


def expect_refused(command, inputs, spellings, pipe=None):
    kept_open = [pipe] if pipe else []
    for chosen in product(spellings, repeat=len(inputs)):
        names = dict(zip(inputs, chosen))
        result = run(renamed(command, names), timeout=STUCK, stdin=pipe, pass_fds=kept_open)
        assert (result.returncode, result.stdout) == (2, b""), result

        # The generators can never be "-", which has its own message.
        both = b"standard input" if names.get("c") == names.get("t") == "-" else b"the same pipe"
        assert names.get("g") == "-" or b"can't both be " + both in result.stderr, result


def share_a_pipe(command, inputs):
    text = b"".join(Path(each).read_bytes() for each in inputs)
    pipe = pipe_of(text)
    expect_refused(command, inputs, ["-", "/dev/stdin", "/dev/fd/0", f"/dev/fd/{pipe}"], pipe)
    assert os.read(pipe, 4096) == text
    os.close(pipe)

    pipe = os.open("fifo", os.O_RDWR | os.O_NONBLOCK)
    os.write(pipe, text)
    expect_refused(command, inputs, ["-", "/dev/stdin", "fifo", f"/dev/fd/{pipe}"], pipe)
    assert os.read(pipe, 4096) == text
    os.close(pipe)

    # It has no writer now, and the command mustn't wait for one.
    expect_refused(command, inputs, ["fifo", "./fifo", "soft", "hard"])


def use_separate_pipes(command, inputs):
    expected = run(command, timeout=STUCK, check=True).stdout
    for kinds in product(["file", "named", "numbered", "/dev/stdin", "-"], repeat=len(inputs)):
        if kinds.count("/dev/stdin") + kinds.count("-") > 1 or ("g", "-") in zip(inputs, kinds):
            continue
        names, pipes, piped = {}, [], b""
        for each, kind in zip(inputs, kinds):
            text = Path(each).read_bytes()
            if kind == "named":
                names[each] = f"{each}.fifo"
                Thread(target=Path(names[each]).write_bytes, args=[text], daemon=True).start()
            elif kind == "numbered":
                pipes.append(pipe_of(text))
                names[each] = f"/dev/fd/{pipes[-1]}"
            elif kind != "file":
                names[each], piped = kind, text
        result = run(renamed(command, names), timeout=STUCK, input=piped, pass_fds=pipes)
        assert (result.returncode, result.stdout) == (0, expected), result
        for pipe in pipes:
            os.close(pipe)


Path("g").write_text("points 4\n(1,2,3,4)\n(1,4)(2,3)\n")
Path("t").write_text("(1,2)(3,4)\n2 1 3 4\n")
Path("c").write_bytes(run("certify g t", timeout=STUCK, check=True).stdout)
for name in "fifo", "g.fifo", "t.fifo", "c.fifo":
    os.mkfifo(name)
os.symlink("fifo", "soft")
os.link("fifo", "hard")

for command in COMMANDS:
    inputs = [each for each in "gtc" if each in command.split()]
    use_separate_pipes(command, inputs)
    for shared in *combinations(inputs, 2), *combinations(inputs, 3):
        share_a_pipe(command, shared)

# The third input isn't read first, though it would be rejected.
result = run("check fifo --generators t --targets fifo", timeout=STUCK)
assert result.returncode == 2 and b"can't both be" in result.stderr, result

# Anything but a pipe may still be given twice, and is judged by what it holds.
for name in "g", "/dev/null":
    assert run(f"test {name} {name}", timeout=STUCK).returncode == 1

# A name that leads nowhere is still reported in its turn, after a bad line of an earlier input.
os.symlink("loop", "loop")
for name in "missing", "loop":
    assert [run(f"test {first} {name}", timeout=STUCK).returncode for first in "tg"] == [1, 2]
