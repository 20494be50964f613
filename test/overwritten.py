#!/usr/bin/env python3
"""Overwrites a large targets file between the two readings of `certify` in $PROGRAM, and during
the second."""
import os
import subprocess
from pathlib import Path

from program import PROGRAM

COMMAND = [PROGRAM, "certify", "generators"]
ORIGINAL = b"3 4 1 2\n" * 100_000

# certify prints its generators between the readings. These overfill a pipe, so it has to wait there.
Path("generators").write_bytes(b"points 4\n" + b"2 3 4 1\n4 3 2 1\n" * 50_000)


def certify(operand, first, second, marker=b"permproof"):
    """Returns the exit code, output and messages of a run whose file has the first contents until
    the marker is printed, and then the second."""
    Path("targets").write_bytes(first)
    with open("targets", "rb") as targets:
        pipe = subprocess.PIPE
        process = subprocess.Popen([*COMMAND, operand], 0, stdin=targets, stdout=pipe, stderr=pipe)
    start = b""
    while marker not in start and (more := process.stdout.read(65_536)):
        start += more
    Path("targets").write_bytes(second)
    rest, messages = process.communicate(timeout=60)
    return process.returncode, start + rest, messages


# The second file is far shorter, as long as the first, a line longer, or far longer.
for count in 0, 99_999, 100_000, 200_000:
    for operand in "targets", "-":
        good = b"2 1 4 3\n" * count + b"2 1 3 4\n"
        code, whole, messages = certify(operand, good, good)
        assert (code, messages) == (0, b"") and whole.endswith(b"\nunreachable 2 1 3 4\nend\n")
        assert certify(operand, ORIGINAL, good) == (0, whole, b""), (count, operand)

        # If this last line were cut off at the first file's size, it could pass for a good one.
        code, part, messages = certify(operand, ORIGINAL, b"2 1 4 3\n" * count + b"2 1 3 4 4\n")
        assert code == 1, (count, operand)
        assert messages.endswith(b":%d: point 4 is repeated\n" % (count + 1)), messages
        assert whole.startswith(part) and not part.endswith(b"end\n"), (count, operand)

# Now it's waiting partway through the second reading, since two cores can't get far ahead.
os.environ["STET_CORES"] = "2"
for operand in "targets", "-":
    second = b"2 1 3 4\n" * 2_000_000 + b"1 2 2 4\n"
    code, part, messages = certify(operand, ORIGINAL * 20, second, marker=b"reachable")
    assert code == 2 and not part.endswith(b"end\n"), (code, messages)
