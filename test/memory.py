#!/usr/bin/env python3
"""Sees that $PROGRAM checks a certificate against fifty million targets in no more memory than
`certify` needs for them from a pipe. They and the certificate only ever go through pipes."""
from pathlib import Path
from subprocess import PIPE, Popen

from program import PROGRAM, cost_of


def targets():
    return Popen("yes '2 3 4 5 6 7 8 9 1' | head -n 50000000", shell=True, stdout=PIPE).stdout


Path("generators").write_text("points 9\n2 3 4 5 6 7 8 9 1\n")
certify = Popen([PROGRAM, "certify", "generators", "-"], stdin=targets(), stdout=PIPE)
pipe = certify.stdout.fileno()
command = [PROGRAM, "check", f"/dev/fd/{pipe}", "--generators", "generators", "--targets", "-"]
check = Popen(command, stdin=targets(), stdout=PIPE, pass_fds=[pipe])

assert check.stdout.read().decode().splitlines()[4:] == [
    "reachable targets: 50000000",
    "unreachable targets: 0",
    "generators match",
    "targets match",
]
(_, used), (_, allowed) = cost_of(check), cost_of(certify)
assert used <= allowed, (used, allowed)
