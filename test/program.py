"""Runs the built program, $PROGRAM, for the scripts in this folder."""
import os
import subprocess

PROGRAM = os.environ["PROGRAM"]


def run(command, **options):
    """Runs a command such as "count g", and captures what it prints. Takes subprocess.run's options."""
    return subprocess.run([PROGRAM, *command.split()], capture_output=True, **options)


def output_of(command):
    """What a command prints. It has to succeed."""
    result = run(command, text=True)
    assert result.returncode == 0, (command, result.stderr)
    return result.stdout


def cost_of(process):
    """Waits for it to succeed. Returns its processor time in seconds, and its peak memory in bytes."""
    _, status, usage = os.wait4(process.pid, 0)
    assert status == 0, process.args
    return usage.ru_utime + usage.ru_stime, usage.ru_maxrss * 1024
