"""Starts the built program."""
import os
import subprocess
from typing import NamedTuple


class Result(NamedTuple):
    code: int
    stdout: str
    stderr: str


def run(*arguments, input="", path=None, cwd=None, timeout=60):
    """Runs the program at `path`, or else the one that `stet test` built. No line ending is translated."""
    command = [path or os.environ["PROGRAM"], *arguments]
    done = subprocess.run(command, input=input.encode(), cwd=cwd, capture_output=True, timeout=timeout)
    return Result(done.returncode, done.stdout.decode(), done.stderr.decode())
