#!/usr/bin/env python3
"""Puts each kind of thing that a folder can hold in the archive, as a .csv file, and runs the built program."""
import os
import socket
import sys
import tempfile
import unittest
from pathlib import Path

sys.dont_write_bytecode = True

from support import program


def winter(year):
    return f"date,course,a\n{year}-02-01,1,1\n"


def make_socket(path):
    with socket.socket(socket.AF_UNIX) as listener:
        listener.bind(path)


KINDS = {
    "file": lambda path: Path(path).write_text(winter(2026)),
    "empty file": lambda path: Path(path).touch(),
    "folder": os.mkdir,
    "pipe": os.mkfifo,
    "socket": make_socket,
    "nothing": lambda path: None,
    "loop": lambda path: os.symlink(os.path.basename(path), path),
    "empty device": lambda path: os.symlink("/dev/null", path),
    "endless device": lambda path: os.symlink("/dev/urandom", path),
}

# All but the first are reached by a link. The last one's folder begins with the archive's name.
PLACES = ["archive/2026.csv", "archive/kept", "archive/old/kept", "kept", "archive2/kept"]


def outcome(kind, place):
    with tempfile.TemporaryDirectory(dir=".") as top:
        top = os.path.relpath(top)  # A socket's path has to be short.
        os.makedirs(f"{top}/archive/old")
        os.makedirs(f"{top}/archive2")
        Path(top, "archive/2025.csv").write_text(winter(2025))
        KINDS[kind](f"{top}/{place}")
        if place != "archive/2026.csv":
            os.symlink(f"../{place}", f"{top}/archive/2026.csv")
        result = program.run("--archive", "archive", input="pillow,swe,flag\na,1,\n", cwd=top, timeout=20)

    if result.code == 0:
        return result.stdout.splitlines()[-1]
    return result.code, result.stdout, result.stderr.rpartition(": ")[0]


class ArchiveEntriesTest(unittest.TestCase):
    def test_only_a_file_inside_is_read_and_only_a_subfolder_is_skipped(self):
        for kind in KINDS:
            for place in PLACES:
                if kind == "file" and place.startswith("archive/"):
                    expected = "Fitted on 2 of 2 visits."
                elif kind in ("folder", "nothing") and place == "archive/2026.csv":
                    expected = "Fitted on 1 of 1 visit."
                else:
                    expected = (2, "", "snow-course: archive: 2026.csv")
                with self.subTest(kind=kind, place=place):
                    self.assertEqual(outcome(kind, place), expected)


if __name__ == "__main__":
    unittest.main()
