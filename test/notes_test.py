#!/usr/bin/env python3
"""Tests that a valid note on one line, in either file, changes nothing that the built program prints."""
import csv
import io
import random
import sys
import unittest
from pathlib import Path

sys.dont_write_bytecode = True

from support import program

ARCHIVE = [["date", "course", "A", "B"], ["2025-02-01", "125", "100", "200"], ["2026-03-01", "230", "200", "320"]]
DAY = [["pillow", "swe", "flag"], ["A", "100", ""], ["B", "200", "ok"]]

# What a reader might take for a quote, a space, an escape, or the end of a cell or a line.
PIECES = ['"', '"', ' "', " ", "\t", "\xa0", ",", "\\", "\0", "\f", "\x1c", "\x85", "\u2028", "\ufeff", "bad", "1"]


def csv_with_notes(rows, notes, column, quoting):
    text = io.StringIO()
    for row, note in zip(rows, ["notes", *notes], strict=True):
        csv.writer(text, quoting=quoting).writerow([*row[:column], note, *row[column:]])
    return text.getvalue()


def run_with_notes(archive_notes=("", ""), day_notes=("", ""), column=4, quoting=csv.QUOTE_MINIMAL):
    Path("archive").mkdir(exist_ok=True)
    Path("archive/visits.csv").write_bytes(csv_with_notes(ARCHIVE, archive_notes, column, quoting).encode())
    day = csv_with_notes(DAY, day_notes, column, quoting)
    return program.run("--archive", "archive", "--without", "notes", "--check", input=day)


class NotesTest(unittest.TestCase):
    def setUp(self):
        self.plain = run_with_notes()
        self.assertEqual((self.plain.code, self.plain.stdout.splitlines()[0]), (0, "Estimate: 125.00"))

    def test_drawn_notes_change_nothing_in_any_column(self):
        for seed in range(60):
            rng = random.Random(seed)
            notes = ["".join(rng.choices(PIECES, k=rng.randint(1, 5))) for _ in range(4)]
            quoting = rng.choice([csv.QUOTE_MINIMAL, csv.QUOTE_ALL])
            with self.subTest(notes, seed=seed):
                self.assertEqual(run_with_notes(notes[:2], notes[2:], rng.randint(0, 4), quoting), self.plain)

    def test_a_note_may_have_every_character_but_a_line_break(self):
        note = "".join(chr(code) for code in range(0x110000) if code not in (10, 13) and not 0xD800 <= code < 0xE000)
        self.assertEqual(run_with_notes(day_notes=[note, ""]), self.plain)
        self.assertEqual(run_with_notes(archive_notes=[note, ""]), self.plain)


if __name__ == "__main__":
    unittest.main()
