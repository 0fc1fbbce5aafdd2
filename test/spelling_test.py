#!/usr/bin/env python3
"""The archive and the day are read in different languages. Tests that the built program finds a pillow in both."""
import os
import subprocess
import unittest
from pathlib import Path

# Unicode's White_Space. Python also counts four control characters, which aren't in it.
SPACES = [char for char in map(chr, range(0x110000)) if char.isspace() and not "\x1c" <= char <= "\x1f"]

ARCHIVE = [["date", "course", "Gin Flat", "b", "c"], ["", "", "", "", ""], ["2025-02-01", "130", "100", "200", "bad"]]
DAY = [["pillow", "swe", "flag"], ["", "", ""], ["Gin Flat", "10", "ok"], ["b", "20", ""], ["c", "1", "bad"]]


def written(rows, before="", after=""):
    return "".join(",".join(before + cell + after for cell in row) + "\n" for row in rows)


def run(archive, day):
    Path("archive").mkdir(exist_ok=True)
    Path("archive/visits.csv").write_bytes(archive.encode())
    command = [os.environ["PROGRAM"], "--archive", "archive"]
    result = subprocess.run(command, input=day.encode(), capture_output=True, timeout=60)
    return result.returncode, result.stdout.decode()


class SpellingTest(unittest.TestCase):
    def setUp(self):
        self.plain = run(written(ARCHIVE), written(DAY))
        self.assertEqual((self.plain[0], self.plain[1].splitlines()[0]), (0, "Estimate: 13.00"))

    def test_spaces_around_the_cells_change_nothing(self):
        paddings = [(space, space) for space in SPACES if space not in "\r\n"]
        paddings += [('"' + space, space + '"') for space in SPACES]
        for padding in paddings:
            with self.subTest(padding):
                self.assertEqual(run(written(ARCHIVE, *padding), written(DAY)), self.plain)
                self.assertEqual(run(written(ARCHIVE), written(DAY, *padding)), self.plain)

    def test_a_space_outside_the_quotes_of_a_name_is_refused(self):
        for space in [space for space in SPACES if space not in "\r\n"]:
            for name in [f'{space}"Gin Flat"', f'"Gin Flat"{space}']:
                with self.subTest(name):
                    self.assertEqual(run(written(ARCHIVE).replace("Gin Flat", name), written(DAY)), (2, ""))
                    self.assertEqual(run(written(ARCHIVE), written(DAY).replace("Gin Flat", name)), (2, ""))

    def test_any_other_character_is_part_of_a_name_in_both_files(self):
        for char in ["\x01", "\x1c", "\x1f", "\x7f", "\xad", "\u200b", "\u2060", "\ufeff", '""', ",", "É"]:
            with self.subTest(char):
                archive, day = (written(rows).replace("Gin Flat", f'"{char}G{char}"') for rows in (ARCHIVE, DAY))
                code, report = run(archive, day)
                self.assertEqual((code, report.splitlines()[0]), (0, "Estimate: 13.00"))


if __name__ == "__main__":
    unittest.main()
