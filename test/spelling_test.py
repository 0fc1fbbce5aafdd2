#!/usr/bin/env python3
"""The archive and the day are read in different languages. Tests that the built program finds a pillow in both."""
import random
import sys
import unittest
from pathlib import Path

sys.dont_write_bytecode = True

from support import program

# Unicode's White_Space. Python also counts four control characters, which aren't in it.
SPACES = [char for char in map(chr, range(0x110000)) if char.isspace() and not "\x1c" <= char <= "\x1f"]

ARCHIVE = [["date", "course", "Gin Flat", "b", "c"], ["", "", "", "", ""], ["2025-02-01", "130", "100", "200", "bad"]]
DAY = [["pillow", "swe", "flag"], ["", "", ""], ["Gin Flat", "10", "ok"], ["b", "20", ""], ["c", "1", "bad"]]


def as_csv(rows, before="", after=""):
    """Puts `before` and `after` around each cell, and adds no quotes of its own."""
    return "".join(",".join(before + cell + after for cell in row) + "\n" for row in rows)


def run_files(archive, day, later_winter="date,course\n"):
    Path("archive").mkdir(exist_ok=True)
    Path("archive/visits.csv").write_bytes(archive.encode())
    Path("archive/winter.csv").write_bytes(later_winter.encode())
    return program.run("--archive", "archive", input=day)


def outcome(archive, day):
    result = run_files(archive, day)
    return result.code, result.stdout


class SpellingTest(unittest.TestCase):
    def setUp(self):
        self.plain = outcome(as_csv(ARCHIVE), as_csv(DAY))
        self.assertEqual((self.plain[0], self.plain[1].splitlines()[0]), (0, "Estimate: 13.00"))

    def test_spaces_around_the_cells_change_nothing_unless_they_are_line_breaks(self):
        paddings = [(space, space) for space in SPACES if space not in "\r\n"]
        paddings += [('"' + space, space + '"') for space in SPACES]
        for padding in paddings:
            expected = (2, "") if padding[0] in ('"\r', '"\n') else self.plain
            with self.subTest(padding):
                self.assertEqual(outcome(as_csv(ARCHIVE, *padding), as_csv(DAY)), expected)
                self.assertEqual(outcome(as_csv(ARCHIVE), as_csv(DAY, *padding)), expected)

    def test_a_space_outside_the_quotes_of_a_name_is_refused(self):
        for space in [space for space in SPACES if space not in "\r\n"]:
            for name in [f'{space}"Gin Flat"', f'"Gin Flat"{space}']:
                with self.subTest(name):
                    self.assertEqual(outcome(as_csv(ARCHIVE).replace("Gin Flat", name), as_csv(DAY)), (2, ""))
                    self.assertEqual(outcome(as_csv(ARCHIVE), as_csv(DAY).replace("Gin Flat", name)), (2, ""))

    def test_any_other_character_is_part_of_a_name_in_both_files(self):
        for char in ["\x01", "\x1c", "\x1f", "\x7f", "\xad", "\u200b", "\u2060", "\ufeff", '""', ",", "É"]:
            with self.subTest(char):
                archive, day = (as_csv(rows).replace("Gin Flat", f'"{char}G{char}"') for rows in (ARCHIVE, DAY))
                code, report = outcome(archive, day)
                self.assertEqual((code, report.splitlines()[0]), (0, "Estimate: 13.00"))


class AlikeNamesTest(unittest.TestCase):
    def runs_with(self, name, other):
        """Gives the archive a pillow, and puts the other name in each place that a name can be."""
        archive, day = (as_csv(rows).replace("Gin Flat", name) for rows in (ARCHIVE, DAY))
        yield run_files(archive, f"{day}{other},1,\n")
        yield run_files(archive, f"pillow,swe,flag\nb,20,\n{other},,bad\n")
        yield run_files(archive.replace(",c\n", f",{other}\n"), day)
        yield run_files(archive, day, f"date,course,{other}\n2026-02-01,,\n")

    def test_a_name_with_other_spaces_or_capitals_is_refused(self):
        rng = random.Random(0)
        for name in ["Gin Flat", "AZ az", "Étang 2", "Snow " * 400 + "Flat"]:
            for _ in range(4):
                letters = [rng.choice([char, char.swapcase()]) if char.isascii() else char for char in name]
                other = "".join(char.strip() + " " * rng.choice([0, 0, 1, 2]) for char in letters).strip()
                for result in self.runs_with(name, other):
                    with self.subTest(other[:30]):
                        self.assertEqual((result.code, result.stdout), (2, ""))
                        self.assertIn(f'"{name}"', result.stderr)
                        self.assertIn(f'"{other}"', result.stderr)

    def test_a_name_that_differs_in_any_other_way_is_another_pillow(self):
        pairs = [("Gin Flat", f"Gin{char}Flat") for char in "\t\xa0_"] + [("Gin Flat", "Gin Flats")]
        for name, other in pairs + [("Étang", "étang"), ("K2", "\u212a2"), ("x@", "x`"), ("x[", "x{")]:
            with self.subTest(other):
                self.assertEqual([result.code for result in self.runs_with(name, other)], [0, 0, 0, 0])

    def test_names_that_only_the_day_has_may_be_alike(self):
        code, report = outcome(as_csv(ARCHIVE), as_csv(DAY) + "Dana,1,\ndana,1,\n")
        self.assertEqual((code, report.count("not in the archive")), (0, 2))

    def test_a_file_with_no_visits_has_no_pillow_to_be_alike(self):
        result = run_files(as_csv(ARCHIVE), as_csv(DAY), "date,course,GinFlat\n")
        self.assertEqual(result.code, 0)


if __name__ == "__main__":
    unittest.main()
