#!/usr/bin/env python3
"""Runs the built program with --check and --without, and compares it with a model and with its own ordinary runs."""
import datetime
import random
import sys
import unittest
from collections import Counter

sys.dont_write_bytecode = True

from support.course import run_course
from support.made_up import NAMES, random_day, without_column, year_round_archive
from support.report_model import expected_checked_run, good_cells, good_readings, other_winters, pillows_of


class CheckTest(unittest.TestCase):
    def test_small_courses(self):
        kinds = ["no course reading", "lacks a pillow", "no estimate from", "Checked 0", "Mean error: -", "used: 2"]
        reached = Counter()
        for seed in range(100):
            with self.subTest(seed=seed):
                rng = random.Random(seed)
                archive, day = year_round_archive(rng), random_day(rng, NAMES)
                expected = expected_checked_run(archive, day)
                self.assertEqual(run_course(archive, day, "--check"), expected)
                reached.update(kind for kind in kinds if kind in str(expected))

        self.assertTrue(all(reached[kind] > 1 for kind in kinds), reached)

    def test_the_extremes_of_dates_and_readings(self):
        most = 2**63 - 1
        dates = [datetime.date.min, datetime.date(999, 2, 1), datetime.date.max]
        for course, reading in [(0, most), (1, most), (most, 0)]:
            with self.subTest(course):
                archive, day = {date: {"course": course, "a": reading} for date in dates}, {"a": ("good", 1)}
                self.assertEqual(run_course(archive, day, "--check"), expected_checked_run(archive, day))

    def test_large_counts_have_commas(self):
        dates = [datetime.date(2000, 1, 1) + datetime.timedelta(days=at) for at in range(2400)]
        archive = {date: {"course": 2 * (at % 2), "a": 1} for at, date in enumerate(dates)}
        self.assertEqual(
            [line[0] for line in run_course(archive, {"a": ("good", 1)}, "--check").lines[-6:]],
            [
                "Checked 2,400 of 2,400 visits.",
                "Mean error: 0.00",
                "Mean miss: 0.01 (100.00%)",
                "Nine in ten within: 0.01",
                "Course above every reading used: 1,200",
                "Course below every reading used: 1,200",
            ],
        )

    def test_a_checked_estimate_is_an_ordinary_one_made_without_its_winter(self):
        tried = 0
        for seed in range(100, 130):
            rng = random.Random(seed)
            archive, day = year_round_archive(rng), random_day(rng, NAMES)
            report = run_course(archive, day, "--check")
            rows = [line for line in report.lines if line[0][0].isdigit() and len(line) == 4]
            for shown, _, estimate, _ in rng.sample(rows, min(3, len(rows))):
                tried += 1
                date = datetime.date.fromisoformat(shown)
                visit = good_cells(archive[date])
                then = {pillow: ("good", visit[pillow]) for pillow in good_readings(day) if pillow in visit}
                with self.subTest(seed=seed, date=shown):
                    code, lines, _ = run_course(other_winters(archive, date), then)
                    self.assertEqual((code, lines[0]), (0, [f"Estimate: {estimate}"]))

        self.assertGreater(tried, 30)


class WithoutTest(unittest.TestCase):
    def test_an_excluded_pillow_has_no_say(self):
        def apart_from(pillow, lines):
            return [line for line in lines if line[0] not in (pillow, "Left out", "No pillow was left out.")]

        checked = 0
        for seed in range(130, 180):
            rng = random.Random(seed)
            archive, day = year_round_archive(rng), random_day(rng, NAMES)
            for pillow in rng.sample(pillows_of(archive), min(1, len(pillows_of(archive)))):
                dropped = without_column(archive, pillow)
                for row in archive.values():
                    if pillow in row and rng.random() < 0.2:
                        row[pillow] = rng.choice(["icy, late", "-99.9", 'a "new" tube'])
                with self.subTest(seed=seed, pillow=pillow):
                    code, lines, _ = run_course(archive, day, "--without", pillow, "--check")
                    plain_code, plain_lines, _ = run_course(dropped, day, "--check")
                    self.assertEqual((code, apart_from(pillow, lines)), (plain_code, apart_from(pillow, plain_lines)))
                    if code != 2:
                        self.assertEqual([line for line in lines if line[0] == pillow], [[pillow, "excluded"]])
                    checked += "Mean miss" in str(lines)

        self.assertGreater(checked, 10)


if __name__ == "__main__":
    unittest.main()
