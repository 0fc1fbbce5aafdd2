#!/usr/bin/env python3
"""Runs the built program with --round, and compares it with a model and with its own runs without the option."""
import datetime
import random
import sys
import unittest
from collections import Counter

sys.dont_write_bytecode = True

from support.course import run_course
from support.figures import two_decimals
from support.made_up import NAMES, random_day, year_round_archive
from support.report_model import expected_checked_run


def random_case(seed):
    rng = random.Random(seed)
    archive, day = year_round_archive(rng), random_day(rng, NAMES)
    return archive, day, rng.choice([2, 5, 10, 50, 100, 500, rng.randrange(1, 20_000)])


def split_estimates(lines):
    """Returns the estimates in hundredths, and all that a step mustn't change."""
    estimates, rest = [], []
    for line in lines:
        if line[0].startswith("Estimate: "):
            estimates.append(line[0].split()[1])
        elif line[0][0].isdigit() and len(line) == 4:
            estimates.append(line[2])
            rest.append(line[:2])
        elif not line[0].startswith(("Mean ", "Nine in ten ")):
            rest.append(line)
    return [int(estimate.replace(".", "")) for estimate in estimates], rest


class RoundTest(unittest.TestCase):
    def test_small_courses(self):
        reached = Counter()
        for seed in range(60):
            with self.subTest(seed=seed):
                archive, day, step = random_case(seed)
                expected = expected_checked_run(archive, day, step)
                self.assertEqual(run_course(archive, day, "--check", "--round", two_decimals(step)), expected)
                reached.update(estimate % step == 0 for estimate in split_estimates(expected[1])[0])

        self.assertTrue(reached[True] > 20 and reached[False] > 20, reached)

    def test_only_the_estimates_move_and_by_half_a_step_at_most(self):
        moved = 0
        for seed in range(60, 90):
            with self.subTest(seed=seed):
                archive, day, step = random_case(seed)
                plain_code, plain_lines, _ = run_course(archive, day, "--check")
                code, lines, _ = run_course(archive, day, "--check", "--round", two_decimals(step))
                (before, plain_rest), (after, rest) = split_estimates(plain_lines), split_estimates(lines)
                self.assertEqual((code, rest), (plain_code, plain_rest))
                for plain, estimate in zip(before, after, strict=True):
                    self.assertLessEqual(2 * abs(estimate - plain), step)
                    moved += estimate != plain

        self.assertGreater(moved, 20)

    def test_the_extremes_of_readings_and_steps(self):
        most = 2**63 - 1
        archive = {datetime.date(year, 2, 1): {"course": most // 4 * 3, "a": 0, "b": most} for year in (2025, 2026)}
        day = {"a": ("good", most - 3), "b": ("good", most)}
        for step in [10, most // 2 + 1, most]:
            with self.subTest(step):
                expected = expected_checked_run(archive, day, step)
                self.assertEqual(run_course(archive, day, "--check", "--round", two_decimals(step)), expected)


if __name__ == "__main__":
    unittest.main()
