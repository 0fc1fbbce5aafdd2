#!/usr/bin/env python3
"""Compares the built program with the spec's arithmetic, on made-up courses that are exact blends of their pillows."""
import random
import sys
import unittest

sys.dont_write_bytecode = True

from support.course import run_course
from support.made_up import exact_archive, random_day
from support.report_model import expected_run


def random_weights(rng, pillows):
    cuts = [0, *sorted(rng.choice([0, 1, *rng.sample(range(10_001), 8)]) for _ in range(pillows - 1)), 10_000]
    return {f"p{at:02}": cuts[at + 1] - cuts[at] for at in range(pillows)}


class ExactBlendTest(unittest.TestCase):
    def check_course(self, rng, pillows, visits):
        weights = random_weights(rng, pillows)
        day = random_day(rng, list(weights))
        archive = exact_archive(rng, weights, visits)
        self.assertEqual(run_course(archive, day), expected_run(weights, day, visits, visits))

    def test_small_courses(self):
        for seed in range(60):
            with self.subTest(seed=seed):
                self.check_course(random.Random(seed), pillows=1 + seed % 6, visits=20)

    def test_a_century_of_monthly_visits_and_fifty_pillows(self):
        self.check_course(random.Random(0), pillows=50, visits=1200)


if __name__ == "__main__":
    unittest.main()
