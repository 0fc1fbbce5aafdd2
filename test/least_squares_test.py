#!/usr/bin/env python3
"""Tests the Python module's fit against known answers, and against what defines a best fit."""
import random
import sys
import unittest
from pathlib import Path

sys.dont_write_bytecode = True
sys.path.insert(0, str(Path(__file__).resolve().parent.parent / "src"))

from pillow_fit.least_squares import fit, minimize
from support import fit_model


def squared_error(parts, course, pillows):
    return sum(
        (sum(part * pillow[visit] for part, pillow in zip(parts, pillows)) - 10_000 * measured) ** 2
        for visit, measured in enumerate(course)
    )


def modeled_parts(course, pillows):
    visits = [{"course": measured, **dict(zip("abcde", readings))} for measured, *readings in zip(course, *pillows)]
    names = "abcde"[: len(pillows)]
    parts = fit_model.whole_parts(fit_model.best_weights(names, visits))
    return [parts.get(name, 0) for name in names]


class FitTest(unittest.TestCase):
    def test_an_exact_blend_is_found(self):
        pillows = [[100, 200, 300, 900], [200, 100, 500, 700], [400, 400, 100, 800]]
        self.assertEqual(fit([190, 210, 320, 820], pillows), [5000, 3000, 2000])

    def test_a_pillow_that_is_nearly_a_twin_takes_no_weight_from_an_exact_blend(self):
        pillows = [[400_000, 400_001], [399_999, 400_000], [200_000, 199_999]]
        self.assertEqual(fit([300_000, 300_000], pillows), [5000, 0, 5000])

    def test_a_weight_that_would_be_negative_is_zero(self):
        self.assertEqual(fit([100, 200], [[110, 220], [120, 240]]), [10_000, 0])

    def test_a_lone_pillow_has_all_the_weight(self):
        self.assertEqual(fit([100], [[900]]), [10_000])

    def test_ties_are_shared_evenly(self):
        self.assertEqual(fit([150, 250], [[100, 200], [100, 200], [200, 300]]), [2500, 2500, 5000])
        self.assertEqual(fit([0], [[0], [0], [0]]), [3334, 3333, 3333])

    def test_of_equal_remainders_the_earlier_is_rounded_up(self):
        # The best weights are 9687.5 and 312.5 parts, and then two thirds and two sixths.
        self.assertEqual(fit([100], [[0], [3200]]), [9688, 312])
        self.assertEqual(fit([100], [[3200], [0]]), [313, 9687])
        self.assertEqual(fit([3], [[1], [7], [7]]), [6667, 1667, 1666])

    def test_a_remainder_that_is_larger_by_a_hair_is_rounded_up(self):
        self.assertEqual(fit([100 * 10**7 + 1], [[0], [3200 * 10**7]]), [9687, 313])

    def test_no_other_split_of_two_pillows_fits_better(self):
        rng = random.Random(1)
        for _ in range(40):
            course, *pillows = [[rng.randrange(50_000) for _ in range(4)] for _ in range(3)]
            least = min(squared_error([first, 10_000 - first], course, pillows) for first in range(10_001))
            self.assertEqual(squared_error(fit(course, pillows), course, pillows), least)

    def test_the_weights_are_exactly_the_best_however_alike_the_pillows_are(self):
        rng = random.Random(4)
        for _ in range(1500):
            # Each column follows one pattern at any depth, and strays from it by a few hundredths or not at all.
            depth, stray = 10 ** rng.randint(0, 17), rng.choice([0, 1, 3])
            pattern = [rng.randint(1, 3) * depth for _ in range(rng.randint(1, 4))]
            factors = [rng.randint(0, 4) for _ in range(rng.randint(2, 6))]
            course, *pillows = [[factor * snow + rng.randint(0, stray) for snow in pattern] for factor in factors]
            self.assertEqual(fit(course, pillows), modeled_parts(course, pillows), (course, pillows))

    def test_the_conditions_for_a_minimum_hold(self):
        rng = random.Random(2)
        for _ in range(3000):
            size, visits, spread = rng.randint(1, 7), rng.randint(1, 7), rng.choice([1, 3, 10**4, 10**18])
            errors = [[rng.randint(-spread, spread) for _ in range(visits)] for _ in range(size)]
            scale, ridge = rng.choice([1, 10**12]), rng.choice([0, 1])
            gram = [
                [scale * sum(x * y for x, y in zip(a, b)) + (i == j if ridge else 1) for j, b in enumerate(errors)]
                for i, a in enumerate(errors)
            ]
            point = minimize(gram, [1] * size)
            for value, row in zip(point, gram, strict=True):
                slope = sum(x * y for x, y in zip(row, point)) - 1
                self.assertTrue(value >= 0 and slope >= 0 and value * slope == 0, gram)

    def test_weights_are_nonnegative_and_add_up(self):
        rng = random.Random(3)
        for _ in range(1000):
            visits, most = rng.randint(1, 6), rng.choice([1, 50_000, 2**63 - 1])
            course, *pillows = [[rng.randint(0, most) for _ in range(visits)] for _ in range(rng.randint(2, 8))]
            parts = fit(course, pillows)
            self.assertTrue(len(parts) == len(pillows) and min(parts) >= 0 and sum(parts) == 10_000, parts)


if __name__ == "__main__":
    unittest.main()
