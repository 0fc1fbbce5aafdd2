#!/usr/bin/env python3
"""Compares the built program with the spec's arithmetic, on made-up courses that are as untidy as real ones."""
import random
import sys
import unittest
from collections import Counter

sys.dont_write_bytecode = True

from support import fit_model
from support.course import run_course
from support.made_up import NAMES, NEWCOMER, noisy_archive, random_day, staggered_archive
from support.report_model import NO_PAIRS, expected_run, good_visits, pillows_of


class NoisyArchiveTest(unittest.TestCase):
    def check_course(self, rng, names, archive):
        """Returns the kinds of case that this course turned out to be."""
        day = random_day(rng, [*names, NEWCOMER])
        visits = good_visits(archive)
        pillows, complete = fit_model.usable_visits(visits)
        if not pillows:
            self.assertEqual(run_course(archive, day), (2, [], NO_PAIRS))
            return {"no pairs"}

        best = fit_model.best_weights(pillows, complete)
        weights = dict.fromkeys(pillows_of(archive), 0) | fit_model.whole_parts(best)
        expected = expected_run(weights, day, len(complete), len(visits), set(weights) - set(pillows))
        self.assertEqual(run_course(archive, day), expected)
        records = fit_model.records(visits)
        paired, longest = [pillow for pillow in records if records[pillow]], max(records.values())
        kinds = {
            "no estimate": expected[0] == 1,
            "visits left out": len(complete) < len(visits),
            "columns differ": len({frozenset(row) for row in archive.values()}) > 1,
            "never paired": len(paired) < len(weights),
            "no overlap": not fit_model.visits_with(paired, visits),
            "set aside": len(pillows) < len(paired),
            "just half": 2 * len(complete) == longest < 20,
            "just ten": len(complete) == 10 and longest > 20,
            "held at zero": len(best) < len(pillows),
            "fewer visits than pillows": len(complete) < len(best),
            "inexact blend of three or more": len(best) > 2 and any(fit_model.errors(best, complete)),
        }
        return {kind for kind, is_reached in kinds.items() if is_reached}

    def assert_each_came_up_twice(self, reached, kinds):
        self.assertEqual([kind for kind in kinds if reached[kind] < 2], [], reached)

    def test_small_courses(self):
        reached = Counter()
        for seed in range(200):
            with self.subTest(seed=seed):
                rng = random.Random(seed)

                # Shallow snow makes ties, and visits that leave the weights open.
                depth, gaps = rng.choice([4, 40, 100_000, 100_000]), rng.choice([0.03, 0.1, 0.2])
                names = rng.sample(NAMES, rng.randint(1, len(NAMES)))
                archive = noisy_archive(rng, names, rng.randint(1, 5), (0, 5), depth, gaps)
                reached.update(self.check_course(rng, names, archive))

        # "just ten" needs a longer record, which the next test has.
        kinds = [
            "no pairs",
            "no estimate",
            "visits left out",
            "columns differ",
            "never paired",
            "no overlap",
            "set aside",
            "just half",
            "held at zero",
            "fewer visits than pillows",
            "inexact blend of three or more",
        ]
        self.assert_each_came_up_twice(reached, kinds)

    def test_pillows_that_come_and_go(self):
        reached = Counter()
        for seed in range(100):
            with self.subTest(seed=seed):
                rng = random.Random(seed)
                reached.update(self.check_course(rng, NAMES, staggered_archive(rng, NAMES)))

        self.assert_each_came_up_twice(reached, ["set aside", "no overlap", "just half", "just ten"])

    def test_a_century_of_monthly_visits_and_twenty_five_pillows(self):
        rng, names = random.Random(0), [f"p{at:02}" for at in range(25)]
        archive = noisy_archive(rng, names, winters=100, visits=(12, 12), depth=100_000, gaps=0.003)
        visits = good_visits(archive)
        pillows, complete = fit_model.usable_visits(visits)
        day = dict.fromkeys(names, ("good", 100))
        report = run_course(archive, day)

        # There are too many sets of pillows to try, so take the program's, and check that it's the best.
        chosen = [line[0] for line in report.lines if len(line) == 4 and line[0] in names]
        best = fit_model.best_of_any_sign(chosen, complete)
        self.assertTrue(fit_model.is_best(best, pillows, complete))
        weights = dict.fromkeys(names, 0) | fit_model.whole_parts(best)
        self.assertEqual(report, expected_run(weights, day, len(complete), len(visits), set(names) - set(pillows)))


if __name__ == "__main__":
    unittest.main()
