#!/usr/bin/env python3
"""Runs the built program on archives whose pillows come and go."""
import random
import sys
import unittest

sys.dont_write_bytecode = True

from support import fit_model
from support.course import run_course
from support.made_up import NAMES, staggered_archive, without_column
from support.report_model import good_visits

DAY = {pillow: ("good", 1000 * at) for at, pillow in enumerate(NAMES)}


class ShortRecordTest(unittest.TestCase):
    """What must hold of a fit, however its pillows are chosen."""

    def test_gaps_never_prevent_a_fit_or_leave_it_few_visits(self):
        for seed in range(100, 160):
            with self.subTest(seed=seed):
                archive = staggered_archive(random.Random(seed), NAMES)
                longest = max(fit_model.records(good_visits(archive)).values(), default=0)
                code, lines, message = run_course(archive, DAY)
                self.assertEqual(code, 0 if longest else 2, message)
                if longest:
                    visits_used = int(lines[-1][0].split()[2])
                    self.assertGreaterEqual(visits_used, min(10, longest / 2))

    def test_a_pillow_that_is_set_aside_has_no_say(self):
        tried = 0
        for seed in range(160, 190):
            archive = staggered_archive(random.Random(seed), NAMES)
            code, lines, _ = run_course(archive, DAY)
            for pillow in [line[0] for line in lines if line[1:] == ["too few visits to fit"]]:
                tried += 1
                with self.subTest(seed=seed, pillow=pillow):
                    new_code, new_lines, _ = run_course(without_column(archive, pillow), DAY)
                    new_lines.remove([pillow, "not in the archive"])
                    self.assertEqual((new_code, new_lines), (code, [line for line in lines if line[0] != pillow]))

        self.assertGreater(tried, 30)


if __name__ == "__main__":
    unittest.main()
