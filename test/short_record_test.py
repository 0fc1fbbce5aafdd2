#!/usr/bin/env python3
"""Runs the built program on archives whose pillows come and go."""
import random
import sys
import tempfile
import unittest

sys.dont_write_bytecode = True

from model_test import NAMES, good_readings, run, staggered_winters, without_column, write_winters
from support import fit_model


class ShortRecordTest(unittest.TestCase):
    """What must hold of a fit, however its pillows are chosen."""

    def run_winters(self, winters):
        with tempfile.TemporaryDirectory() as folder:
            write_winters(random.Random(0), folder, winters)
            return run(folder, {pillow: ("good", 1000 * at) for at, pillow in enumerate(NAMES)})

    def test_gaps_never_prevent_a_fit_or_leave_it_few_visits(self):
        for seed in range(100, 160):
            with self.subTest(seed=seed):
                winters = staggered_winters(random.Random(seed), NAMES)
                longest = max(fit_model.records(good_readings(winters)).values(), default=0)
                code, lines, message = self.run_winters(winters)
                self.assertEqual(code, 0 if longest else 2, message)
                if longest:
                    visits_used = int(lines[-1][0].split()[2])
                    self.assertGreaterEqual(visits_used, min(10, longest / 2))

    def test_a_pillow_that_is_set_aside_has_no_say(self):
        tried = 0
        for seed in range(160, 190):
            winters = staggered_winters(random.Random(seed), NAMES)
            code, lines, _ = self.run_winters(winters)
            for pillow in [line[0] for line in lines if line[1:] == ["too few visits to fit"]]:
                tried += 1
                with self.subTest(seed=seed, pillow=pillow):
                    new_code, new_lines, _ = self.run_winters([without_column(winter, pillow) for winter in winters])
                    new_lines.remove([pillow, "not in the archive"])
                    self.assertEqual((new_code, new_lines), (code, [line for line in lines if line[0] != pillow]))

        self.assertGreater(tried, 30)


if __name__ == "__main__":
    unittest.main()
