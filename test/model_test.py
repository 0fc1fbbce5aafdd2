#!/usr/bin/env python3
"""Compares the built program with the spec's arithmetic, on made-up courses whose true weights are known."""
import datetime
import os
import random
import re
import subprocess
import tempfile
import unittest
from fractions import Fraction
from pathlib import Path


def written(hundredths):
    return f"{hundredths // 100}.{hundredths % 100:02}"


def random_weights(rng, pillows):
    cuts = [0, *sorted(rng.choice([0, 1, *rng.sample(range(10_001), 8)]) for _ in range(pillows - 1)), 10_000]
    return {f"p{at:02}": cuts[at + 1] - cuts[at] for at in range(pillows)}


def write_archive(rng, folder, weights, visits):
    """The course is an exact blend of the pillows, so the fit has to find these very weights."""
    for visit in range(visits):
        date = datetime.date(1930, 1, 1) + datetime.timedelta(days=30 * visit)
        readings = [rng.randrange(2000) * 10_000 for _ in weights]
        course = sum(weight * reading for weight, reading in zip(weights.values(), readings)) // 10_000
        with open(Path(folder, f"{date.year}.csv"), "a") as file:
            if file.tell() == 0:
                print("date", "course", *weights, sep=",", file=file)
            print(date, *map(written, [course, *readings]), sep=",", file=file)


class ModelTest(unittest.TestCase):
    def check_course(self, rng, pillows, visits):
        weights = random_weights(rng, pillows)
        states = {pillow: rng.choice(["good", "good", "good", "bad", "blank", "absent"]) for pillow in weights}
        most = rng.choice([2, 200_000, 2**63])
        readings = {pillow: rng.randrange(most) for pillow in weights}
        cells = {"good": "{},", "bad": "{},bad", "blank": ","}
        rows = [f"{p},{cells[state].format(written(readings[p]))}\n" for p, state in states.items() if state in cells]
        rng.shuffle(rows)
        with tempfile.TemporaryDirectory() as folder:
            write_archive(rng, folder, weights, visits)
            command = [os.environ["PROGRAM"], "--archive", folder]
            result = subprocess.run(command, input="pillow,swe,flag\n" + "".join(rows), capture_output=True, text=True)

        used = [pillow for pillow in weights if states[pillow] == "good" and weights[pillow] > 0]
        reasons = {"good": "its fitted weight is zero", "bad": "flagged bad", "blank": "missing", "absent": "missing"}
        left_out = [[pillow, reasons[states[pillow]]] for pillow in weights if pillow not in used]
        left_out_table = [["Left out", "Reason"], *left_out] if left_out else [["No pillow was left out."]]
        printed = [re.split(" {2,}", line) for line in result.stdout.splitlines() if line]
        if not used:
            self.assertEqual((result.returncode, printed), (1, left_out_table))
            return

        exact = {pillow: Fraction(10_000 * weights[pillow], sum(weights[p] for p in used)) for pillow in used}
        shares = {pillow: int(exact[pillow]) for pillow in used}
        while sum(shares.values()) < 10_000:
            shares[max(used, key=lambda pillow: exact[pillow] - shares[pillow])] += 1
        estimate = int(sum(Fraction(shares[p], 10_000) * readings[p] for p in used) + Fraction(1, 2))
        expected = [
            [f"Estimate: {written(estimate)}"],
            ["Pillow", "Reading", "Weight", "Share"],
            *([pillow, written(readings[pillow]), str(weights[pillow]), str(shares[pillow])] for pillow in used),
            *left_out_table,
            ["Weights and shares are in parts per 10,000."],
            [f"Fitted on {visits:,} of {visits:,} visits."],
        ]
        self.assertEqual((result.returncode, printed, result.stderr), (0, expected, ""))

    def test_small_courses(self):
        for seed in range(60):
            with self.subTest(seed=seed):
                self.check_course(random.Random(seed), pillows=1 + seed % 6, visits=20)

    def test_a_century_of_monthly_visits_and_fifty_pillows(self):
        self.check_course(random.Random(0), pillows=50, visits=1200)


if __name__ == "__main__":
    unittest.main()
