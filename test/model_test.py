#!/usr/bin/env python3
"""Compares the built program with the spec's arithmetic, on made-up courses, both exact and as untidy as real ones."""
import csv
import datetime
import random
import re
import sys
import tempfile
import unittest
from collections import Counter
from pathlib import Path

sys.dont_write_bytecode = True

from support import fit_model, program
from support.figures import two_decimals
from support.report_model import expected_run

# Their order by code point isn't the alphabet's, and one needs quotes in CSV.
NAMES = ["Gin Flat", "Tenaya", "dana", "Agnew, Upper", "Étang"]


def random_weights(rng, pillows):
    cuts = [0, *sorted(rng.choice([0, 1, *rng.sample(range(10_001), 8)]) for _ in range(pillows - 1)), 10_000]
    return {f"p{at:02}": cuts[at + 1] - cuts[at] for at in range(pillows)}


def write_exact_archive(rng, folder, weights, visits):
    """The course is an exact blend of the pillows, so the fit has to find these very weights."""
    for visit in range(visits):
        date = datetime.date(1930, 1, 1) + datetime.timedelta(days=30 * visit)
        readings = [rng.randrange(2000) * 10_000 for _ in weights]
        course = sum(weight * reading for weight, reading in zip(weights.values(), readings)) // 10_000
        with open(Path(folder, f"{date.year}.csv"), "a") as file:
            if file.tell() == 0:
                print("date", "course", *weights, sep=",", file=file)
            print(date, *map(two_decimals, [course, *readings]), sep=",", file=file)


def noisy_winters(rng, pillows, winters, visits, depth, gaps):
    """Returns each winter's columns and rows. A row maps a column to hundredths, "" or "bad".

    `gaps` is the chance that a cell is blank or bad, and half the chance that a winter lacks a pillow.
    """
    exposure = {column: rng.uniform(0.6, 1.4) for column in pillows} | {"course": 1}
    dead = rng.choice(pillows) if rng.random() < 0.25 else None
    twins = rng.sample(pillows, 2) if len(pillows) > 1 and rng.random() < 0.25 else None
    archive = []
    for _ in range(winters):
        columns = ["course", *(pillow for pillow in pillows if rng.random() >= 2 * gaps)]
        rows = []
        for _ in range(rng.randint(*visits)):
            snow = rng.uniform(0, depth)
            row = {column: round(snow * factor * rng.uniform(0.7, 1.3)) for column, factor in exposure.items()}
            if twins:
                row[twins[0]] = row[twins[1]]
            lost = [column for column in columns if column == dead or rng.random() < gaps]
            rows.append({column: rng.choice(["", "bad"]) if column in lost else row[column] for column in columns})
        archive.append((columns, rows))
    return archive


def without_column(winter, dropped):
    columns, rows = winter
    others = [column for column in columns if column != dropped]
    return others, [{column: row[column] for column in others} for row in rows]


def staggered_winters(rng, pillows):
    """Returns up to 16 winters, over which pillows are put in and taken out."""
    winters = noisy_winters(rng, pillows, rng.randint(1, 16), (2, 4), 100_000, rng.choice([0, 0.03, 0.1]))
    for pillow in pillows:
        first, last = (rng.choice([0, rng.randrange(len(winters))]) for _ in range(2))
        for at in [*range(first), *range(len(winters) - last // 2, len(winters))]:
            winters[at] = without_column(winters[at], pillow)
    return winters


def write_winters(rng, folder, winters):
    for at, (columns, rows) in enumerate(winters):
        header = rng.sample(["date", *columns], len(columns) + 1)
        with open(Path(folder, f"{1930 + at}.csv"), "w", encoding=rng.choice(["utf-8", "utf-8-sig"])) as file:
            writer = csv.DictWriter(file, header, lineterminator=rng.choice(["\n", "\r\n"]))
            writer.writeheader()
            for week, row in enumerate(rows):
                cells = {column: two_decimals(cell) if isinstance(cell, int) else cell for column, cell in row.items()}
                writer.writerow({"date": datetime.date(1930 + at, 1, 1) + datetime.timedelta(weeks=week), **cells})


def good_readings(winters):
    rows = (row for _, rows in winters for row in rows)
    return [{column: cell for column, cell in row.items() if isinstance(cell, int)} for row in rows]


def named_pillows(winters):
    return sorted({column for columns, rows in winters if rows for column in columns} - {"course"})


def random_day(rng, pillows):
    """Returns the state and the reading of each pillow that has a row, in the order of the rows."""
    most = rng.choice([2, 200_000, 2**63])
    states = ["good", "good", "good", "bad", "blank", "absent"]
    day = {pillow: (rng.choice(states), rng.randrange(most)) for pillow in rng.sample(pillows, len(pillows))}
    return {pillow: row for pillow, row in day.items() if row[0] != "absent"}


def run(folder, day, *options):
    """Returns the exit code, the cells of each line that was printed, and standard error."""
    cells = {"good": "{},", "bad": "{},bad", "blank": ","}
    rows = [f'"{pillow}",{cells[state].format(two_decimals(reading))}\n' for pillow, (state, reading) in day.items()]
    result = program.run("--archive", folder, *options, input="pillow,swe,flag\n" + "".join(rows))
    return result.code, [re.split(" {2,}", line) for line in result.stdout.splitlines() if line], result.stderr


class ExactBlendTest(unittest.TestCase):
    def check_course(self, rng, pillows, visits):
        weights = random_weights(rng, pillows)
        day = random_day(rng, list(weights))
        with tempfile.TemporaryDirectory() as folder:
            write_exact_archive(rng, folder, weights, visits)
            self.assertEqual(run(folder, day), expected_run(weights, day, visits, visits))

    def test_small_courses(self):
        for seed in range(60):
            with self.subTest(seed=seed):
                self.check_course(random.Random(seed), pillows=1 + seed % 6, visits=20)

    def test_a_century_of_monthly_visits_and_fifty_pillows(self):
        self.check_course(random.Random(0), pillows=50, visits=1200)


class NoisyArchiveTest(unittest.TestCase):
    def check_course(self, rng, folder, names, winters):
        """Returns the kinds of case that this course turned out to be."""
        write_winters(rng, folder, winters)
        day = random_day(rng, [*names, "Newcomer"])
        visits = good_readings(winters)
        pillows, complete = fit_model.usable_visits(visits)
        if not pillows:
            message = "no .csv file has a visit with good readings of the course and a pillow"
            self.assertEqual(run(folder, day), (2, [], f"snow-course: {folder}: {message}\n"))
            return {"no pairs"}

        best = fit_model.best_weights(pillows, complete)
        weights = dict.fromkeys(named_pillows(winters), 0) | fit_model.whole_parts(best)
        expected = expected_run(weights, day, len(complete), len(visits), set(weights) - set(pillows))
        self.assertEqual(run(folder, day), expected)
        records = fit_model.records(visits)
        paired, longest = [pillow for pillow in records if records[pillow]], max(records.values())
        kinds = {
            "no estimate": expected[0] == 1,
            "visits left out": len(complete) < len(visits),
            "columns differ": len({frozenset(columns) for columns, rows in winters if rows}) > 1,
            "never paired": len(paired) < len(weights),
            "no overlap": not fit_model.visits_with(paired, visits),
            "set aside": len(pillows) < len(paired),
            "just half": 2 * len(complete) == longest < 20,
            "just ten": len(complete) == 10 and longest > 20,
            "held at zero": len(best) < len(pillows),
            "fewer visits than pillows": len(complete) < len(best),
            "inexact blend of three or more": len(best) > 2 and any(fit_model.errors(best, complete)),
        }
        return {kind for kind, is_reached in kinds.items() if is_reached}

    def test_small_courses(self):
        reached = Counter()
        for seed in range(200):
            with self.subTest(seed=seed), tempfile.TemporaryDirectory() as folder:
                rng = random.Random(seed)

                # Shallow snow makes ties, and visits that leave the weights open.
                depth, gaps = rng.choice([4, 40, 100_000, 100_000]), rng.choice([0.03, 0.1, 0.2])
                names = rng.sample(NAMES, rng.randint(1, len(NAMES)))
                winters = noisy_winters(rng, names, rng.randint(1, 5), (0, 5), depth, gaps)
                reached.update(self.check_course(rng, folder, names, winters))

        # All but "just ten", which needs a longer record, came up more than once.
        self.assertEqual(sum(count > 1 for count in reached.values()), 11, reached)

    def test_pillows_that_come_and_go(self):
        reached = Counter()
        for seed in range(100):
            with self.subTest(seed=seed), tempfile.TemporaryDirectory() as folder:
                rng = random.Random(seed)
                reached.update(self.check_course(rng, folder, NAMES, staggered_winters(rng, NAMES)))

        for kind in ["set aside", "no overlap", "just half", "just ten"]:
            self.assertGreater(reached[kind], 1, reached)

    def test_a_century_of_monthly_visits_and_twenty_five_pillows(self):
        rng, names = random.Random(0), [f"p{at:02}" for at in range(25)]
        winters = noisy_winters(rng, names, winters=100, visits=(12, 12), depth=100_000, gaps=0.003)
        visits = good_readings(winters)
        pillows, complete = fit_model.usable_visits(visits)
        day = dict.fromkeys(names, ("good", 100))
        with tempfile.TemporaryDirectory() as folder:
            write_winters(rng, folder, winters)
            result = run(folder, day)

        # There are too many sets of pillows to try, so take the program's, and check that it's the best.
        chosen = [line[0] for line in result[1] if len(line) == 4 and line[0] in names]
        best = fit_model.best_of_any_sign(chosen, complete)
        self.assertTrue(fit_model.is_best(best, pillows, complete))
        weights = dict.fromkeys(names, 0) | fit_model.whole_parts(best)
        self.assertEqual(result, expected_run(weights, day, len(complete), len(visits), set(names) - set(pillows)))


if __name__ == "__main__":
    unittest.main()
