"""Runs the built program on an archive and a day that are as in made_up.py."""
import csv
import random
import re
import tempfile
from pathlib import Path
from typing import NamedTuple

from . import program
from .figures import two_decimals
from .made_up import NEWCOMER, by_year


class Report(NamedTuple):
    code: int
    lines: list[list[str]]  # The cells of each line that isn't blank.
    stderr: str


def run_course(archive, day, *options):
    with tempfile.TemporaryDirectory() as top:
        write_archive(Path(top, "archive"), archive)

        # The largest archives take as long as the machine needs.
        result = program.run("--archive", "archive", *options, input=day_csv(day), cwd=top, timeout=None)
    return Report(result.code, [re.split(" {2,}", line) for line in result.stdout.splitlines() if line], result.stderr)


def write_archive(folder, archive):
    """Puts each calendar year in a file, and names the files so that the latest is read first.

    The files differ in ways that mustn't matter. That's drawn from the archive, so a failure can be repeated.
    """
    rng = random.Random(repr(archive))
    folder.mkdir()
    for year, visits in by_year(archive).items():
        write_file(rng, folder / f"{9999 - year}.csv", set().union(*visits.values()), visits)
    if rng.random() < 0.5:
        columns = {"course", NEWCOMER}.union(*archive.values())
        write_file(rng, folder / f"{rng.choice('09')} no visits.csv", columns, {})


def write_file(rng, path, columns, visits):
    header = rng.sample(["date", *sorted(columns)], len(columns) + 1)
    with open(path, "w", encoding=rng.choice(["utf-8", "utf-8-sig"])) as file:
        writer = csv.DictWriter(file, header, lineterminator=rng.choice(["\n", "\r\n"]))
        writer.writeheader()
        for date, row in visits.items():
            cells = {column: two_decimals(cell) if isinstance(cell, int) else cell for column, cell in row.items()}
            writer.writerow({"date": date, **cells})


def day_csv(day):
    cells = {"good": "{},", "bad": "{},bad", "blank": ","}
    rows = [f'"{pillow}",{cells[state].format(two_decimals(reading))}\n' for pillow, (state, reading) in day.items()]
    return "pillow,swe,flag\n" + "".join(rows)
