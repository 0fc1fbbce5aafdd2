"""Reads the archive: CSV files with a row for each visit to the course, and a column for each pillow."""
import csv
import datetime
import os
import re
import stat
from dataclasses import dataclass
from decimal import Decimal
from itertools import tee
from pathlib import Path

# A note may be longer than the csv module allows by default. This is the most that it takes on every system.
csv.field_size_limit(2**31 - 1)

# A number has the same form and range here as in a day's readings.
NUMBER = re.compile(r"[+-]?([0-9]+(\.[0-9]*)?|\.[0-9]+)([eE][+-]?[0-9]{1,3})?")
HUNDREDTH = Decimal("0.01")
MAX_READING = (2**63 - 1) * HUNDREDTH

# Unicode's White_Space, which is what's trimmed from a day's cells. A name has to come out the same in both.
SPACES = " \t\n\v\f\r\x85\xa0\u1680\u2028\u2029\u202f\u205f\u3000" + "".join(map(chr, range(0x2000, 0x200B)))


class ArchiveError(Exception):
    """A fault in the archive, worded for the surveyor."""


@dataclass
class Visit:
    """One day's readings, in hundredths. A reading that's missing, bad or excluded is None."""

    date: datetime.date
    course: int | None
    pillows: dict[str, int | None]

    @property
    def winter(self):
        """The year in which its winter ends. A winter runs from October 1 to September 30."""
        return self.date.year + (self.date.month >= 10)


def read(folder, excluded=frozenset()):
    """Returns the visits in all of the folder's .csv files. The excluded pillows have no readings."""
    if excluded:
        # This comes first, or a misspelled name would show only as a fault in the column of notes it was meant for.
        unknown = excluded - named_pillows(read_files(folder, is_excluded=lambda pillow: True))
        if unknown:
            names = " or ".join(f'"{name}"' for name in sorted(unknown))
            raise ArchiveError(f"there's no pillow named {names} to exclude")
    return read_files(folder, is_excluded=lambda pillow: pillow in excluded)


def named_pillows(visits):
    return {pillow for visit in visits for pillow in visit.pillows}


def read_files(folder, is_excluded):
    try:
        names = sorted(os.listdir(folder))
    except OSError as error:
        raise ArchiveError(error.strerror) from error

    visits = {}
    for name in names:
        path = os.path.join(folder, name)
        is_subfolder = os.path.isdir(path) and not os.path.islink(path)
        if name.lower().endswith(".csv") and not name.startswith(".") and not is_subfolder:
            add_file(visits, folder, name, is_excluded)
    return list(visits.values())


def add_file(visits, folder, name, is_excluded):
    shown = os.fsencode(name).decode(errors="replace")
    path = Path(folder, name)
    try:
        # Opening a pipe could wait forever, and the sandbox allows a link to one of the system's files.
        if not stat.S_ISREG(path.stat().st_mode):
            raise OSError(None, "it isn't a regular file")
        if not path.resolve().is_relative_to(Path(folder).resolve()):
            raise OSError(None, "it's a link that leads out of the folder")
        with open(path, encoding="utf-8-sig", newline="") as file:
            add_rows(visits, file, is_excluded)
    except OSError as error:
        raise ArchiveError(f"{shown}: {error.strerror}") from error
    except UnicodeDecodeError as error:
        raise ArchiveError(f"{shown}: it isn't UTF-8") from error
    except ArchiveError as error:
        raise ArchiveError(f"{shown}: {error}") from error


def add_rows(visits, file, is_excluded):
    lines, texts = tee(file)
    header = None
    line = 1  # Where the row being read begins. Each row before it was one line.
    try:
        for cells, text in zip(csv.reader(lines, strict=True), texts):
            check_cells(cells, text)
            row = [cell.strip(SPACES) for cell in cells]
            if any(row):
                if header is None:
                    header = parse_header(row)
                    blanks = {pillow: "" for pillow in set(header) - {"date", "course"} if is_excluded(pillow)}
                else:
                    add_visit(visits, header, row, blanks)
            line += 1
    except (ArchiveError, csv.Error) as error:
        raise ArchiveError(f"line {line}: {error}") from error
    if header is None:
        raise ArchiveError("it's empty, or has only blank rows")


def check_cells(cells, text):
    """Refuses what the csv module would misread. `text` is the row's first line, which shows what was quoted."""
    # To CSV, ditto marks on two lines are the quotes of one cell, which swallows the second line.
    if any("\n" in cell or "\r" in cell for cell in cells):
        raise ArchiveError("a cell holds a line break")

    start = 0
    for cell in cells:
        if text.startswith('"', start):
            start += cell.count('"') + 2  # Its own quotes were doubled, and it had one at each end.
        elif cell.lstrip(SPACES).startswith('"'):
            # After a space, the csv module takes a cell's quotes for part of its text.
            raise ArchiveError("a quoted cell can't have a space before its opening quote")
        start += len(cell) + 1


def parse_header(row):
    if "date" not in row or "course" not in row:
        raise ArchiveError("the header needs the columns date and course")
    if "" in row or len(set(row)) != len(row):
        raise ArchiveError("each column needs a name of its own")
    return row


def add_visit(visits, header, row, blanks):
    """`blanks` has an empty cell for each excluded column, to take the place of the row's own."""
    if len(row) != len(header):
        raise ArchiveError(f"expected {len(header)} cells, but found {len(row)}")
    cells = dict(zip(header, row)) | blanks
    if not any(cells.values()):
        return
    date = parse_date(cells.pop("date"))
    if date in visits:
        raise ArchiveError(f"the visit of {date} is in the archive twice")
    readings = {column: parse_reading(column, cell) for column, cell in cells.items()}
    visits[date] = Visit(date, course=readings.pop("course"), pillows=readings)


def parse_date(cell):
    try:
        return datetime.date.fromisoformat(cell)
    except ValueError as error:
        raise ArchiveError("the date must be a real one, written as 2026-02-01") from error


def parse_reading(column, cell):
    if cell in ("", "bad"):
        return None
    if NUMBER.fullmatch(cell):
        number = Decimal(cell)
        if 0 <= number <= MAX_READING and number == number.quantize(HUNDREDTH):
            return int(number / HUNDREDTH)
    raise ArchiveError(f"{column} must be a number from 0 up with at most two decimals, bad or blank")
