"""Reads the archive: CSV files with a row for each visit to the course, and a column for each pillow."""
import datetime
import re
from dataclasses import dataclass
from decimal import Decimal

from .archive_files import ArchiveError, read_rows

# A number has the same form and range here as in a day's readings.
NUMBER = re.compile(r"[+-]?([0-9]+(\.[0-9]*)?|\.[0-9]+)([eE][+-]?[0-9]{1,3})?")
HUNDREDTH = Decimal("0.01")
MAX_READING = (2**63 - 1) * HUNDREDTH


@dataclass
class Visit:
    """One day's readings, in hundredths. A reading that's missing or bad is None."""

    date: datetime.date
    course: int | None
    pillows: dict[str, int | None]

    @property
    def winter(self):
        """The year in which its winter ends. A winter runs from October 1 to September 30."""
        return self.date.year + (self.date.month >= 10)


def read(folder, excluded=frozenset()):
    """Returns the visits in all of the folder's .csv files, as if the excluded pillows had no columns."""
    rows = read_rows(folder)
    if excluded:
        rows = exclude(rows, excluded)

    visits = {}
    for place, cells in rows:
        add_visit(visits, place, cells)
    return list(visits.values())


def named_pillows(visits):
    return {pillow for visit in visits for pillow in visit.pillows}


def exclude(rows, excluded):
    """Returns the rows without the excluded columns, each of which has to be a pillow of some visit.

    That's checked before any pillow's cell is parsed, or a misspelled name would show only as a fault in the column
    of notes that it was meant for. A fault in a visit's date or course still comes first.
    """
    kept_rows, columns = [], set()
    bare_visits = {}  # They have no pillows, and are kept only to catch a date that's repeated.
    for place, cells in rows:
        if cells["date"] or cells["course"]:
            add_visit(bare_visits, place, {"date": cells["date"], "course": cells["course"]})
            columns.update(cells)
        kept_rows.append((place, {column: cell for column, cell in cells.items() if column not in excluded}))

    unknown = excluded - (columns - {"date", "course"})
    if unknown:
        names = " or ".join(f'"{name}"' for name in sorted(unknown))
        raise ArchiveError(f"there's no pillow named {names} to exclude")
    return [(place, cells) for place, cells in kept_rows if any(cells.values())]


def add_visit(visits, place, cells):
    try:
        date = parse_date(cells["date"])
        if date in visits:
            raise ArchiveError(f"the visit of {date} is in the archive twice")
        readings = {column: parse_reading(column, cell) for column, cell in cells.items() if column != "date"}
    except ArchiveError as error:
        raise ArchiveError(f"{place}: {error}") from error
    visits[date] = Visit(date, course=readings.pop("course"), pillows=readings)


def parse_date(cell):
    try:
        return datetime.date.fromisoformat(cell)
    except ValueError as error:
        raise ArchiveError("the date must be a real one, written as 2026-02-01") from error


def parse_reading(column, cell):
    if cell in ("", "bad"):
        return None
    if NUMBER.fullmatch(cell):
        number = Decimal(cell)
        if 0 <= number <= MAX_READING and number == number.quantize(HUNDREDTH):
            return int(number / HUNDREDTH)
    raise ArchiveError(f"{column} must be a number from 0 up with at most two decimals, bad or blank")
