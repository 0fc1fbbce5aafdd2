"""Splits the .csv files of the archive's folder into rows of text. archive.py says what the rows mean."""
import csv
import os
import stat
from itertools import chain
from pathlib import Path

# A note may be longer than the csv module allows by default. This is the most that it takes on every system.
csv.field_size_limit(2**31 - 1)
csv.register_dialect("strict", strict=True)

# Unicode's White_Space, which is what's trimmed from a day's cells. A name has to come out the same in both.
SPACES = " \t\n\v\f\r\x85\xa0\u1680\u2028\u2029\u202f\u205f\u3000" + "".join(map(chr, range(0x2000, 0x200B)))


class ArchiveError(Exception):
    """A fault in the archive, worded for the surveyor."""


def read_rows(folder):
    """Yields the place and the cells, by heading, of each row that's below a header and isn't blank.

    A place is such as "2026.csv: line 3". A fault is raised only once the rows before it have been yielded.
    """
    for name in list_files(folder):
        shown = os.fsencode(name).decode(errors="replace")
        try:
            with open_file(folder, name) as file:
                for number, cells in split_file(file):
                    yield f"{shown}: line {number}", cells
        except OSError as error:
            raise ArchiveError(f"{shown}: {error.strerror}") from error
        except UnicodeDecodeError as error:
            raise ArchiveError(f"{shown}: it isn't UTF-8") from error
        except ArchiveError as error:
            raise ArchiveError(f"{shown}: {error}") from error


def list_files(folder):
    try:
        names = sorted(os.listdir(folder))
    except OSError as error:
        raise ArchiveError(error.strerror) from error
    csv_names = [name for name in names if name.lower().endswith(".csv") and not name.startswith(".")]
    return [name for name in csv_names if not is_subfolder(os.path.join(folder, name))]


def is_subfolder(path):
    return os.path.isdir(path) and not os.path.islink(path)


def open_file(folder, name):
    # Opening a pipe could wait forever, and the sandbox allows a link to one of the system's files.
    path = Path(folder, name)
    if not stat.S_ISREG(path.stat().st_mode):
        raise ArchiveError("it isn't a regular file")
    if not path.resolve().is_relative_to(Path(folder).resolve()):
        raise ArchiveError("it's a link that leads out of the folder")
    return open(path, encoding="utf-8-sig", newline="")


def split_file(file):
    """Yields the line number and the cells, by heading, of each row that's below the header and isn't blank."""
    header = None
    for number, line in enumerate(file, start=1):
        try:
            row = split_line(line, later_lines=file)
            if not any(row):
                continue
            if header is None:
                header = parse_header(row)
            elif len(row) != len(header):
                raise ArchiveError(f"expected {len(header)} cells, but found {len(row)}")
            else:
                yield number, dict(zip(header, row))
        except (ArchiveError, csv.Error) as error:
            raise ArchiveError(f"line {number}: {error}") from error
    if header is None:
        raise ArchiveError("it's empty, or has only blank rows")


def split_line(line, later_lines):
    """Returns the line's cells, without the spaces around them.

    A line that leaves a quote open is refused. Only then are `later_lines` read, to tell a cell that holds a line
    break from one that isn't valid CSV.
    """
    reader = csv.reader(chain([line], later_lines), "strict")
    cells = next(reader)

    # To CSV, ditto marks on two lines are the quotes of one cell, which swallows the second line.
    if reader.line_num > 1:
        raise ArchiveError("a cell holds a line break")
    if '"' in line:
        check_opening_quotes(cells, line)
    return [cell.strip(SPACES) for cell in cells]


def check_opening_quotes(cells, line):
    """Walks along the line beside its cells, since only the line shows which of them were quoted."""
    start = 0
    for cell in cells:
        if line.startswith('"', start):
            start += cell.count('"') + 2  # Its own quotes were doubled, and it had one at each end.
        elif cell.lstrip(SPACES).startswith('"'):
            # After a space, the csv module takes a cell's quotes for part of its text.
            raise ArchiveError("a quoted cell can't have a space before its opening quote")
        start += len(cell) + 1


def parse_header(row):
    if "date" not in row or "course" not in row:
        raise ArchiveError("the header needs the columns date and course")
    if "" in row or len(set(row)) != len(row):
        raise ArchiveError("each column needs a name of its own")
    return row
