"""The Python side of fitter.stet."""
import functools
from decimal import Decimal

from pillow_fit import archive, least_squares, selection
from stet import BadArchive, Fit, Visit, Weight, Winter


def fit(folder: str, excluded: list[str]) -> Fit:
    excluded = frozenset(excluded)
    found = fit_visits(read(folder, excluded), excluded)
    if found is None:
        pillow = "a pillow that isn't excluded" if excluded else "a pillow"
        raise BadArchive(f"no .csv file has a visit with good readings of the course and {pillow}")
    return found


def fit_winters(folder: str, excluded: list[str]) -> list[Winter]:
    excluded = frozenset(excluded)
    return [
        Winter([to_stet(visit) for visit in held_out], fit_visits(others, excluded))
        for held_out, others in selection.hold_out_winters(read(folder, excluded))
    ]


# A run reads the archive once, so its fits are all of the same visits even if a file is saved meanwhile.
@functools.cache
def read(folder, excluded):
    try:
        return archive.read(folder, excluded)
    except archive.ArchiveError as error:
        raise BadArchive(str(error)) from error


def fit_visits(visits, excluded):
    """Returns None if no pillow has a record."""
    pillows, complete = selection.choose_pillows(visits)
    if not pillows:
        return None

    course = [visit.course for visit in complete]
    columns = [[visit.pillows[pillow] for visit in complete] for pillow in pillows]
    parts = dict(zip(pillows, least_squares.fit(course, columns), strict=True))

    set_aside = archive.named_pillows(visits) - set(pillows)
    weights = [
        Weight(pillow, parts.get(pillow, 0), is_set_aside=pillow in set_aside, is_excluded=pillow in excluded)
        for pillow in sorted({*pillows, *set_aside, *excluded})
    ]
    return Fit(weights, len(visits), len(complete))


def to_stet(visit):
    readings = {pillow: to_swe(reading) for pillow, reading in visit.pillows.items() if reading is not None}
    return Visit(visit.date, None if visit.course is None else to_swe(visit.course), readings)


def to_swe(hundredths):
    return Decimal(hundredths).scaleb(-2)
