"""The Python side of fitter.stet."""
from pillow_fit import archive, least_squares
from stet import BadArchive, Fit, Weight


def fit(folder: str, excluded: list[str]) -> Fit:
    excluded = frozenset(excluded)
    found = fit_visits(read(folder, excluded), excluded)
    if found is None:
        pillow = "a pillow that isn't excluded" if excluded else "a pillow"
        raise BadArchive(f"no .csv file has a visit with good readings of the course and {pillow}")
    return found


def read(folder, excluded):
    try:
        return archive.read(folder, excluded)
    except archive.ArchiveError as error:
        raise BadArchive(str(error)) from error


def fit_visits(visits, excluded):
    """Returns None if no pillow has a record."""
    pillows, complete = archive.choose_pillows(visits)
    if not pillows:
        return None

    course = [visit.course for visit in complete]
    columns = [[visit.pillows[pillow] for visit in complete] for pillow in pillows]
    parts = dict(zip(pillows, least_squares.fit(course, columns), strict=True))

    named = archive.named_pillows(visits)
    set_aside = named - excluded - set(pillows)
    weights = [
        Weight(pillow, parts.get(pillow, 0), is_set_aside=pillow in set_aside, is_excluded=pillow in excluded)
        for pillow in sorted(named)
    ]
    return Fit(weights, len(visits), len(complete))
