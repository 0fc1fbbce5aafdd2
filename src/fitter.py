"""The Python side of fitter.stet."""
from pillow_fit import archive, least_squares
from stet import BadArchive, Fit, Weight


def fit(folder: str) -> Fit:
    try:
        visits = archive.read(folder)
        pillows, complete = archive.choose_pillows(visits)
    except archive.ArchiveError as error:
        raise BadArchive(str(error)) from error

    course = [visit.course for visit in complete]
    columns = [[visit.pillows[pillow] for visit in complete] for pillow in pillows]
    parts = dict(zip(pillows, least_squares.fit(course, columns), strict=True))

    named = sorted({pillow for visit in visits for pillow in visit.pillows})
    weights = [Weight(pillow, parts.get(pillow, 0), is_set_aside=pillow not in parts) for pillow in named]
    return Fit(weights, len(visits), len(complete))
