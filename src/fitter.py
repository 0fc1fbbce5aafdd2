"""The Python side of fitter.stet."""
from pillow_fit import archive, least_squares
from stet import BadArchive, Fit, Weight


def fit(folder: str) -> Fit:
    try:
        visits = archive.read(folder)
        pillows, complete = archive.paired(visits)
    except archive.ArchiveError as error:
        raise BadArchive(str(error)) from error

    course = [visit.course for visit in complete]
    columns = [[visit.pillows[pillow] for visit in complete] for pillow in pillows]
    parts = dict(zip(pillows, least_squares.fit(course, columns), strict=True))

    # A pillow that was never paired with the course has no weight.
    named = sorted({pillow for visit in visits for pillow in visit.pillows})
    return Fit([Weight(pillow, parts.get(pillow, 0)) for pillow in named], len(visits), len(complete))
