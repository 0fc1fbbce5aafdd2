"""Makes up archives and days for the tests.

An archive maps each visit's date to its row. A row maps "course" and each pillow to hundredths, "" or "bad", and the
rows of one calendar year have the same columns.

A day maps each pillow that has a row to its state, which is "good", "bad" or "blank", and a reading in hundredths.
"""
import datetime

# Their order by code point isn't the alphabet's, and one needs quotes in CSV.
NAMES = ["Gin Flat", "Tenaya", "dana", "Agnew, Upper", "Étang"]

# No made-up archive has a visit with this pillow.
NEWCOMER = "Newcomer"

FIRST_YEAR = 1930


def exact_archive(rng, weights, visits):
    """The course is an exact blend of the pillows, so the fit has to find these very weights."""
    archive = {}
    for visit in range(visits):
        readings = {pillow: rng.randrange(2000) * 10_000 for pillow in weights}
        course = sum(weights[pillow] * readings[pillow] for pillow in weights) // 10_000
        archive[datetime.date(FIRST_YEAR, 1, 1) + datetime.timedelta(days=30 * visit)] = {"course": course, **readings}
    return archive


def noisy_archive(rng, pillows, winters, visits, depth, gaps):
    """Each winter has weekly visits from January 1, and `visits` has the fewest and the most of them.

    `gaps` is the chance that a cell is blank or bad, and half the chance that a winter lacks a pillow.
    """
    exposure = {column: rng.uniform(0.6, 1.4) for column in pillows} | {"course": 1}
    dead = rng.choice(pillows) if rng.random() < 0.25 else None
    twins = rng.sample(pillows, 2) if len(pillows) > 1 and rng.random() < 0.25 else None
    archive = {}
    for year in range(FIRST_YEAR, FIRST_YEAR + winters):
        columns = ["course", *(pillow for pillow in pillows if rng.random() >= 2 * gaps)]
        for week in range(rng.randint(*visits)):
            snow = rng.uniform(0, depth)
            row = {column: round(snow * factor * rng.uniform(0.7, 1.3)) for column, factor in exposure.items()}
            if twins:
                row[twins[0]] = row[twins[1]]
            lost = [column for column in columns if column == dead or rng.random() < gaps]
            date = datetime.date(year, 1, 1) + datetime.timedelta(weeks=week)
            archive[date] = {column: rng.choice(["", "bad"]) if column in lost else row[column] for column in columns}
    return archive


def staggered_archive(rng, pillows):
    """Returns up to 16 winters, over which pillows are put in and taken out."""
    winters = rng.randint(1, 16)
    archive = noisy_archive(rng, pillows, winters, (2, 4), 100_000, rng.choice([0, 0.03, 0.1]))
    for pillow in pillows:
        first, last = (rng.choice([0, rng.randrange(winters)]) for _ in range(2))
        for date, row in archive.items():
            if not first <= date.year - FIRST_YEAR < winters - last // 2:
                row.pop(pillow, None)
    return archive


def year_round_archive(rng):
    """The visits crowd around the turns of the winter and of the year, and a year's are in no order."""
    depth, gaps = rng.choice([1, 4, 40, 100_000, 100_000]), rng.choice([0, 0.03, 0.1, 0.2])
    weekly = noisy_archive(rng, rng.sample(NAMES, rng.randint(1, 4)), rng.randint(1, 6), (1, 4), depth, gaps)
    days = [(1, 1), (4, 1), (9, 30), (10, 1), (12, 31)]
    return {
        datetime.date(year, *day): row
        for year, visits in by_year(weekly).items()
        for day, row in zip(rng.sample(days, len(visits)), visits.values())
    }


def by_year(archive):
    years = {}
    for date, row in archive.items():
        years.setdefault(date.year, {})[date] = row
    return years


def without_column(archive, dropped):
    return {date: {column: row[column] for column in row if column != dropped} for date, row in archive.items()}


def random_day(rng, pillows):
    """The rows are in no order, and some pillows have none."""
    most = rng.choice([2, 200_000, 2**63])
    states = ["good", "good", "good", "bad", "blank", "absent"]
    day = {pillow: (rng.choice(states), rng.randrange(most)) for pillow in rng.sample(pillows, len(pillows))}
    return {pillow: row for pillow, row in day.items() if row[0] != "absent"}
