"""A slow, plain model of the report, written from README.md and NOTES.md. It shares no code with the program.

An archive and a day are as in made_up.py. A report is a list of lines, and a line is a list of cells.
"""
from fractions import Fraction

from . import fit_model
from .figures import two_decimals

NO_ESTIMATE = "snow-course: there's no estimate, since no pillow that has weight has a good reading\n"
NO_PAIRS = "snow-course: archive: no .csv file has a visit with good readings of the course and a pillow\n"

REASONS = {
    "good": "its fitted weight is zero",
    "set aside": "too few visits to fit",
    "bad": "flagged bad",
    "blank": "missing",
    "absent": "missing",
}


def good_cells(row):
    return {column: cell for column, cell in row.items() if isinstance(cell, int)}


def good_visits(archive):
    return [good_cells(row) for row in archive.values()]


def good_readings(day):
    return {pillow: reading for pillow, (state, reading) in day.items() if state == "good"}


def pillows_of(archive):
    return sorted(set().union(*archive.values()) - {"course"})


def other_winters(archive, date):
    year = date.year if (date.month, date.day) > (9, 30) else date.year - 1
    start, end = (year, 10, 1), (year + 1, 9, 30)
    return {other: row for other, row in archive.items() if not start <= other.timetuple()[:3] <= end}


def fitted(archive):
    """Returns the kept pillows' weights, and how many visits they were fitted on."""
    pillows, complete = fit_model.usable_visits(good_visits(archive))
    best = fit_model.whole_parts(fit_model.best_weights(pillows, complete)) if pillows else {}
    return dict.fromkeys(pillows, 0) | best, len(complete)


def shares_of(weights, readings):
    """Returns the shares of the pillows that have both weight and a reading, if there are any."""
    used = {pillow: weight for pillow, weight in weights.items() if weight > 0 and pillow in readings}
    return fit_model.whole_parts(used) if used else {}


def estimate_of(shares, readings, step):
    mean = sum(Fraction(share, 10_000) * readings[pillow] for pillow, share in shares.items())
    estimate = int(mean + Fraction(1, 2))
    return to_step(estimate, step, [readings[pillow] for pillow in shares]) if step else estimate


def to_step(estimate, step, used):
    """Of the figures between the readings used, returns the one that's closest to the nearest multiple of `step`."""
    below = estimate - estimate % step
    multiple = min(below + step, below, key=lambda candidate: abs(candidate - estimate))
    return multiple if min(used) <= multiple <= max(used) else min(used, key=lambda reading: abs(reading - multiple))


def expected_run(weights, day, visits_used, visits, set_aside=(), step=None):
    """Returns the exit code, the report and standard error of a run without --check that has this fit."""
    readings = good_readings(day)
    shares = shares_of(weights, readings)
    states = {pillow: day[pillow][0] if pillow in day else "absent" for pillow in sorted(weights)}
    states |= {pillow: "set aside" for pillow in set_aside if states[pillow] == "good"}
    left_out = [[pillow, REASONS[state]] for pillow, state in states.items() if pillow not in shares]
    left_out += [[pillow, "not in the archive"] for pillow in day if pillow not in weights]
    left_out_table = [["Left out", "Reason"], *left_out] if left_out else [["No pillow was left out."]]
    if not shares:
        return 1, left_out_table, NO_ESTIMATE

    lines = [
        [f"Estimate: {two_decimals(estimate_of(shares, readings, step))}"],
        ["Pillow", "Reading", "Weight", "Share"],
        *([pillow, two_decimals(readings[pillow]), str(weights[pillow]), str(shares[pillow])] for pillow in shares),
        *left_out_table,
        ["Weights and shares are in parts per 10,000."],
        [f"Fitted on {visits_used:,} of {visits:,} visit{'s' * (visits != 1)}."],
    ]
    return 0, lines, ""


def expected_check(archive, good_today, used_today, step):
    """Returns the lines that --check adds to a report."""
    checked, skipped, errors, courses, above, below = [], [], [], [], 0, 0
    for date in sorted(archive):
        visit = good_cells(archive[date])
        weights, _ = fitted(other_winters(archive, date))
        shares = shares_of(weights, {pillow: visit[pillow] for pillow in good_today & set(visit)})
        if "course" not in visit:
            skipped.append([str(date), "no course reading"])
        elif not used_today <= set(visit):
            skipped.append([str(date), "lacks a pillow used today"])
        elif not shares:
            skipped.append([str(date), "no estimate from other winters"])
        else:
            course, estimate = visit["course"], estimate_of(shares, visit, step)
            courses.append(course)
            errors.append(estimate - course)
            above += course > max(map(visit.get, shares))
            below += course < min(map(visit.get, shares))
            checked.append([str(date), *map(two_decimals, [course, estimate, estimate - course])])

    lines = [["Visit", "Course", "Estimate", "Error"], *checked] if checked else []
    lines += [["Not checked", "Reason"], *skipped] if skipped else []
    lines.append([f"Checked {len(checked):,} of {len(archive):,} visit{'s' * (len(archive) != 1)}."])
    if checked:
        misses = [abs(error) for error in errors]
        percent = f" ({two_decimals(Fraction(10_000 * sum(misses), sum(courses)))}%)" if sum(courses) else ""
        bound = min(miss for miss in misses if 10 * sum(other <= miss for other in misses) >= 9 * len(misses))
        lines += [
            [f"Mean error: {two_decimals(Fraction(sum(errors), len(errors)))}"],
            [f"Mean miss: {two_decimals(Fraction(sum(misses), len(misses)))}{percent}"],
            [f"Nine in ten within: {two_decimals(bound)}"],
            [f"Course above every reading used: {above:,}"],
            [f"Course below every reading used: {below:,}"],
        ]
    return lines


def expected_checked_run(archive, day, step=None):
    """Returns the exit code, the report and standard error of a run with --check."""
    kept, visits_used = fitted(archive)
    if not kept:
        return 2, [], NO_PAIRS
    weights = dict.fromkeys(pillows_of(archive), 0) | kept
    code, lines, stderr = expected_run(weights, day, visits_used, len(archive), set(weights) - set(kept), step)
    if code == 0:
        readings = good_readings(day)
        lines += expected_check(archive, set(readings), set(shares_of(weights, readings)), step)
    return code, lines, stderr
