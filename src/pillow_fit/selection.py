"""Chooses the pillows and the visits that a fit is made from."""
from collections import Counter
from itertools import groupby

# A pillow that leaves this many visits to fit on is kept, however long the others' records are.
ENOUGH_VISITS = 10


def choose_pillows(visits):
    """Returns the pillows to fit, sorted, and the visits that have them all. The others are set aside."""
    measured = [visit for visit in visits if visit.course is not None]
    records = Counter(pillow for visit in measured for pillow, reading in visit.pillows.items() if reading is not None)
    if not records:
        return [], []

    longest = max(records.values())
    kept, complete = [], measured
    for pillow in sorted(records, key=lambda pillow: (-records[pillow], pillow)):
        remaining = [visit for visit in complete if visit.pillows.get(pillow) is not None]
        if len(remaining) >= ENOUGH_VISITS or 2 * len(remaining) >= longest:
            kept.append(pillow)
            complete = remaining
    return sorted(kept), complete


def hold_out_winters(visits):
    """Yields each winter's visits, in order of date, with the visits of all the other winters."""
    for winter, held_out in groupby(sorted(visits, key=lambda visit: visit.date), lambda visit: visit.winter):
        yield list(held_out), [visit for visit in visits if visit.winter != winter]
