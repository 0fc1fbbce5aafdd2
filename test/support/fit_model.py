"""A slow, plain model of the fit, written from README.md and NOTES.md. It shares no code with the module."""
from fractions import Fraction
from itertools import combinations


def dot(a, b):
    return sum(x * y for x, y in zip(a, b, strict=True))


def whole_parts(proportions):
    """Splits 10,000 by largest remainder. The pillow whose name sorts first wins a tie."""
    total = sum(proportions.values())
    exact = {pillow: Fraction(10_000 * proportions[pillow], total) for pillow in sorted(proportions)}
    parts = {pillow: int(share) for pillow, share in exact.items()}
    while sum(parts.values()) < 10_000:
        parts[max(exact, key=lambda pillow: exact[pillow] - parts[pillow])] += 1
    return parts


def visits_with(pillows, visits):
    """Returns the visits that have the course and all of these pillows. A visit has only its good readings."""
    return [visit for visit in visits if {"course", *pillows} <= set(visit)]


def records(visits):
    return {pillow: len(visits_with([pillow], visits)) for pillow in set().union(*visits) - {"course"}}


def usable_visits(visits):
    """Returns the pillows that are kept, and the visits to fit on."""
    record, kept = records(visits), []
    for pillow in sorted(sorted(record), key=record.get, reverse=True):
        count = len(visits_with([pillow, *kept], visits))
        if record[pillow] > 0 and (count >= 10 or count >= Fraction(max(record.values()), 2)):
            kept.append(pillow)
    return sorted(kept), visits_with(kept, visits)


def errors(weights, visits):
    return [sum(weights[pillow] * visit[pillow] for pillow in weights) - visit["course"] for visit in visits]


def best_of_any_sign(pillows, visits):
    """Returns the weights that add up to one and fit best, even if some are negative.

    It starts from even weights and takes conjugate gradient steps, which in exact arithmetic end at
    the best fit that's nearest to the start. So of equally good weights, it finds the most even.
    """
    weights = [Fraction(1, len(pillows))] * len(pillows)
    means = [Fraction(sum(visit[pillow] for pillow in pillows), len(pillows)) for visit in visits]
    columns = [[visit[pillow] - mean for visit, mean in zip(visits, means)] for pillow in pillows]
    curvature = [[dot(a, b) for b in columns] for a in columns]
    start = errors(dict(zip(pillows, weights)), visits)
    direction = downhill = [-dot(column, start) for column in columns]
    while any(downhill):
        steepness = dot(downhill, downhill)
        bend = [dot(row, direction) for row in curvature]
        step = steepness / dot(direction, bend)
        weights = [weight + step * along for weight, along in zip(weights, direction)]
        downhill = [slope - step * change for slope, change in zip(downhill, bend)]
        carry = dot(downhill, downhill) / steepness
        direction = [slope + carry * along for slope, along in zip(downhill, direction)]
    return dict(zip(pillows, weights))


def best_weights(pillows, visits):
    """Tries every set of pillows as the ones that have weight."""

    def badness(weights):
        misses = errors(weights, visits)
        return dot(misses, misses), dot(weights.values(), weights.values())

    subsets = (subset for size in range(len(pillows)) for subset in combinations(pillows, size + 1))
    candidates = (best_of_any_sign(subset, visits) for subset in subsets)
    return min((weights for weights in candidates if min(weights.values()) >= 0), key=badness)


def is_best(weights, pillows, visits):
    """True if no weight is negative, and the error grows as soon as any moves to a pillow that has none."""
    misses = errors(weights, visits)
    slopes = {pillow: dot([visit[pillow] for visit in visits], misses) for pillow in pillows}
    return all(weight > 0 and slopes[pillow] == min(slopes.values()) for pillow, weight in weights.items())
