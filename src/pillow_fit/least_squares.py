"""Finds the nonnegative weights, adding up to one, that have the least squared error.

All of the arithmetic is exact, so every machine gets the same weights.
"""
import math
from fractions import Fraction
from operator import mul

WHOLE = 10_000

# The sum of the squared weights is added to the squared error, divided by this. That makes the best
# weights unique: of those that fit equally well, as with twin pillows or few visits, the most even win.
TIE_BREAK_SCALE = 10**12

# That nudges every weight by a hair, which mustn't decide between remainders that were equal. So
# remainders are compared in steps of about a millionth of a part.
REMAINDER_STEPS = 2**20


def fit(course, pillows):
    """Returns each pillow's weight in parts per ten thousand.

    `course` has an integer for each visit, and `pillows` has such a list for each pillow.
    """
    # Since the weights w add up to one, the estimate's error is the weighted sum of the pillows' own
    # errors, and its square is w'Gw. The best w is proportional to the v >= 0 that minimizes v'Gv/2 - sum(v).
    errors = [[reading - measured for reading, measured in zip(pillow, course, strict=True)] for pillow in pillows]
    gram = [[TIE_BREAK_SCALE * sum(map(mul, a, b)) for b in errors] for a in errors]
    for at, row in enumerate(gram):
        row[at] += 1
    return to_parts(minimize(gram))


def minimize(gram):
    """Returns the v >= 0 that minimizes v'Gv/2 - sum(v), by Lawson and Hanson's active set method."""
    point = {}  # The positive items of v, by position.
    while True:
        scale = math.lcm(*(value.denominator for value in point.values()))
        scaled = {at: int(value * scale) for at, value in point.items()}
        slopes = [sum(row[at] * value for at, value in scaled.items()) - scale for row in gram]
        if min(slopes) >= 0:
            return [point.get(at, Fraction(0)) for at in range(len(gram))]
        point = descend(gram, {**point, slopes.index(min(slopes)): Fraction(0)})


def descend(gram, point):
    """Moves toward the minimum over the point's positions, and drops each that reaches zero on the way."""
    while True:
        target = dict(zip(point, solve([[gram[i][j] for j in point] for i in point])))
        steps = [point[at] / (point[at] - target[at]) for at in point if target[at] <= 0]
        if not steps:
            return target
        step = min(steps)
        moved = {at: value + step * (target[at] - value) for at, value in point.items()}
        point = {at: value for at, value in moved.items() if value > 0}


def solve(matrix):
    """Returns the x for which every item of Mx is 1, by Bareiss's elimination. M is positive definite."""
    size = len(matrix)
    rows = [[*row, 1] for row in matrix]
    determinant = 1
    for at, pivot in enumerate(rows):
        for row in rows[at + 1 :]:
            for column in range(at + 1, size + 1):
                row[column] = (row[column] * pivot[at] - row[at] * pivot[column]) // determinant
        determinant = pivot[at]

    numerators = [0] * size
    for at in reversed(range(size)):
        known = sum(rows[at][column] * numerators[column] for column in range(at + 1, size))
        numerators[at] = (rows[at][size] * determinant - known) // rows[at][at]
    return [Fraction(numerator, determinant) for numerator in numerators]


def to_parts(proportions):
    """Splits the whole by the largest remainder method. Of equal remainders, the earlier is rounded up."""
    total = sum(proportions)
    exact = [WHOLE * proportion / total for proportion in proportions]
    parts = [math.floor(share) for share in exact]
    by_remainder = sorted(range(len(parts)), key=lambda at: round((parts[at] - exact[at]) * REMAINDER_STEPS))
    for at in by_remainder[: WHOLE - sum(parts)]:
        parts[at] += 1
    return parts
