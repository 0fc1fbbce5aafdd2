"""Finds the nonnegative weights, adding up to one, that have the least squared error.

All of the arithmetic is exact, so every machine gets the same weights.
"""
import math
from fractions import Fraction
from operator import mul

WHOLE = 10_000


def fit(course, pillows):
    """Returns each pillow's weight in parts per ten thousand.

    `course` has an integer for each visit, and `pillows` has such a list for each pillow.
    """
    # Since the weights add up to one, the estimate's error is the weighted sum of the pillows' own errors,
    # Ew. The best w is proportional to the v >= 0 that minimizes |Ev|^2 + (sum(v) - 1)^2.
    errors = [[reading - measured for reading, measured in zip(pillow, course, strict=True)] for pillow in pillows]
    gram = dot_products([[*error, 1] for error in errors])
    best = minimize(gram, [1] * len(gram))

    # Only a pillow whose slope is zero can have weight in a fit that's as good. If those are just the
    # ones that have weight already, there's no other such fit.
    level = [at for at, row in enumerate(gram) if dot(row, best) == 1]
    if any(best[at] == 0 for at in level):
        for at, value in zip(level, most_even(submatrix(gram, level)), strict=True):
            best[at] = value
    return to_parts(best)


def most_even(gram):
    """Returns a multiple of the shortest v >= 0 for which every item of Gv is 1. There has to be one.

    This is Lawson and Hanson's least distance method. Each limit (c, h) says that c.v >= h, and the
    answer is a blend of the c.
    """
    size = len(gram)
    limits = [[int(at == other) for other in range(size)] + [0] for at in range(size)]
    limits += [[sign * item for item in [*row, 1]] for row in gram for sign in (1, -1)]
    blend = minimize(dot_products(limits), [limit[size] for limit in limits])
    return [dot(blend, [limit[at] for limit in limits]) for at in range(size)]


def dot(a, b):
    return sum(map(mul, a, b))


def dot_products(vectors):
    return [[dot(a, b) for b in vectors] for a in vectors]


def submatrix(matrix, positions):
    return [[matrix[i][j] for j in positions] for i in positions]


def minimize(gram, pulls):
    """Returns a v >= 0 that minimizes |Av - b|, given A'A and A'b, by Lawson and Hanson's active set method.

    The columns of A at which v is positive are independent.
    """
    point = {}  # The positive items of v, by position.
    while True:
        scale = math.lcm(*(value.denominator for value in point.values()))
        scaled = {at: int(value * scale) for at, value in point.items()}
        slopes = [sum(row[at] * value for at, value in scaled.items()) - pull * scale for row, pull in zip(gram, pulls)]
        if min(slopes) >= 0:
            return [point.get(at, Fraction(0)) for at in range(len(gram))]
        point = descend(gram, pulls, {**point, slopes.index(min(slopes)): Fraction(0)})


def descend(gram, pulls, point):
    """Moves toward the minimum over the point's positions, and drops each that reaches zero on the way."""
    while True:
        target = dict(zip(point, solve(submatrix(gram, point), [pulls[at] for at in point])))
        steps = [point[at] / (point[at] - target[at]) for at in point if target[at] <= 0]
        if not steps:
            return target
        step = min(steps)
        moved = {at: value + step * (target[at] - value) for at, value in point.items()}
        point = {at: value for at, value in moved.items() if value > 0}


def solve(matrix, pulls):
    """Returns the x for which Mx is `pulls`, by Bareiss's elimination. M is positive definite."""
    size = len(matrix)
    rows = [[*row, pull] for row, pull in zip(matrix, pulls, strict=True)]
    determinant = 1
    for at, pivot in enumerate(rows):
        for row in rows[at + 1 :]:
            for column in range(at + 1, size + 1):
                row[column] = (row[column] * pivot[at] - row[at] * pivot[column]) // determinant
        determinant = pivot[at]

    numerators = [0] * size
    for at in reversed(range(size)):
        known = sum(rows[at][column] * numerators[column] for column in range(at + 1, size))
        numerators[at] = (rows[at][size] * determinant - known) // rows[at][at]
    return [Fraction(numerator, determinant) for numerator in numerators]


def to_parts(proportions):
    """Splits the whole by the largest remainder method. Of equal remainders, the earlier is rounded up."""
    total = sum(proportions)
    exact = [WHOLE * proportion / total for proportion in proportions]
    parts = [math.floor(share) for share in exact]
    by_remainder = sorted(range(len(parts)), key=lambda at: parts[at] - exact[at])
    for at in by_remainder[: WHOLE - sum(parts)]:
        parts[at] += 1
    return parts
