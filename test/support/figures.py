"""Writes numbers as the program reads and prints them. The tests keep every reading in hundredths."""
from fractions import Fraction


def two_decimals(hundredths):
    """Rounds a fraction of a hundredth to the nearest, and a half away from zero."""
    size = int(abs(hundredths) + Fraction(1, 2))
    return f"{'-' * (hundredths < 0 and size > 0)}{size // 100}.{size % 100:02}"
