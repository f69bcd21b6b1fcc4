#!/usr/bin/env python3
"""Makes large.py's checks with --max-gap. It's a script of its own so that the two run at once."""
from large import clipped_forest, rng, try_landscape


def gappy_forest(row, column):
    """Has more missing cells, and square moats of 8 to 40 cells, each around an island."""
    radius = 1 + (row // 30 + column // 30) % 5
    is_in_moat = max(abs(row % 30 - 15), abs(column % 30 - 15)) == radius
    return None if is_in_moat or rng.random() < 0.02 else clipped_forest(row, column)


try_landscape(gappy_forest, max_gap=30)
