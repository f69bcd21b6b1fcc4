#!/usr/bin/env python3
"""Makes large.py's checks on ground with many pits. It's a script of its own so that they run at once."""
from large import rng, try_landscape


def noise(row, column):
    return rng.randrange(8000)


def pitted_lake(row, column):
    """One huge flat with scattered pits, which makes for the widest searches."""
    return 5000 - (rng.randrange(1, 3000) if rng.random() < 0.01 else 0)


for landscape in (noise, pitted_lake):
    try_landscape(landscape)
