"""Made-up ground for the large grids. Each gives a cell's height in millimeters, or None."""
import math

from checker import SIDE, rng


def forest(row, column):
    """Rough valleys that run south, crossed by raised roads."""
    valleys = 6000 * abs(math.sin(column / 45 + 0.5 * math.sin(row / 40)))
    road = 1500 if (row + column // 5) % 150 < 5 else 0
    return int(300_000 - 25 * row + valleys + road) + rng.randrange(60)


def clipped_forest(row, column):
    """A round survey that lacks a pond, some scan lines and scattered cells."""
    is_missing = (math.hypot(row - SIDE / 2, column - SIDE / 2) > SIDE * 0.55
                  or math.hypot(row - SIDE / 3, column - SIDE / 3) < SIDE / 20
                  or (row % 200 == 100 and column > SIDE / 2)
                  or rng.random() < 0.001)
    return None if is_missing else forest(row, column)


def gappy_forest(row, column):
    """Has more missing cells, and square moats of 8 to 40 cells, each around an island."""
    radius = 1 + (row // 30 + column // 30) % 5
    is_in_moat = max(abs(row % 30 - 15), abs(column % 30 - 15)) == radius
    return None if is_in_moat or rng.random() < 0.02 else clipped_forest(row, column)


def noise(row, column):
    return rng.randrange(8000)


def pitted_lake(row, column):
    """One huge flat with scattered pits, which makes for the widest searches."""
    return 5000 - (rng.randrange(1, 3000) if rng.random() < 0.01 else 0)
