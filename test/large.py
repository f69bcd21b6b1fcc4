#!/usr/bin/env python3
"""Runs the built program, $PROGRAM, on large grids, and checks the rules on the files it writes.

The optional argument is the number of cells along a side.
"""
import csv
import math
import os
import random
import subprocess
import sys
import time

SIDE = int(sys.argv[1]) if len(sys.argv) > 1 else 700
MAX_DEPTH = 2000  # in millimeters, as all heights are here
STEPS = {1: (0, 1), 2: (1, 1), 4: (1, 0), 8: (1, -1),
         16: (0, -1), 32: (-1, -1), 64: (-1, 0), 128: (-1, 1)}
rng = random.Random(1)


def forest(row, column):
    """Rough valleys that run south, crossed by raised roads."""
    valleys = 6000 * abs(math.sin(column / 45 + 0.5 * math.sin(row / 40)))
    road = 1500 if (row + column // 5) % 150 < 5 else 0
    return int(300_000 - 25 * row + valleys + road) + rng.randrange(60)


def noise(row, column):
    return rng.randrange(8000)


def pitted_lake(row, column):
    """One huge flat with scattered pits, which makes for the widest searches."""
    return 5000 - (rng.randrange(1, 3000) if rng.random() < 0.01 else 0)


def write_grid(name, values):
    with open(name, "w") as file:
        file.write(f"ncols {SIDE}\nnrows {SIDE}\nxllcorner 0\nyllcorner 0\ncellsize 1\n")
        for start in range(0, SIDE * SIDE, SIDE):
            file.write(" ".join(map(str, values[start:start + SIDE])) + "\n")


def read_grid(name, scale=1):
    with open(name) as file:
        return [round(float(word) * scale) for line in list(file)[6:] for word in line.split()]


def check_flow(heights, sinks):
    flow, upstream, catchments = (
        read_grid(f"out/{name}.asc") for name in ("flow", "upstream", "catchments"))
    with open("out/outlets.csv") as file:
        outlets = list(csv.DictReader(file))
    assert sum(int(outlet["cells"]) for outlet in outlets) == SIDE * SIDE

    for cell, code in enumerate(flow):
        row, column = divmod(cell, SIDE)
        if code == 0:
            assert sinks[cell] or row in (0, SIDE - 1) or column in (0, SIDE - 1)
            outlet = outlets[catchments[cell] - 1]
            assert (int(outlet["row"]), int(outlet["column"])) == (row + 1, column + 1)
            assert int(outlet["cells"]) == upstream[cell]
        else:
            row, column = row + STEPS[code][0], column + STEPS[code][1]
            assert not sinks[cell] and 0 <= row < SIDE and 0 <= column < SIDE
            below = row * SIDE + column
            assert heights[below] <= heights[cell] and catchments[below] == catchments[cell]
            assert upstream[below] > upstream[cell]  # So there's no loop.


for landscape in (forest, noise, pitted_lake):
    survey = [landscape(row, column) for row in range(SIDE) for column in range(SIDE)]
    protected = [int(rng.random() < 0.05) for _ in survey]
    sinks = [int(rng.random() < 0.00001) for _ in survey]
    write_grid("terrain.asc", [height / 1000 for height in survey])
    write_grid("protected.asc", protected)
    write_grid("sinks.asc", sinks)

    start = time.monotonic()
    subprocess.run(
        [os.environ["PROGRAM"], "terrain.asc", "--out", "out", "--max-depth", str(MAX_DEPTH / 1000),
         "--protected", "protected.asc", "--sinks", "sinks.asc"],
        check=True, timeout=300)
    print(f"{landscape.__name__} took {time.monotonic() - start:.1f} s\n", flush=True)

    corrected = read_grid("out/corrected.asc", scale=1000)
    assert len(corrected) == len(survey)
    for before, after, is_protected in zip(survey, corrected, protected):
        assert before - after <= (0 if is_protected else MAX_DEPTH)
    check_flow(corrected, sinks)
