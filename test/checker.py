"""Runs the built program, $PROGRAM, on large grids, and checks the rules on the files it writes.

This is the library of the large_*.py scripts, which are apart so that they run at the same time.
Each takes an optional argument, the number of cells along a side.
"""
import csv
import heapq
import os
import random
import subprocess
import sys
import time
from dataclasses import dataclass

SIDE = int(sys.argv[1]) if len(sys.argv) > 1 else 700
MAX_DEPTH = 2000  # in millimeters, as all heights are here
STEPS = {1: (0, 1), 2: (1, 1), 4: (1, 0), 8: (1, -1),
         16: (0, -1), 32: (-1, -1), 64: (-1, 0), 128: (-1, 1)}
THROUGH_CULVERT = 256
CULVERT_COUNT = min(10_000, SIDE * SIDE // 20)
NO_DATA = -9999
rng = random.Random(1)


@dataclass
class Survey:
    """A terrain and its options, with what follows from those whatever the culverts are."""
    heights: list  # None where there's no data
    protected: list
    sinks: list
    max_gap: int

    def __post_init__(self):
        self.exits = find_exits(self)
        self.old_filling = spill_levels(self.heights, self.exits, {})


@dataclass
class Run:
    """What the program was given, and what it printed and saved."""
    survey: Survey
    culverts: list  # each one's two cells
    printed: str
    corrected: list
    flow: list
    upstream: list
    catchments: list
    outlets: list  # the rows of outlets.csv

    def other_ends(self):
        """Maps each end of a culvert that isn't outside to its other end."""
        heights = self.survey.heights
        return {end: other for ends in self.culverts for end, other in (ends, reversed(ends))
                if heights[end] is not None and heights[other] is not None}


def write_grid(name, values):
    with open(name, "w") as file:
        file.write(f"ncols {SIDE}\nnrows {SIDE}\nxllcorner 0\nyllcorner 0\ncellsize 1\n")
        for start in range(0, SIDE * SIDE, SIDE):
            row = values[start:start + SIDE]
            file.write(" ".join(str(NO_DATA if value is None else value) for value in row) + "\n")


def write_culverts(name):
    """Returns each culvert's two cells. Most are short, and some cross the whole grid."""
    culverts, taken = [], set()
    while len(culverts) < CULVERT_COUNT:
        first = rng.randrange(SIDE * SIDE)
        step = rng.randrange(SIDE * SIDE) if rng.random() < 0.1 else rng.randrange(1, 9) * SIDE
        ends = {first, (first + step) % (SIDE * SIDE)}
        if len(ends - taken) == 2:
            taken |= ends
            culverts.append(tuple(ends))
    with open(name, "w") as file:
        file.write("name,x1,y1,x2,y2\n")
        for number, ends in enumerate(culverts):
            corners = ",".join(f"{end % SIDE},{SIDE - end // SIDE}" for end in ends)
            file.write(f"culvert {number},{corners}\n")
    return culverts


def read_grid(name, scale=1):
    with open(name) as file:
        lines = list(file)
    assert lines[5] == f"NODATA_value {NO_DATA}\n"
    numbers = [float(word) for line in lines[6:] for word in line.split()]
    return [None if number == NO_DATA else round(number * scale) for number in numbers]


def neighbors(cell):
    """Returns the cells that touch this one, by the flow code that points to each."""
    row, column = divmod(cell, SIDE)
    return {code: cell + rows * SIDE + columns for code, (rows, columns) in STEPS.items()
            if 0 <= row + rows < SIDE and 0 <= column + columns < SIDE}


def is_on_border(cell):
    return len(neighbors(cell)) < len(STEPS)


def groups(cells):
    """Yields the cells in groups that are joined by their sides or corners."""
    left = set(cells)
    while left:
        group = [left.pop()]
        for cell in group:
            joined = left.intersection(neighbors(cell).values())
            left -= joined
            group += joined
        yield group


def find_exits(survey):
    heights, sinks = survey.heights, survey.sinks
    gaps = list(groups(cell for cell, height in enumerate(heights) if height is None))
    small = {cell: gap for gap in gaps
             if len(gap) <= survey.max_gap
             and not any(is_on_border(cell) or sinks[cell] for cell in gap)
             for cell in gap}
    large = {cell for gap in gaps for cell in gap if cell not in small}
    land = [cell for cell, height in enumerate(heights) if height is not None]
    exits = {cell for cell in land
             if sinks[cell] or is_on_border(cell) or not large.isdisjoint(neighbors(cell).values())}
    if not small:
        return exits

    # An island's shore stays on the edge.
    for group in groups(land):
        if max(group) + SIDE in small and not any(is_on_border(cell) for cell in group):
            moat = set(small[max(group) + SIDE])
            exits |= {cell for cell in group if not moat.isdisjoint(neighbors(cell).values())}
    return exits


def floors_of(survey):
    return [height if height is None or is_protected else height - MAX_DEPTH
            for height, is_protected in zip(survey.heights, survey.protected)]


def spill_levels(ground, exits, other_ends):
    """Returns the lowest level at which water can leave each cell."""
    levels = {cell: ground[cell] for cell in exits}
    unreached = {cell for cell, height in enumerate(ground) if height is not None} - exits
    front = sorted((level, cell) for cell, level in levels.items())
    while front:
        level, cell = heapq.heappop(front)
        for beside in [*neighbors(cell).values(), other_ends.get(cell)]:
            if beside in unreached:
                unreached.remove(beside)
                levels[beside] = max(level, ground[beside])
                heapq.heappush(front, (levels[beside], beside))
    return [levels.get(cell) for cell in range(len(ground))]


def check_flow(run):
    heights, outlets, other_ends = run.corrected, run.outlets, run.other_ends()
    flow, upstream, catchments = run.flow, run.upstream, run.catchments
    for grid in (flow, upstream, catchments):
        assert [value is None for value in grid] == [height is None for height in heights]
    assert sum(int(outlet["cells"]) for outlet in outlets) == len(heights) - heights.count(None)
    assert flow.count(0) == len(outlets)

    counts = [None if height is None else 1 for height in heights]
    for cell, code in enumerate(flow):
        if code == 0:
            assert cell in run.survey.exits
            outlet = outlets[catchments[cell] - 1]
            assert (int(outlet["row"]) - 1, int(outlet["column"]) - 1) == divmod(cell, SIDE)
            assert int(outlet["cells"]) == upstream[cell]
        elif code is not None:
            below = other_ends[cell] if code == THROUGH_CULVERT else neighbors(cell)[code]
            assert not run.survey.sinks[cell] and heights[below] is not None
            assert heights[below] <= heights[cell] and catchments[below] == catchments[cell]
            assert upstream[below] > upstream[cell]  # So there's no loop.
            counts[below] += upstream[cell]
    assert counts == upstream


def check_crossings(run):
    """Returns the summary's line for the culverts."""
    heights, flow, upstream, catchments = run.corrected, run.flow, run.upstream, run.catchments
    expected = []
    for number, ends in enumerate(run.culverts):
        row = ["outside" if any(heights[end] is None for end in ends) else "idle", "", "", "", ""]
        for inlet, end, other in [(1, *ends), (2, *reversed(ends))]:
            if flow[end] == THROUGH_CULVERT:
                cells = upstream[end]
                row = ["flowing", str(inlet), str(cells), f"{cells}.000", str(catchments[end])]
            elif row[0] != "outside":
                assert run.survey.sinks[end] or heights[end] <= heights[other]
        expected.append([f"culvert {number}"] + row)
    with open("out/crossings.csv") as file:
        assert list(csv.reader(file))[1:] == expected
    statuses = [row[1] for row in expected]
    return "culverts: " + ", ".join(
        f"{statuses.count(status)} {status}" for status in ("flowing", "idle", "outside"))


def check_heights(run):
    survey, corrected = run.survey, run.corrected
    assert [height is None for height in corrected] == [height is None for height in survey.heights]
    floors = floors_of(survey)
    spills = spill_levels(floors, survey.exits, run.other_ends())
    for before, after, floor, lowest in zip(survey.heights, corrected, floors, spills):
        if before is not None:
            assert floor <= after <= max(before, lowest)


def rises(lower, upper):
    return [high - low for low, high in zip(lower, upper) if None not in (low, high) and high > low]


def check_summary(run, culvert_lines):
    before, after = run.survey.heights, run.corrected
    with open("out/summary.txt") as file:
        assert file.read() == run.printed
    counts, table = (part.splitlines() for part in run.printed.split("\n\n"))
    assert counts == [f"cells with data: {len(before) - before.count(None)}",
                      f"outlets: {len(run.outlets)}"] + culvert_lines

    cuts, fills = rises(after, before), rises(before, after)
    methods = {"old filling": rises(before, run.survey.old_filling),
               "new method": cuts + fills, "carving": cuts, "fallback filling": fills}
    assert [line.strip().rsplit(maxsplit=3) for line in table[1:]] == [
        [method, str(len(changes)), f"{sum(changes) / 1000:.3f}",
         f"{max(changes, default=0) / 1000:.3f}"]
        for method, changes in methods.items()]


def check(run):
    check_heights(run)
    check_flow(run)
    assert os.path.exists("out/crossings.csv") == bool(run.culverts)
    culvert_lines = [check_crossings(run)] if run.culverts else []
    check_summary(run, culvert_lines)


def run_program(title, survey, culverts):
    start = time.monotonic()
    printed = subprocess.run(
        [os.environ["PROGRAM"], "terrain.asc", "--out", "out", "--max-depth", str(MAX_DEPTH / 1000),
         "--protected", "protected.asc", "--sinks", "sinks.asc"]
        + (["--culverts", "culverts.csv"] if culverts else [])
        + (["--max-gap", str(survey.max_gap)] if survey.max_gap else []),
        check=True, timeout=300, stdout=subprocess.PIPE, text=True).stdout
    print(f"{printed}{title} took {time.monotonic() - start:.1f} s\n", flush=True)

    with open("out/outlets.csv") as file:
        outlets = list(csv.DictReader(file))
    return Run(survey, culverts, printed,
               corrected=read_grid("out/corrected.asc", scale=1000),
               flow=read_grid("out/flow.asc"),
               upstream=read_grid("out/upstream.asc"),
               catchments=read_grid("out/catchments.asc"),
               outlets=outlets)


def try_landscape(landscape, max_gap=0):
    """Checks a run on this ground with random masks, and another with random culverts too."""
    heights = [landscape(row, column) for row in range(SIDE) for column in range(SIDE)]
    protected = [int(rng.random() < 0.05) for _ in heights]
    sinks = [int(rng.random() < (0.005 if height is None else 0.00001)) for height in heights]
    write_grid("terrain.asc", [None if height is None else height / 1000 for height in heights])
    write_grid("protected.asc", protected)
    write_grid("sinks.asc", sinks)
    survey = Survey(heights, protected, sinks, max_gap)

    check(run_program(landscape.__name__, survey, []))
    culverts = write_culverts("culverts.csv")
    check(run_program(f"{landscape.__name__} with culverts", survey, culverts))
