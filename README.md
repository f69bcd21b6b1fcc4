# drain
`drain` corrects an elevation grid so that water can run off it, and then finds its catchments.

A forest road looks like a dam in such a grid, because the culvert beneath it is invisible. The
researchers' old C module filled the false hollow behind every such dam. `drain` carves the cheapest
channel out of each hollow instead, and fills only what would need too deep a cut. The old module
still traces the flow.

## Running it
You need Stet and a C compiler. From the project's top folder, build the program and run it on the
example, in which a road crosses a small valley:

    stet build -o tmp/drain
    tmp/drain examples/road.asc --out tmp/results

It saves its results in tmp/results, and prints how much each method alters the terrain:

    cells with data: 45
    outlets: 1

    height altered by       cells        total (m)  largest (m)
    old filling                 7            6.300        1.500
    new method                  1            1.500        1.500
      carving                   1            1.500        1.500
      fallback filling          0            0.000        0.000

Here the old filling would raise seven cells by 6.3 m in all, while the new method cuts one cell of
the road by 1.5 m. All the water then leaves by one cell, which is called an outlet. An outlet is
always on the edge of the data, or at a sink that you declare.

Your own terrain has to be an ESRI ASCII grid with heights in meters, which are rounded to
millimeters. If you move the program, keep the folder drain.foreign beside it.

## The results
| File | What it holds |
|-|-|
| corrected.asc | The corrected terrain |
| flow.asc | Each cell's direction: 1 for east, doubling clockwise to 128, 256 where water enters a culvert, or 0 at an outlet |
| upstream.asc | How many cells drain through each cell, counting itself |
| catchments.asc | The number of the outlet that each cell drains to |
| outlets.csv | Each outlet's number, kind and place, and its catchment in cells and in square map units |
| crossings.csv | Only with `--culverts`: each culvert's name and status. If it's flowing, also which end is the inlet, the cells and area that drain through it, and its outlet's number |
| summary.txt | What was printed. It's saved last, so without it the results are incomplete |

A run is refused if one of these files is an input. Otherwise it replaces them, whoever wrote them,
except for crossings.csv, which could be your own list of culverts. That file counts as an earlier
result only if its first line is exactly `name,status,inlet,cells,area,catchment`. It's then
replaced, or removed by a run without `--culverts`. With any other crossings.csv in the folder, the
run is refused, and nothing is changed.

The program exits with 1 if the old module fails or traces a wrong flow, 2 for bad options or input,
and 3 if output was lost. If the old module's process crashes or is killed, it exits with 101.

## Options
| Option | Meaning |
|-|-|
| `--out FOLDER` | Where the results go. This is the only option that's required |
| `--max-depth METERS` | How far carving may lower a cell, 2 by default. 0 gives the old filling, if there are no culverts |
| `--protected GRID` | A mask of the cells that may not be lowered |
| `--sinks GRID` | A mask of the real sinks, where water goes underground |
| `--culverts FILE` | The culverts that you know, as CSV |
| `--max-gap CELLS` | The largest gap in the data that water goes round, 0 by default |

[NOTES.md](NOTES.md) has the finer rules for each of them.

### Masks
A mask is a grid of the same cells as the terrain, where any value but 0 or no data marks a cell. A
mask is refused if one of its values is 1e38 or more from zero, and isn't its marker for no data.

### Culverts
Water passes through the culverts that you list, so the road above one needn't be cut. With its
culvert, the example's terrain isn't altered at all:

    tmp/drain examples/road.asc --out tmp/results --culverts examples/culverts.csv

The file is UTF-8, and has the columns `name`, `x1`, `y1`, `x2` and `y2`, in any order and among any
others. Each row gives a culvert's two ends in map coordinates, with either end first.

The summary gains a line, which here is `culverts: 1 flowing, 0 idle, 0 outside`. A culvert is
flowing if one end, its inlet, sends its water through. It's outside if an end is off the grid or on
missing data. The summary's "old filling" ignores the culverts.

### Gaps and islands
A gap is a group of cells without data, joined by their sides or corners. A cell is on the edge if
it's on the grid's border, or touches a gap that isn't small. So a stream may end at such a gap, even
in the middle of the grid.

A gap is small if it has at most `--max-gap` cells, none in the first or last row or column, and none
that `--sinks` marks. Water goes round a small gap, and no height is made up for it.

An island is any ground that a small gap surrounds. Its shore, the cells that touch that gap, is
always on the edge too. So a stream that a culvert leads onto an island may end there.

## Limits
The program gives no warning in these cases:
- A protected line that's one cell wide doesn't stop a channel where it runs diagonally, since water
  can pass between the corners of two protected cells. Make the line wider if it has to hold water.
- Line breaks among a grid's values are ignored, so swapped `ncols` and `nrows` go unnoticed, and
  give scrambled ground.
- A lone `"` in the culverts' file, such as a ditto mark, opens a quoted field, which can swallow the
  next row. Check that the summary counts all your culverts.

A made-up forest of 7,000 by 7,000 cells took about 40 seconds and over 2 GB of memory. Some inputs
cost more:
- Time can grow with the square of the number of cells if many diked pits lie a few millimeters below
  one wide flat, since each pit's search then crosses that flat. A grid of 400 by 400, built that
  way, took as long as that forest.
- Many ponds that are level with a wide lake can be slow too, even with heights in whole meters. A
  grid of 2,000 by 2,000, built that way, took nearly seven minutes.
- Ten thousand culverts add a few percent to a forest's time, and about a fifth if the grid is one
  flat.
- `--max-gap` cost little on a forest that lacked 2% of its cells. With 70% missing, and all of that
  counted as small, it took nearly twice as long and 5.6 GB.

## What's proved, and what's only tested
What's proved holds for every input. The proofs are about the terrain in memory, after rounding, and
they count a culvert's two ends as neighbors. src/rules.stet defines their terms.

### The three promises
1. **Every cell drains to the edge or a declared sink, without looping or going uphill.** It's proved
   that the corrected terrain has such a way from every cell. The flow that the C module traces is
   checked on every run, before anything is saved. It's proved that this check passes only a flow
   that keeps the promise, even through culverts, that takes each cell's water to its catchment's
   outlet, and that enters no cell without data.
2. **The outlets' catchments add up exactly to the number of cells that have data.** This is proved,
   and so is the fact that each of those cells is in one catchment.
3. **Carving never lowers a protected cell, or exceeds the depth limit.** This is proved.

### Also proved
- A cell is filled only if no allowed cut could drain it any lower. So a filled cell is no higher
  than in any other terrain that keeps the limits and drains.
- A cell is lowered only if it ends level with a pit in one of the original hollows, and joined to it
  at that level. A terrain that already drains everywhere is left as it is.
- Pits are taken from the lowest up, and each search finds a channel that no allowed one beats, on
  the ground as earlier channels left it.
- Carving and its fallback filling always end, and never panic on a grid of up to 2^32 cells. This
  doesn't cover running out of memory, or the rest of the program.
- The corrected terrain has the original's shape, sinks, culverts and edge, and the same cells have
  data.
- Each upstream count is the number of cells whose water passes there, by the traced flow.
- Each culvert has its row, in order. It's flowing just if an end sends its water through, and then
  its cells are those whose water passes that end, and its catchment is that end's.
- A gap counts as small exactly as described above. Water may leave at any cell beside a sink that's
  marked on missing data.
- A cell is on the edge exactly as described above, taking the gap around a piece of ground to be the
  one just west of its first cell. The edge depends only on which cells have data, the sinks and
  `--max-gap`.
- The depth limit, the masks and the culverts in all these rules are the ones that were read for
  their options, and no two of those culverts share a cell.
- No file but the seven results is saved or removed, and only after a check that none of them is an
  input. A crossings.csv is removed or replaced only if the program's header was read as its first
  line when the saving began.

### Only tested
Nothing is proved about the C module. Its filling, its steepest way down and its fewest steps across
a flat are compared with slow models, on generated terrains. Tests also show that it stops at every
sink and at an island's shore, that it goes round small gaps, and that its flow passes the check.

These are only tested as well:
- A filled cell is no higher than the old filling would make it.
- The finished terrain has no more cut from it than the channels that the searches found.
- The right end of each culvert is chosen to send its water.
- The gap just west of an island's first cell is the one that surrounds it.
- A second run on corrected.asc saves the same terrain, flow, catchments and crossings.
- The options and the files are read rightly, which includes rounding the heights and finding the
  cells of a culvert's ends.
- The results are written rightly, which includes their names, the compass directions of the flow
  codes, the outlets' places, the areas and the summary.
- An input among the results is recognized, and a crossings.csv of your own is refused with nothing
  changed.
- Two runs' results are never mixed, even after a kill, a power cut or a full disk, or with two runs
  at once.

## Working on the code
src/main.stet is the command. It reads the command line by src/options.stet and the files by
src/inputs.stet, runs src/method.stet, and saves the results by src/results_folder.stet. On the way,
a terrain goes through these steps:

1. src/gaps.stet finds the small gaps, and the shores of any islands in them.
2. src/fallback.stet raises each cell that no allowed cut could drain, just until one can.
3. src/carving.stet takes the pits from the lowest up, and cuts for each the level channel that
   removes the least height in all.
4. src/inlets.stet decides which end of each culvert sends its water.
5. src/legacy.stet has legacy/hydro.c trace the rest of the flow, in a sandbox. That module also does
   its own filling, only for the comparison.
6. src/drainage.stet checks that flow, and measures the catchments.
7. src/crossings.stet reports on each culvert.

A module's tests are beside it, in its .tests file. They share the generated terrains in
src/samples.tests, the slow models in src/model.tests, and the helpers in src/harness.tests, which
run the whole command on a simulated machine. The scripts in test/ run the built program, and
test/checker.py checks what it saves for large grids. Run all the proofs and tests with:

    stet prove --thorough
    stet test --thorough --scripts
