# drain
A forest road looks like a dam in an elevation grid, because the culvert beneath it is invisible.
`drain` removes such false hollows by carving the cheapest channel out of each, and fills only what
would need too deep a cut. Water passes through any culverts that you list. The researchers' old C
module then traces the flow, in a sandbox.

## Running it
Building needs a C compiler. Keep the folder drain.foreign beside the program.

    stet build -o tmp/drain
    tmp/drain examples/road.asc --out tmp/results

It prints how much each method alters the terrain:

    cells with data: 45
    outlets: 1

    height altered by       cells        total (m)  largest (m)
    old filling                 7            6.300        1.500
    new method                  1            1.500        1.500
      carving                   1            1.500        1.500
      fallback filling          0            0.000        0.000

The terrain is an ESRI ASCII grid with heights in meters, which are rounded to millimeters. A mask
is a grid of the same cells, where any value but 0 or no data marks a cell. A mask is refused if one
of its values is 1e38 or more from zero, and isn't its marker for no data.

| Option | Meaning |
|-|-|
| `--out FOLDER` | Where the results go. They replace an earlier run's |
| `--max-depth METERS` | How far carving may lower a cell, 2 by default. 0 gives the old filling, if there are no culverts |
| `--protected GRID` | A mask of the cells that may not be lowered |
| `--sinks GRID` | A mask of the real sinks, where water goes underground |
| `--culverts FILE` | The culverts that you know, as CSV. examples/culverts.csv has one for the road above |
| `--max-gap CELLS` | The largest gap in the data that water goes round, 0 by default |

A gap is a group of cells without data, joined by their sides or corners. A stream may end at one,
as at the grid's border. But water goes round a small gap, which has at most `--max-gap` cells, none
in the first or last row or column, and none that `--sinks` marks. No height is made up for it.

An island is any ground that a small gap surrounds. Its shore, the cells that touch that gap, is
always on the edge. So a stream that a culvert leads onto an island may end there.

The file of culverts is UTF-8, and has the columns `name`, `x1`, `y1`, `x2` and `y2`, in any order
and among any others. Each row gives a culvert's two ends in map coordinates, either end first. The
summary then gains a line such as `culverts: 1 flowing, 1 idle, 1 outside`. A culvert is flowing if
one end, its inlet, sends its water through. It's outside if an end is off the grid or on missing
data. NOTES.md has the rules.

| Result | What it holds |
|-|-|
| corrected.asc | The corrected terrain |
| flow.asc | Each cell's direction: 1 for east, doubling clockwise to 128, 256 at a culvert's inlet, or 0 at an outlet |
| upstream.asc | How many cells drain through each cell, counting itself |
| catchments.asc | The number of the outlet that each cell drains to |
| outlets.csv | Each outlet's number, kind and place, and its catchment in cells and in square map units |
| crossings.csv | Only with `--culverts`: each culvert's name and status. If it's flowing, also which end is the inlet, the cells and area that drain through it, and its outlet's number |
| summary.txt | What was printed. It's saved last, so without it the results are incomplete |

A crossings.csv in the folder counts as an earlier result only if its first line is exactly
`name,status,inlet,cells,area,catchment`. It's then replaced, or removed by a run without
`--culverts`. With any other crossings.csv there, the run is refused, and nothing is changed. Files
with the other six names are replaced whoever wrote them, unless they're inputs, which is refused too.

It exits with 1 if the old module fails or traces a wrong flow, 2 for bad options or input, and 3 if
output was lost. If the old module's process crashes or is killed, it exits with 101.

A made-up forest of 7,000 by 7,000 cells took about 40 seconds and over 2 GB. But time can grow with
the square of the number of cells, if many diked pits lie a few millimeters below one wide flat,
since each pit's search then crosses that flat. A grid of 400 by 400, built that way, took as long.
Ten thousand culverts add a few percent to a forest's time, and about a fifth if the grid is one flat.
`--max-gap` cost little on a forest that lacked 2% of its cells. With 70% missing, and all of that
counted as small, it took nearly twice as long and 5.6 GB.

## How it works
1. src/gaps.stet finds the small gaps, and the shores of any islands in them.
2. src/fallback.stet raises each cell that no allowed cut could drain, just until one can.
3. src/carving.stet takes the pits from the lowest up, and cuts for each the level channel that
   removes the least height in all.
4. src/inlets.stet decides which end of each culvert sends its water.
5. legacy/hydro.c traces the rest of the flow, taking the inlets for sinks and the small gaps for
   walls. It also does its own filling, without culverts, only for the comparison.
6. src/drainage.stet checks that flow, and measures the catchments.
7. src/crossings.stet reports on each culvert.

## What's proved, and what's tested
**Proved,** of the heights in memory, after rounding. src/rules.stet defines the terms. A culvert's
two ends count as neighbors throughout.
- A gap counts as small exactly when it has at most `--max-gap` cells, and none that's on the grid's
  border or marked as a sink. Water may leave at any cell beside a sink that's marked on missing data.
- A cell is on the edge exactly when it's on the border, touches a gap that isn't small, or is on an
  island's shore. The proof takes the gap around a piece of ground to be the one just west of its
  first cell. That this gap does surround it is only tested.
- The edge depends only on which cells have data, the sinks and `--max-gap`, and so never on the
  heights, the depth limit or the culverts.
- Every cell of the corrected terrain has a way to the edge or a declared sink that never goes
  uphill. That the C code then traces such a way is checked on every run, as below.
- No protected cell is lowered, and no cell is lowered by more than the limit.
- A cell is filled only if no allowed cut could drain it any lower. So a filled cell is no higher
  than in any other terrain that keeps the limits and drains. That it's no higher than the old
  filling is only tested.
- A cell is lowered only if it ends level with a pit in one of the survey's hollows, and joined to
  it at that level. A terrain that already drains everywhere is left as it is.
- Pits are taken from the lowest up, and each search finds a channel that no allowed one beats, on
  the ground as earlier channels left it. That's a claim about each search: that the finished
  terrain has no more cut from it than those channels is only tested.
- Carving and its fallback filling always end, and never panic on a grid of up to 2^32 cells.
  Running out of memory isn't covered, and nor is the rest of the program.
- The result has the survey's shape, sinks, culverts and edge, and the same cells have data.
- Each cell that has data is in one catchment, and the catchments' sizes add up to the number of
  those cells.
- Each upstream count is the number of cells whose water passes there, by the traced flow.
- Each culvert has its row, in order. It's flowing just if an end sends its water through, and then
  its cells are those whose water passes that end, and its catchment is that end's. Choosing the
  end that sends is only tested.

The depth limit, the masks and the culverts in those rules are proved to be the ones that were read
for their options, and no two of those culverts share a cell.

It's also proved that no file but the seven results is saved or removed, and only after a check that
none of them is an input. Their names, and that the check recognizes an input, are only tested.
A crossings.csv is proved to be removed or replaced only after the program's header was read as its
first line, when the saving began. The refusal, and that it changes nothing, are only tested.

**Checked on every run,** before anything is saved: by the traced flow, every cell drains to its
catchment's outlet, on the edge or at a declared sink, without looping or going uphill, even through
culverts, and without entering a cell that has no data. It's proved that this check lets no other
flow through, whatever the C code returns.

**Only tested:**
- The C module: its filling, the steepest way down, the fewest steps across a flat, that water
  stops at every sink, and that its flow always passes the check. These use generated terrains and
  the slow models in src/model.tests.
- Which end of a culvert sends, against a slow model, and that the flow then passes the check.
- Which gap surrounds an island, against a slow model, and that the C module goes round small gaps
  and stops at an island's shore.
- That a second run on corrected.asc saves the same terrain, flow, catchments and crossings.
- The compass directions of the flow codes, and the summary. test/large.py sets them and the
  crossings against the saved files, on large grids with and without missing data and culverts.
  test/large_gaps.py does so with small gaps and islands.
- Reading the options and the files, rounding, finding the cells of a culvert's ends, the outlets'
  places, the areas, and writing the files.
- Never mixing two runs' results, even after a kill, a power cut or a full disk, or with two runs at
  once.
