# Notes

## Open questions about the spec
1. Is the first line of a crossings.csv "exactly the header" if it ends in CR LF, or follows a
   byte-order mark? The program writes neither, so someone else saved that file, and I refuse the run.

## Rules that must always hold
They're about heights that are rounded to millimeters. In rules 5 and 6, a culvert's two ends are
neighbors, and the ground between them plays no part.

1. Water from every cell reaches the edge or a sink that I declared, and never loops or goes uphill,
   even through culverts.
2. The outlets' catchments add up exactly to the number of cells that have data.
3. A cell that I protected is never lowered, even at a culvert's end.
4. No cell is lowered by more than my depth limit, even at a culvert's end.
5. A cell is filled only if no allowed cut could drain it, and never higher than the old module would.
6. A cell is lowered only to make a channel out of a hollow: it ends level with a pit, and joined to
   it by cells at that level. The pit is a cell that wasn't lowered, and that water at that level
   couldn't leave in my survey. The cut cell itself may have drained before, as a road's top does.
   Only such cells and those of rule 5 change, so a terrain that drains everywhere is left as it is.
7. My input files are never overwritten, and a folder never holds results from two different runs.
8. A culvert's reported cells are exactly those whose water passes through it.
9. A cell without data has none in any result grid, and no water flows into it.
10. Without `--max-gap`, or where no gap is small, every cell that touches a gap is on the edge, and
    every answer is the same as with `--max-gap 0`.
11. A crossings.csv that doesn't begin with the program's own header is never removed or replaced.
12. Which cells are on the edge never depends on the heights, the depth limit or the culverts.
13. Run again with the same options, a corrected terrain is left as it is, and its water flows the
    same way.

## Other rules
- Water moves to any of a cell's eight neighbors, by the steepest way down, unless the cell is an
  inlet. Level is not uphill: on a flat or in a channel, it takes the fewest steps to a way out.
- A cell on the edge is an outlet only if it has no lower neighbor and isn't an inlet. A sink always
  is, and each cell of a larger sink is an outlet of its own.
- A hollow whose cut would be too deep is filled only as far as it has to be. Behind a 5 m dam, with
  a limit of 2 m, the dam is cut by 2 m and the lowest 3 m are filled.
- A channel may be of any length, and each pit gets a full search, however long that takes.
- Rounding may move a protected cell, so 4.5004 is saved as 4.500, and a cut may pass the limit by
  half a millimeter.
- A grid's last line needs no line end, so one that was cut off inside its last number is accepted.
- Protection only forbids lowering, so a protected cell in a hollow may be filled.
- A channel may cut a sink or a cell on the edge, unless it's protected. So near the edge, a hollow
  may drain against its valley's slope, if that's cheaper.
- Each channel is the cheapest given those of lower pits. Together they needn't be the least possible.
- An option that's given twice is refused, so merge two masks of one kind first.
- A mark in `--protected` is ignored where the terrain has no data.
- A mask has to line up with the terrain to a hundredth of a cell, and cells have to be square.
- A height beyond 1,000 km either way is refused, since the old module keeps millimeters in 32 bits.
- A cell has no data if its value and the header's marker are the same 32-bit float. One that's
  written as an integer has to equal the marker exactly.
- The results mark missing data with -9999, whatever the input used. If that's a real height,
  corrected.asc uses -9999999.
- An outlet's place, and any area, have up to 15 digits, and at least three decimal places. A cell
  size whose areas don't fit in a 64-bit float is refused.
- Rows, columns and outlets count from 1, from the north-west corner.
- An `--out` that ends in `/.`, once or more, works just as it does without that ending.
- An earlier run's results are removed only when the new ones are ready to be saved.
- A crossings.csv that's empty, can't be read, or is a folder, a pipe or a broken link is refused.
  If one appears while the results are being saved, it's kept, and a run with `--culverts` exits with 3.

### Gaps
- A gap is a group of cells without data, joined by their sides or corners. It's small if it has at
  most `--max-gap` cells, and none is in the grid's first or last row or column, or marked as a sink.
- An outlet beside a gap that's marked as a sink has the kind `edge`, unless its own cell is marked.
- A cell is on the edge if it's on the grid's border, or touches a gap that isn't small, even in the
  middle of the grid. So a stream may end at such a gap.
- Water goes round a small gap, and a hollow beside one is carved or filled like any other. That goes
  for the summary's "old filling" too. Water may pass diagonally between two missing cells.
- An island is any ground that a small gap surrounds. Its cells that touch that gap are always on the
  edge, whatever heights, culverts, sinks or inner gaps it has, and also for the "old filling". The
  gap's outer bank isn't, and nor is the bank of a small gap within the island.
- Ground that touches the outer bank, even by a corner, is no island, since water can pass there.
- `--max-gap` is written in digits, and may be of any size. So 1.0 and 1e3 are refused.

### Culverts
- An end is the cell that holds its point. A point on a line belongs to the cell east or south of
  it, so one on the grid's east or south side is off the grid. That's decided in decimals, so 0.3 is
  on a line between cells of 0.1. Digits that a 64-bit float can't hold are rounded off first.
- A culvert with an end off the grid or on missing data is outside. It's reported, and has no other
  effect.
- The file is refused, with its name and a line's number, for malformed CSV, a missing column, an
  empty or repeated name, or a coordinate that isn't a finite number. Among culverts that aren't
  outside, so are both ends in one cell, and two culverts that share a cell. The later line is named.
- Malformed CSV includes text that isn't UTF-8, a row with more or fewer fields than the header, and
  a header that has one of the five columns twice. Other columns may repeat.
- Names of culverts and columns are compared exactly as they're written, and a culvert's is saved
  that way. Spaces around a coordinate are ignored, and a line of only spaces is blank.
- Either end may be cut or filled like any cell. Being an end doesn't put a cell on the edge.
- By the corrected heights, an end sends its water through if the other end is lower, even if it's
  on the edge or has a steeper way down. A sink never sends.
- Between level ends, water goes toward the one from which fewer level culverts must be passed to
  reach lower ground, the edge or a sink. If that's equal, neither sends.
- An end that sends is the inlet, and its culvert is flowing. An inlet is a way out of its flat, and
  is never an outlet. A culvert with no inlet is idle, unless it's outside.
- The summary's "old filling" ignores culverts.
- A run without `--culverts` removes an earlier run's crossings.csv, so it too refuses an input that
  is that file.
