# Notes

## Rules that must always hold
They're about heights that are rounded to millimeters. In rules 5 and 6, a culvert's two ends are
neighbors, and the ground between them plays no part.

1. Water from every cell reaches the edge or a sink that I declared, and never loops or goes uphill,
   even through culverts.
2. The outlets' catchments add up exactly to the number of cells that have data.
3. A cell that I protected is never lowered, even at a culvert's end.
4. No cell is lowered by more than my depth limit, even at a culvert's end.
5. A cell is filled only if no allowed cut could drain it, and never higher than the old module would.
6. A cell is lowered only to make a channel out of a hollow: it ends level with a pit, and joined to
   it by cells at that level. The pit is a cell that wasn't lowered, and that water at that level
   couldn't leave in my survey. The cut cell itself may have drained before, as a road's top does.
7. My input files are never overwritten, and a crossings.csv that doesn't begin with the program's
   own header is never removed or replaced. A folder never holds results from two different runs.
8. A culvert's reported cells are exactly those whose water passes through it.
9. A cell without data has none in any result grid, and no water flows into it.
10. Which cells are on the edge never depends on the heights, the depth limit or the culverts.
11. A terrain that drains everywhere is left as it is. So is a corrected terrain that's run again
    with the same options, and its water flows the same way.

## Other rules

### Flow
- Water moves to any of a cell's eight neighbors, by the steepest way down, unless the cell is an
  inlet. Level is not uphill: on a flat or in a channel, it takes the fewest steps to the edge, a
  sink, an inlet or a cell that has a lower neighbor.
- A cell on the edge is an outlet only if it has no lower neighbor and isn't an inlet. A sink always
  is, and each cell of a larger sink is an outlet of its own.

### Carving and filling
- A hollow whose cut would be too deep is filled only as far as it has to be. Behind a 5 m dam, with
  a limit of 2 m, the dam is cut by 2 m and the lowest 3 m are filled.
- A channel may be of any length, and each pit gets a full search, however long that takes.
- The channels together needn't be the cheapest possible, though each is for its own pit.
- Protection only forbids lowering, so a protected cell in a hollow may be filled.
- A channel may cut a sink or a cell on the edge, unless it's protected. So near the edge, a hollow
  may drain against its valley's slope, if that's cheaper.
- Rounding may move a protected cell, so 4.5004 is saved as 4.500, and a cut may pass the limit by
  half a millimeter.

### Options and grids
- An option that's given twice is refused, so merge two masks of one kind first.
- `--max-gap` is written in digits, and may be of any size. So 1.0 and 1e3 are refused.
- A grid's last line needs no line end, so one that was cut off inside its last number is accepted.
- A height beyond 1,000 km either way is refused, since the old module keeps millimeters in 32 bits.
- A cell has no data if its value and the header's marker are the same 32-bit float. One that's
  written as an integer has to equal the marker exactly.
- A mask has to line up with the terrain to a hundredth of a cell, and cells have to be square.
- A mark in `--protected` is ignored where the terrain has no data.

### Results
- The results mark missing data with -9999, whatever the input used. If that's a real height,
  corrected.asc uses -9999999.
- An outlet's place, and any area, have up to 15 digits, and at least three decimal places. A cell
  size whose areas don't fit in a 64-bit float is refused.
- Rows, columns and outlets count from 1, from the north-west corner.
- An `--out` that ends in `/.`, once or more, works just as it does without that ending.
- An earlier run's results are removed only when the new ones are ready to be saved.
- A crossings.csv is refused if its header ends in CR LF or follows a byte-order mark, since the
  program writes neither. So is one that's empty, can't be read, or is a folder, a pipe or a broken
  link, and one that's an input, even without `--culverts`.
- If a crossings.csv appears while the results are being saved, it's kept, and a run with
  `--culverts` exits with 3.

### Gaps
- A hollow beside a small gap is carved or filled like any other. Water may pass diagonally between
  two missing cells.
- The summary's "old filling" has the same small gaps and shores as the new method.
- An outlet beside a gap that's marked as a sink has the kind `edge`, unless its own cell is marked.
- An island keeps its shore whatever sinks or inner gaps it has. The outer bank of the gap around it
  is no shore, and nor is the bank of a small gap within it.
- Ground that touches the outer bank, even by a corner, is no island, since water can pass there.

### Culverts
- An end is the cell that holds its point. A point on a line belongs to the cell east or south of
  it, so one on the grid's east or south side is off the grid. That's decided in decimals, so 0.3 is
  on a line between cells of 0.1. Digits that a 64-bit float can't hold are rounded off first.
- A culvert that's outside is reported, and has no other effect.
- The file is refused, with its name and a line's number, for malformed CSV, a missing column, an
  empty or repeated name, or a coordinate that isn't a finite number. Among culverts that aren't
  outside, so are both ends in one cell, and two culverts that share a cell. The later line is named.
- Malformed CSV includes text that isn't UTF-8, a row with more or fewer fields than the header, and
  a header that has one of the five columns twice. Other columns may repeat.
- Names of culverts and columns are compared exactly as they're written, and a culvert's is saved
  that way. Spaces around a coordinate are ignored, and a line of only spaces is blank.
- Either end may be cut or filled like any cell. Being an end doesn't put a cell on the edge.
- By the corrected heights, an end sends its water through if the other end is lower, even if it's
  on the edge or has a steeper way down. A sink never sends.
- Between level ends, water goes toward the one from which fewer level culverts must be passed to
  reach lower ground, the edge or a sink. If that's equal, neither sends.
- A culvert with no inlet is idle, unless it's outside.
