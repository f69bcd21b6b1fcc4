# Notes

## Open questions about the spec
1. **How much of a hollow is filled when its cut would be too deep?** Only as much as it has to be.
   Behind a 5 m dam, with a limit of 2 m, the dam is cut by 2 m and the lowest 3 m are filled. The
   other reading leaves that dam whole and fills all 5 m.
2. **Is a gap in the data an edge?** Yes: water may leave beside any cell that has no data, even in
   the middle of the grid. So patch voids first, or a stream may end at one.
3. **Is a long, shallow channel still "cheap"?** Yes: depth is the only limit that the spec gives.
   So a small pit in a wide plain gets a long channel, though filling it would alter less.
4. **Which are the methods in "the total height each method altered"?** The report covers both
   readings: the old filling against the new method, and within that, carving against filling.
5. **May rounding move a protected cell?** Yes: the rules below hold for heights rounded to the old
   module's millimeters. So a protected 4.5004 is saved as 4.500, and a cut may pass the limit by half
   a millimeter. Keeping the survey's own digits would let water run uphill by up to a millimeter.
6. **Is the cheapest channel worth any wait?** Yes: the spec sets no time, and each pit gets a full
   search. That's very slow on one odd kind of terrain, which README.md describes. A limit on a
   channel's length would bound the time, but would fill some hollows that are carved now.
7. **Is a grid whole if its last line has no line end?** Yes, since a file may be written that way.
   So one that was cut off inside its very last number isn't noticed. It could be refused instead.

## Rules that must always hold
1. Water from every cell reaches the edge or a sink that I declared, and never loops or goes uphill.
2. The outlets' catchments add up exactly to the number of cells that have data.
3. A cell that I protected is never lowered.
4. No cell is lowered by more than my depth limit.
5. A cell is filled only if no allowed cut could drain it, and never higher than the old module would.
6. A cell is lowered only to make a channel out of a hollow: it ends level with a pit, and joined to
   it by cells at that level. The pit is a cell that wasn't lowered, and that water at that level
   couldn't leave in my survey. The cut cell itself may have drained before, as a road's top does.
   Only such cells and those of rule 5 change, so a terrain that drains everywhere is left as it is.
7. My input files are never overwritten, and a folder never holds results from two different runs.

## Other rules
- Water moves to any of a cell's eight neighbors, by the steepest way down. Level is not uphill: on a
  flat or in a channel, it takes the fewest steps to a way out.
- A cell on the edge is an outlet only if it has no lower neighbor. A sink always is, and each cell
  of a larger sink is an outlet of its own.
- Protection only forbids lowering, so a protected cell in a hollow may be filled.
- A channel may cut a sink or a cell on the edge, unless it's protected. So near the edge, a hollow
  may drain against its valley's slope, if that's cheaper.
- Each channel is the cheapest given those of lower pits. Together they needn't be the least possible.
- An option that's given twice is refused, so merge two masks of one kind first.
- A mark in a mask is ignored where the terrain has no data.
- A mask has to line up with the terrain to a hundredth of a cell, and cells have to be square.
- A height beyond 1,000 km either way is refused, since the old module keeps millimeters in 32 bits.
- A cell has no data if its value and the header's marker are the same 32-bit float. One that's
  written as an integer has to equal the marker exactly.
- The results mark missing data with -9999, whatever the input used. If that's a real height,
  corrected.asc uses -9999999.
- An outlet's place and area have up to 15 digits, and at least three decimal places. A cell size
  whose areas don't fit in a 64-bit float is refused.
- Rows, columns and outlets count from 1, from the north-west corner.
- An earlier run's results are removed only when the new ones are ready to be saved.
