# Reviews

## 2027-01-08, at 699a52a
I found one bug, which needs an island with a culvert. The first point for the owner is
likelier to hurt a user. Below, `x` is no data, and grids have their corner at 0, 0 and cells of 1.

### What I tried
- 4,000 random grids with gaps, nested islands, masks, up to 30 culverts, ties and extreme heights,
  against a checker written from NOTES.md. It checked the limits, filling, inlets, steepest ways,
  catchments, both CSV files and the summary's table. All agreed, and a second run changed none.
- Odd options, headers, markers and CSV; files that were cut short, doubled, piped or replaced during
  a run; inputs linked into the results' folder; two runs at once; and kills during saving.
- Eleven kinds of terrain at 2,100 by 2,100, which took 2 to 13 s. At 7,000 by 7,000, with
  `--max-gap`, a forest took 58 s, and a noisy lake that lacked 30% of its cells took 141 s.

### Bug: a corrected terrain is carved again, and its culvert's flow is reversed
c.csv has one culvert, from 2.5, 2.5 to 4.5, 2.5, and t.asc is:

    20 20 20 20 20   20   20 20 20
    20 x  x  x  20   20   20 20 20
    20 x  3  x  5.1  4.9  5  5  5
    20 x  x  x  20   20   20 20 20
    20 20 20 20 20   20   20 20 20

    drain t.asc --out a --max-gap 8 --culverts c.csv
    drain a/corrected.asc --out b --max-gap 8 --culverts c.csv

**Right answer:** the second run alters nothing. By rule 1 of NOTES.md, a/corrected.asc drains
everywhere with these options, and by rule 6 such a terrain is left as it is.

**What it did:** the first run cut 5.1 to 4.9, and sent 12 cells through the culvert to the island.
The second cut row 3, columns 5 to 9, down to 3.000, which is 9.800 m in all, and sent 1 cell through
the culvert the other way. Both exited with 0.

### For the owner to decide
These follow NOTES.md, so I don't count them as bugs. Each exits with 0, and gives no warning.

1. **A sink that's marked on a small gap is dropped, and its hollow is filled.** A sinkhole with
   water in it is just where lidar gets no return. Take a 5 by 5 grid with a border of 9, a ring of 1
   and a missing center, which `--sinks` marks. Without `--max-gap`, nothing is altered. With
   `--max-gap 1`, the ring is filled by 6 m and drains to the border. Should such a gap stay an edge,
   or the mark be reported?
2. **One hollow on an island can end a stream at a small gap** (the open question in NOTES.md). Take
   5 rows of 11 cells at 20, with columns 3 to 9 missing in rows 2 and 4. Row 3 is
   `8 7 x 5 5 5 9 7 x 4 3`, and culverts join its columns 2 and 4, and 6 and 10. With `--max-gap 16`,
   the stream crosses the island, and the second culvert carries 11 cells. Lower column 8 to 6.999,
   and the stream ends on the island, and that culvert carries 2. The ticket's words would fill 1 mm.
3. **The "old filling" can depend on the culverts,** though their ticket says that it ignores them.
   For an island of 3 by 3 at 6, with a center of 5, it's 1.000 m. Add a culvert to lower ground, and
   it's 0.000, while the new method's stays 1.000. So the comparison favors the old method there.
4. **A sink on an island has to take all its water.** An island of `1 2 15` is left as it is. Mark
   the 15 as a sink, and it becomes `13 13 13`.
5. **A mask's missing cells are marks if its marker has too few digits.** With `NODATA_value
   -3.40282e+38`, a cell of -3.4028234663852886e+38 became a sink. A terrain like that is refused.

The owner has already accepted two more, which still happen:
- A grid that's cut off inside its last number is read, so 102.0 became 10.
- Ponds 1 mm below a diked lake are slow. With a flat lake at 100, a dike at 100.8, a ring at 100.7
  with every third cell at 99.999, and a border at 101.9, a grid of 2,000 by 2,000 took 233 s.
