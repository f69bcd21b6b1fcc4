# Reviews
Both bugs below have since been fixed, and points 1 to 6 are settled, as README.md and NOTES.md say.

## 2027-01-08, at 699a52a
I found one bug, which needs an island with a culvert. The first point for the owner is
likelier to hurt a user. Below, `x` is no data, and grids have their corner at 0, 0 and cells of 1.

### What I tried
- 4,000 random grids with gaps, nested islands, masks, up to 30 culverts, ties and extreme heights,
  against a checker written from NOTES.md. It checked the limits, filling, inlets, steepest ways,
  catchments, both CSV files and the summary's table. All agreed, and a second run changed none.
- Odd options, headers, markers and CSV; files that were cut short, doubled, piped or replaced during
  a run; inputs linked into the results' folder; two runs at once; and kills during saving.
- Eleven kinds of terrain at 2,100 by 2,100, which took 2 to 13 s. At 7,000 by 7,000, with
  `--max-gap`, a forest took 58 s, and a noisy lake that lacked 30% of its cells took 141 s.

### Bug: a corrected terrain is carved again, and its culvert's flow is reversed
c.csv has one culvert, from 2.5, 2.5 to 4.5, 2.5, and t.asc is:

    20 20 20 20 20   20   20 20 20
    20 x  x  x  20   20   20 20 20
    20 x  3  x  5.1  4.9  5  5  5
    20 x  x  x  20   20   20 20 20
    20 20 20 20 20   20   20 20 20

    drain t.asc --out a --max-gap 8 --culverts c.csv
    drain a/corrected.asc --out b --max-gap 8 --culverts c.csv

**Right answer:** the second run alters nothing. By rule 1 of NOTES.md, a/corrected.asc drains
everywhere with these options, and by rule 6 such a terrain is left as it is.

**What it did:** the first run cut 5.1 to 4.9, and sent 12 cells through the culvert to the island.
The second cut row 3, columns 5 to 9, down to 3.000, which is 9.800 m in all, and sent 1 cell through
the culvert the other way. Both exited with 0.

### For the owner to decide
These follow NOTES.md, so I don't count them as bugs. Each exits with 0, and gives no warning.

1. **A sink that's marked on a small gap is dropped, and its hollow is filled.** A sinkhole with
   water in it is just where lidar gets no return. Take a 5 by 5 grid with a border of 9, a ring of 1
   and a missing center, which `--sinks` marks. Without `--max-gap`, nothing is altered. With
   `--max-gap 1`, the ring is filled by 6 m and drains to the border. Should such a gap stay an edge,
   or the mark be reported?
2. **One hollow on an island can end a stream at a small gap** (the open question in NOTES.md). Take
   5 rows of 11 cells at 20, with columns 3 to 9 missing in rows 2 and 4. Row 3 is
   `8 7 x 5 5 5 9 7 x 4 3`, and culverts join its columns 2 and 4, and 6 and 10. With `--max-gap 16`,
   the stream crosses the island, and the second culvert carries 11 cells. Lower column 8 to 6.999,
   and the stream ends on the island, and that culvert carries 2. The ticket's words would fill 1 mm.
3. **The "old filling" can depend on the culverts,** though their ticket says that it ignores them.
   For an island of 3 by 3 at 6, with a center of 5, it's 1.000 m. Add a culvert to lower ground, and
   it's 0.000, while the new method's stays 1.000. So the comparison favors the old method there.
4. **A sink on an island has to take all its water.** An island of `1 2 15` is left as it is. Mark
   the 15 as a sink, and it becomes `13 13 13`.
5. **A mask's missing cells are marks if its marker has too few digits.** With `NODATA_value
   -3.40282e+38`, a cell of -3.4028234663852886e+38 became a sink. A terrain like that is refused.

The owner has already accepted two more, which still happen:
- A grid that's cut off inside its last number is read, so 102.0 became 10.
- Ponds 1 mm below a diked lake are slow. With a flat lake at 100, a dike at 100.8, a ring at 100.7
  with every third cell at 99.999, and a border at 101.9, a grid of 2,000 by 2,000 took 233 s.

## 2027-01-08, a second review, at 0f2d394
I looked where the first review didn't, and found one small bug, which loses no data. The code hasn't
changed since that review, so its bug and its points are still open.

### What I tried
- The finished carving, against a model of my own that takes the cheapest channel for each pit, on
  1,200 random grids with masks, culverts and small gaps. All agreed, and so did their mirror images.
  Reversing the culverts' order and their ends changed no height or direction.
- 1,500 grids with negative or far corners, `xllcenter`, tiny cells and heights below 0, against
  exact fractions. Culverts ended on lines and just beside them, and had odd names. All agreed,
  though a place can show a float's error, as in -2.44999999999999 for -2.45.
- 25 odd CSV files, and some 40 ways to write `--out`. Signals, `nohup`, closed streams, a limit on a
  file's size, and too little memory for the old module.
- Lakes, mires, coasts and furrows at 2,500 by 2,500, with heights in whole meters down to
  millimeters, and with up to 95% protected. Also 300,000 culverts, a chain of 200,000 level ones, and
  a million islands. Each took under 15 s.
- A strip of data in a grid of 21,000 by 21,000, whose file has 2.6 GB. It took 74 s and 19 GB, since
  even a missing cell takes about 45 bytes. I had no real survey.

### Bug: a folder whose path ends in `/.` can't take the results

    drain examples/road.asc --out tmp/.

A script gets such a path from `--out "$PWD/$(dirname road.asc)"`.

**Right answer:** the results are saved in that folder, as they are with `--out tmp`, `--out tmp/./`
or `--out .`.

**What it did:** it did all the work, saved nothing, and exited with 3, whether or not the folder
existed. It said "the results are incomplete: (an invalid path, such as one with a name that's empty,
. or .., or contains a slash): the path or the operation is invalid", which doesn't name the path.
An earlier run's results stayed there, with their summary.txt.

### For the owner to decide
NOTES.md or the files' formats allow these, so I don't count them as bugs. Each exits with 0, and
gives no warning.

6. **Your own list of culverts is deleted, if it's called crossings.csv and is in the results'
   folder.** `drain road.asc --out . --culverts crossings.csv` is refused, to protect that file. Leave
   out `--culverts`, to compare, and the file is removed, even if it's read-only. Should a
   crossings.csv that `drain` didn't write be kept?
7. **A protected line that's one cell wide doesn't stop a channel where it runs diagonally.** Protect
   the diagonal from the north-west corner of this grid, as a road. Both 6s are cut to 5, and the
   stream crosses the road between two protected cells that are 4 m higher. A thin line is what you
   usually get when you turn a road into a mask, so should README.md warn of it?

       9 9 9 9 9 9
       9 9 9 9 5 9
       9 9 9 6 9 9
       9 9 6 9 9 9
       9 4 9 9 9 9
       3 9 9 9 9 9

8. **Ponds that are level with a lake can be slow too, even in whole meters.** README.md only warns
   of pits a few millimeters below a flat. Take 2,000 by 2,000 cells at 102, with row 1 at 99. In
   columns 3 to 1,998, put every fourth cell of row 3 at 100, row 4 at 101, and rows 5 to 1,998 at
   100. That took 401 s, and cut 999 m in all. With north and south swapped, it took 5 s, and cut
   501 m. I built it by hand, and none of my more natural terrains was slow.
9. **A header with `ncols` and `nrows` swapped is accepted.** With 5 and 9, examples/road.asc is read
   as scrambled ground with 5 outlets, though each of its lines has 9 values.
10. **Ditto marks can hide a culvert.** If two rows in turn end in a lone `"`, in a column that's
    ignored, the second row is read as part of a quoted field. A file of three culverts then gave
    `culverts: 2 flowing, 0 idle, 0 outside`.
