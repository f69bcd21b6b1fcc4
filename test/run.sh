#!/bin/sh
# Runs the built program, $PROGRAM, with its C module, on real files in an empty folder.
set -eu

cat > road.asc <<'END'
ncols 6
nrows 3
xllcorner 0
yllcorner 0
cellsize 2
9 9 9 9 9 9
6 4 3 4.5 2 1
9 9 9 9 9 9
END
"$PROGRAM" road.asc --out out > printed
cmp printed out/summary.txt
grep -qx '1,edge,2,6,11.000,3.000,18,72.000' out/outlets.csv

# An input is known by its file, and not by how its name is spelled.
ln -s out/corrected.asc link.asc
code=0
"$PROGRAM" link.asc --out ./out 2> err || code=$?
test "$code" = 2
grep -q 'would overwrite this input' err

# A folder, a pipe or a broken link that's called crossings.csv is no earlier result.
for make in mkdir mkfifo 'ln -s gone'; do
  $make out/crossings.csv
  ls -li out > before
  code=0
  "$PROGRAM" road.asc --out out 2> err || code=$?
  test "$code" = 2
  grep -q out/crossings.csv err
  ls -li out | cmp before -
  rm -d out/crossings.csv
done
