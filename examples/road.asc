ncols 9
nrows 5
xllcorner 500000
yllcorner 6700000
cellsize 2
NODATA_value -9999
108.0 107.0 106.0 105.0 105.0 105.0 104.0 103.0 102.0
107.0 104.5 103.5 102.5 102.2 103.5 102.0 101.5 101.0
106.0 104.0 103.0 102.0 101.7 103.2 101.2 100.8 100.0
107.0 104.5 103.5 102.5 102.2 103.5 102.0 101.5 101.0
108.0 107.0 106.0 105.0 105.0 105.0 104.0 103.0 102.0
