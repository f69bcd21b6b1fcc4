import ./samples { drawn }

const position = "ncols 3\nnrows 2\nxllcorner 100\nyllcorner 200\ncellsize 2\n"

fn file(output: Output, rows: [Str]) -> Text {
  layout = ascii_grid.parse("{position}0 0 0 0 0 0", number => some(number)).layout
  results = Results { layout, drainage: Drainage(drawn(rows), [0, 16, 255, 64, 1, 0]), report: "" }
  var bytes = List<u8>()
  results.write(output, piece => bytes.extend(piece))
  bytes.utf8_lossy()
}

test "each file's contents" {
  rows: List<Str> = ["-5 1500 .", "0 12345 7s"]
  header = "{position}NODATA_value -9999\n"
  expect file(:corrected, rows) == "{header}-0.005 1.500 -9999\n0.000 12.345 0.007\n"
  expect file(:flow, rows) == "{header}0 16 -9999\n64 1 0\n"
  expect file(:upstream, rows) == "{header}3 1 -9999\n1 1 2\n"
  expect file(:catchments, rows) == "{header}1 1 -9999\n1 2 2\n"
  expect file(:outlets, rows) == """
    outlet,kind,row,column,x,y,cells,area
    1,edge,1,1,101.000,203.000,3,12.000
    2,sink,2,3,105.000,201.000,2,8.000

    """
}

test "a height is never mistaken for no data" {
  expect file(:corrected, ["-9999000 0 .", "0 0 0"])
    == "{position}NODATA_value -9999999\n-9999.000 0.000 -9999999\n0.000 0.000 0.000\n"
}
