import ./samples { drawn }

const position = "ncols 3\nnrows 2\nxllcorner 100\nyllcorner 200\ncellsize 2\n"

fn file(output: Output, rows: [Str], header: Str = position) -> Text {
  layout = ascii_grid.parse("{header}0 0 0 0 0 0", number => some(number)).layout
  results = Results { layout, drainage: Drainage(drawn(rows), [0, 16, 255, 64, 1, 0]), report: "" }
  var bytes = List<u8>()
  results.write(output, piece => bytes.extend(piece))
  bytes.utf8_lossy()
}

test "each file's contents" {
  rows: List<Str> = ["-5 1500 .", "0 12345 7s"]
  header = "{position}NODATA_value -9999\n"
  expect file(:corrected, rows) == "{header}-0.005 1.500 -9999\n0.000 12.345 0.007\n"
  expect file(:flow, rows) == "{header}0 16 -9999\n64 1 0\n"
  expect file(:upstream, rows) == "{header}3 1 -9999\n1 1 2\n"
  expect file(:catchments, rows) == "{header}1 1 -9999\n1 2 2\n"
  expect file(:outlets, rows) == """
    outlet,kind,row,column,x,y,cells,area
    1,edge,1,1,101.000,203.000,3,12.000
    2,sink,2,3,105.000,201.000,2,8.000

    """
}

test "a height is never mistaken for no data" {
  expect file(:corrected, ["-9999000 0 .", "0 0 0"])
    == "{position}NODATA_value -9999999\n-9999.000 0.000 -9999999\n0.000 0.000 0.000\n"
}

type Digits = Int where 1 <= it <= 999_999
type Exponent = Int where -200 <= it <= 200

test "at any scale, each outlet is saved in its own cell, with its catchment's area" (
  digits: Digits,
  exponent: Exponent,
  cells_from_origin: i32,
) {
  side = F64.from_decimal(digits, exponent)
  corner = F64(cells_from_origin) * side
  header = "ncols 3\nnrows 2\nxllcorner {corner}\nyllcorner {corner}\ncellsize {side}\n"
  text = file(:outlets, ["0 0 .", "0 0 0"], header) catch _ {
    expect not 1e-150 < side < 1e150  // Only an area that no float can hold may be refused.
    return
  }

  // Each outlet's center and size, in cells.
  for at, (east, north, size) in [(0.5, 1.5, 3.0), (2.5, 0.5, 2.0)] {
    fields = text.lines()[at + 1].split(',').map(field => field.to_float())
    expect fields[4] is some(x) and ((x - corner) / side - east).abs() < 1e-4
    expect fields[5] is some(y) and ((y - corner) / side - north).abs() < 1e-4
    expect fields[7] is some(area) and (area / side / side - size).abs() < 1e-13
  }
}
