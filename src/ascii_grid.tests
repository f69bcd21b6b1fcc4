import printf

const header = "ncols 2\nnrows 2\nxllcorner 100.50\nyllcorner -20\ncellsize 0.5\n"

fn read(text: Str) -> Grid<F64> {
  parse(text, number => if number.abs() < 1000.0 { number } else { none })
}

fn refusal(text: Str) -> Text {
  _ = read(text) catch e { return e.message }
  "accepted"
}

fn written(grid: Grid<F64>) -> Text {
  var bytes = List<u8>()
  write(grid.layout, -9999, cell => grid.cells[cell].map(n => "{n}"), piece => bytes.extend(piece))
  bytes.utf8_lossy()
}

test "a grid is written back as it was read" {
  text = "{header}NODATA_value -9999\n1.5 -9999\n-3 0\n"
  expect read(text).cells == [1.5, none, -3.0, 0.0]
  expect written(read(text)) == text
}

test "case, order, spacing, line ends and a byte-order mark don't matter" {
  grid = read(
    "\u{feff}NROWS\t1\r\n NCOLS  3\r\nCellSize 2\r\n\r\nXLLCENTER 11\r\nyllcenter 21\r\n 1e1\r\n+2 3"
  )
  expect grid.cells == [10.0, 2.0, 3.0]
  expect grid.layout.west.side(2.0) == 10.0 and grid.layout.south.side(2.0) == 20.0
  expect written(grid).starts_with("ncols 3\nnrows 1\nxllcenter 11\nyllcenter 21\ncellsize 2\n")
}

test "any number may stand for no data, and -9999 does by default" {
  marker = each("0", "-3.4028234663852886e+38", "nan", "-NaN")
  expect read("{header}nodata_value {marker}\n{marker} 1 2 3").cells == [none, 1.0, 2.0, 3.0]
  expect read("{header}-9999.0 1 2 3").cells == [none, 1.0, 2.0, 3.0]
}

type Exponent = Int where -6 <= it <= 29

test "a marker is no data, whether or not it was rounded to 32 bits in the header or a cell" (
  digits: i32,
  exponent: Exponent,
) {
  marker = F64.from_decimal(digits, exponent)
  spellings = [
    "{digits}e{exponent}",
    printf.format_double(F32(marker), 'e', 8),
    printf.format_double(F32(marker), 'e', 19),
  ]
  for spelling in spellings {
    expect read("{header}nodata_value {spelling}\n{spellings.join(" ")} {spelling}").cells
      == [none, none, none, none]
  }
}

type EarthlyMillimeters = Int where -12_000_000 <= it <= 12_000_000

test "a height a millimeter from the marker is data, and so is the next whole number" (
  millimeters: EarthlyMillimeters,
  whole: i32,
) {
  for (number, suffix) in [(Int(millimeters), "e-3"), (Int(whole), "")] {
    cells = [-1, 0, 0, 1].map(step => "{number + step}{suffix}").join(" ")
    grid = parse("{header}nodata_value {number}{suffix}\n{cells}", _ => some(true))
    expect grid.cells == [true, none, none, true]
  }
}

fn lines_up_after(from: Str, to: Str) -> Bool {
  read("{header}0 0 0 0").layout.lines_up_with(read("{header.replace(from, to)}0 0 0 0").layout)
}

test lines_up_after {
  "xllcorner 100.50", "xllcenter 100.75" => true
  "100.50", "100.500001"                 => true
  "100.50", "100.6"                      => false
  "-20", "-19.9"                         => false
  "size 0.5", "size 0.504"               => false
  "ncols 2\nnrows 2", "ncols 4\nnrows 1" => false
}

test refusal {
  ""                                      => "the header has no ncols"
  "{header}1 2 3"                         => "it ends after 3 of 4 cells"
  "{header}1 2 3 4 5"                     => "there are more than 4 cells"
  "{header}1 2 3,5 4"                     => "the value in row 2, column 1 isn't a number"
  "{header}1 1e9 3 4"                     => "the value in row 1, column 2 is out of range"
  "{header}1 nan 3 4"                     => "the value in row 1, column 2 is out of range"
  "{header}dx 1\n"                        => "the header has an unknown keyword: dx"
  "{header}NCOLS 2\n"                     => "the header has ncols twice"
  "{header}xllcenter 2\n"                 => "the header has both xllcorner and xllcenter"
  "{header}nodata_value none\n"           => "nodata_value isn't a number"
  header.replace("nrows 2", "nrows 0")    => "nrows isn't a whole number from 1 to 2147483647"
  header.replace("-20", "inf")            => "yllcorner isn't a number"
  header.replace("size 0.5", "size 0")    => "cellsize isn't above 0"
  header.replace(" 0.5", " 1e-200")       => "cellsize is too large or too small to measure areas with"
  header.replace(" 0.5", " 1e154")        => "cellsize is too large or too small to measure areas with"
  header.replace(" 2\n", " 2147483647\n") => "it ends after 0 of 4611686014132420609 cells"
}

test "a damaged file is read or refused, and never panics" (position: u8, new_byte: u8?) {
  var bytes = copy "{header}nodata_value -1\n1.5 -1\n3 4\n".bytes
  index = Int(position) % bytes.size
  if new_byte is some(byte) { bytes[index] = byte } else { bytes.truncate(index) }
  grid = parse(bytes, number => some(number)) catch _ { return }
  expect grid.cells.size == 4
}

// The grid runs from 100.5 to 101.5 eastward, and from -20 to -19 northward.
fn cell_holding(x: F64, y: F64) -> Size? { read("{header}1 2 3 4").layout.cell_at(x, y) }

test cell_holding {
  100.7, -19.2                     => 0
  101.2, -19.7                     => 3

  // A point on a line belongs to the cell east or south of it, but one that's only near doesn't.
  101.0, -19.5                     => 3
  100.99999999999, -19.49999999999 => 0
  100.5, -19.0                     => 0
  101.5, -19.2                     => none
  100.7, -20.0                     => none

  100.4, -19.2                     => none
  100.7, -18.9                     => none
  1.7e308, -19.2                   => none
  100.7, -1.7e308                  => none
  5e-324, 5e-324                   => none
}

type HalfCell = Int where 1 <= it <= 9999
type Scale = Int where -12 <= it <= 6

test "at any scale, a point on or beside a line is in the right cell" (
  half_cell: HalfCell,
  scale: Scale,
  corner: i32,
) {
  (anchor, origin) = each(("corner", Int(corner)), ("center", corner + half_cell))
  position = "xll{anchor} {origin}e{scale}\nyll{anchor} {origin}e{scale}\n"
  layout =
    read("ncols 5\nnrows 5\n{position}cellsize {2 * half_cell}e{scale}\n" + "0 ".repeat(25)).layout

  // These points are on the diagonal from the south-west corner.
  for line in 1..5 {
    at = corner + line * 2 * half_cell
    for (nudge, row, column) in [
      (-1, 5 - line, line - 1),
      (0, 5 - line, line),
      (1, 4 - line, line),
    ] {
      point = F64.from_decimal(at * 1000 + nudge, scale - 3)
      expect layout.cell_at(point, point) == row * 5 + column
    }
  }
}
