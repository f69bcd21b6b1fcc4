// Reads and writes ESRI ASCII grids: a header, and then a number for each cell.
import big { Integer }
import ./terrain { Shape, Side }

// The x or y that a header gives for the south-west cell, which is its corner's or its center's.
data Origin { at: F64, is_center: Bool }

// Where a grid lies on the map.
pub type Layout {
  pub readonly shape: Shape,
  west: Origin,
  south: Origin,
  cell_size: F64,
  position_lines: Text,  // the header's own words for those three, which are written back unchanged
}

// A cell is none if it has no data.
pub data Grid<T> { layout: Layout, cells: List<T?> } where cells.size == layout.shape.size()

pub data BadGrid { message: Text }

type Keyword =
  | ncols
  | nrows
  | xllcorner
  | xllcenter
  | yllcorner
  | yllcenter
  | cellsize
  | nodata_value

type Header { values: Map<Keyword, Text> }

// Returns the x or y of the grid's outer side.
fn Origin.side(self, cell_size: F64) -> F64 {
  if @is_center { @at - cell_size / 2.0 } else { @at }
}

// Returns how many whole cells lie between the grid's side and a coordinate, and whether that's on
// a line. This is exact in decimals, since in floats 0.3 / 0.1 is less than 3.
fn Origin.cells_to(self, coordinate: F64, cell_size: F64) -> (Integer, Bool) {
  [point, origin, cell] = in_one_unit([coordinate, @at, cell_size]) else panic("there are three")
  twice_distance = point.sub(origin).mul_int(2).add(cell.mul_int(Int(@is_center)))
  division = twice_distance.div_rem_floor(cell.mul_int(2)) else panic("a cell's size is above 0")
  (division.quotient, division.remainder.is_zero())
}

// Multiplies finite numbers by one power of ten, which makes the decimals that they print as whole.
fn in_one_unit(numbers: [F64]) -> List<Integer> {
  decimals = numbers.map(number => number.decimal_digits() else panic("the number is finite"))
  unit = decimals.map(((_, exponent)) => exponent).min() else return []
  decimals.map(((digits, exponent)) => Integer.from_int(10).pow(exponent - unit).mul_int(digits))
}

// Returns the cell that holds a point, unless it's off the grid. A point on a line belongs to the
// cell east or south of it.
pub fn Layout.cell_at(self, x: F64, y: F64) -> Size? {
  require x.is_finite(), y.is_finite()

  (cells_to_west, _) = @west.cells_to(x, @cell_size)
  (cells_to_south, is_on_line) = @south.cells_to(y, @cell_size)
  column = try cells_to_west.to_int()
  rows_below = try cells_to_south.sub_int(Int(is_on_line)).to_int()
  if not (0 <= column < @shape.columns and 0 <= rows_below < @shape.rows) { return none }
  Size((@shape.rows - 1 - rows_below) * @shape.columns + column)
}

// Returns the x and y of a cell's center.
pub fn Layout.center(self, cell: Size) -> (F64, F64) {
  columns_from_west = F64(cell % @shape.columns) + 0.5
  rows_from_south = F64(@shape.rows - cell / @shape.columns) - 0.5
  (west, south) = (@west.side(@cell_size), @south.side(@cell_size))
  (west + columns_from_west * @cell_size, south + rows_from_south * @cell_size)
}

pub fn Layout.area(self, cell_count: Size) -> F64 { F64(cell_count) * @cell_size * @cell_size }

// Whether two grids' cells lie on each other, to a hundredth of a cell, since tools round headers.
pub fn Layout.lines_up_with(self, other: Layout) -> Bool {
  @shape == other.shape and [0, @shape.size() - 1].all(corner => {
    (x, y) = @center(corner)
    (other_x, other_y) = other.center(corner)
    offsets = [x - other_x, y - other_y, @cell_size - other.cell_size]
    offsets.all(offset => offset.abs() <= @cell_size / 100.0)
  })
}

// `convert` returns none for a number that's out of range.
pub fn parse<T: Plain>(contents: [u8], convert: fn(F64) -> T?) -> Grid<T> {
  (header, body) = split_header(contents.strip_prefix("\u{feff}") else contents)
  layout = header.layout()
  no_data = header.no_data()
  size = layout.shape.size()

  var cells = List<T?>()
  for word in body.words() {
    if cells.size == size { fail BadGrid { message: "there are more than {size} cells" } }
    number = read_number(word) else fail bad_cell(layout, cells.size, "isn't a number")
    if is_marker(word, number, no_data) {
      cells.push(none)
    } else {
      value = convert(number) else fail bad_cell(layout, cells.size, "is out of range")
      cells.push(value)
    }
  }

  if cells.size < size {
    fail BadGrid { message: "it ends after {cells.size} of {size} cells" }
  }

  Grid { layout, cells }
}

// A grid of 32-bit floats can't hold every marker, so where its header says -9999.9, its missing
// cells say -9999.900390625. A word such as 2147483646 is from a grid of integers, which is exact.
fn is_marker(word: [u8], number: F64, marker: F64) -> Bool {
  number == marker
    or (number.is_nan() and marker.is_nan())
    or (F32(number) == F32(marker) and word.to_int() is none)
}

fn bad_cell(layout: Layout, cell: Size, problem: Str) -> BadGrid {
  BadGrid { message: "the value in {layout.shape.describe(cell)} {problem}" }
}

// GDAL writes nan for a float grid's missing cells.
fn read_number(word: [u8]) -> F64? {
  word.to_float()
    else if word.trim_chars("-").equals_no_case_ascii("nan") { F64.nan() } else { none }
}

// Returns the header, and the bytes that follow it.
fn split_header(contents: [u8]) -> (Header, [u8]) {
  var values = Map<Keyword, Text>(), rest = contents.trim_start()
  loop {
    (line, after) = rest.cut('\n')
    name = line.words().first() else break
    if not name[0].is_letter() or read_number(name) is not none { break }

    keyword = Keyword.from_name(name.utf8_lossy().lower_ascii()) else fail BadGrid {
      message: "the header has an unknown keyword: {name.utf8_lossy().first_bytes(40)}",
    }

    if values.has(keyword) {
      fail BadGrid { message: "the header has {keyword.name} twice" }
    }

    values[keyword] = line[name.size..].trim().utf8_lossy()
    rest = (after else []).trim_start()
  }

  (Header { values }, rest)
}

fn Header.text(self, keyword: Keyword) -> Str {
  @values.get(keyword) else fail BadGrid { message: "the header has no {keyword.name}" }
}

fn Header.side(self, keyword: Keyword) -> Side {
  if @text(keyword).to_int() is some(number) and Side.of(number) is some(side) { return side }
  fail BadGrid { message: "{keyword.name} isn't a whole number from 1 to 2147483647" }
}

fn Header.number(self, keyword: Keyword) -> F64 {
  if @text(keyword).to_float() is some(number) and number.is_finite() { return number }
  fail BadGrid { message: "{keyword.name} isn't a number" }
}

fn Header.no_data(self) -> F64 {
  text = @values.get(:nodata_value) else return -9999.0  // This is the format's default.
  read_number(text) else fail BadGrid { message: "nodata_value isn't a number" }
}

// Returns the grid's origin along one axis, and the header's line that gives it.
fn Header.origin(self, corner: Keyword, center: Keyword) -> (Origin, Text) {
  is_center = @values.has(center)
  if is_center and @values.has(corner) {
    fail BadGrid { message: "the header has both {corner.name} and {center.name}" }
  }

  keyword = if is_center { center } else { corner }
  (Origin { at: @number(keyword), is_center }, "{keyword.name} {@text(keyword)}\n")
}

fn Header.layout(self) -> Layout {
  shape = Shape { columns: @side(:ncols), rows: @side(:nrows) }
  cell_size = @number(:cellsize)
  if cell_size <= 0.0 { fail BadGrid { message: "cellsize isn't above 0" } }
  cell_area = cell_size * cell_size
  if cell_area < F64.smallest_normal() or not (cell_area * F64(shape.size())).is_finite() {
    fail BadGrid { message: "cellsize is too large or too small to measure areas with" }
  }

  (west, west_line) = @origin(:xllcorner, :xllcenter)
  (south, south_line) = @origin(:yllcorner, :yllcenter)
  position_lines = "{west_line}{south_line}cellsize {@text(:cellsize)}\n"
  Layout { shape, west, south, cell_size, position_lines }
}

// Passes the file to `add` a row at a time. `cell_text` gives each cell's value, or none for no
// data, and no value may equal `no_data`.
pub fn write<E>(layout: Layout, no_data: Int, cell_text: fn(Size) -> Text?, add: fn([u8]) fails E) {
  shape = layout.shape
  add("ncols {shape.columns}\nnrows {shape.rows}\n{layout.position_lines}NODATA_value {no_data}\n")

  var line = ""
  for row in 0..shape.rows {
    line.clear()
    for column in 0..shape.columns {
      if cell_text(row * shape.columns + column) is some(text) {
        line.add(text)
      } else {
        line.add_int(no_data)
      }

      line.push(if column + 1 < shape.columns { ' ' } else { '\n' })
    }

    add(line)
  }
}
