// Reads and writes ESRI ASCII grids: a header, and then a number for each cell.
import ./terrain { Shape, Side }

// Where a grid lies on the map. `west` and `south` are its outer sides.
pub type Layout {
  pub readonly shape: Shape,
  west: F64,
  south: F64,
  cell_size: F64,
  position_lines: Text,  // the header's own words for those three, which are written back unchanged
}

// A cell is none if it has no data.
pub data Grid<T> { layout: Layout, cells: List<T?> } where cells.size == layout.shape.size()

pub data BadGrid { message: Text }

type Keyword =
  | ncols
  | nrows
  | xllcorner
  | xllcenter
  | yllcorner
  | yllcenter
  | cellsize
  | nodata_value

type Header { values: Map<Keyword, Text> }

// Returns the x and y of a cell's center.
pub fn Layout.center(self, cell: Size) -> (F64, F64) {
  columns_from_west = F64(cell % @shape.columns) + 0.5
  rows_from_south = F64(@shape.rows - cell / @shape.columns) - 0.5
  (@west + columns_from_west * @cell_size, @south + rows_from_south * @cell_size)
}

pub fn Layout.area(self, cell_count: Size) -> F64 { F64(cell_count) * @cell_size * @cell_size }

// Whether two grids' cells lie on each other, to a hundredth of a cell, since tools round headers.
pub fn Layout.lines_up_with(self, other: Layout) -> Bool {
  @shape == other.shape and [0, @shape.size() - 1].all(corner => {
    (x, y) = @center(corner)
    (other_x, other_y) = other.center(corner)
    offsets = [x - other_x, y - other_y, @cell_size - other.cell_size]
    offsets.all(offset => offset.abs() <= @cell_size / 100.0)
  })
}

// `convert` returns none for a number that's out of range.
pub fn parse<T: Plain>(contents: [u8], convert: fn(F64) -> T?) -> Grid<T> {
  (header, body) = split_header(contents.strip_prefix("\u{feff}") else contents)
  layout = header.layout()
  no_data = header.no_data()
  size = layout.shape.size()

  var cells = List<T?>()
  for word in body.words() {
    if cells.size == size { fail BadGrid { message: "there are more than {size} cells" } }
    number = read_number(word) else fail bad_cell(layout, cells.size, "isn't a number")
    if is_marker(word, number, no_data) {
      cells.push(none)
    } else {
      value = convert(number) else fail bad_cell(layout, cells.size, "is out of range")
      cells.push(value)
    }
  }

  if cells.size < size {
    fail BadGrid { message: "it ends after {cells.size} of {size} cells" }
  }

  Grid { layout, cells }
}

// A grid of 32-bit floats can't hold every marker, so where its header says -9999.9, its missing
// cells say -9999.900390625. A word such as 2147483646 is from a grid of integers, which is exact.
fn is_marker(word: [u8], number: F64, marker: F64) -> Bool {
  number == marker
    or (number.is_nan() and marker.is_nan())
    or (F32(number) == F32(marker) and word.to_int() is none)
}

fn bad_cell(layout: Layout, cell: Size, problem: Str) -> BadGrid {
  BadGrid { message: "the value in {layout.shape.describe(cell)} {problem}" }
}

// GDAL writes nan for a float grid's missing cells.
fn read_number(word: [u8]) -> F64? {
  word.to_float()
    else if word.trim_chars("-").equals_no_case_ascii("nan") { F64.nan() } else { none }
}

// Returns the header, and the bytes that follow it.
fn split_header(contents: [u8]) -> (Header, [u8]) {
  var values = Map<Keyword, Text>(), rest = contents.trim_start()
  loop {
    (line, after) = rest.cut('\n')
    name = line.words().first() else break
    if not name[0].is_letter() or read_number(name) is not none { break }

    keyword = Keyword.from_name(name.utf8_lossy().lower_ascii()) else fail BadGrid {
      message: "the header has an unknown keyword: {name.utf8_lossy().first_bytes(40)}",
    }

    if values.has(keyword) {
      fail BadGrid { message: "the header has {keyword.name} twice" }
    }

    values[keyword] = line[name.size..].trim().utf8_lossy()
    rest = (after else []).trim_start()
  }

  (Header { values }, rest)
}

fn Header.text(self, keyword: Keyword) -> Str {
  @values.get(keyword) else fail BadGrid { message: "the header has no {keyword.name}" }
}

fn Header.side(self, keyword: Keyword) -> Side {
  if @text(keyword).to_int() is some(number) and Side.of(number) is some(side) { return side }
  fail BadGrid { message: "{keyword.name} isn't a whole number from 1 to 2147483647" }
}

fn Header.number(self, keyword: Keyword) -> F64 {
  if @text(keyword).to_float() is some(number) and number.is_finite() { return number }
  fail BadGrid { message: "{keyword.name} isn't a number" }
}

fn Header.no_data(self) -> F64 {
  text = @values.get(:nodata_value) else return -9999.0  // This is the format's default.
  read_number(text) else fail BadGrid { message: "nodata_value isn't a number" }
}

// Returns the grid's west or south side, and the header's line that gives it.
fn Header.origin(self, corner: Keyword, center: Keyword, cell_size: F64) -> (F64, Text) {
  if not @values.has(center) { return (@number(corner), "{corner.name} {@text(corner)}\n") }
  if @values.has(corner) {
    fail BadGrid { message: "the header has both {corner.name} and {center.name}" }
  }

  (@number(center) - cell_size / 2.0, "{center.name} {@text(center)}\n")
}

fn Header.layout(self) -> Layout {
  shape = Shape { columns: @side(:ncols), rows: @side(:nrows) }
  cell_size = @number(:cellsize)
  if cell_size <= 0.0 { fail BadGrid { message: "cellsize isn't above 0" } }
  cell_area = cell_size * cell_size
  if cell_area < F64.smallest_normal() or not (cell_area * F64(shape.size())).is_finite() {
    fail BadGrid { message: "cellsize is too large or too small to measure areas with" }
  }

  (west, west_line) = @origin(:xllcorner, :xllcenter, cell_size)
  (south, south_line) = @origin(:yllcorner, :yllcenter, cell_size)
  position_lines = "{west_line}{south_line}cellsize {@text(:cellsize)}\n"
  Layout { shape, west, south, cell_size, position_lines }
}

// Passes the file to `add` a row at a time. `cell_text` gives each cell's value, or none for no
// data, and no value may equal `no_data`.
pub fn write<E>(layout: Layout, no_data: Int, cell_text: fn(Size) -> Text?, add: fn([u8]) fails E) {
  shape = layout.shape
  add("ncols {shape.columns}\nnrows {shape.rows}\n{layout.position_lines}NODATA_value {no_data}\n")

  var line = ""
  for row in 0..shape.rows {
    line.clear()
    for column in 0..shape.columns {
      if cell_text(row * shape.columns + column) is some(text) {
        line.add(text)
      } else {
        line.add_int(no_data)
      }

      line.push(if column + 1 < shape.columns { ' ' } else { '\n' })
    }

    add(line)
  }
}
