// The files that a run writes.
import csv
import printf
import ./ascii_grid { Layout }
import ./crossings { Crossing }
import ./drainage { Drainage }
import ./terrain { Height, Meters, outlet_code }

pub const crossings_header = "name,status,inlet,cells,area,catchment"

// They're saved in this order, so a folder that has the summary has them all.
//
// A result has a `required_header` if the user may well have a file of that name, such as their own
// list of culverts. Then only a file whose first line is that header may be replaced.
pub table Output | file_name: Str   | required_header: Str? {
  corrected      | "corrected.asc"  | none
  flow           | "flow.asc"       | none
  upstream       | "upstream.asc"   | none
  catchments     | "catchments.asc" | none
  outlets        | "outlets.csv"    | none
  crossings      | "crossings.csv"  | crossings_header
  summary        | "summary.txt"    | none
}

pub data Results {
  layout: Layout,
  drainage: Drainage,
  crossings: List<Crossing>? = none,  // none unless a file of culverts was given
  report: Text,
}

const usual_no_data = -9999

pub fn Results.has(self, output: Output) -> Bool { output != :crossings or @crossings is not none }

// Passes one file's contents to `add`, a piece at a time.
pub fn Results.write<E>(self, output: Output, add: fn([u8]) fails E) {
  require @has(output)

  match output {
    :corrected => @write_heights(add)
    :flow => @write_numbers(cell => Int(@drainage.ways[cell]?.code() else outlet_code), add)
    :upstream => @write_numbers(cell => @drainage.upstream_counts[cell], add)
    :catchments => @write_numbers(cell => @outlet_number(cell), add)
    :outlets => @write_outlets(add)
    :crossings => @write_crossings(add)
    :summary => add(@report)
  }
}

fn Results.outlet_number(self, cell: Size) -> Int {
  1 + (@drainage.catchments[cell] else panic("every cell that has data is in a catchment"))
}

// The input's marker won't do, since rounding or filling may give a cell that very height.
fn no_data_marker(heights: [Height?]) -> Int {
  if heights.has(Height(usual_no_data * 1000)) { -9_999_999 } else { usual_no_data }
}

fn Results.write_heights<E>(self, add: fn([u8]) fails E) {
  heights = @drainage.terrain.heights
  ascii_grid.write(
    @layout,
    no_data_marker(heights),
    cell => heights[cell].map(height => Meters.units(height).text()),
    add,
  )
}

// `number_at` is only asked about the cells that have data.
fn Results.write_numbers<E>(self, number_at: fn(Size) -> Int, add: fn([u8]) fails E) {
  heights = @drainage.terrain.heights
  ascii_grid.write(@layout, usual_no_data, cell => heights[cell].map(_ => "{number_at(cell)}"), add)
}

// No fixed number of places suits every map, since a cell may be a tiny part of a degree. This
// gives at least three, and up to 15 digits, beyond which a float has only its rounding errors.
fn map_units(number: F64) -> Text {
  rounded = printf.parse_double(printf.format_double(number, 'g', 15)).value
  digits = rounded.without_exponent()
  (whole, fraction) = digits.cut('.')
  "{whole}.{(fraction else "").pad_end(3, '0')}"
}

fn Results.write_outlets<E>(self, add: fn([u8]) fails E) {
  add("outlet,kind,row,column,x,y,cells,area\n")
  columns = @layout.shape.columns
  for position, cell in @drainage.outlets {
    kind = if @drainage.terrain.is_sink[cell] { "sink" } else { "edge" }
    (x, y) = @layout.center(cell)
    size = @drainage.catchment_sizes[position]
    add("{position + 1},{kind},{cell / columns + 1},{cell % columns + 1},")
    add("{map_units(x)},{map_units(y)},{size},{map_units(@layout.area(size))}\n")
  }
}

fn Results.write_crossings<E>(self, add: fn([u8]) fails E) {
  crossings = @crossings else panic("only a run with culverts has this file")
  var writer = csv.Writer.for_programs(',', line_ending: :lf)
  for crossing in crossings {
    writer.write_row(match crossing.status {
      :flowing(flow) => [
        crossing.name,
        "flowing",
        "{flow.inlet}",
        "{flow.cells}",
        map_units(@layout.area(flow.cells)),
        "{flow.catchment + 1}",
      ]
      :idle => [crossing.name, "idle", "", "", "", ""]
      :outside => [crossing.name, "outside", "", "", "", ""]
    })
  }

  add("{crossings_header}\n")
  add(writer.take_text())
}
