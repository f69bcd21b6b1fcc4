// Runs the real main on a simulated machine, with the real C code, for the other tests.
import server/scenarios { CommandResult, read_file, run_command, write_file }
import ./main as command
import ./results { Output }

// The machine starts with road.asc, slope.asc and pipe.csv.
pub fn with_tool(scene: fn()) {
  scenarios.run(
    command.main,
    autostart: false,
    files: [("road.asc", road), ("slope.asc", slope), ("pipe.csv", pipe)],
    scene,
  )
}

// Runs the tool on this terrain, and on this file of culverts if there's one, with `--out out`.
pub fn run_on(grid: Str, options: Str = "", culverts: Str? = none) -> CommandResult {
  write_file("t.asc", grid)
  listed = culverts else return run_command("t.asc --out out {options}")
  write_file("c.csv", listed)
  run_command("t.asc --out out --culverts c.csv {options}")
}

// Returns the contents of each result, in the order of Output.
pub fn saved(folder: Str) -> List<Text?> {
  Output.all.map(output => read_file("{folder}/{output.file_name}"))
}

// Returns a row of a saved grid. Rows count from 1, after the six lines of the header.
pub fn saved_row(path: Str, row: Int) -> Text? {
  read_file(path).map(text => Text(text.lines()[6 + row - 1]))
}

// A row of the summary's table: the cells that were altered, the total and the largest, in meters.
pub type Figures = (Int, F64, F64)

const unaltered: Figures = (0, 0.0, 0.0)

// What a run is expected to print.
pub data Summary {
  cells: Int,
  outlets: Int,
  culverts: Text? = none,
  old_filling: Figures = unaltered,
  new_method: Figures = unaltered,
  carving: Figures = unaltered,
  fallback_filling: Figures = unaltered,
}

// Returns the result of a run that succeeds, and prints just this summary.
pub fn printed(summary: Summary) -> CommandResult {
  culverts_line = summary.culverts.map(counts => "culverts: {counts}\n") else ""
  stdout = """
    cells with data: {summary.cells}
    outlets: {summary.outlets}
    {culverts_line}
    height altered by       cells        total (m)  largest (m)
    old filling       {in_columns(summary.old_filling)}
    new method        {in_columns(summary.new_method)}
      carving         {in_columns(summary.carving)}
      fallback filling{in_columns(summary.fallback_filling)}

    """
  CommandResult { stdout }
}

fn in_columns(figures: Figures) -> Text {
  (cells, total, largest) = figures
  "{cells}".pad_start(11) + total.to_fixed(3).pad_start(17) + largest.to_fixed(3).pad_start(13)
}

pub fn refused(message: Str) -> CommandResult {
  CommandResult { exit_code: 2, stderr: "drain: {message}\n" }
}

// Returns a grid that has these rows, where x is no data. `corner` is its south-west corner.
pub fn grid_of(rows: [Str], cell_size: Int = 1, corner: (Int, Int) = (0, 0)) -> Text {
  sides = "ncols {rows[0].words().count()}\nnrows {rows.size}\n"
  position = "xllcorner {corner.0}\nyllcorner {corner.1}\ncellsize {cell_size}\n"
  cells = rows.join("\n").replace("x", "-9999")
  "{sides}{position}NODATA_value -9999\n{cells}\n"
}

// A stream runs east along row 2, and a road dams it in column 4.
pub const road = grid_of(["9 9 9 9 9 9", "6 4 3 4.5 2 1", "9 9 9 9 9 9"], cell_size: 2)
pub const slope = grid_of(["6 5 4 3 2 1"; 3], cell_size: 2)

// Returns a mask for `road` that has this row for the stream.
pub fn road_mask(row: Str) -> Text { grid_of(["0 0 0 0 0 0", row, "0 0 0 0 0 0"], cell_size: 2) }

pub const culverts_header = "name,x1,y1,x2,y2\n"
pub const crossings_header = "name,status,inlet,cells,area,catchment\n"

// A culvert under the road.
pub const pipe = "{culverts_header}pipe,5,3,9,3\n"
pub const pipe_crossings = "{crossings_header}pipe,flowing,1,9,36.000,1\n"

// The row on either side of a valley.
pub const hillside = "120 ".repeat(8)

// A high road dams a stream, and its culvert's lower end has silted up above the upper one.
pub const silted_valley = grid_of([hillside, "105 103 101.7 106 106 101.9 101 100", hillside])
pub const silted_culvert = "{culverts_header}silted,2.5,1.5,5.5,1.5\n"

// A stream runs east along row 2, and a dam holds it 5 m deep.
pub const high_dam = grid_of(["20 20 20 20 20", "12 4 1 6 0", "20 20 20 20 20"])

// A pit in the middle is 1 m below its lowest neighbors.
pub const bowl = grid_of(["9 9 9 9 9", "9 8 8 8 9", "9 8 7 8 9", "9 8 8 8 9", "9 9 6 9 9"])

// A stream runs east along row 3, and meets a gap in column 5.
pub const gapped_stream = grid_of([
  "108 107   106   105   104.5 104.4 104   103   102",
  "107 104.5 103.5 103   102.9 102.4 102   101.5 101.2",
  "106 104   102.7 102.5 x     101.6 101.2 100.8 100",
  "107 104.6 103.6 103.1 103   102.3 102.1 101.6 101.3",
  "108 107   106   105   104.6 104.5 104   103   102",
])

// What's printed for `gapped_stream` if its gap counts as small.
pub const cut_round_gap = Summary {
  cells: 44,
  outlets: 1,
  old_filling: (2, 0.6, 0.4),
  new_method: (1, 0.4, 0.4),
  carving: (1, 0.4, 0.4),
}
