// Calls the researchers' old C module, legacy/hydro.c. The glue in legacy.c answers the port.
import glue
import ./terrain { Height, Terrain, Way }

// A terrain in the form that the module reads.
pub data Grid { rows: i32, columns: i32, heights: List<i32>, is_sink: List<u8> }
  // The C code trusts these sizes.
  where rows > 0 and columns > 0, heights.size == Int(rows) * columns, is_sink.size == heights.size

// Each operation fails only if the module runs out of memory.
pub port Hydro {
  fill(grid: Grid) readonly -> List<i32> fails glue.LibraryError
  trace(grid: Grid) readonly -> List<u8> fails glue.LibraryError
}

const no_data = i32.min_value()

fn grid_of(terrain: Terrain) -> Grid {
  Grid {
    rows: i32(terrain.shape.rows),
    columns: i32(terrain.shape.columns),
    heights: terrain.heights.map(height => if height is some(known) {
      i32(known)
    } else {
      no_data
    }),
    is_sink: terrain.is_sink.map(is_sink => if is_sink { u8(1) } else { 0 }),
  }
}

// Returns the heights with every hollow filled to the level where it spills.
pub fn filled_heights(terrain: Terrain) -> List<Height?> {
  Hydro.fill(grid_of(terrain)).map(height => if height == no_data { none } else { Height(height) })
}

// Returns a code for each cell: its Way's, 0 for an outlet, or 255 if it has no way to flow.
//
// The module knows nothing of culverts, so it's told that each inlet is a sink. That makes an inlet
// a way out of its flat, and changes no other direction.
pub fn flow_codes(terrain: Terrain, inlets: [Size] = []) -> List<u16> {
  var grid = grid_of(terrain)
  for inlet in inlets { grid.is_sink[inlet] = 1 }

  var codes = Hydro.trace(grid).map(code => u16(code))
  for inlet in inlets { codes[inlet] = Way.through_culvert.code() }
  codes
}
