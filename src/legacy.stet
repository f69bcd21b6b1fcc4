// Calls the researchers' old C module, legacy/hydro.c. The glue in legacy.c answers the port.
import glue
import ./terrain { Direction, Height, Terrain, inlet_code, no_way_code }

// A terrain in the form that the module reads.
pub data Grid { rows: i32, columns: i32, heights: List<i32>, is_sink: List<u8> }
  // The C code trusts these sizes.
  where rows > 0 and columns > 0, heights.size == Int(rows) * columns, is_sink.size == heights.size

// Each operation fails only if the module runs out of memory.
pub port Hydro {
  fill(grid: Grid) readonly -> List<i32> fails glue.LibraryError
  trace(grid: Grid) readonly -> List<u8> fails glue.LibraryError
}

const no_data = i32.min_value()

// The module takes any gap for an edge, so it's told that a small one is a wall, above every
// Height.
const wall: i32 = 1_000_000_001

fn grid_of(terrain: Terrain) -> Grid {
  var grid = Grid {
    rows: i32(terrain.shape.rows),
    columns: i32(terrain.shape.columns),
    heights: terrain.heights.map(height => if height is some(known) {
      i32(known)
    } else {
      no_data
    }),
    is_sink: terrain.is_sink.map(is_sink => if is_sink { u8(1) } else { 0 }),
  }

  for cell, _ in terrain.small_gaps { grid.heights[cell] = wall }
  grid
}

// Returns the heights with every hollow filled to the level where it spills.
pub fn filled_heights(terrain: Terrain) -> List<Height?> {
  var grid = grid_of(terrain)
  for cell in terrain.island_shores { grid.is_sink[cell] = 1 }  // Filling treats the two alike.

  levels = Hydro.fill(grid)
  List.filled_by(levels.size, cell => terrain.heights[cell].map(_ => Height(levels[cell])))
}

// Returns each cell's flow code.
//
// The module knows nothing of culverts, so it's told that each inlet is a sink. That makes an inlet
// a way out of its flat, and changes no other direction. Nor does it know that an island's shore is
// on the edge, so it's told that the outlets there are sinks.
pub fn flow_codes(terrain: Terrain, inlets: [Size] = []) -> List<u16> {
  var grid = grid_of(terrain)
  for inlet in inlets { grid.is_sink[inlet] = 1 }
  for cell in terrain.island_shores {
    if not has_lower_neighbor(terrain, cell) { grid.is_sink[cell] = 1 }
  }

  var codes = Hydro.trace(grid).map(code => u16(code))
  for inlet in inlets { codes[inlet] = inlet_code }
  for cell, _ in terrain.small_gaps { codes[cell] = no_way_code }
  codes
}

fn has_lower_neighbor(terrain: Terrain, cell: Size) -> Bool {
  height = terrain.heights[cell] else return false
  Direction.all.any(direction => {
    terrain.shape.neighbor(cell, direction) is some(next)
      and terrain.heights[next] is some(beside)
      and beside < height
  })
}
