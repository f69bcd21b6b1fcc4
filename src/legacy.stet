// Calls the researchers' old C module, legacy/hydro.c. The glue in legacy.c answers the port.
import glue
import ./terrain { Direction, Height, Terrain, inlet_code, no_way_code }

// A terrain in the form that the module reads.
pub data Grid { rows: i32, columns: i32, heights: List<i32>, is_sink: List<u8> }
  // The C code trusts these sizes.
  where rows > 0 and columns > 0, heights.size == Int(rows) * columns, is_sink.size == heights.size

// Each operation fails only if the module runs out of memory.
pub port Hydro {
  fill(grid: Grid) readonly -> List<i32> fails glue.LibraryError
  trace(grid: Grid) readonly -> List<u8> fails glue.LibraryError
}

const no_data = i32.min_value()

const wall: i32 = 1_000_000_001  // This is above every Height.

type Job = filling | tracing(inlets: [Size])

// Returns all that the module is told. It knows only heights, missing data and sinks, so the rest
// is disguised as those:
// - A small gap is a wall, since the module would take missing data for an edge.
// - An island's shore is on the edge. Filling starts from sinks just as it does from the edge, so
//   for that job the whole shore is a sink. But tracing stops at every sink, and on the edge only
//   where no neighbor is lower, so for that job just those cells of the shore are sinks.
// - For tracing, a culvert's inlet is a sink. That lets its flat drain to it, and changes no other
//   direction. Filling is told nothing of the culverts.
fn disguise(terrain: Terrain, job: Job) -> Grid {
  var grid = Grid {
    rows: i32(terrain.shape.rows),
    columns: i32(terrain.shape.columns),
    heights: terrain.heights.map(height => height.map(known => i32(known)) else no_data),
    is_sink: terrain.is_sink.map(is_sink => if is_sink { u8(1) } else { 0 }),
  }

  for cell, _ in terrain.small_gaps { grid.heights[cell] = wall }
  match job {
    :filling => for cell in terrain.island_shores { grid.is_sink[cell] = 1 }
    :tracing(inlets) => {
      for cell in terrain.island_shores {
        if not has_lower_neighbor(terrain, cell) { grid.is_sink[cell] = 1 }
      }

      for inlet in inlets { grid.is_sink[inlet] = 1 }
    }
  }

  grid
}

// Returns the heights with every hollow filled to the level where it spills.
pub fn filled_heights(terrain: Terrain) -> List<Height?> {
  levels = Hydro.fill(disguise(terrain, :filling))
  List.filled_by(levels.size, cell => terrain.heights[cell].map(_ => Height(levels[cell])))
}

// Returns each cell's flow code.
pub fn flow_codes(terrain: Terrain, inlets: [Size] = []) -> List<u16> {
  var codes = Hydro.trace(disguise(terrain, :tracing(inlets))).map(code => u16(code))

  // The module took the inlets for outlets, and the small gaps for ground.
  for inlet in inlets { codes[inlet] = inlet_code }
  for cell, _ in terrain.small_gaps { codes[cell] = no_way_code }
  codes
}

fn has_lower_neighbor(terrain: Terrain, cell: Size) -> Bool {
  height = terrain.heights[cell] else return false
  Direction.all.any(direction => {
    terrain.shape.neighbor(cell, direction) is some(next)
      and terrain.heights[next] is some(beside)
      and beside < height
  })
}
