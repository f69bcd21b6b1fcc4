// Follows the flow directions that the old module traced, and measures the catchments. Nothing is
// proved about the C code, so a Drainage only exists for directions that passed every check here.
import ./terrain { Direction, Terrain }

pub type Drainage {
  pub readonly terrain: Terrain,
  pub readonly directions: List<Direction?>,  // none at an outlet, and where there's no data
  pub readonly outlets: List<Size>,  // their cells, in the grid's order
  pub readonly catchments: List<Size?>,  // for each cell, the position of its outlet in `outlets`
  pub readonly catchment_sizes: List<Size>,  // for each outlet, in cells
  pub readonly upstream_counts: List<Size>,  // the cells that drain through each, with itself
}

pub table Fault | message: Str {
  no_direction  | "has no direction"
  false_outlet  | "stops away from the edge and the sinks"
  not_downhill  | "goes uphill or off the terrain"
  loops         | "goes round in a loop"
}

pub data BadFlow { cell: Size, fault: Fault }

const outlet_code: u8 = 0

// `codes` has a Direction's code for each cell, or 0 for an outlet.
pub fn Drainage.new(take terrain: Terrain, codes: [u8]) -> Drainage {
  require codes.size == terrain.heights.size

  (directions, outlets) = read_codes(terrain, codes)
  (catchments, order) = find_catchments(terrain, directions, outlets)
  catchment_sizes = count_catchments(catchments, outlets.size)
  upstream_counts = count_upstream(terrain, directions, order)
  Drainage { terrain, directions, outlets, catchments, catchment_sizes, upstream_counts }
}

// Returns each cell's direction, and the outlets.
fn read_codes(terrain: Terrain, codes: [u8]) -> (List<Direction?>, List<Size>) {
  var directions = List<Direction?>(), outlets = List<Size>()
  for cell, code in codes {
    if terrain.heights[cell] is none {
      directions.push(none)
    } else if code == outlet_code {
      if not terrain.is_exit(cell) { fail BadFlow { cell, fault: :false_outlet } }
      directions.push(none)
      outlets.push(cell)
    } else {
      direction = Direction.all.first_where(known => known.code == code)
        else fail BadFlow { cell, fault: :no_direction }
      directions.push(direction)
    }
  }

  (directions, outlets)
}

// Returns the cell that this one's water flows into, unless that step is impossible.
fn downstream(terrain: Terrain, directions: [Direction?], cell: Size) -> Size? {
  next = try terrain.shape.neighbor(cell, try directions[cell])
  height = try terrain.heights[cell]
  next_height = try terrain.heights[next]
  if next_height <= height { next } else { none }
}

// Returns each cell's catchment, and the cells that have data, each after the one it flows into.
fn find_catchments(
  terrain: Terrain,
  directions: [Direction?],
  outlets: [Size],
) -> (List<Size?>, List<Size>) {
  var catchments = List<Size?>.filled(directions.size, none), order = copy outlets
  for position, outlet in outlets { catchments[outlet] = position }

  var path = List<Size>()
  for start, height in terrain.heights {
    if height is none { continue }

    // Follow the water to a cell whose catchment is known, and then hand that back up the path.
    var cell: Size = start
    while catchments[cell] is none {
      if path.size == directions.size { fail BadFlow { cell, fault: :loops } }
      path.push(cell)
      cell = downstream(terrain, directions, cell) else fail BadFlow { cell, fault: :not_downhill }
    }

    while path.pop() is some(above) {
      catchments[above] = catchments[cell]
      order.push(above)
      cell = above
    }
  }

  (catchments, order)
}

fn count_catchments(catchments: [Size?], outlet_count: Size) -> List<Size> {
  var sizes = List.filled(outlet_count, Size(0))
  for catchment in catchments {
    if catchment is some(position) { sizes[position] += 1 }
  }

  sizes
}

fn count_upstream(terrain: Terrain, directions: [Direction?], order: [Size]) -> List<Size> {
  var counts = List.filled(directions.size, Size(0))
  for cell in reverse order {
    counts[cell] += 1
    if downstream(terrain, directions, cell) is some(next) { counts[next] += counts[cell] }
  }

  counts
}
