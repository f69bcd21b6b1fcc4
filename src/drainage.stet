// Follows the flow directions that the old module traced, and measures the catchments. Nothing is
// proved about the C code, so a Drainage only exists for directions that passed every check here.
import ./terrain { Terrain, Way, all_ways, outlet_code }

part drainage_rules, upstream_proof

pub type Drainage {
  pub readonly terrain: Terrain,
  pub readonly ways: List<Way?>,  // how each cell's water leaves, or none at an outlet or a gap
  pub readonly outlets: List<Size>,  // their cells, in the grid's order
  pub readonly catchments: List<Size?>,  // for each cell, the position of its outlet in `outlets`
  pub readonly catchment_sizes: List<Size>,  // for each outlet, in cells
  pub readonly upstream_counts: List<Size>,  // the cells that drain through each, with itself
}
  claim @ways.size == @terrain.heights.size and @catchments.size == @ways.size
  // Every cell that has data drains to its catchment's outlet, and no other cell is in a catchment.
  claim every cell in 0..@catchments.size {
    (@catchments[cell] is none) == (@terrain.heights[cell] is none)
  }
  claim all_drain(@terrain, @ways, @outlets, @catchments)
  // Each catchment's size is right, and they add up to the number of cells that have data.
  claim @catchment_sizes.size == @outlets.size
  claim every position, size in @catchment_sizes {
    size == @catchments.count(catchment => catchment == position)
  }
  claim @catchment_sizes.sum() == @terrain.heights.count(height => height is not none)
  claim are_upstream_counts(@terrain, @ways, @upstream_counts)

pub table Fault | message: Str {
  no_direction  | "has no direction"
  false_outlet  | "stops away from the edge and the sinks"
  not_downhill  | "goes uphill or off the terrain"
  loops         | "goes round in a loop"
}

pub data BadFlow { cell: Size, fault: Fault }

// `codes` has a Way's code for each cell, or `outlet_code`.
pub fn Drainage.new(take terrain: Terrain, codes: [u16]) -> Drainage {
  require codes.size == terrain.heights.size
  claim if succeeds { identical(result.terrain, old terrain) }

  (ways, outlets) = read_codes(terrain, codes)
  (catchments, order) = find_catchments(terrain, ways, outlets)
  catchment_sizes = count_catchments(catchments, outlets.size)
  upstream_counts = count_upstream(terrain, ways, order)
  Drainage { terrain, ways, outlets, catchments, catchment_sizes, upstream_counts }
}

// Returns the way that each cell's water takes, and the outlets.
fn read_codes(terrain: Terrain, codes: [u16]) -> (List<Way?>, List<Size>) {
  claim if succeeds {
    result.0.size == codes.size
      and every outlet in result.1 { is_outlet(terrain, result.0, outlet) }
      and are_distinct(result.1)
  }

  var ways = List<Way?>(), outlets = List<Size>()
  for cell, code in codes {
    if terrain.heights[cell] is none {
      ways.push(none)
    } else if code == outlet_code {
      if not terrain.is_exit(cell) { fail BadFlow { cell, fault: :false_outlet } }
      ways.push(none)
      outlets.push(cell)
    } else {
      way = all_ways.first_where(known => known.code() == code)
        else fail BadFlow { cell, fault: :no_direction }
      ways.push(way)
    }
  }

  (ways, outlets)
}

// Returns the cell that this one's water flows into, unless that step is impossible.
fn downstream(terrain: Terrain, ways: [Way?], cell: Size) -> Size? {
  next = try terrain.neighbor(cell, try ways[cell])
  height = try terrain.heights[cell]
  next_height = try terrain.heights[next]
  if next_height <= height { next } else { none }
}

// Returns each cell's catchment, and the cells that have data, each after the one it flows into.
fn find_catchments(terrain: Terrain, ways: [Way?], outlets: [Size]) -> (List<Size?>, List<Size>) {
  proved require ways.size == terrain.heights.size
  proved require every outlet in outlets { is_outlet(terrain, ways, outlet) }
  proved require are_distinct(outlets)
  claim if succeeds {
    is_downstream_first(terrain, ways, result.1) and lists_known(result.1, result.0)
  }

  claim if succeeds {
    result.0.size == ways.size
      and all_drain(terrain, ways, outlets, result.0)
      and every cell in 0..ways.size { (result.0[cell] is none) == (terrain.heights[cell] is none) }
  }

  var catchments = List<Size?>.filled(ways.size, none), order = copy outlets
  for position, outlet in outlets {
    invariant lists_known(outlets[..position], catchments)

    catchments[outlet] = position
  }

  var path = List<Size>()
  for start, height in terrain.heights {
    // Each start leaves its whole path in the order, and in a catchment.
    invariant is_downstream_first(terrain, ways, order) and lists_known(order, catchments)
    invariant every at in 0..start { terrain.heights[at] is none or catchments[at] is not none }
    invariant path.is_empty()

    if height is none { continue }

    // Follow the water to a cell whose catchment is known, and then hand that back up the path.
    var cell: Size = start
    while catchments[cell] is none {
      invariant if path.is_empty() { cell == start } else { path[0] == start }
      invariant every above in path { above < catchments.size and catchments[above] is none }

      if path.size == ways.size { fail BadFlow { cell, fault: :loops } }
      path.push(cell)
      cell = downstream(terrain, ways, cell) else fail BadFlow { cell, fault: :not_downhill }
    }

    proof path_is_distinct(terrain, ways, path, cell)
    while path.pop() is some(above) {
      invariant is_downstream_first(terrain, ways, order) and lists_known(order, catchments)
      invariant are_distinct(path)
        and every left in path { left < catchments.size and catchments[left] is none }
      invariant all_drain(terrain, ways, outlets, catchments)
      invariant every at in 0..start { terrain.heights[at] is none or catchments[at] is not none }
      invariant leads_to(terrain, ways, path, cell)
      invariant catchments[cell] is not none
      invariant if path.is_empty() { cell == start } else { path[0] == start }

      proof if catchments[cell] is some(position) {
        drains_through(terrain, ways, above, cell, outlets[position])
      }

      catchments[above] = catchments[cell]
      order.push(above)
      cell = above
    }
  }

  (catchments, order)
}

fn count_catchments(catchments: [Size?], outlet_count: Size) -> List<Size> {
  claim result.size == outlet_count
  claim every position, size in result {
    size == catchments.count(catchment => catchment == position)
  }

  claim result.sum() == catchments.count(catchment => catchment is not none)

  var sizes = List.filled(outlet_count, Size(0))
  for catchment in catchments {
    if catchment is some(position) { sizes[position] += 1 }
  }

  sizes
}

fn count_upstream(terrain: Terrain, ways: [Way?], order: [Size]) -> List<Size> {
  proved require ways.size == terrain.heights.size
  proved require is_downstream_first(terrain, ways, order)
  proved require every cell, height in terrain.heights { height is none or order.has(cell) }
  claim are_upstream_counts(terrain, ways, result)

  var counts = List.filled(ways.size, Size(0))
  spec var drops = Drops {
    terrain,
    ways,
    places: range_list(0, counts.size),
    is_counted: counts.map(_ => false),
  }

  for at, cell in reverse order {
    invariant identical(drops.terrain, terrain) and drops.ways == ways
    invariant drops.has_counted(order, at) and drops.are_on_course() and drops.match_counts(counts)

    spec before = counts
    counts[cell] += 1
    below = downstream(terrain, ways, cell)
    if below is some(next) { counts[next] += counts[cell] }

    spec place: Int = if below is some(next) { next } else { gone }
    proof next_is_ready(drops, order, at)
    proof passing_on_is_right(drops, cell, place, before, counts)
    spec drops = drops.pass_on(cell, place)
  }

  counts
}
