// What it means for a cell to drain, in the terms that the claims on Drainage use.
part of drainage

// The water at `cell` flows into `next`, which has data and isn't higher.
spec fn flows_into(terrain: Terrain, ways: [Way?], cell: Int, next: Int) -> Bool {
  0 <= cell < ways.size
    and cell < terrain.heights.size
    and 0 <= next < terrain.heights.size
    and ways[cell] is some(way)
    and terrain.neighbor(cell, way) == next
    and terrain.heights[cell] is some(height)
    and terrain.heights[next] is some(next_height)
    and next_height <= height
}

// The water stops at this cell, and it's on the edge or a declared sink.
spec fn is_outlet(terrain: Terrain, ways: [Way?], cell: Int) -> Bool {
  0 <= cell < ways.size
    and cell < terrain.heights.size
    and ways[cell] is none
    and terrain.heights[cell] is not none
    and (terrain.is_sink[cell] or terrain.is_edge(cell))
}

spec data Steps { count: Int }

// The water stops at the outlet after this many steps.
spec fn arrives(terrain: Terrain, ways: [Way?], cell: Int, outlet: Int, steps: Int) -> Bool {
  decreases steps

  if steps <= 0 { return cell == outlet and is_outlet(terrain, ways, outlet) }

  any next in 0..ways.size {
    flows_into(terrain, ways, cell, next) and arrives(terrain, ways, next, outlet, steps - 1)
  }
}

// The water stops at the outlet after some number of steps, so it doesn't loop.
spec fn drains_to(terrain: Terrain, ways: [Way?], cell: Int, outlet: Int) -> Bool {
  any steps: Steps { arrives(terrain, ways, cell, outlet, steps.count) }
}

// Each cell that's in a catchment drains to that catchment's outlet.
spec fn all_drain(terrain: Terrain, ways: [Way?], outlets: [Size], catchments: [Size?]) -> Bool {
  every cell in 0..catchments.size {
    if catchments[cell] is some(position) {
      position < outlets.size and drains_to(terrain, ways, cell, outlets[position])
    }
  }
}

// The water from `start` is at `cell` at some point, which may be as it starts.
pub spec fn passes(terrain: Terrain, ways: [Way?], start: Int, cell: Int) -> Bool {
  opaque
  any steps: Steps { passes_within(terrain, ways, start, cell, steps.count) }
}

spec fn passes_within(terrain: Terrain, ways: [Way?], start: Int, cell: Int, steps: Int) -> Bool {
  decreases steps

  start == cell
    or (steps > 0 and any next in 0..ways.size {
      flows_into(terrain, ways, start, next) and passes_within(terrain, ways, next, cell, steps - 1)
    })
}

// How many cells' water passes this one.
pub spec fn count_passing(terrain: Terrain, ways: [Way?], cell: Int) -> Int {
  range_list(0, ways.size).count(start => passes(terrain, ways, start, cell))
}

spec fn are_upstream_counts(terrain: Terrain, ways: [Way?], counts: [Size]) -> Bool {
  counts.size == terrain.heights.size and every cell in 0..counts.size {
    terrain.heights[cell] is none or counts[cell] == count_passing(terrain, ways, cell)
  }
}

// Each cell of the path flows into the next, and the last into `end`.
spec fn leads_to(terrain: Terrain, ways: [Way?], path: [Size], end: Int) -> Bool {
  every at in 0..path.size {
    flows_into(terrain, ways, path[at], if at + 1 < path.size { path[at + 1] } else { end })
  }
}

proof fn drains_through(terrain: Terrain, ways: [Way?], cell: Int, next: Int, outlet: Int) {
  require ways.size == terrain.heights.size
  require flows_into(terrain, ways, cell, next), drains_to(terrain, ways, next, outlet)
  claim drains_to(terrain, ways, cell, outlet)

  prove every steps: Steps {
    if arrives(terrain, ways, next, outlet, steps.count) {
      arrives(terrain, ways, cell, outlet, Steps { count: max(steps.count, 0) + 1 }.count)
    }
  }
}
