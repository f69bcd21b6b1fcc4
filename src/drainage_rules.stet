// What it means for a cell to drain, in the terms that the claims on Drainage use.
part of drainage

// The water at `cell` flows into `next`, which has data and isn't higher.
spec fn flows_into(terrain: Terrain, directions: [Way?], cell: Int, next: Int) -> Bool {
  0 <= cell < directions.size
    and cell < terrain.heights.size
    and 0 <= next < terrain.heights.size
    and directions[cell] is some(direction)
    and terrain.neighbor(cell, direction) == next
    and terrain.heights[cell] is some(height)
    and terrain.heights[next] is some(next_height)
    and next_height <= height
}

// The water stops at this cell, and it's on the edge or a declared sink.
spec fn is_outlet(terrain: Terrain, directions: [Way?], cell: Int) -> Bool {
  0 <= cell < directions.size
    and cell < terrain.heights.size
    and directions[cell] is none
    and terrain.heights[cell] is not none
    and (terrain.is_sink[cell] or terrain.is_edge(cell))
}

spec data Steps { count: Int }

// The water stops at the outlet after this many steps.
spec fn arrives(terrain: Terrain, directions: [Way?], cell: Int, outlet: Int, steps: Int) -> Bool {
  decreases steps

  if steps <= 0 {
    return cell == outlet and is_outlet(terrain, directions, outlet)
  }

  any next in 0..directions.size {
    flows_into(terrain, directions, cell, next)
      and arrives(terrain, directions, next, outlet, steps - 1)
  }
}

// The water stops at the outlet after some number of steps, so it doesn't loop.
spec fn drains_to(terrain: Terrain, directions: [Way?], cell: Int, outlet: Int) -> Bool {
  any steps: Steps { arrives(terrain, directions, cell, outlet, steps.count) }
}

// Each cell that's in a catchment drains to that catchment's outlet.
spec fn all_drain(
  terrain: Terrain,
  directions: [Way?],
  outlets: [Size],
  catchments: [Size?],
) -> Bool {
  every cell in 0..catchments.size {
    if catchments[cell] is some(position) {
      position < outlets.size and drains_to(terrain, directions, cell, outlets[position])
    }
  }
}

// The water from `start` is at `cell` at some point, which may be as it starts.
pub spec fn passes(terrain: Terrain, directions: [Way?], start: Int, cell: Int) -> Bool {
  opaque
  any steps: Steps { passes_within(terrain, directions, start, cell, steps.count) }
}

spec fn passes_within(
  terrain: Terrain,
  directions: [Way?],
  start: Int,
  cell: Int,
  steps: Int,
) -> Bool {
  decreases steps

  start == cell
    or (steps > 0 and any next in 0..directions.size {
      flows_into(terrain, directions, start, next)
        and passes_within(terrain, directions, next, cell, steps - 1)
    })
}

// How many cells' water passes this one.
pub spec fn count_passing(terrain: Terrain, directions: [Way?], cell: Int) -> Int {
  range_list(0, directions.size).count(start => passes(terrain, directions, start, cell))
}

spec fn are_upstream_counts(terrain: Terrain, directions: [Way?], counts: [Size]) -> Bool {
  counts.size == terrain.heights.size and every cell in 0..counts.size {
    terrain.heights[cell] is none or counts[cell] == count_passing(terrain, directions, cell)
  }
}

// Each cell of the path flows into the next, and the last into `end`.
spec fn leads_to(terrain: Terrain, directions: [Way?], path: [Size], end: Int) -> Bool {
  every at in 0..path.size {
    flows_into(terrain, directions, path[at], if at + 1 < path.size { path[at + 1] } else { end })
  }
}

proof fn drains_through(terrain: Terrain, directions: [Way?], cell: Int, next: Int, outlet: Int) {
  require directions.size == terrain.heights.size
  require flows_into(terrain, directions, cell, next), drains_to(terrain, directions, next, outlet)
  claim drains_to(terrain, directions, cell, outlet)

  prove every steps: Steps {
    if arrives(terrain, directions, next, outlet, steps.count) {
      arrives(terrain, directions, cell, outlet, Steps { count: max(steps.count, 0) + 1 }.count)
    }
  }
}
