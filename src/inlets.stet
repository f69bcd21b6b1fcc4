// Decides which ends of the culverts send their water through.
//
// Water that passes a culvert either drops, or stays level with fewer level culverts left to pass.
// The old module's steps never add to either, so the two together make no loop.
import ./terrain { Direction, Terrain }

// Returns the ends that send, given the corrected terrain.
pub fn find(terrain: Terrain) -> List<Size> {
  culverts_to_pass = count_level_culverts(terrain)
  terrain.other_ends.filter_map((end, other) => {
    is_downstream = if terrain.heights[other] == terrain.heights[end] {
      (try culverts_to_pass.get(other)) < (try culverts_to_pass.get(end))
    } else {
      (try terrain.heights[other]) < (try terrain.heights[end])
    }

    if is_downstream and not terrain.is_sink[end] { end } else { none }
  })
}

// Cells of one height that are joined over the ground.
data Flat {
  level_ends: List<Size> = [],     // those that are an end of a level culvert
  has_exit_or_drop: Bool = false,  // whether one is an exit, or has a lower neighbor
}

// For each end of a level culvert, returns the fewest level culverts that its water has to pass to
// reach lower ground, the edge or a sink. An end in a hollow is left out.
fn count_level_culverts(terrain: Terrain) -> Map<Size, Int> {
  flats = find_flats(terrain)
  var flat_of = Map<Size, Size>(), pending = Deque<(Size, Int)>()
  for position, flat in flats {
    for end in flat.level_ends { flat_of[end] = position }
    if flat.has_exit_or_drop { pending.push_back((position, 0)) }
  }

  // This is breadth first, so a flat's first count is its least.
  var counts = Map<Size, Int>()
  while pending.pop_front() is some((position, count)) {
    for end in flats[position].level_ends {
      if counts.has(end) { break }  // The whole flat has been counted.
      counts[end] = count
      pending.push_back((flat_of[terrain.other_ends[end]], count + 1))
    }
  }

  counts
}

// Returns the flats that level culverts end in. Each is visited once, however many do.
fn find_flats(terrain: Terrain) -> List<Flat> {
  var flats = List<Flat>(), is_seen = List.filled(terrain.heights.size, false)
  for end, other in terrain.other_ends {
    if terrain.heights[other] == terrain.heights[end] and not is_seen[end] {
      flats.push(visit_flat(terrain, end, edit is_seen))
    }
  }

  flats
}

fn visit_flat(terrain: Terrain, start: Size, edit is_seen: [Bool]) -> Flat {
  level = terrain.heights[start] else panic("a culvert's ends have data")
  var flat = Flat {}
  var pending: List<Size> = [start]
  is_seen[start] = true
  while pending.pop() is some(cell) {
    flat.has_exit_or_drop = flat.has_exit_or_drop or terrain.is_exit(cell)
    if terrain.other_ends.get(cell) is some(other) and terrain.heights[other] is some(height) {
      if height < level { flat.has_exit_or_drop = true }
      if height == level { flat.level_ends.push(cell) }
    }

    for direction in Direction.all {
      next = terrain.shape.neighbor(cell, direction) else continue
      height = terrain.heights[next] else continue
      if height < level { flat.has_exit_or_drop = true }
      if height == level and not is_seen[next] {
        is_seen[next] = true
        pending.push(next)
      }
    }
  }

  flat
}
