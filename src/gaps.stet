// Decides which gaps in the data are too small to count as an edge.
//
// A small gap may surround an island, whose water would then have nowhere to go. So that island's
// shore stays on the edge, unless culverts drain it.
import ./fallback
import ./terrain { Depth, Direction, Shape, Terrain }

// Returns the survey with its small gaps marked, so that water goes round them.
pub fn mark_small(take survey: Terrain, max_gap: Size, max_depth: Depth) -> Terrain {
  if max_gap == 0 { return survey }

  small_gaps = find_small(survey, max_gap)
  marked = Terrain { ..survey, small_gaps }
  island_shores = find_shores(marked, max_depth)
  Terrain { ..marked, island_shores }
}

// Returns a Terrain's `small_gaps`.
fn find_small(survey: Terrain, max_gap: Size) -> Map<Size, Size> {
  var small_gaps = Map<Size, Size>()
  for gap in find_groups(survey, has_data: false) {
    if gap.size <= max_gap and not gap.any(cell => survey.shape.is_border(cell)) {
      for cell in gap { small_gaps[cell] = gap[0] }
    }
  }

  small_gaps
}

// Returns a Terrain's `island_shores`.
fn find_shores(survey: Terrain, max_depth: Depth) -> Set<Size> {
  var shores = Set<Size>()
  for island in find_stranded(survey, max_depth) { shores.extend(shore_of(survey, island)) }
  shores
}

// Returns the islands that culverts can't drain, or only with filling. The old module ignores
// culverts, so it fills nothing on an island that has no shore, and no cell may be filled higher.
fn find_stranded(survey: Terrain, max_depth: Depth) -> List<List<Size>> {
  var islands = find_groups(survey, has_data: true)
  islands.retain(land => not land.any(cell => survey.is_exit(cell)))
  if islands.any(island => island.any(cell => survey.other_ends.has(cell))) {
    filled = fallback.fill_too_deep(survey, max_depth)
    islands.retain(island => island.any(cell => filled[cell] != survey.heights[cell]))
  }

  islands
}

// Returns the cells that touch the gap around an island, which is just west of its first cell.
// Any other gap is within the island, and water goes round that as usual.
fn shore_of(survey: Terrain, island: [Size]) -> List<Size> {
  moat = survey.small_gaps[Size(island[0] - 1)]
  island.filter(cell => Direction.all.any(direction => {
    survey.shape.neighbor(cell, direction) is some(next) and survey.small_gaps.get(next) == moat
  }))
}

// Returns the cells that have data, or those that have none, in groups that are joined by their
// sides or corners. Each group starts with its first cell in the grid's order.
fn find_groups(survey: Terrain, has_data: Bool) -> List<List<Size>> {
  var groups = List<List<Size>>()
  var is_left = survey.heights.map(height => (height is not none) == has_data)
  for start in 0..is_left.size {
    if is_left[start] { groups.push(take_group(survey.shape, start, edit is_left)) }
  }

  groups
}

// Returns `start` and all the cells that are left and joined to it, which then aren't left.
fn take_group(shape: Shape, start: Size, edit is_left: [Bool]) -> List<Size> {
  var group: List<Size> = [start], at = 0
  is_left[start] = false
  while at < group.size {
    cell = group[at]
    for direction in Direction.all {
      next = shape.neighbor(cell, direction) else continue
      if is_left[next] {
        is_left[next] = false
        group.push(next)
      }
    }

    at += 1
  }

  group
}
