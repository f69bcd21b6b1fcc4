// Decides which gaps in the data are too small to count as an edge.
//
// A small gap may surround an island, whose water might then have nowhere to go. So every island's
// shore stays on the edge.
import ./rules { can_drain, none_is_shut_in, top_level }
import ./terrain { Direction, Height, Shape, Terrain }

part gaps_rules, gaps_proof

// Returns the survey with its small gaps marked, so that water goes round them.
pub fn mark_small(take survey: Terrain, max_gap: Size) -> Terrain {
  require survey.small_gaps.is_empty(), survey.island_shores.is_empty()
  claim none_is_shut_in(result)
  claim no_sink_is_lost(result)
  claim is_same_ground(old survey, result)
  claim are_marked(result, max_gap, result.small_gaps)
  claim are_shores(result, result.island_shores)
  claim all_have_data(result, result.island_shores)

  // At 0, the default, no gap is small and so there's no island. Searching would find nothing, and
  // would cost the time and the memory to put every cell in a group.
  if max_gap == 0 {
    proof open_survey_has_exits(survey)
    return survey
  }

  small_gaps = find_small(survey, max_gap)
  marked = Terrain { ..survey, small_gaps }
  island_shores = find_shores(marked)
  Terrain { ..marked, island_shores }
}

// Returns a Terrain's `small_gaps`.
fn find_small(survey: Terrain, max_gap: Size) -> Map<Size, Size> {
  proved require max_gap > 0
  claim are_marked(survey, max_gap, result)

  var small_gaps = Map<Size, Size>()
  gaps = find_groups(survey, has_data: false)
  for done, gap in gaps {
    invariant every at, group in gaps {
      every cell in group {
        small_gaps.has(cell) == (at < done and is_small(survey, max_gap, group))
          and if small_gaps.get(cell) is some(first) { first == group[0] }
      }
    }

    if gap.size <= max_gap
        and not gap.any(cell => survey.shape.is_border(cell) or survey.is_sink[cell]) {
      spec before = small_gaps
      for at, cell in gap {
        invariant every other: Size {
          small_gaps.get(other)
            == if gap[..at].has(other) { some(gap[0]) } else { before.get(other) }
        }

        small_gaps[cell] = gap[0]
      }
    }
  }

  small_gaps
}

// Returns a Terrain's `island_shores`.
fn find_shores(survey: Terrain) -> Set<Size> {
  proved require survey.island_shores.is_empty()
  claim none_is_shut_in(Terrain { ..survey, island_shores: result })
  claim are_shores(survey, result)
  claim all_have_data(survey, result)

  var shores = Set<Size>()
  lands = find_groups(survey, has_data: true)
  for done, land in lands {
    invariant every at, group in lands {
      every cell in group {
        shores.has(cell) == (at < done and is_shore(survey, group, cell))
      }
    }

    if moat_of(survey, land) is some(moat) { shores.extend(shore_of(survey, land, moat)) }
  }

  proof lands_have_exits(Terrain { ..survey, island_shores: shores }, lands)
  shores
}

// If the land is an island, returns its moat, the small gap around it, as that gap's first cell.
//
// Land that doesn't reach the border has one gap all round it, and may have others within it. Its
// first cell is the westmost of its northernmost row, and isn't in the grid's first column, so the
// cell before that is its neighbor to the west. That neighbor has no data, or it would be in the
// land and come first. None of the land is north of it, so it's in the outer gap.
fn moat_of(survey: Terrain, land: [Size]) -> Size? {
  proved require is_group(survey.shape, survey.heights, true, land)
  claim (result is not none) == is_island(survey, land)
  claim if result is some(moat) { is_moat(survey, land, moat) }

  if land.any(cell => survey.shape.is_border(cell)) { return none }
  survey.small_gaps.get(Size(land[0] - 1))
}

// Returns the cells that touch an island's moat. Any other gap is within the island, and is an edge
// only if it isn't small.
fn shore_of(survey: Terrain, island: [Size], moat: Size) -> List<Size> {
  proved require is_island(survey, island), is_moat(survey, island, moat)
  claim result.has(island[0]) and every cell in result { island.has(cell) }
  claim every cell in island { result.has(cell) == is_shore(survey, island, cell) }

  island.filter(cell => touches_gap(survey, cell, moat))
}

// `gap` is a small gap's first cell.
fn touches_gap(survey: Terrain, cell: Size, gap: Size) -> Bool {
  claim if cell < survey.heights.size {
    result == any next in 0..survey.heights.size {
      survey.shape.are_neighbors(cell, next) and survey.small_gaps.get(next) == gap
    }
  }

  Direction.all.any(direction => {
    survey.shape.neighbor(cell, direction) is some(next) and survey.small_gaps.get(next) == gap
  })
}

// Returns the cells that have data, or those that have none, in groups that are joined by their
// sides or corners. Each group starts with its first cell in the grid's order.
fn find_groups(survey: Terrain, has_data: Bool) -> List<List<Size>> {
  claim are_the_groups(survey, has_data, result) and share_no_cell(result)

  var groups = List<List<Size>>()
  var is_left = survey.heights.map(height => (height is not none) == has_data)
  for start in 0..is_left.size {
    invariant are_whole_groups(survey, has_data, is_left)
    invariant every cell in 0..start { not is_left[cell] }
    invariant every group in groups { is_group(survey.shape, survey.heights, has_data, group) }
    invariant share_no_cell(groups) and every group in groups {
      every cell in group { cell < is_left.size and not is_left[cell] }
    }

    invariant every cell in 0..is_left.size {
      if is_kind(survey.heights, has_data, cell) { is_left[cell] or is_in_any(groups, cell) }
    }

    if is_left[start] { groups.push(take_group(survey.shape, start, edit is_left)) }
  }

  groups
}

// Returns `start` and all the cells that are left and joined to it, which then aren't left.
fn take_group(shape: Shape, start: Size, edit is_left: [Bool]) -> List<Size> {
  proved require is_left.size == shape.size(), start < is_left.size, is_left[start]
  claim result.size > 0 and result[0] == start and is_joined(shape, result)
  claim is_taken(old is_left, is_left, result) and has_spread(shape, is_left, result, result.size)

  var group: List<Size> = [start], at = 0
  is_left[start] = false
  while at < group.size {
    invariant is_joined(shape, group) and is_taken(old is_left, is_left, group)

    // So in the end, none is left beside the group.
    invariant has_spread(shape, is_left, group, at)

    cell = group[at]
    for direction in Direction.all {
      next = shape.neighbor(cell, direction) else continue
      if is_left[next] {
        is_left[next] = false
        group.push(next)
      }
    }

    proof full_turn_spreads(shape, is_left, cell)
    at += 1
  }

  group
}
