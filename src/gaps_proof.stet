// Why the groups are whole, and why the shores leave no cell shut in.
part of gaps

spec fn is_in_any(groups: [List<Size>], cell: Int) -> Bool {
  any group in groups {
    any member in group { member == cell }
  }
}

spec fn are_the_groups(survey: Terrain, has_data: Bool, groups: [List<Size>]) -> Bool {
  (every group in groups { is_group(survey.shape, survey.heights, has_data, group) })
    and every cell in 0..survey.heights.size {
      if is_kind(survey.heights, has_data, cell) { is_in_any(groups, cell) }
    }
}

spec fn share_no_cell(groups: [List<Size>]) -> Bool {
  every later, group in groups {
    every earlier in 0..later {
      every cell in group { not groups[earlier].has(cell) }
    }
  }
}

// The cells that are left are of one kind, and so are left with all of that kind that they touch.
spec fn are_whole_groups(survey: Terrain, has_data: Bool, is_left: [Bool]) -> Bool {
  is_left.size == survey.heights.size and every cell in 0..is_left.size {
    if is_left[cell] {
      is_kind(survey.heights, has_data, cell) and every next in 0..is_left.size {
        if survey.shape.are_neighbors(cell, next) and is_kind(survey.heights, has_data, next) {
          is_left[next]
        }
      }
    }
  }
}

// Just the group's cells were left before, and aren't now.
spec fn is_taken(before: [Bool], after: [Bool], group: [Size]) -> Bool {
  after.size == before.size
    and (every cell in group { cell < before.size and before[cell] and not after[cell] })
    and every cell in 0..before.size {
      after[cell] == before[cell] or any member in group { member == cell }
    }
}

// No cell is left that touches one of the group's first few.
spec fn has_spread(shape: Shape, is_left: [Bool], group: [Size], count: Int) -> Bool {
  every at, cell in group {
    every next in 0..is_left.size {
      if at < count and shape.are_neighbors(cell, next) { not is_left[next] }
    }
  }
}

// No cell is left beside this one in the first few directions.
spec fn has_turned(shape: Shape, is_left: [Bool], cell: Size, turns: Int) -> Bool {
  is_left.size == shape.size()
    and is_left.size <= 1 << 56
    and every turn, direction in Direction.all {
      if turn < turns and shape.neighbor(cell, direction) is some(next) { not is_left[next] }
    }
}

proof fn full_turn_spreads(shape: Shape, is_left: [Bool], cell: Size) {
  require has_turned(shape, is_left, cell, Direction.all.size)
  claim every next in 0..is_left.size {
    if shape.are_neighbors(cell, next) { not is_left[next] }
  }
}

// With no small gaps, going west from any cell leads to the edge.
proof fn open_survey_has_exits(survey: Terrain) {
  require survey.small_gaps.is_empty()
  claim every cell, height in survey.heights {
    height is none or can_drain(survey, 0, cell, top_level)
  } by {
    west_leads_to_exit(survey, cell)
  }
}

proof fn west_leads_to_exit(survey: Terrain, cell: Int) {
  require survey.small_gaps.is_empty(), 0 <= cell < survey.heights.size
  decreases cell
  claim survey.heights[cell] is none or can_drain(survey, 0, cell, top_level)

  if not survey.is_at_exit(cell) and survey.heights[cell] is not none {
    west_leads_to_exit(survey, cell - 1)
    rules.can_drain_through(survey, 0, cell, cell - 1, top_level)
  }
}

// If any cell of a piece of land leads to an exit, they all do.
proof fn land_drains_as_one(survey: Terrain, land: [Size]) {
  require is_joined(survey.shape, land), every cell in land { is_kind(survey.heights, true, cell) }
  claim every at, cell in land {
    can_drain(survey, 0, cell, top_level) == can_drain(survey, 0, land[0], top_level)
  } by {
    drains_as_first(survey, land, at)
  }
}

proof fn drains_as_first(survey: Terrain, land: [Size], at: Int) {
  require is_joined(survey.shape, land), every cell in land { is_kind(survey.heights, true, cell) }
  require 0 <= at < land.size
  decreases at
  claim can_drain(survey, 0, land[at], top_level) == can_drain(survey, 0, land[0], top_level)

  prove every earlier in 0..at {
    if survey.shape.are_neighbors(land[earlier], land[at]) {
      can_drain(survey, 0, land[at], top_level) == can_drain(survey, 0, land[0], top_level)
    }
  } by {
    drains_as_first(survey, land, earlier)
    if survey.shape.are_neighbors(land[earlier], land[at]) {
      // Water at the top level passes between neighbors in both directions.
      if can_drain(survey, 0, land[earlier], top_level) {
        rules.can_drain_through(survey, 0, land[at], land[earlier], top_level)
      }

      if can_drain(survey, 0, land[at], top_level) {
        rules.can_drain_through(survey, 0, land[earlier], land[at], top_level)
      }
    }
  }
}

proof fn moat_is_to_the_west(survey: Terrain, land: [Size]) {
  require is_group(survey.shape, survey.heights, true, land)
  require every cell in land { not survey.shape.is_on_border(cell) }
  claim land.size > 0 and land[0] < survey.heights.size
  claim survey.shape.neighbor(land[0], :west) == land[0] - 1
  claim survey.heights[land[0] - 1] is none
}

// A piece of land reaches the border, or else its first cell is on the edge.
proof fn land_has_exit(survey: Terrain, land: [Size]) {
  require is_group(survey.shape, survey.heights, true, land)
  require if is_island(survey, land) { survey.island_shores.has(land[0]) }
  claim every cell in land { can_drain(survey, 0, cell, top_level) }

  if every cell in land { not survey.shape.is_on_border(cell) } {
    moat_is_to_the_west(survey, land)
  }

  land_drains_as_one(survey, land)
  prove every cell in land {
    if survey.is_at_exit(cell) { can_drain(survey, 0, cell, top_level) }
  }
}

proof fn lands_have_exits(survey: Terrain, lands: [List<Size>]) {
  require are_the_groups(survey, true, lands)
  require every land in lands {
    if is_island(survey, land) { survey.island_shores.has(land[0]) }
  }

  claim none_is_shut_in(survey)

  prove every land in lands {
    every cell in land { can_drain(survey, 0, cell, top_level) }
  } by {
    land_has_exit(survey, land)
  }
}

// Cells that are joined are all in a group of their kind, or all outside it.
proof fn is_in_as_first(survey: Terrain, has_data: Bool, group: [Size], cells: [Size], at: Int) {
  require is_group(survey.shape, survey.heights, has_data, group)
  require is_joined(survey.shape, cells),
    every cell in cells { is_kind(survey.heights, has_data, cell) }
  require 0 <= at < cells.size
  decreases at
  claim group.has(cells[at]) == group.has(cells[0])

  prove every earlier in 0..at {
    if survey.shape.are_neighbors(cells[earlier], cells[at]) {
      group.has(cells[at]) == group.has(cells[0])
    }
  } by {
    is_in_as_first(survey, has_data, group, cells, earlier)
  }
}

proof fn group_is_within(
  a: Terrain,
  b: Terrain,
  has_data: Bool,
  inner: [Size],
  outer: [Size],
  shared_cell: Size,
) {
  require have_same_outline(a, b), inner.has(shared_cell), outer.has(shared_cell)
  require is_group(a.shape, a.heights, has_data, inner),
    is_group(b.shape, b.heights, has_data, outer)
  claim every cell in inner { outer.has(cell) }
  claim outer[0] <= inner[0] and inner.size <= outer.size

  prove every at in 0..inner.size { outer.has(inner[at]) == outer.has(inner[0]) } by {
    is_in_as_first(b, has_data, outer, inner, at)
  }

  pigeonhole(inner, cell => cell, outer)
}

// In terrains of one outline, a cell's groups have the same cells, and the same first one.
proof fn groups_agree(a: Terrain, b: Terrain, has_data: Bool, cell: Size) {
  require have_same_outline(a, b)
  claim every ours: Group {
    every theirs: Group {
      if is_group(a.shape, a.heights, has_data, ours.cells)
          and ours.cells.has(cell)
          and is_group(b.shape, b.heights, has_data, theirs.cells)
          and theirs.cells.has(cell) {
        ours.cells[0] == theirs.cells[0]
          and ours.cells.size == theirs.cells.size
          and (every member in ours.cells { theirs.cells.has(member) })
          and every member in theirs.cells { ours.cells.has(member) }
      }
    }
  } by {
    group_is_within(a, b, has_data, ours.cells, theirs.cells, cell)
    group_is_within(b, a, has_data, theirs.cells, ours.cells, cell)
  }
}

proof fn marks_agree(a: Terrain, b: Terrain, max_gap: Size, cell: Size) {
  require have_same_outline(a, b)
  require are_marked(a, max_gap, a.small_gaps), are_marked(b, max_gap, b.small_gaps)
  claim a.small_gaps.get(cell) == b.small_gaps.get(cell)

  groups_agree(a, b, false, cell)
}

proof fn shores_agree(a: Terrain, b: Terrain, cell: Size) {
  require have_same_outline(a, b), is_kind(a.heights, true, cell)
  require every other: Size { a.small_gaps.get(other) == b.small_gaps.get(other) }
  require are_shores(a, a.island_shores), are_shores(b, b.island_shores)
  claim a.island_shores.has(cell) == b.island_shores.has(cell)

  groups_agree(a, b, true, cell)
}
