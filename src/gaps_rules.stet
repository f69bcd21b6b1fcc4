// What gaps and islands are, in the terms that the claims use.
part of gaps

// The two differ at most in what's marked as a small gap or a shore.
pub spec fn is_same_ground(a: Terrain, b: Terrain) -> Bool {
  a.shape == b.shape
    and a.heights == b.heights
    and a.is_protected == b.is_protected
    and a.is_sink == b.is_sink
    and identical(a.other_ends, b.other_ends)
}

spec fn is_kind(heights: [Height?], has_data: Bool, cell: Int) -> Bool {
  0 <= cell < heights.size and (heights[cell] is not none) == has_data
}

// No cell is listed twice, and each but the first touches an earlier one.
spec fn is_joined(shape: Shape, cells: [Size]) -> Bool {
  (every at in 1..cells.size {
    any earlier in 0..at { shape.are_neighbors(cells[earlier], cells[at]) }
  })
    and every at in 0..cells.size {
      every earlier in 0..at { cells[earlier] != cells[at] }
    }
}

// The cells are joined and of one kind, and no other cell of that kind touches them.
spec fn is_group(shape: Shape, heights: [Height?], has_data: Bool, cells: [Size]) -> Bool {
  opaque
  cells.size > 0 and is_joined(shape, cells) and every cell in cells {
    is_kind(heights, has_data, cell) and cells[0] <= cell and every next in 0..heights.size {
      if shape.are_neighbors(cell, next) and is_kind(heights, has_data, next) {
        any other in cells { other == next }
      }
    }
  }
}

spec data Group { cells: List<Size> }

spec fn is_small(survey: Terrain, max_gap: Int, gap: [Size]) -> Bool {
  gap.size <= max_gap and every cell in gap {
    cell < survey.is_sink.size and not survey.is_sink[cell] and not survey.shape.is_on_border(cell)
  }
}

// A cell without data is marked, with its gap's first cell, just if that gap is small. Every gap
// has at least one cell.
pub spec fn are_marked(survey: Terrain, max_gap: Int, marks: Map<Size, Size>) -> Bool {
  if max_gap == 0 { return marks.is_empty() }
  every cell, height in survey.heights {
    height is not none or any gap: Group {
      is_group(survey.shape, survey.heights, false, gap.cells)
        and gap.cells.has(cell)
        and marks.has(cell) == is_small(survey, max_gap, gap.cells)
        and if marks.get(cell) is some(first) { first == gap.cells[0] }
    }
  }
}

// Water may leave beside a sink that's marked on missing data, as it may at any other sink.
pub spec fn no_sink_is_lost(survey: Terrain) -> Bool {
  every sink, is_marked in survey.is_sink {
    every cell, height in survey.heights {
      if is_marked and height is not none and survey.shape.are_neighbors(cell, sink) {
        survey.is_at_exit(sink) or survey.is_at_exit(cell)
      }
    }
  }
}

// The land doesn't reach the border, and the gap around it, just west of its first cell, is small.
spec fn is_island(survey: Terrain, land: [Size]) -> Bool {
  is_group(survey.shape, survey.heights, true, land)
    and land.size > 0
    and survey.small_gaps.has(land[0] - 1)
    and every cell in land { not survey.shape.is_on_border(cell) }
}

// `moat` is the first cell of the small gap around the land.
spec fn is_moat(survey: Terrain, land: [Size], moat: Size) -> Bool {
  land.size > 0 and survey.small_gaps.get(land[0] - 1) == moat
}

spec fn touches_moat(survey: Terrain, land: [Size], cell: Int) -> Bool {
  land.size > 0 and any next in 0..survey.heights.size {
    survey.shape.are_neighbors(cell, next)
      and survey.small_gaps.get(next) == survey.small_gaps.get(land[0] - 1)
  }
}

spec fn is_shore(survey: Terrain, land: [Size], cell: Int) -> Bool {
  opaque
  is_island(survey, land) and touches_moat(survey, land, cell)
}

// A cell that has data is marked just if it's on an island, and touches the gap around that. So no
// stream ends at a small gap, unless it's on an island.
pub spec fn are_shores(survey: Terrain, shores: Set<Size>) -> Bool {
  if survey.small_gaps.is_empty() { return shores.is_empty() }
  every cell, height in survey.heights {
    height is none or any land: Group {
      is_group(survey.shape, survey.heights, true, land.cells)
        and land.cells.has(cell)
        and shores.has(cell) == is_shore(survey, land.cells, cell)
    }
  }
}

// `are_shores` says nothing of the cells without data, so this is claimed of the shores too.
pub spec fn all_have_data(survey: Terrain, cells: Set<Size>) -> Bool {
  every cell in cells { is_kind(survey.heights, true, cell) }
}

// The two may differ in their heights, protected cells and culverts, but not in which cells have
// data.
spec fn have_same_outline(a: Terrain, b: Terrain) -> Bool {
  a.shape == b.shape
    and a.is_sink == b.is_sink
    and every cell in 0..a.heights.size { (a.heights[cell] is none) == (b.heights[cell] is none) }
}

// A corrected terrain has its survey's outline, so a second run finds the same edge.
pub proof fn outline_decides_edge(a: Terrain, b: Terrain, max_gap: Size, cell: Size) {
  require have_same_outline(a, b), is_kind(a.heights, true, cell)
  require are_marked(a, max_gap, a.small_gaps), are_shores(a, a.island_shores)
  require are_marked(b, max_gap, b.small_gaps), are_shores(b, b.island_shores)
  claim a.is_on_edge(cell) == b.is_on_edge(cell)

  prove every other: Size { a.small_gaps.get(other) == b.small_gaps.get(other) } by {
    marks_agree(a, b, max_gap, other)
  }

  shores_agree(a, b, cell)
}
