// What gaps and islands are, in the terms that the claims use.
part of gaps

// The two differ at most in what's marked as a small gap or a shore.
pub spec fn is_same_ground(a: Terrain, b: Terrain) -> Bool {
  a.shape == b.shape
    and a.heights == b.heights
    and a.is_protected == b.is_protected
    and a.is_sink == b.is_sink
    and identical(a.other_ends, b.other_ends)
}

spec fn is_kind(heights: [Height?], has_data: Bool, cell: Int) -> Bool {
  0 <= cell < heights.size and (heights[cell] is not none) == has_data
}

// No cell is listed twice, and each but the first touches an earlier one.
spec fn is_joined(shape: Shape, cells: [Size]) -> Bool {
  (every at in 1..cells.size {
    any earlier in 0..at { shape.are_neighbors(cells[earlier], cells[at]) }
  })
    and every at in 0..cells.size {
      every earlier in 0..at { cells[earlier] != cells[at] }
    }
}

// The cells are joined and of one kind, and no other cell of that kind touches them.
spec fn is_group(shape: Shape, heights: [Height?], has_data: Bool, cells: [Size]) -> Bool {
  opaque
  cells.size > 0 and is_joined(shape, cells) and every cell in cells {
    is_kind(heights, has_data, cell) and cells[0] <= cell and every next in 0..heights.size {
      if shape.are_neighbors(cell, next) and is_kind(heights, has_data, next) {
        any other in cells { other == next }
      }
    }
  }
}

spec data Group { cells: List<Size> }

spec fn is_small(survey: Terrain, max_gap: Int, gap: [Size]) -> Bool {
  gap.size <= max_gap and every cell in gap {
    cell < survey.is_sink.size and not survey.is_sink[cell] and not survey.shape.is_on_border(cell)
  }
}

// A cell without data is marked just if its gap is small. Every gap has at least one cell.
pub spec fn are_marked(survey: Terrain, max_gap: Int, marks: Map<Size, Size>) -> Bool {
  if max_gap == 0 { return marks.is_empty() }
  every cell, height in survey.heights {
    height is not none or any gap: Group {
      is_group(survey.shape, survey.heights, false, gap.cells)
        and gap.cells.has(cell)
        and marks.has(cell) == is_small(survey, max_gap, gap.cells)
    }
  }
}

// Water may leave beside a sink that's marked on missing data, as it may at any other sink.
pub spec fn no_sink_is_lost(survey: Terrain) -> Bool {
  every sink, is_marked in survey.is_sink {
    every cell, height in survey.heights {
      if is_marked and height is not none and survey.shape.are_neighbors(cell, sink) {
        survey.is_way_out(sink) or survey.is_way_out(cell)
      }
    }
  }
}

// The land doesn't reach the border, and the gap around it, just west of its first cell, is small.
spec fn is_island(survey: Terrain, land: [Size]) -> Bool {
  is_group(survey.shape, survey.heights, true, land)
    and land.size > 0
    and survey.small_gaps.has(land[0] - 1)
    and every cell in land { not survey.shape.is_on_border(cell) }
}

// So no stream ends at a small gap, unless it's on an island.
pub spec fn are_on_islands(survey: Terrain, shores: Set<Size>) -> Bool {
  every cell in shores {
    any land: Group { is_island(survey, land.cells) and land.cells.has(cell) }
  }
}
