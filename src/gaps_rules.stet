// What gaps and islands are, in the terms that the claims use.
part of gaps

// The two differ at most in what's marked as a small gap or a shore.
pub spec fn is_same_ground(a: Terrain, b: Terrain) -> Bool {
  a.shape == b.shape
    and a.heights == b.heights
    and a.is_protected == b.is_protected
    and a.is_sink == b.is_sink
    and identical(a.other_ends, b.other_ends)
}

spec fn is_kind(survey: Terrain, has_data: Bool, cell: Int) -> Bool {
  0 <= cell < survey.heights.size and (survey.heights[cell] is not none) == has_data
}

// No cell is listed twice, and each but the first touches an earlier one.
spec fn is_joined(shape: Shape, cells: [Size]) -> Bool {
  (every at in 1..cells.size {
    any earlier in 0..at { shape.are_neighbors(cells[earlier], cells[at]) }
  })
    and every at in 0..cells.size {
      every earlier in 0..at { cells[earlier] != cells[at] }
    }
}

// The cells are joined and of one kind, and no other cell of that kind touches them.
spec fn is_group(survey: Terrain, has_data: Bool, cells: [Size]) -> Bool {
  opaque
  cells.size > 0 and is_joined(survey.shape, cells) and every cell in cells {
    is_kind(survey, has_data, cell) and cells[0] <= cell and every next in 0..survey.heights.size {
      if survey.shape.are_neighbors(cell, next) and is_kind(survey, has_data, next) {
        any other in cells { other == next }
      }
    }
  }
}

spec fn is_island(survey: Terrain, cells: [Size]) -> Bool {
  is_group(survey, true, cells) and every cell in cells { not survey.is_way_out(cell) }
}
