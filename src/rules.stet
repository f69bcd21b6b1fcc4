// The rules of NOTES.md about heights, in the terms that the claims use. They call none of the
// program's code. `survey` gives the grid, the masks and the culverts, and `heights` is the ground
// in question.
import ./terrain { Height, Terrain }

part rules_lemmas

// Whether the rules let a cell of the survey end up at this height.
pub spec fn is_allowed(survey: Terrain, max_depth: Int, cell: Int, height: Int) -> Bool {
  0 <= cell < survey.heights.size
    and survey.heights[cell] is some(surveyed)
    and surveyed - height <= max_depth
    and not (survey.is_protected[cell] and height < surveyed)
}

// The same cells have data as in the survey, and each has a height that's allowed.
pub spec fn keeps_limits(survey: Terrain, max_depth: Int, heights: [Height?]) -> Bool {
  heights.size == survey.heights.size and every cell in 0..heights.size {
    if heights[cell] is some(height) {
      is_allowed(survey, max_depth, cell, height)
    } else {
      survey.heights[cell] is none
    }
  }
}

pub spec data Steps { count: Int }

// A way leads from the cell to an exit, and every cell on it is allowed to be as low as `level`.
// With a `max_depth` of 0, this says that water at that level can leave the survey as it is.
pub spec fn can_drain(survey: Terrain, max_depth: Int, cell: Int, level: Int) -> Bool {
  opaque
  any steps: Steps {
    can_drain_within(survey, max_depth, cell, level, steps.count)
  }
}

pub spec fn can_drain_within(
  survey: Terrain,
  max_depth: Int,
  cell: Int,
  level: Int,
  steps: Int,
) -> Bool {
  decreases steps

  if steps < 0 or not is_allowed(survey, max_depth, cell, level) { return false }
  survey.is_at_exit(cell)
    or (steps > 0 and any next in 0..survey.heights.size {
      survey.are_neighbors(cell, next)
        and can_drain_within(survey, max_depth, next, level, steps - 1)
    })
}

// No cell is higher, so water at this level passes over any ground.
pub const top_level = 1_000_000_000

// From each cell that has data, neighbors that have data lead to an exit, however steeply.
pub spec fn none_is_shut_in(survey: Terrain) -> Bool {
  every cell, height in survey.heights { height is none or can_drain(survey, 0, cell, top_level) }
}

// Allowed cuts could drain any cell at the height that it has.
pub spec fn all_can_drain(survey: Terrain, max_depth: Int, heights: [Height?]) -> Bool {
  every cell, height in heights {
    if height is some(level) { can_drain(survey, max_depth, cell, level) }
  }
}

// A cell is above its surveyed height only if no allowed cuts could drain it at any lower level.
pub spec fn fills_least(survey: Terrain, max_depth: Int, heights: [Height?]) -> Bool {
  heights.size == survey.heights.size and every cell in 0..heights.size {
    if heights[cell] is some(now) and survey.heights[cell] is some(was) and now > was {
      not can_drain(survey, max_depth, cell, now - 1)
    }
  }
}

pub spec fn is_below(heights: [Height?], cell: Int, level: Int) -> Bool {
  0 <= cell < heights.size and heights[cell] is some(height) and height < level
}

pub spec fn is_at_most(heights: [Height?], cell: Int, level: Int) -> Bool {
  is_below(heights, cell, level + 1)
}

// How much a channel at this level takes off the cell.
pub spec fn cut_at(heights: [Height?], cell: Int, level: Int) -> Int {
  if 0 <= cell < heights.size and heights[cell] is some(height) {
    max(height - level, 0)
  } else {
    0
  }
}

// An allowed channel at this level leads from the cell to lower ground or an exit, and removes no
// more than the budget.
pub spec fn has_channel(
  survey: Terrain,
  max_depth: Int,
  heights: [Height?],
  cell: Int,
  level: Int,
  budget: Int,
) -> Bool {
  opaque
  any steps: Steps {
    has_channel_within(survey, max_depth, heights, cell, level, budget, steps.count)
  }
}

pub spec fn has_channel_within(
  survey: Terrain,
  max_depth: Int,
  heights: [Height?],
  cell: Int,
  level: Int,
  budget: Int,
  steps: Int,
) -> Bool {
  decreases steps

  left = budget - cut_at(heights, cell, level)
  if steps < 0 or left < 0 or not is_allowed(survey, max_depth, cell, level) { return false }
  is_below(heights, cell, level)
    or survey.is_at_exit(cell)
    or (steps > 0 and any next in 0..heights.size {
      survey.are_neighbors(cell, next)
        and has_channel_within(survey, max_depth, heights, next, level, left, steps - 1)
    })
}

// Water can run from the cell to an exit, and never go uphill.
pub spec fn drains(survey: Terrain, heights: [Height?], cell: Int) -> Bool {
  opaque
  any steps: Steps { drains_within(survey, heights, cell, steps.count) }
}

pub spec fn drains_within(survey: Terrain, heights: [Height?], cell: Int, steps: Int) -> Bool {
  decreases steps

  if steps < 0 or not 0 <= cell < heights.size { return false }
  height = heights[cell] else return false
  survey.is_at_exit(cell)
    or (steps > 0 and any next in 0..heights.size {
      survey.are_neighbors(cell, next)
        and is_at_most(heights, next, height)
        and drains_within(survey, heights, next, steps - 1)
    })
}

pub spec fn drains_everywhere(survey: Terrain, heights: [Height?]) -> Bool {
  every cell in 0..heights.size { heights[cell] is none or drains(survey, heights, cell) }
}

// A cell is below its surveyed height only if it's in a channel.
pub spec fn cuts_only_channels(survey: Terrain, heights: [Height?]) -> Bool {
  heights.size == survey.heights.size and every cell in 0..heights.size {
    if heights[cell] is some(now) and survey.heights[cell] is some(was) and now < was {
      is_in_channel(survey, heights, cell, now)
    }
  }
}

// The cell is at this level, and so are cells that join it to a pit in a hollow of the survey.
pub spec fn is_in_channel(survey: Terrain, heights: [Height?], cell: Int, level: Height) -> Bool {
  opaque
  any steps: Steps {
    is_in_channel_within(survey, heights, cell, level, steps.count)
  }
}

pub spec fn is_in_channel_within(
  survey: Terrain,
  heights: [Height?],
  cell: Int,
  level: Height,
  steps: Int,
) -> Bool {
  decreases steps

  if steps < 0 or not 0 <= cell < heights.size or heights[cell] != level { return false }
  is_in_hollow(survey, cell, level)
    or (steps > 0 and any next in 0..heights.size {
      survey.are_neighbors(cell, next)
        and is_in_channel_within(survey, heights, next, level, steps - 1)
    })
}

// In the survey, water could stand on the cell at this level, and would have no way to leave.
pub spec fn is_in_hollow(survey: Terrain, cell: Int, level: Int) -> Bool {
  is_at_most(survey.heights, cell, level) and not can_drain(survey, 0, cell, level)
}
