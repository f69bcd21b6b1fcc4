// Facts about the rules, for the proofs of the filling and the carving.
part of rules

pub proof fn can_drain_at_way_out(survey: Terrain, max_depth: Int, cell: Int, level: Int) {
  require survey.is_way_out(cell), is_allowed(survey, max_depth, cell, level)
  claim can_drain(survey, max_depth, cell, level)
}

pub proof fn can_drain_through(survey: Terrain, max_depth: Int, cell: Int, next: Int, level: Int) {
  require survey.shape.are_neighbors(cell, next), is_allowed(survey, max_depth, cell, level)
  require can_drain(survey, max_depth, next, level)
  claim can_drain(survey, max_depth, cell, level)

  prove every steps: Steps {
    if can_drain_within(survey, max_depth, next, level, steps.count) {
      can_drain_within(survey, max_depth, cell, level, Steps { count: steps.count + 1 }.count)
    }
  }
}

// A higher level or a looser limit never makes it harder.
pub proof fn can_drain_higher(
  survey: Terrain,
  depth: Int,
  deeper: Int,
  cell: Int,
  level: Int,
  higher: Int,
) {
  require depth <= deeper, level <= higher
  claim if can_drain(survey, depth, cell, level) { can_drain(survey, deeper, cell, higher) }

  prove every steps: Steps {
    if can_drain_within(survey, depth, cell, level, steps.count) {
      can_drain_within(survey, deeper, cell, higher, steps.count)
    }
  } by {
    can_drain_higher_within(survey, depth, deeper, cell, level, higher, steps.count)
  }
}

proof fn can_drain_higher_within(
  survey: Terrain,
  depth: Int,
  deeper: Int,
  cell: Int,
  level: Int,
  higher: Int,
  steps: Int,
) {
  require depth <= deeper, level <= higher
  decreases steps
  claim if can_drain_within(survey, depth, cell, level, steps) {
    can_drain_within(survey, deeper, cell, higher, steps)
  }

  if steps > 0 {
    prove every next in 0..survey.heights.size {
      if can_drain_within(survey, depth, next, level, steps - 1) {
        can_drain_within(survey, deeper, next, higher, steps - 1)
      }
    } by {
      can_drain_higher_within(survey, depth, deeper, next, level, higher, steps - 1)
    }
  }
}

pub proof fn drains_at_way_out(survey: Terrain, heights: [Height?], cell: Int) {
  require 0 <= cell < heights.size
  claim if survey.is_way_out(cell) and heights[cell] is not none { drains(survey, heights, cell) }

  prove if survey.is_way_out(cell) and heights[cell] is not none {
    drains_within(survey, heights, cell, Steps { count: 0 }.count)
  }
}

pub proof fn drains_through(survey: Terrain, heights: [Height?], cell: Int, next: Int) {
  require survey.shape.are_neighbors(cell, next), drains(survey, heights, next)
  require 0 <= cell < heights.size
    and heights[cell] is some(height)
    and is_at_most(heights, next, height)
  claim drains(survey, heights, cell)

  prove every steps: Steps {
    if drains_within(survey, heights, next, steps.count) {
      drains_within(survey, heights, cell, Steps { count: steps.count + 1 }.count)
    }
  }
}

// Nothing at or below the level has changed.
pub spec fn is_kept_below(before: [Height?], after: [Height?], level: Int) -> Bool {
  after.size == before.size and every cell in 0..before.size {
    if is_at_most(before, cell, level) { after[cell] == before[cell] }
  }
}

// Water never goes uphill, so a change to higher ground can't block it.
pub proof fn still_drains(survey: Terrain, before: [Height?], after: [Height?], level: Int) {
  require is_kept_below(before, after, level)
  claim every cell in 0..before.size {
    if is_at_most(before, cell, level) and drains(survey, before, cell) {
      drains(survey, after, cell)
    }
  } by {
    prove every steps: Steps {
      if drains_within(survey, before, cell, steps.count) {
        drains_within(survey, after, cell, steps.count)
      }
    } by {
      still_drains_within(survey, before, after, level, cell, steps.count)
    }
  }
}

proof fn still_drains_within(
  survey: Terrain,
  before: [Height?],
  after: [Height?],
  level: Int,
  cell: Int,
  steps: Int,
) {
  require is_kept_below(before, after, level)
  decreases steps
  claim if is_at_most(before, cell, level) and drains_within(survey, before, cell, steps) {
    drains_within(survey, after, cell, steps)
  }

  if steps > 0 {
    prove every next in 0..before.size {
      if is_at_most(before, next, level) and drains_within(survey, before, next, steps - 1) {
        drains_within(survey, after, next, steps - 1)
      }
    } by {
      still_drains_within(survey, before, after, level, next, steps - 1)
    }
  }
}
