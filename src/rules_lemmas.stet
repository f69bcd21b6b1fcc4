// Facts about the rules, for the proofs of the filling and the carving.
part of rules

// A flood marks each cell as it starts to wait, so this falls with each cell that it takes.
pub spec fn work_left(is_marked: [Bool], waiting: Int) -> Int {
  is_marked.count(is_set => not is_set) + waiting
}

pub proof fn can_drain_at_exit(survey: Terrain, max_depth: Int, cell: Int, level: Int) {
  require survey.is_at_exit(cell), is_allowed(survey, max_depth, cell, level)
  claim can_drain(survey, max_depth, cell, level)
}

pub proof fn can_drain_through(survey: Terrain, max_depth: Int, cell: Int, next: Int, level: Int) {
  require survey.are_neighbors(cell, next), is_allowed(survey, max_depth, cell, level)
  require can_drain(survey, max_depth, next, level)
  claim can_drain(survey, max_depth, cell, level)

  prove every steps: Steps {
    if can_drain_within(survey, max_depth, next, level, steps.count) {
      can_drain_within(survey, max_depth, cell, level, Steps { count: steps.count + 1 }.count)
    }
  }
}

// A higher level or a looser limit never makes it harder.
pub proof fn can_drain_higher(
  survey: Terrain,
  depth: Int,
  deeper: Int,
  cell: Int,
  level: Int,
  higher: Int,
) {
  require depth <= deeper, level <= higher
  claim if can_drain(survey, depth, cell, level) { can_drain(survey, deeper, cell, higher) }

  prove every steps: Steps {
    if can_drain_within(survey, depth, cell, level, steps.count) {
      can_drain_within(survey, deeper, cell, higher, steps.count)
    }
  } by {
    can_drain_higher_within(survey, depth, deeper, cell, level, higher, steps.count)
  }
}

proof fn can_drain_higher_within(
  survey: Terrain,
  depth: Int,
  deeper: Int,
  cell: Int,
  level: Int,
  higher: Int,
  steps: Int,
) {
  require depth <= deeper, level <= higher
  decreases steps
  claim if can_drain_within(survey, depth, cell, level, steps) {
    can_drain_within(survey, deeper, cell, higher, steps)
  }

  if steps > 0 {
    prove every next in 0..survey.heights.size {
      if can_drain_within(survey, depth, next, level, steps - 1) {
        can_drain_within(survey, deeper, next, higher, steps - 1)
      }
    } by {
      can_drain_higher_within(survey, depth, deeper, next, level, higher, steps - 1)
    }
  }
}

pub proof fn drains_at_exit(survey: Terrain, heights: [Height?], cell: Int) {
  require 0 <= cell < heights.size
  claim if survey.is_at_exit(cell) and heights[cell] is not none { drains(survey, heights, cell) }
}

pub proof fn drains_through(survey: Terrain, heights: [Height?], cell: Int, next: Int) {
  require survey.are_neighbors(cell, next), drains(survey, heights, next)
  require 0 <= cell < heights.size
    and heights[cell] is some(height)
    and is_at_most(heights, next, height)
  claim drains(survey, heights, cell)

  prove every steps: Steps {
    if drains_within(survey, heights, next, steps.count) {
      drains_within(survey, heights, cell, Steps { count: steps.count + 1 }.count)
    }
  }
}

// Nothing at or below the level has changed.
pub spec fn is_kept_below(before: [Height?], after: [Height?], level: Int) -> Bool {
  after.size == before.size and every cell in 0..before.size {
    if is_at_most(before, cell, level) { after[cell] == before[cell] }
  }
}

// Water never goes uphill, so a change to higher ground can't block it.
pub proof fn still_drains(survey: Terrain, before: [Height?], after: [Height?], level: Int) {
  require is_kept_below(before, after, level)
  claim every cell in 0..before.size {
    if is_at_most(before, cell, level) and drains(survey, before, cell) {
      drains(survey, after, cell)
    }
  } by {
    prove every steps: Steps {
      if drains_within(survey, before, cell, steps.count) {
        drains_within(survey, after, cell, steps.count)
      }
    } by {
      still_drains_within(survey, before, after, level, cell, steps.count)
    }
  }
}

proof fn still_drains_within(
  survey: Terrain,
  before: [Height?],
  after: [Height?],
  level: Int,
  cell: Int,
  steps: Int,
) {
  require is_kept_below(before, after, level)
  decreases steps
  claim if is_at_most(before, cell, level) and drains_within(survey, before, cell, steps) {
    drains_within(survey, after, cell, steps)
  }

  if steps > 0 {
    prove every next in 0..before.size {
      if is_at_most(before, next, level) and drains_within(survey, before, next, steps - 1) {
        drains_within(survey, after, next, steps - 1)
      }
    } by {
      still_drains_within(survey, before, after, level, next, steps - 1)
    }
  }
}

// A terrain that keeps the limits shows that allowed cuts can drain any cell that drains in it.
proof fn drained_can_drain(
  survey: Terrain,
  max_depth: Int,
  heights: [Height?],
  cell: Int,
  level: Int,
) {
  require keeps_limits(survey, max_depth, heights)
  claim if is_at_most(heights, cell, level) and drains(survey, heights, cell) {
    can_drain(survey, max_depth, cell, level)
  }

  prove every steps: Steps {
    if is_at_most(heights, cell, level) and drains_within(survey, heights, cell, steps.count) {
      can_drain_within(survey, max_depth, cell, level, steps.count)
    }
  } by {
    drained_can_drain_within(survey, max_depth, heights, cell, level, steps.count)
  }
}

proof fn drained_can_drain_within(
  survey: Terrain,
  max_depth: Int,
  heights: [Height?],
  cell: Int,
  level: Int,
  steps: Int,
) {
  require keeps_limits(survey, max_depth, heights)
  decreases steps
  claim if is_at_most(heights, cell, level) and drains_within(survey, heights, cell, steps) {
    can_drain_within(survey, max_depth, cell, level, steps)
  }

  if steps > 0 {
    prove every next in 0..heights.size {
      if is_at_most(heights, next, level) and drains_within(survey, heights, next, steps - 1) {
        can_drain_within(survey, max_depth, next, level, steps - 1)
      }
    } by {
      drained_can_drain_within(survey, max_depth, heights, next, level, steps - 1)
    }
  }
}

// The filling never blocks a way that water had in the survey, so that way needs no cut.
pub proof fn open_way_is_free(
  survey: Terrain,
  max_depth: Int,
  heights: [Height?],
  cell: Int,
  level: Int,
) {
  require max_depth >= 0,
    keeps_limits(survey, max_depth, heights),
    fills_least(survey, max_depth, heights)
  claim if can_drain(survey, 0, cell, level) {
    has_channel(survey, max_depth, heights, cell, level, 0)
  }

  prove every steps: Steps {
    if can_drain_within(survey, 0, cell, level, steps.count) {
      has_channel_within(survey, max_depth, heights, cell, level, 0, steps.count)
    }
  } by {
    open_way_is_free_within(survey, max_depth, heights, cell, level, steps)
  }
}

proof fn open_way_is_free_within(
  survey: Terrain,
  max_depth: Int,
  heights: [Height?],
  cell: Int,
  level: Int,
  steps: Steps,
) {
  require max_depth >= 0,
    keeps_limits(survey, max_depth, heights),
    fills_least(survey, max_depth, heights)
  decreases steps.count
  claim if can_drain_within(survey, 0, cell, level, steps.count) {
    has_channel_within(survey, max_depth, heights, cell, level, 0, steps.count)
  }

  if 0 <= cell < heights.size and heights[cell] is some(now) and now > level {
    can_drain_higher(survey, 0, max_depth, cell, level, now - 1)
  }

  if steps.count > 0 {
    prove every next in 0..heights.size {
      if can_drain_within(survey, 0, next, level, steps.count - 1) {
        has_channel_within(survey, max_depth, heights, next, level, 0, steps.count - 1)
      }
    } by {
      open_way_is_free_within(survey, max_depth, heights, next, level, Steps {
        count: steps.count - 1,
      })
    }
  }
}

pub proof fn in_channel_through(
  survey: Terrain,
  heights: [Height?],
  cell: Size,
  next: Size,
  level: Height,
) {
  require cell < heights.size and heights[cell] == level, next < heights.size
  require survey.are_neighbors(cell, next), is_in_channel(survey, heights, next, level)
  claim is_in_channel(survey, heights, cell, level)

  prove every steps: Steps {
    if is_in_channel_within(survey, heights, next, level, steps.count) {
      is_in_channel_within(survey, heights, cell, level, Steps { count: steps.count + 1 }.count)
    }
  }
}

pub proof fn still_in_channel(survey: Terrain, before: [Height?], after: [Height?], level: Int) {
  require is_kept_below(before, after, level)
  claim every cell in 0..before.size {
    if before[cell] is some(height)
        and height <= level
        and is_in_channel(survey, before, cell, height) {
      is_in_channel(survey, after, cell, height)
    }
  } by {
    if before[cell] is some(height) {
      prove every steps: Steps {
        if is_in_channel_within(survey, before, cell, height, steps.count) {
          is_in_channel_within(survey, after, cell, height, steps.count)
        }
      } by {
        still_in_channel_within(survey, before, after, cell, height, steps.count)
      }
    }
  }
}

proof fn still_in_channel_within(
  survey: Terrain,
  before: [Height?],
  after: [Height?],
  cell: Int,
  level: Height,
  steps: Int,
) {
  require is_kept_below(before, after, level)
  decreases steps
  claim if is_in_channel_within(survey, before, cell, level, steps) {
    is_in_channel_within(survey, after, cell, level, steps)
  }

  if steps > 0 {
    prove every next in 0..before.size {
      if is_in_channel_within(survey, before, next, level, steps - 1) {
        is_in_channel_within(survey, after, next, level, steps - 1)
      }
    } by {
      still_in_channel_within(survey, before, after, next, level, steps - 1)
    }
  }
}

// A channel starts in a hollow, so a survey that drains everywhere has none.
proof fn drained_survey_has_no_channel(
  survey: Terrain,
  heights: [Height?],
  cell: Int,
  level: Height,
  steps: Int,
) {
  require drains_everywhere(survey, survey.heights)
  decreases steps
  claim not is_in_channel_within(survey, heights, cell, level, steps)

  drained_can_drain(survey, 0, survey.heights, cell, level)
  if steps > 0 {
    prove every next in 0..heights.size {
      not is_in_channel_within(survey, heights, next, level, steps - 1)
    } by {
      drained_survey_has_no_channel(survey, heights, next, level, steps - 1)
    }
  }
}

// No cell is filled higher than it is in any other terrain that keeps the limits and drains it. The
// old module's filling is meant to be one of those.
pub proof fn no_other_terrain_fills_less(
  survey: Terrain,
  max_depth: Int,
  heights: [Height?],
  other: [Height?],
  cell: Int,
) {
  require fills_least(survey, max_depth, heights)
  require keeps_limits(survey, max_depth, other),
    0 <= cell < other.size,
    drains(survey, other, cell)
  claim if heights[cell] is some(now) and is_below(survey.heights, cell, now) {
    not is_below(other, cell, now)
  }

  if heights[cell] is some(now) { drained_can_drain(survey, max_depth, other, cell, now - 1) }
}

pub proof fn drained_survey_is_left_alone(survey: Terrain, max_depth: Int, heights: [Height?]) {
  require max_depth >= 0, keeps_limits(survey, max_depth, heights)
  require fills_least(survey, max_depth, heights), cuts_only_channels(survey, heights)
  claim if drains_everywhere(survey, survey.heights) { heights == survey.heights }

  if drains_everywhere(survey, survey.heights) {
    prove every cell in 0..heights.size { heights[cell] == survey.heights[cell] } by {
      if heights[cell] is some(now) {
        prove every steps: Steps {
          not is_in_channel_within(survey, heights, cell, now, steps.count)
        } by {
          drained_survey_has_no_channel(survey, heights, cell, now, steps.count)
        }
      }
    }
  }
}
