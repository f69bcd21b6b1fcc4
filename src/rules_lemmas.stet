// Facts about the rules, for the proofs of the filling and the carving.
part of rules

pub proof fn can_drain_at_way_out(survey: Terrain, max_depth: Int, cell: Int, level: Int) {
  require survey.is_way_out(cell), is_allowed(survey, max_depth, cell, level)
  claim can_drain(survey, max_depth, cell, level)
}

pub proof fn can_drain_through(survey: Terrain, max_depth: Int, cell: Int, next: Int, level: Int) {
  require survey.shape.are_neighbors(cell, next), is_allowed(survey, max_depth, cell, level)
  require can_drain(survey, max_depth, next, level)
  claim can_drain(survey, max_depth, cell, level)

  prove every steps: Steps {
    if can_drain_within(survey, max_depth, next, level, steps.count) {
      can_drain_within(survey, max_depth, cell, level, Steps { count: steps.count + 1 }.count)
    }
  }
}

// A higher level or a looser limit never makes it harder.
pub proof fn can_drain_higher(
  survey: Terrain,
  depth: Int,
  deeper: Int,
  cell: Int,
  level: Int,
  higher: Int,
) {
  require depth <= deeper, level <= higher
  claim if can_drain(survey, depth, cell, level) { can_drain(survey, deeper, cell, higher) }

  prove every steps: Steps {
    if can_drain_within(survey, depth, cell, level, steps.count) {
      can_drain_within(survey, deeper, cell, higher, steps.count)
    }
  } by {
    can_drain_higher_within(survey, depth, deeper, cell, level, higher, steps.count)
  }
}

proof fn can_drain_higher_within(
  survey: Terrain,
  depth: Int,
  deeper: Int,
  cell: Int,
  level: Int,
  higher: Int,
  steps: Int,
) {
  require depth <= deeper, level <= higher
  decreases steps
  claim if can_drain_within(survey, depth, cell, level, steps) {
    can_drain_within(survey, deeper, cell, higher, steps)
  }

  if steps > 0 {
    prove every next in 0..survey.heights.size {
      if can_drain_within(survey, depth, next, level, steps - 1) {
        can_drain_within(survey, deeper, next, higher, steps - 1)
      }
    } by {
      can_drain_higher_within(survey, depth, deeper, next, level, higher, steps - 1)
    }
  }
}
