// Why the flood reaches every cell that leads to an exit, at the lowest level that any way could.
part of fallback

const lowest_floor = -3_000_000_000

spec data Flood {
  survey: Terrain,
  max_depth: Int,
  levels: List<Int?>,  // the level at which it reached each cell
  tide: Int,           // the level that it last spread from
} where levels.size == survey.heights.size, max_depth >= 0

spec fn Flood.reach(self, cell: Int, level: Int) -> Flood {
  require 0 <= cell < @levels.size

  Flood { ..self, levels: @levels.with_item_at(cell, level) }
}

spec fn Flood.floor(self, cell: Int) -> Int {
  require 0 <= cell < @levels.size

  Int(@survey.heights[cell] else 0) - if @survey.is_protected[cell] { 0 } else { @max_depth }
}

// Ties the flood to the code's variables.
spec fn Flood.matches(
  self,
  survey: Terrain,
  max_depth: Int,
  heights: [Height?],
  is_reached: [Bool],
  front: [FrontCell],
) -> Bool {
  identical(@survey, survey)
    and @max_depth == max_depth
    and @has_filled(heights)
    and is_reached.size == @levels.size
    and (every cell in 0..@levels.size { is_reached[cell] == (@levels[cell] is not none) })
    and is_heap(front, is_lower)
    and every item in front {
      item.cell < @levels.size and @levels[item.cell] == item.level and item.level >= @tide
    }
}

// Each cell that the flood has reached can drain at that level, and is raised to it.
spec fn Flood.has_filled(self, heights: [Height?]) -> Bool {
  heights.size == @levels.size and every cell in 0..heights.size {
    if @levels[cell] is some(level) {
      @survey.heights[cell] is some(was)
        and heights[cell] is some(now)
        and now == max(Int(was), level)
        and can_drain(@survey, @max_depth, cell, level)
        and level <= max(@floor(cell), @tide)
    } else {
      heights[cell] == @survey.heights[cell]
    }
  }
}

// The flood has reached each exit before the cell `end`, at its floor.
spec fn Flood.has_started(self, end: Int) -> Bool {
  every cell in 0..@levels.size {
    if cell < end and @survey.is_at_exit(cell) { @levels[cell] == @floor(cell) }
  }
}

// Each neighbor has been reached, and no higher than it would be from this cell at this level.
spec fn Flood.has_spread(self, cell: Int, level: Int) -> Bool {
  every next in 0..@levels.size {
    if @survey.are_neighbors(cell, next) and @survey.heights[next] is not none {
      @levels[next] is some(reached) and reached <= max(@floor(next), level)
    }
  }
}

// The flood has spread from each cell that it reached, unless that's on the front or in hand.
spec fn Flood.is_spreading(self, front: [FrontCell], in_hand: Int?) -> Bool {
  every cell in 0..@levels.size {
    if @levels[cell] is some(level) and in_hand != cell {
      @has_spread(cell, level) or any item in front { item.cell == cell }
    }
  }
}

// The flood is at this cell's level, and has spread from it in the first few ways.
spec fn Flood.has_turned(self, from: FrontCell, turns: Int) -> Bool {
  from.cell < @levels.size
    and @levels[from.cell] == from.level
    and @tide == from.level
    and every turn, way in all_ways {
      if turn < turns
          and @survey.neighbor(from.cell, way) is some(next)
          and @survey.heights[next] is not none {
        @levels[next] is some(reached) and reached <= max(@floor(next), from.level)
      }
    }
}

spec fn Flood.is_settled(self) -> Bool { @has_started(@levels.size) and @is_spreading([], none) }

proof fn full_turn_spreads(flood: Flood, from: FrontCell) {
  require flood.has_turned(from, all_ways.size)
  claim flood.has_spread(from.cell, from.level)
}

proof fn no_way_is_lower(flood: Flood, cell: Int, level: Int, steps: Int) {
  require flood.is_settled(), 0 <= cell < flood.levels.size
  decreases steps
  claim if rules.can_drain_within(flood.survey, flood.max_depth, cell, level, steps) {
    flood.levels[cell] is some(reached) and reached <= level
  }

  if steps > 0 {
    prove every next in 0..flood.levels.size {
      if rules.can_drain_within(flood.survey, flood.max_depth, next, level, steps - 1) {
        flood.levels[next] is some(reached) and reached <= level
      }
    } by {
      no_way_is_lower(flood, next, level, steps - 1)
    }
  }
}

proof fn settled_flood_is_right(flood: Flood, heights: [Height?]) {
  require flood.is_settled(), flood.has_filled(heights)
  claim fills_least(flood.survey, flood.max_depth, heights)
  claim every cell, height in heights {
    if height is some(level) and flood.levels[cell] is not none {
      can_drain(flood.survey, flood.max_depth, cell, level)
    }
  }

  claim every cell in 0..heights.size {
    if can_drain(flood.survey, 0, cell, rules.top_level) { flood.levels[cell] is not none }
  } by {
    rules.can_drain_higher(flood.survey, 0, flood.max_depth, cell, rules.top_level, rules.top_level)
  }

  Flood { survey, max_depth, levels, .. } = flood
  prove every cell in 0..heights.size {
    if heights[cell] is some(height) and levels[cell] is not none {
      can_drain(survey, max_depth, cell, height)
    }
  } by {
    if levels[cell] is some(level) and heights[cell] is some(height) {
      rules.can_drain_higher(survey, max_depth, max_depth, cell, level, height)
    }
  }

  prove every cell in 0..heights.size {
    if levels[cell] is some(level) { not can_drain(survey, max_depth, cell, level - 1) }
  } by {
    level = levels[cell] else 0
    prove every steps: rules.Steps {
      not rules.can_drain_within(survey, max_depth, cell, level - 1, steps.count)
    } by {
      no_way_is_lower(flood, cell, level - 1, steps.count)
    }
  }
}
