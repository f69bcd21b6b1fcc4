// Why the search always finds a channel, and why none is cheaper.
part of carving

// All that one search is given.
spec data Site {
  survey: Terrain,
  max_depth: Int,
  heights: List<Height?>,
  is_drained: List<Bool>,
  pit: Pit,
} where heights.size == survey.heights.size, is_drained.size == heights.size

spec fn Site.allows(self, cell: Int) -> Bool { is_allowed(@survey, @max_depth, cell, @pit.level) }

spec fn Site.cut(self, cell: Int) -> Int { cut_at(@heights, cell, @pit.level) }

spec fn Site.is_mouth(self, cell: Int) -> Bool {
  is_below(@heights, cell, @pit.level)
    or @survey.is_at_exit(cell)
    or (0 <= cell < @is_drained.size and @is_drained[cell])
}

// The cells may be cut, each is beside the last, and only the first may be below the pit.
spec fn Site.is_linked(self, cells: [Size]) -> Bool {
  (every cell in cells { @allows(cell) }) and every at in 1..cells.size {
    @survey.are_neighbors(cells[at], cells[at - 1])
      and not is_below(@heights, cells[at], @pit.level)
  }
}

spec fn Site.is_channel(self, cells: [Size]) -> Bool {
  cells.size > 0 and @is_mouth(cells[0]) and @is_linked(cells)
}

// These cells and the pit are a channel, and no allowed channel would remove less height.
spec fn Site.is_cheapest(self, cells: [Size]) -> Bool {
  @is_channel(cells + [@pit.cell]) and every budget: Int {
    if has_channel(@survey, @max_depth, @heights, @pit.cell, @pit.level, budget) {
      cells.sum(cell => cut_at(@heights, cell, @pit.level)) <= budget
    }
  }
}

spec data Costs {
  of: List<Int?>,  // the cost at which the search reached each cell
  tide: Int,       // the cost that it last spread from
}

spec fn Costs.at(self, cell: Int) -> Int? {
  if 0 <= cell < @of.size { @of[cell] } else { none }
}

spec fn Costs.reach(self, cell: Int, cost: Int) -> Costs {
  require 0 <= cell < @of.size

  Costs { ..self, of: @of.with_item_at(cell, cost) }
}

spec fn leads_back(steps: [Step]) -> Bool {
  every at, step in steps {
    if step.previous is some(previous) { previous < at }
  }
}

// The cells from this step back to the pit, which is left out.
spec fn trail(steps: [Step], at: Int) -> [Size] {
  decreases at

  if 0 <= at < steps.size and steps[at].previous is some(previous) and previous < at {
    [steps[at].cell] + trail(steps, previous)
  } else {
    []
  }
}

// Each step is the pit, or adds one cell and its cost to an earlier step.
spec fn Site.has_steps(self, costs: Costs, steps: [Step]) -> Bool {
  every at, step in steps {
    @allows(step.cell)
      and costs.at(step.cell) is some(cost)
      and 0 <= cost <= at * 2_000_000_000
      and if step.previous is some(previous) {
        previous < at
          and @survey.are_neighbors(steps[previous].cell, step.cell)
          and not is_below(@heights, steps[previous].cell, @pit.level)
          and costs.at(steps[previous].cell) == cost - @cut(step.cell)
      } else {
        step.cell == @pit.cell and cost == 0
      }
  }
}

// Ties the costs to the search's own state.
spec fn Site.matches(self, costs: Costs, search: Search) -> Bool {
  costs.of.size == @heights.size
    and search.is_reached.size == @heights.size
    and search.steps.size == search.is_reached.count(is_set => is_set)
    and costs.at(@pit.cell) == 0
    and @has_steps(costs, search.steps)
    and (every cell in 0..@heights.size { search.is_reached[cell] == (costs.at(cell) is not none) })
    and (every cell in 0..@heights.size {
      if costs.at(cell) is some(cost) { cost <= costs.tide + @cut(cell) }
    })
    and is_heap(search.frontier.items(), is_cheaper)
    and every item in search.frontier.items() {
      item.step < search.steps.size
        and costs.at(search.steps[item.step].cell) == item.cost
        and item.cost >= costs.tide
    }
}

// The channel can't end here, and each neighbor that may be cut has been reached as cheaply as it
// would be from here.
spec fn Site.has_spread(self, costs: Costs, cell: Int, cost: Int) -> Bool {
  not @is_mouth(cell) and every next in 0..@heights.size {
    if @survey.are_neighbors(cell, next) and @allows(next) {
      costs.at(next) is some(reached) and reached <= cost + @cut(next)
    }
  }
}

// The search has spread from each cell that it reached, unless that's on the frontier or in hand.
spec fn Site.is_spreading(self, costs: Costs, search: Search, in_hand: Int?) -> Bool {
  every cell in 0..@heights.size {
    if costs.at(cell) is some(cost) and in_hand != cell {
      @has_spread(costs, cell, cost) or any item in search.frontier.items() {
        item.step < search.steps.size and search.steps[item.step].cell == cell
      }
    }
  }
}

// The search is at this cell's cost, and has spread from it in the first few ways.
spec fn Site.has_turned(self, costs: Costs, cell: Size, turns: Int) -> Bool {
  cell < @heights.size and costs.at(cell) == costs.tide and every turn, way in all_ways {
    if turn < turns and @survey.neighbor(cell, way) is some(next) and @allows(next) {
      costs.at(next) is some(reached) and reached <= costs.tide + @cut(next)
    }
  }
}

// The search has spread from each cell that costs less than the limit, or from all if it's none.
spec fn Site.has_spread_below(self, costs: Costs, limit: Int?) -> Bool {
  every cell in 0..@heights.size {
    if costs.at(cell) is some(cost) {
      @has_spread(costs, cell, cost) or (limit is some(least) and cost >= least)
    }
  }
}

proof fn starts_at_pit(site: Site, costs: Costs, search: Search) {
  require site.allows(site.pit.cell), costs.tide == 0
  require costs.of.size == search.is_reached.size == site.heights.size
  require search.steps.size
    == search.frontier.size
    == search.is_reached.count(is_set => is_set)
    == 1
  require search.steps[0] == Step { cell: site.pit.cell, previous: none }
  require search.frontier.items()[0] == Candidate { cost: 0, step: 0 }
  require every cell in 0..costs.of.size {
    search.is_reached[cell] == (cell == site.pit.cell)
      and costs.of[cell] == if cell == site.pit.cell { some(0) } else { none }
  }

  claim site.matches(costs, search) and site.is_spreading(costs, search, none)
}

proof fn full_turn_spreads(site: Site, costs: Costs, cell: Size) {
  require site.has_turned(costs, cell, all_ways.size), not site.is_mouth(cell)
  claim site.has_spread(costs, cell, costs.tide)
}

proof fn trail_is_linked(site: Site, costs: Costs, steps: [Step], at: Int) {
  require site.has_steps(costs, steps), 0 <= at < steps.size
  decreases at

  spec cells = trail(steps, at) + [site.pit.cell]
  claim cells[0] == steps[at].cell and site.is_linked(cells)
  claim costs.at(steps[at].cell)
    == trail(steps, at).sum(cell => cut_at(site.heights, cell, site.pit.level))

  if steps[at].previous is some(previous) { trail_is_linked(site, costs, steps, previous) }
}

// Any channel has to pass a cell that the search hasn't spread from, and those cost the tide or
// more.
proof fn none_is_cheaper(site: Site, costs: Costs) {
  require site.has_spread_below(costs, costs.tide),
    costs.at(site.pit.cell) == 0,
    site.cut(site.pit.cell) == 0
  claim every budget: Int {
    if has_channel(
      site.survey, site.max_depth, site.heights, site.pit.cell, site.pit.level, budget,
    ) {
      costs.tide <= budget
    }
  } by {
    prove every steps: rules.Steps {
      not rules.has_channel_within(
        site.survey, site.max_depth, site.heights, site.pit.cell, site.pit.level, budget,
        steps.count,
      )
    } by {
      none_is_cheaper_from(site, costs, site.pit.cell, budget, steps.count)
    }
  }
}

proof fn none_is_cheaper_from(site: Site, costs: Costs, cell: Int, budget: Int, steps: Int) {
  require site.has_spread_below(costs, costs.tide)
  decreases steps
  claim if costs.at(cell) is some(cost)
      and rules.has_channel_within(
        site.survey, site.max_depth, site.heights, cell, site.pit.level, budget, steps,
      ) {
    costs.tide <= cost + budget - site.cut(cell)
  }

  left = budget - site.cut(cell)
  if steps > 0 {
    prove every next in 0..site.heights.size {
      if costs.at(next) is some(cost)
          and rules.has_channel_within(
            site.survey,
            site.max_depth,
            site.heights,
            next,
            site.pit.level,
            left,
            steps - 1,
          ) {
        costs.tide <= cost + left - site.cut(next)
      }
    } by {
      none_is_cheaper_from(site, costs, next, left, steps - 1)
    }
  }
}

// A search that has spread from all that it reached has shown that the pit can't be drained.
proof fn is_shut_in(site: Site, costs: Costs) {
  require site.has_spread_below(costs, none), costs.at(site.pit.cell) is not none
  claim not can_drain(site.survey, site.max_depth, site.pit.cell, site.pit.level)

  prove every steps: rules.Steps {
    not rules.can_drain_within(
      site.survey, site.max_depth, site.pit.cell, site.pit.level, steps.count,
    )
  } by {
    no_channel_from(site, costs, site.pit.cell, steps.count)
  }
}

proof fn no_channel_from(site: Site, costs: Costs, cell: Int, steps: Int) {
  require site.has_spread_below(costs, none)
  decreases steps
  claim costs.at(cell) is none
    or not rules.can_drain_within(site.survey, site.max_depth, cell, site.pit.level, steps)

  if steps > 0 {
    prove every next in 0..site.heights.size {
      costs.at(next) is none
        or not rules.can_drain_within(site.survey, site.max_depth, next, site.pit.level, steps - 1)
    } by {
      no_channel_from(site, costs, next, steps - 1)
    }
  }
}
