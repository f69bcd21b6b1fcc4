// Why every cell drains once each pit has its channel, and why nothing else is cut.
part of carving

// The pits are in order, and every other cell is an exit or has a way down.
spec fn are_the_pits(survey: Terrain, heights: [Height?], pits: [Pit]) -> Bool {
  (every pit in pits { pit.cell < heights.size and heights[pit.cell] == pit.level })
    and (every later in 0..pits.size {
      every earlier in 0..later { pits[earlier].level <= pits[later].level }
    })
    and every cell in 0..heights.size {
      not is_pit(survey, heights, cell) or any pit in pits { pit.cell == cell }
    }
}

spec fn is_pit(survey: Terrain, heights: [Height?], cell: Int) -> Bool {
  0 <= cell < heights.size
    and heights[cell] is some(height)
    and not survey.is_at_exit(cell)
    and every next in 0..heights.size {
      not (survey.are_neighbors(cell, next) and is_below(heights, next, height))
    }
}

// The channel's cells are cut down to the level, and the rest are as they were.
spec fn is_cut(before: [Height?], after: [Height?], channel: [Size], level: Height) -> Bool {
  after.size == before.size and every cell in 0..before.size {
    after[cell]
      == if channel.has(cell) and cut_at(before, cell, level) > 0 {
        some(level)
      } else {
        before[cell]
      }
  }
}

// Each marked cell drains, and is too low for a channel at this level to cut it.
spec fn are_marks_true(
  survey: Terrain,
  heights: [Height?],
  is_drained: [Bool],
  level: Int,
) -> Bool {
  is_drained.size == heights.size and every cell in 0..heights.size {
    if is_drained[cell] {
      is_at_most(heights, cell, level) and drains(survey, heights, cell)
    }
  }
}

// What the carving starts from: the terrain after the fallback filling, and its pits.
spec data Plan { survey: Terrain, max_depth: Int, filled: List<Height?>, pits: List<Pit> }
  where keeps_limits(survey, max_depth, filled),
    are_the_pits(survey, filled, pits),
    max_depth >= 0,
    fallback.only_raises(survey.heights, filled),
    rules.fills_least(survey, max_depth, filled)

// The level of the next pit after the first few. When there are no more, it's above every cell.
spec fn Plan.level(self, done: Int) -> Int {
  if 0 <= done < @pits.size { @pits[done].level } else { 1_000_000_001 }
}

// The first few pits drain, and so does each cell that has been cut.
spec fn Plan.has_drained(self, done: Int, heights: [Height?]) -> Bool {
  keeps_limits(@survey, @max_depth, heights)
    and (every at, pit in @pits { at >= done or drains(@survey, heights, pit.cell) })
    and every cell in 0..heights.size {
      heights[cell] == @filled[cell]
        or (@filled[cell] is some(was)
          and is_below(heights, cell, was)
          and is_at_most(heights, cell, @level(done))
          and drains(@survey, heights, cell))
    }
}

// The site is that of the next pit after the first few.
spec fn Plan.is_at(self, done: Int, site: Site) -> Bool {
  0 <= done < @pits.size
    and @pits[done] == site.pit
    and identical(site.survey, @survey)
    and site.max_depth == @max_depth
    and @has_drained(done, site.heights)
}

// Going down from a cell that's lower than the next pit leads to one that's known to drain.
proof fn lower_cell_drains(plan: Plan, done: Int, heights: [Height?], cell: Int) {
  require 0 <= done <= plan.pits.size,
    plan.has_drained(done, heights),
    is_below(heights, cell, plan.level(done))
  decreases (heights[cell] else 0) + 1_000_000_000
  claim drains(plan.survey, heights, cell)

  if heights[cell] is some(height) and heights[cell] == plan.filled[cell] {
    prove every next in 0..heights.size {
      if plan.survey.are_neighbors(cell, next) and is_below(plan.filled, next, height) {
        drains(plan.survey, heights, cell)
      }
    } by {
      lower_cell_drains(plan, done, heights, next)
      rules.drains_through(plan.survey, heights, cell, next)
    }
  }
}

proof fn lower_cells_drain(plan: Plan, done: Int, heights: [Height?]) {
  require 0 <= done <= plan.pits.size, plan.has_drained(done, heights)
  claim every cell in 0..heights.size {
    if is_below(heights, cell, plan.level(done)) { drains(plan.survey, heights, cell) }
  } by {
    lower_cell_drains(plan, done, heights, cell)
  }
}

// Once a channel's mouth drains, so does each cell up it.
proof fn channel_drains(site: Site, cells: [Size], after: [Height?], at: Int) {
  require site.is_channel(cells), 0 <= at < cells.size, after.size == site.heights.size
  require is_level(site, cells, after), drains(site.survey, after, cells[0])
  decreases at
  claim drains(site.survey, after, cells[at])

  if at > 0 {
    channel_drains(site, cells, after, at - 1)
    rules.drains_through(site.survey, after, cells[at], cells[at - 1])
  }
}

// The channel is level with its pit, except that its mouth may be lower.
spec fn is_level(site: Site, cells: [Size], after: [Height?]) -> Bool {
  every at, cell in cells {
    is_at_most(after, cell, site.pit.level) and (at == 0 or after[cell] == site.pit.level)
  }
}

proof fn cut_drains_pit(plan: Plan, done: Int, site: Site, channel: [Size], after: [Height?]) {
  require plan.is_at(done, site), site.is_channel(channel + [site.pit.cell])
  require are_marks_true(site.survey, site.heights, site.is_drained, site.pit.level)
  require is_cut(site.heights, after, channel, site.pit.level)
  claim plan.has_drained(done + 1, after)
  claim are_marks_true(site.survey, after, site.is_drained, site.pit.level)

  cells = channel + [site.pit.cell]
  lower_cells_drain(plan, done, site.heights)
  rules.still_drains(site.survey, site.heights, after, site.pit.level)
  prove is_level(site, cells, after)
  rules.drains_at_exit(site.survey, after, cells[0])
  prove every at in 0..cells.size { drains(site.survey, after, cells[at]) } by {
    channel_drains(site, cells, after, at)  // The mouth is lower ground, marked or an exit.
  }

  prove drains(site.survey, after, cells[channel.size])
  prove every at, cell in channel { cells[at] == cell and drains(site.survey, after, cell) }
}

// Carving raises nothing.
proof fn still_fills_least(plan: Plan, done: Int, heights: [Height?]) {
  require plan.has_drained(done, heights)
  claim rules.fills_least(plan.survey, plan.max_depth, heights)

  prove every cell in 0..heights.size {
    if heights[cell] is some(now)
        and plan.filled[cell] is some(was)
        and can_drain(plan.survey, plan.max_depth, cell, now - 1) {
      can_drain(plan.survey, plan.max_depth, cell, was - 1)
    }
  } by {
    if heights[cell] is some(now) and plan.filled[cell] is some(was) {
      rules.can_drain_higher(plan.survey, plan.max_depth, plan.max_depth, cell, now - 1, was - 1)
    }
  }
}

proof fn joins_pit(site: Site, cells: [Size], after: [Height?], at: Int) {
  require site.is_channel(cells), 0 <= at < cells.size, after.size == site.heights.size
  require is_level(site, cells, after), after[cells[at]] == site.pit.level
  require rules.is_in_hollow(site.survey, cells[cells.size - 1], site.pit.level)
  decreases cells.size - at
  claim rules.is_in_channel(site.survey, after, cells[at], site.pit.level)

  if at + 1 < cells.size {
    joins_pit(site, cells, after, at + 1)
    rules.in_channel_through(site.survey, after, cells[at], cells[at + 1], site.pit.level)
  }
}

// A pit that isn't in a hollow has a channel that's free, so its cheapest one cuts nothing.
proof fn cut_is_a_channel(plan: Plan, done: Int, site: Site, channel: [Size], after: [Height?]) {
  require plan.is_at(done, site), site.is_cheapest(channel)
  require is_cut(site.heights, after, channel, site.pit.level)
  require rules.cuts_only_channels(site.survey, site.heights)
  claim rules.cuts_only_channels(site.survey, after)

  Site { survey, max_depth, heights, pit, .. } = site
  cells = channel + [pit.cell]
  rules.still_in_channel(survey, heights, after, pit.level)
  still_fills_least(plan, done, heights)
  rules.open_way_is_free(survey, max_depth, heights, pit.cell, pit.level)
  prove every at, cell in channel {
    if cut_at(heights, cell, pit.level) > 0 { rules.is_in_channel(survey, after, cell, pit.level) }
  } by {
    joins_pit(site, cells, after, at)
  }
}
