// Why each upstream count is the number of cells whose water passes there.
part of drainage

// No cell is listed twice, and each comes after the one that it flows into.
spec fn is_downstream_first(terrain: Terrain, ways: [Way?], order: [Size]) -> Bool {
  (every cell in order { cell < ways.size }) and are_distinct(order) and every at, cell in order {
    every next in 0..ways.size {
      if flows_into(terrain, ways, cell, next) {
        any earlier in 0..at { order[earlier] == next }
      }
    }
  }
}

spec fn are_distinct(cells: [Size]) -> Bool {
  every later in 0..cells.size {
    every earlier in 0..later { cells[earlier] != cells[later] }
  }
}

// The order lists just the cells whose catchments are known.
spec fn lists_known(order: [Size], catchments: [Size?]) -> Bool {
  every cell in 0..catchments.size { (catchments[cell] is not none) == order.has(cell) }
}

// A path that came back to a cell would go round again, and never leave for its end.
proof fn path_is_distinct(terrain: Terrain, ways: [Way?], path: [Size], end: Size) {
  require leads_to(terrain, ways, path, end), not path.has(end)
  claim are_distinct(path)
}

// Water that isn't at a cell yet passes it only by way of its next step.
proof fn passes_by_next(terrain: Terrain, ways: [Way?], start: Int, next: Int, cell: Int) {
  require flows_into(terrain, ways, start, next), ways.size == terrain.heights.size
  require start != cell
  claim passes(terrain, ways, start, cell) == passes(terrain, ways, next, cell)

  prove every steps: Steps {
    if passes_within(terrain, ways, next, cell, steps.count) {
      passes_within(terrain, ways, start, cell, Steps { count: max(steps.count, 0) + 1 }.count)
    }
  }
}

// Each cell's drop of water is carried downstream as the cells are counted, from the top.
spec data Drops {
  terrain: Terrain,
  ways: List<Way?>,
  places: List<Int>,  // for each cell, where its drop waits, or `gone`
  is_counted: List<Bool>,
} where ways.size == terrain.heights.size, places.size == ways.size, is_counted.size == ways.size

const gone = -1

// Counts a cell, and moves all the drops that wait there.
spec fn Drops.pass_on(self, cell: Int, next: Int) -> Drops {
  require 0 <= cell < @is_counted.size

  Drops {
    ..self,
    places: @places.map(place => if place == cell { next } else { place }),
    is_counted: @is_counted.with_item_at(cell, true),
  }
}

// A drop waits at the first cell on its way that hasn't been counted.
spec fn Drops.are_on_course(self) -> Bool {
  every start, place in @places {
    (place == gone or (0 <= place < @places.size and not @is_counted[place]))
      and every cell in 0..@places.size {
        @is_counted[cell]
          or passes(@terrain, @ways, start, cell) == passes(@terrain, @ways, place, cell)
      }
  }
}

// A cell's count is final, or else is the number of other cells' drops that wait there.
spec fn Drops.match_counts(self, counts: [Size]) -> Bool {
  counts.size == @places.size and every cell in 0..counts.size {
    if @is_counted[cell] {
      counts[cell] == count_passing(@terrain, @ways, cell)
    } else {
      counts[cell] + 1 == waiting_at(@places, cell)
    }
  }
}

spec fn waiting_at(places: [Int], cell: Int) -> Int { places.count(place => place == cell) }

// No cell that's still to be counted flows into this one, or into one that has been.
spec fn Drops.is_ready(self, cell: Int) -> Bool {
  0 <= cell < @places.size and not @is_counted[cell] and every above in 0..@places.size {
    every below in 0..@places.size {
      if not @is_counted[above] and flows_into(@terrain, @ways, above, below) {
        below != cell and not @is_counted[below]
      }
    }
  }
}

proof fn nothing_left_above(drops: Drops, cell: Int, start: Int, steps: Int) {
  require drops.is_ready(cell), 0 <= start < drops.places.size
  decreases steps
  claim if start != cell and not drops.is_counted[start] {
    not passes_within(drops.terrain, drops.ways, start, cell, steps)
  }

  if steps > 0 {
    prove every next in 0..drops.places.size {
      if next != cell and not drops.is_counted[next] {
        not passes_within(drops.terrain, drops.ways, next, cell, steps - 1)
      }
    } by {
      nothing_left_above(drops, cell, next, steps - 1)
    }
  }
}

// Every drop that passes a cell is waiting there by the time that it's counted.
proof fn all_have_arrived(drops: Drops, cell: Int) {
  require drops.is_ready(cell), drops.are_on_course()
  claim waiting_at(drops.places, cell) == count_passing(drops.terrain, drops.ways, cell)

  Drops { terrain, ways, places, .. } = drops
  prove every start, place in places { passes(terrain, ways, start, cell) == (place == cell) } by {
    if place != gone and place != cell {
      prove every steps: Steps { not passes_within(terrain, ways, place, cell, steps.count) } by {
        nothing_left_above(drops, cell, place, steps.count)
      }
    }
  }
}

proof fn passing_on_is_right(drops: Drops, cell: Int, next: Int, before: [Size], after: [Size]) {
  require drops.is_ready(cell), drops.are_on_course(), drops.match_counts(before)
  require flows_into(drops.terrain, drops.ways, cell, next)
    or (next == gone
      and every below in 0..before.size { not flows_into(drops.terrain, drops.ways, cell, below) })

  require after.size == before.size and every other in 0..before.size {
    after[other]
      == before[other]
        + if other == cell { 1 } else if other == next { before[cell] + 1 } else { 0 }
  }

  claim drops.pass_on(cell, next).are_on_course()
  claim drops.pass_on(cell, next).match_counts(after)

  Drops { terrain, ways, places, .. } = drops
  all_have_arrived(drops, cell)
  prove every other in 0..places.size {
    other == cell or passes(terrain, ways, cell, other) == passes(terrain, ways, next, other)
  } by {
    if other != cell and next != gone { passes_by_next(terrain, ways, cell, next, other) }
  }

  prove every other in 0..places.size {
    other == cell
      or waiting_at(drops.pass_on(cell, next).places, other)
        == waiting_at(places, other) + if other == next { waiting_at(places, cell) } else { 0 }
  }
}

// Just the cells from this position of the order on have been counted.
spec fn Drops.has_counted(self, order: [Size], from: Int) -> Bool {
  every at, cell in order { cell < @places.size and @is_counted[cell] == (at >= from) }
}

proof fn next_is_ready(drops: Drops, order: [Size], at: Int) {
  require 0 <= at < order.size, drops.has_counted(order, at + 1)
  require is_downstream_first(drops.terrain, drops.ways, order)
  require every cell, height in drops.terrain.heights { height is none or order.has(cell) }
  claim drops.is_ready(order[at])
}
