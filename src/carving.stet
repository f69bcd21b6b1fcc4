// Drains hollows by cutting a channel out of each.
//
// Pits are drained from the lowest up, so any cell that's lower than the pit in hand already
// drains. A channel is level with its pit, so cutting it blocks nothing that drained before, and no
// cell is cut twice.
import ./fallback
import ./rules {
  can_drain, cut_at, drains, has_channel, is_allowed, is_at_most, is_below, keeps_limits,
}
import ./terrain { Depth, Direction, Height, Terrain, all_ways }

part carving_proof, search_proof

// Returns the terrain with a way from every cell to an exit that never goes uphill.
pub fn correct(survey: Terrain, max_depth: Depth) -> Terrain {
  proved require rules.none_is_shut_in(survey)
  claim keeps_limits(survey, max_depth, result.heights)
  claim rules.drains_everywhere(survey, result.heights)
  claim rules.fills_least(survey, max_depth, result.heights)
  claim rules.cuts_only_channels(survey, result.heights)
  claim if rules.drains_everywhere(survey, survey.heights) { result.heights == survey.heights }
  claim result.shape == survey.shape and result.is_sink == survey.is_sink
  claim identical(result.other_ends, survey.other_ends)
  claim identical(result.small_gaps, survey.small_gaps)
  claim identical(result.island_shores, survey.island_shores)
  claim never panics except [cost_overflows]
  claim before cost_overflows() { survey.heights.size > 1 << 32 }
  claim terminates

  var heights = fallback.fill_too_deep(survey, max_depth)
  var is_drained = List.filled(heights.size, false), search = Search(heights.size)
  pits = find_pits(survey, heights)
  spec plan = Plan { survey, max_depth, filled: heights, pits }
  for done, pit in pits {
    invariant plan.has_drained(done, heights) and search.is_reached.size == heights.size
    invariant are_marks_true(survey, heights, is_drained, plan.level(done))
    invariant rules.cuts_only_channels(survey, heights)  // Later cuts leave each channel whole.

    if is_drained[pit.cell] { continue }

    spec site = Site { survey, max_depth, heights, is_drained, pit }
    cells = search.cheapest_channel(survey, max_depth, heights, is_drained, pit)
    cut(edit heights, cells, pit.level)
    proof cut_drains_pit(plan, done, site, cells, heights)
    proof cut_is_a_channel(plan, done, site, cells, heights)
    mark_flat(survey, heights, pit, edit is_drained)
  }

  proof lower_cells_drain(plan, pits.size, heights)
  proof still_fills_least(plan, pits.size, heights)  // Rule 5 carries over from the filling.
  proof rules.drained_survey_is_left_alone(survey, max_depth, heights)
  Terrain { ..survey, heights }
}

fn cut(edit heights: [Height?], cells: [Size], level: Height) {
  proved require every cell in cells { cell < heights.size }
  claim is_cut(old heights, heights, cells, level)
  claim never panics

  for cell in cells {
    if heights[cell] is some(height) and height > level { heights[cell] = level }
  }
}

// A cell that isn't an exit and has no lower neighbor. On a flat, it may drain all the same.
data Pit { cell: Size, level: Height }

// Returns the pits, lowest first.
fn find_pits(survey: Terrain, heights: [Height?]) -> List<Pit> {
  proved require heights.size == survey.heights.size
  claim are_the_pits(survey, heights, result)

  var pits = List<Pit>()
  for cell, height in heights {
    invariant every pit in pits { pit.cell < heights.size and heights[pit.cell] == pit.level }
    invariant every seen in 0..cell {
      not is_pit(survey, heights, seen) or any pit in pits { pit.cell == seen }
    }

    level = height else continue
    if not has_way_down(survey, heights, cell, level) and not survey.is_exit(cell) {
      pits.push(Pit { cell, level })
    }
  }

  pits.sort_by_int(pit => pit.level)
  pits
}

// This is asked of every cell, and a loop over the directions is faster than one over all_ways.
fn has_way_down(survey: Terrain, heights: [Height?], cell: Size, level: Height) -> Bool {
  proved require heights.size == survey.heights.size

  Direction.all.any(direction => is_lower(heights, survey.shape.neighbor(cell, direction), level))
    or is_lower(heights, survey.neighbor(cell, :through_culvert), level)
}

fn is_lower(heights: [Height?], cell: Size?, level: Height) -> Bool {
  cell is some(at) and heights[at] is some(height) and height < level
}

// Marks all that's now level with a drained pit and joined to it, so that a flat takes one search.
fn mark_flat(survey: Terrain, heights: [Height?], pit: Pit, edit is_drained: [Bool]) {
  proved require pit.cell < heights.size, heights.size == is_drained.size == survey.heights.size
  proved require is_at_most(heights, pit.cell, pit.level) and drains(survey, heights, pit.cell)
  proved require are_marks_true(survey, heights, is_drained, pit.level)
  claim are_marks_true(survey, heights, is_drained, pit.level)
  claim never panics
  claim terminates

  is_drained[pit.cell] = true
  var pending: List<Size> = [pit.cell]
  while pending.pop() is some(cell) {
    invariant are_marks_true(survey, heights, is_drained, pit.level)
    invariant every marked in pending { marked < heights.size and is_drained[marked] }
    decreases rules.work_left(is_drained, pending.size)

    spec work = rules.work_left(is_drained, pending.size)
    for way in all_ways {
      invariant rules.work_left(is_drained, pending.size) == work

      next = survey.neighbor(cell, way) else continue
      if not is_drained[next] and heights[next] == pit.level {
        proof rules.drains_through(survey, heights, next, cell)
        is_drained[next] = true
        pending.push(next)
      }
    }
  }
}

// A cell that a search has reached, and the position in its `steps` that it came from.
data Step { cell: Size, previous: Size? }

// A channel that ends with this step, and the total height that it would remove.
data Candidate { cost: Int, step: Size }

// Of two equal costs, the one that was found first wins, which keeps channels short.
fn is_cheaper(a: Candidate, b: Candidate) -> Bool { (a.cost, a.step) < (b.cost, b.step) }

// Scratch space that all the searches share, so that each pays only for the cells that it visits.
type Search { is_reached: List<Bool>, steps: List<Step>, frontier: Heap<Candidate> }
  claim every step in @steps { step.cell < @is_reached.size }
  claim every cell in 0..@is_reached.size {
    if @is_reached[cell] {
      any step in @steps { step.cell == cell }
    }
  }

fn Search.new(cell_count: Size) -> Search {
  Search { is_reached: List.filled(cell_count, false), steps: [], frontier: Heap() }
}

fn Search.clear(edit self) {
  claim @is_reached.size == old @is_reached.size and every is_set in @is_reached { not is_set }
  claim @is_reached.count(is_set => is_set) == 0 and @steps.size == 0 and @frontier.size == 0

  for step in @steps { @is_reached[step.cell] = false }
  @steps.clear()
  @frontier.clear()
}

fn Search.reach(edit self, step: Step, cost: Int) {
  proved require step.cell < @is_reached.size
  claim never panics

  @is_reached[step.cell] = true
  @frontier.push(Candidate { cost, step: @steps.size }, is_cheaper)
  @steps.push(step)
}

// Returns the cells of the channel that removes the least height, from its mouth back to the pit,
// which is left out. This is Dijkstra's search. A cell costs the same from any side, so the first
// way that reaches it is the cheapest.
fn Search.cheapest_channel(
  edit self,
  survey: Terrain,
  max_depth: Depth,
  heights: [Height?],
  is_drained: [Bool],
  pit: Pit,
) -> List<Size> {
  proved require keeps_limits(survey, max_depth, heights)
  proved require is_drained.size == heights.size and @is_reached.size == heights.size
  proved require can_drain(survey, max_depth, pit.cell, pit.level)
  proved require cut_at(heights, pit.cell, pit.level) == 0
  spec site = Site { survey, max_depth, heights, is_drained, pit }
  claim site.is_cheapest(result)
  claim @is_reached.size == old @is_reached.size
  claim never panics except [cost_overflows]
  claim before cost_overflows() { heights.size > 1 << 32 }
  claim terminates

  @clear()
  @reach(Step { cell: pit.cell, previous: none }, 0)
  spec var costs = Costs { of: heights.map(_ => none), tide: 0 }.reach(pit.cell, 0)
  proof starts_at_pit(site, costs, self)
  while @frontier.pop(is_cheaper) is some(best) {
    invariant site.matches(costs, self) and site.is_spreading(costs, self, none)
    decreases heights.size - @steps.size + @frontier.size

    spec costs = Costs { ..costs, tide: best.cost }
    cell = @steps[best.step].cell
    is_below_pit = heights[cell] is some(height) and height < pit.level
    if is_below_pit or is_drained[cell] or survey.is_exit(cell) {
      proof trail_is_linked(site, costs, @steps, best.step)
      proof none_is_cheaper(site, costs)
      return channel(@steps, best.step)
    }

    spec spread = @steps.size - @frontier.size
    for turn, way in all_ways {
      invariant site.matches(costs, self) and site.is_spreading(costs, self, cell)
      invariant site.has_turned(costs, cell, turn) and costs.tide == best.cost
      invariant best.step < @steps.size and @steps[best.step].cell == cell
      invariant @steps.size - @frontier.size == spread

      next = survey.neighbor(cell, way) else continue
      height = heights[next] else continue
      can_cut = survey.floor(next, max_depth) is some(floor) and floor <= pit.level
      if can_cut and not @is_reached[next] {
        cost = best.cost.checked_add(max(Int(height) - pit.level, 0)) else cost_overflows()
        @reach(Step { cell: next, previous: best.step }, cost)
        spec costs = costs.reach(next, cost)
      }
    }

    proof full_turn_spreads(site, costs, cell)
  }

  proof is_shut_in(site, costs)
  panic("the fallback filling leaves every pit a channel")
}

fn cost_overflows() -> never { panic("a channel's cost doesn't fit in 64 bits") }

fn channel(steps: [Step], last: Size) -> List<Size> {
  proved require last < steps.size and leads_back(steps)
  claim result == trail(steps, last)

  var cells = List<Size>(), at = last
  while steps[at].previous is some(previous) {
    decreases at

    cells.push(steps[at].cell)
    at = previous
  }

  cells
}
