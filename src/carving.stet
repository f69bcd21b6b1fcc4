// Drains hollows by cutting a channel out of each.
//
// Pits are drained from the lowest up, so any cell that's lower than the pit in hand already
// drains. A channel is level with its pit, so cutting it blocks nothing that drained before, and no
// cell is cut twice.
import ./fallback
import ./rules { is_allowed, keeps_limits }
import ./terrain { Depth, Direction, Height, Terrain }

// Returns the terrain with a way out from every cell that never goes uphill.
pub fn correct(survey: Terrain, max_depth: Depth) -> Terrain {
  claim keeps_limits(survey, max_depth, result.heights)
  claim result.shape == survey.shape and result.is_sink == survey.is_sink

  var heights = fallback.fill_too_deep(survey, max_depth)
  var is_drained = List.filled(heights.size, false), search = Search(heights.size)
  for pit in find_pits(survey, heights) {
    invariant keeps_limits(survey, max_depth, heights)

    if is_drained[pit.cell] { continue }

    for cell in search.cheapest_channel(survey, max_depth, heights, is_drained, pit) {
      if heights[cell] is some(height) and height > pit.level { heights[cell] = pit.level }
    }

    mark_flat(survey, heights, pit, edit is_drained)
  }

  Terrain { ..survey, heights }
}

// A cell that isn't an exit and has no lower neighbor. On a flat, it may drain all the same.
data Pit { cell: Size, level: Height }

// Returns the pits, lowest first.
fn find_pits(survey: Terrain, heights: [Height?]) -> List<Pit> {
  var pits = List<Pit>()
  for cell, height in heights {
    level = height else continue
    has_way_down = Direction.all.any(direction => {
      survey.shape.neighbor(cell, direction) is some(next)
        and heights[next] is some(below)
        and below < level
    })

    if not has_way_down and not survey.is_exit(cell) { pits.push(Pit { cell, level }) }
  }

  pits.sort_by_int(pit => pit.level)
  pits
}

// Marks all that's now level with a drained pit and joined to it, so that a flat takes one search.
fn mark_flat(survey: Terrain, heights: [Height?], pit: Pit, edit is_drained: [Bool]) {
  is_drained[pit.cell] = true
  var pending: List<Size> = [pit.cell]
  while pending.pop() is some(cell) {
    for direction in Direction.all {
      next = survey.shape.neighbor(cell, direction) else continue
      if not is_drained[next] and heights[next] == pit.level {
        is_drained[next] = true
        pending.push(next)
      }
    }
  }
}

// A cell that a search has reached, and the position in its `steps` that it came from.
data Step { cell: Size, previous: Size? }

// A channel that ends with this step, and the total height that it would remove.
data Candidate { cost: Int, step: Size }

// Of two equal costs, the one that was found first wins, which keeps channels short.
fn is_cheaper(a: Candidate, b: Candidate) -> Bool { (a.cost, a.step) < (b.cost, b.step) }

// Scratch space that all the searches share, so that each pays only for the cells that it visits.
type Search { is_reached: List<Bool>, steps: List<Step>, frontier: Heap<Candidate> }

fn Search.new(cell_count: Size) -> Search {
  Search { is_reached: List.filled(cell_count, false), steps: [], frontier: Heap() }
}

fn Search.clear(edit self) {
  for step in @steps { @is_reached[step.cell] = false }
  @steps.clear()
  @frontier.clear()
}

fn Search.reach(edit self, step: Step, cost: Int) {
  @is_reached[step.cell] = true
  @frontier.push(Candidate { cost, step: @steps.size }, is_cheaper)
  @steps.push(step)
}

// Returns the cells of the channel that removes the least height, from its mouth back to the pit,
// which is left out. This is Dijkstra's search. A cell costs the same from any side, so the first
// way that reaches it is the cheapest.
fn Search.cheapest_channel(
  edit self,
  survey: Terrain,
  max_depth: Depth,
  heights: [Height?],
  is_drained: [Bool],
  pit: Pit,
) -> List<Size> {
  claim every cell in result { is_allowed(survey, max_depth, cell, pit.level) }

  @clear()
  @reach(Step { cell: pit.cell, previous: none }, 0)
  while @frontier.pop(is_cheaper) is some(best) {
    invariant every step in @steps {
      step.previous is none or is_allowed(survey, max_depth, step.cell, pit.level)
    }

    cell = @steps[best.step].cell
    is_below_pit = heights[cell] is some(height) and height < pit.level
    if is_below_pit or is_drained[cell] or survey.is_exit(cell) {
      return channel(@steps, best.step)
    }

    for direction in Direction.all {
      next = survey.shape.neighbor(cell, direction) else continue
      height = heights[next] else continue
      can_cut = survey.floor(next, max_depth) is some(floor) and floor <= pit.level
      if can_cut and not @is_reached[next] {
        @reach(
          Step { cell: next, previous: best.step },
          best.cost + max(Int(height) - pit.level, 0),
        )
      }
    }
  }

  panic("the fallback filling leaves every pit a channel")
}

fn channel(steps: [Step], last: Size) -> List<Size> {
  claim every cell in result {
    any step in steps { step.previous is not none and step.cell == cell }
  }

  var cells = List<Size>(), at = last
  while steps[at].previous is some(previous) {
    cells.push(steps[at].cell)
    at = previous
  }

  cells
}
