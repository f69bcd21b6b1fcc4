// Fills the parts of hollows that carving can't drain.
import ./rules { all_can_drain, can_drain, fills_least, work_left }
import ./terrain { Depth, Height, Terrain, all_ways }

part fallback_proof

// A cell that the flood has reached but not yet spread from, and the lowest level at which water
// can get from it to an exit.
data FrontCell { level: Int, cell: Size }

fn is_lower(a: FrontCell, b: FrontCell) -> Bool { a.level < b.level }

// The same cells have data, and none is lower.
pub spec fn only_raises(before: [Height?], after: [Height?]) -> Bool {
  after.size == before.size and every cell in 0..before.size {
    if before[cell] is some(was) {
      after[cell] is some(now) and now >= was
    } else {
      after[cell] is none
    }
  }
}

// Raises each cell just enough that a channel within the limits can drain it.
//
// Imagine every cell cut down to its floor, and flood that ground from the exits. No channel can
// lead out of a cell below the level at which the flood reaches it, and one can at that level. So
// the search for a channel never has to fail, which would mean visiting a whole hollow for each
// pit.
pub fn fill_too_deep(survey: Terrain, max_depth: Depth) -> List<Height?> {
  proved require rules.none_is_shut_in(survey)
  claim only_raises(survey.heights, result)
  claim fills_least(survey, max_depth, result)
  claim all_can_drain(survey, max_depth, result)
  claim never panics
  claim terminates

  var heights = copy survey.heights
  var is_reached = List.filled(heights.size, false), front = Heap<FrontCell>()
  spec var flood = Flood { survey, max_depth, levels: heights.map(_ => none), tide: lowest_floor }
  for cell in 0..heights.size {
    invariant flood.matches(survey, max_depth, heights, is_reached, front.items())
    invariant flood.has_started(cell) and flood.is_spreading(front.items(), none)
    invariant flood.tide == lowest_floor

    if survey.floor(cell, max_depth) is some(level) and survey.is_exit(cell) {
      proof rules.can_drain_at_exit(survey, max_depth, cell, level)
      spec flood = flood.reach(cell, level)
      is_reached[cell] = true
      front.push(FrontCell { level, cell }, is_lower)
    }
  }

  while front.pop(is_lower) is some(lowest) {
    invariant flood.matches(survey, max_depth, heights, is_reached, front.items())
    invariant flood.has_started(heights.size) and flood.is_spreading(front.items(), none)
    decreases work_left(is_reached, front.size)

    spec flood = Flood { ..flood, tide: lowest.level }
    spec work = work_left(is_reached, front.size)
    for turn, way in all_ways {
      invariant flood.matches(survey, max_depth, heights, is_reached, front.items())
      invariant flood.has_started(heights.size) and flood.is_spreading(front.items(), lowest.cell)
      invariant flood.has_turned(lowest, turn) and work_left(is_reached, front.size) == work

      cell = survey.neighbor(lowest.cell, way) else continue
      if is_reached[cell] { continue }
      floor = survey.floor(cell, max_depth) else continue

      is_reached[cell] = true
      level = max(floor, lowest.level)
      if heights[cell] is some(height) and height < level { heights[cell] = Height(level) }
      front.push(FrontCell { level, cell }, is_lower)

      proof rules.can_drain_higher(survey, max_depth, max_depth, lowest.cell, lowest.level, level)
      proof rules.can_drain_through(survey, max_depth, cell, lowest.cell, level)
      spec flood = flood.reach(cell, level)
    }

    proof full_turn_spreads(flood, lowest)
  }

  proof settled_flood_is_right(flood, heights)
  heights
}
