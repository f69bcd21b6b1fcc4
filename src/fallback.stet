// Fills the parts of hollows that carving can't drain.
import ./terrain { Depth, Direction, Height, Terrain }

// A cell that the flood has reached, and the lowest level at which water can get from it to an
// exit.
data Shore { level: Int, cell: Size }

fn is_lower(a: Shore, b: Shore) -> Bool { a.level < b.level }

// The same cells have data, and none is lower.
pub spec fn only_raises(before: [Height?], after: [Height?]) -> Bool {
  after.size == before.size and every cell in 0..before.size {
    if before[cell] is some(was) {
      after[cell] is some(now) and now >= was
    } else {
      after[cell] is none
    }
  }
}

// Raises each cell just enough that a channel within the limits can drain it.
//
// Imagine every cell cut down to its floor, and flood that ground from the exits. No channel can
// lead out of a cell below the level at which the flood reaches it, and one can at that level. So
// the search for a channel never has to fail, which would mean visiting a whole hollow for each
// pit.
pub fn fill_too_deep(survey: Terrain, max_depth: Depth) -> List<Height?> {
  claim only_raises(survey.heights, result)

  var heights = copy survey.heights
  var is_reached = List.filled(heights.size, false), shore = Heap<Shore>()
  for cell in 0..heights.size {
    if survey.floor(cell, max_depth) is some(level) and survey.is_exit(cell) {
      is_reached[cell] = true
      shore.push(Shore { level, cell }, is_lower)
    }
  }

  while shore.pop(is_lower) is some(lowest) {
    for direction in Direction.all {
      cell = survey.shape.neighbor(lowest.cell, direction) else continue
      if is_reached[cell] { continue }
      floor = survey.floor(cell, max_depth) else continue

      is_reached[cell] = true
      level = max(floor, lowest.level)
      if heights[cell] is some(height) and height < level { heights[cell] = Height(level) }
      shore.push(Shore { level, cell }, is_lower)
    }
  }

  heights
}
