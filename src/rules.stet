// The rules of NOTES.md about heights, in the terms that the claims use. They call none of the
// program's code. `survey` gives the grid and the masks, and `heights` is the ground in question.
import ./terrain { Height, Terrain }

// Whether the rules let a cell of the survey end up at this height.
pub spec fn is_allowed(survey: Terrain, max_depth: Int, cell: Int, height: Int) -> Bool {
  0 <= cell < survey.heights.size
    and survey.heights[cell] is some(surveyed)
    and surveyed - height <= max_depth
    and not (survey.is_protected[cell] and height < surveyed)
}

// The same cells have data as in the survey, and each has a height that's allowed.
pub spec fn keeps_limits(survey: Terrain, max_depth: Int, heights: [Height?]) -> Bool {
  heights.size == survey.heights.size and every cell in 0..heights.size {
    if heights[cell] is some(height) {
      is_allowed(survey, max_depth, cell, height)
    } else {
      survey.heights[cell] is none
    }
  }
}
