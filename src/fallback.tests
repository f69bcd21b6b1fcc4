import ./legacy
import ./model
import ./samples { SmallDepth, drawn, gappy, piped, rough, with_small_gaps }

// Returns the height that a pit at 1 ends up with, behind this dam.
fn pit_behind(dam: Str, max_depth: Depth) -> Height? {
  fill_too_deep(drawn(["20 20 20 20", "20 1 {dam} 0", "20 20 20 20"]), max_depth)[5]
}

test pit_behind {
  "6", 6   => 1
  "6", 5   => 1
  "6", 4   => 2
  "6", 0   => 6
  "6p", 5  => 6
  "6p", 18 => 2
}

test "a cell is raised to the lowest level that any allowed cut could drain" (
  seed: u64,
  max_depth: SmallDepth,
) {
  survey = each(rough(seed), piped(rough(seed), seed), with_small_gaps(gappy(seed), seed))
  lowest = model.spill_levels(survey, model.floors(survey, max_depth))
  for cell, height in fill_too_deep(survey, max_depth) {
    expect height.map(known => Int(known))
      == survey.heights[cell].map(known => max(Int(known), lowest[cell] else panic("it has data")))
  }
}

test "with no cuts allowed, it's the old module's filling" (seed: u64) {
  survey = each(rough(seed), with_small_gaps(gappy(seed), seed))
  expect fill_too_deep(survey, 0) == legacy.filled_heights(survey)
}
