import ./model
import ./samples { drawn, gappy, rough }

// Returns the cells of the small gaps in a picture, whose rows are parted by slashes.
fn small_cells(picture: Str, max_gap: Size) -> List<Size> {
  mark_small(drawn(picture.split('/').list()), max_gap).small_gaps.keys().sorted()
}

test small_cells {
  "1 1 1 / 1 . 1 / 1 1 1", 0                 => []
  "1 1 1 / 1 . 1 / 1 1 1", 1                 => [4]

  // Each gap is counted by itself, and its cells are joined by sides or corners.
  "1 1 1 1 1 / 1 . 1 . 1 / 1 1 1 1 1", 1     => [6, 8]
  "1 1 1 1 / 1 . 1 1 / 1 1 . 1 / 1 1 1 1", 1 => []
  "1 1 1 1 / 1 . 1 1 / 1 1 . 1 / 1 1 1 1", 2 => [5, 10]

  // No gap that reaches the border is small, even by a corner.
  "1 . 1 / 1 . 1 / 1 1 1", 9                 => []
  "1 1 1 / . . 1 / 1 1 1", 9                 => []
  "1 1 1 / 1 . . / 1 1 1", 9                 => []
  "1 1 1 / 1 . 1 / 1 . 1", 9                 => []
  "1 1 1 / 1 . 1 / 1 1 .", 9                 => []
}

test "the small gaps match the model" (seed: u64, max_gap: u8) {
  survey = each(rough(seed), gappy(seed))
  for limit in [1, 2, 8, max_gap] {
    expect mark_small(survey, limit).small_gaps.keys().map(cell => Int(cell)).sorted()
      == model.small_gaps(survey, limit)
  }
}
