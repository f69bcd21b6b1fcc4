import ./model
import ./samples { drawn, gappy, piped, rough, with_small_gaps }

// Returns the cells of the small gaps in a picture, whose rows are parted by slashes.
fn small_cells(picture: Str, max_gap: Size) -> List<Size> {
  mark_small(drawn(picture.split('/').list()), max_gap).small_gaps.keys().sorted()
}

test small_cells {
  "1 1 1 / 1 . 1 / 1 1 1", 0                 => []
  "1 1 1 / 1 . 1 / 1 1 1", 1                 => [4]

  // Each gap is counted by itself, and its cells are joined by sides or corners.
  "1 1 1 1 1 / 1 . 1 . 1 / 1 1 1 1 1", 1     => [6, 8]
  "1 1 1 1 / 1 . 1 1 / 1 1 . 1 / 1 1 1 1", 1 => []
  "1 1 1 1 / 1 . 1 1 / 1 1 . 1 / 1 1 1 1", 2 => [5, 10]

  // No gap that reaches the border is small, even by a corner.
  "1 . 1 / 1 . 1 / 1 1 1", 9                 => []
  "1 1 1 / . . 1 / 1 1 1", 9                 => []
  "1 1 1 / 1 . . / 1 1 1", 9                 => []
  "1 1 1 / 1 . 1 / 1 . 1", 9                 => []
  "1 1 1 / 1 . 1 / 1 1 .", 9                 => []

  // Nor is one with a sink in any of its cells. No other mark counts.
  "1 1 1 1 / 1 . .s 1 / 1 1 1 1", 9          => []
  "1 1 1 1 1 / 1 .s 1 . 1 / 1 1 1 1 1", 9    => [8]
  "1 1 1 / 1s .p 1 / 1 1 1", 9               => [4]
}

test "each cell of a small gap leads to the gap's first cell, whether it's found or drawn" {
  picture = "1 1 1 1 1 1 / 1 1 o 1 o 1 / 1 o o 1 o 1 / 1 1 1 1 1 1"
  firsts = Map<Size, Size>.of_pairs([(8, 8), (13, 8), (14, 8), (10, 10), (16, 10)])
  expect drawn(picture.split('/').list()).small_gaps == firsts
  expect mark_small(drawn(picture.replace("o", ".").split('/').list()), 3).small_gaps == firsts
}

test "the small gaps match the model" (seed: u64, max_gap: u8) {
  survey = each(rough(seed), gappy(seed))
  for limit in [1, 2, 8, max_gap] {
    expect mark_small(survey, limit).small_gaps.keys().map(cell => Int(cell)).sorted()
      == model.small_gaps(survey, limit)
  }
}

// Returns the shore of a ridge that a small gap surrounds, as columns that count from 0.
fn shore_columns(ridge: Str) -> List<Int> {
  width = ridge.words().count()
  (bank, moat) = ("9 ".repeat(width), "9 {". ".repeat(width - 2)}9")
  survey = mark_small(drawn([bank, moat, ridge, moat, bank]), 99)
  survey.island_shores.map(cell => cell - 2 * width).sorted()
}

test shore_columns {
  "9 . 5 4 . 9"         => [2, 3]
  "9 . 5 . 4 . 9"       => [2, 4]

  // Ground that's joined to the bank is no island.
  "9 . 5 4 9 9"         => []

  // Sinks make no difference, and nor do culverts, wherever they lead.
  "9 . 5 4s . 9"        => [2, 3]
  "9 . 5 . 4s . 9"      => [2, 4]
  "9 . 5 4A . 3A"       => [2, 3]
  "9 . 4 6A . 6A"       => [2, 3]
  "9 . 5A . 4A 4B . 3B" => [2, 4, 5]
  "9 . 5A . 4sA . 9"    => [2, 4]
  "9 . 5 4A . 7A"       => [2, 3]
  "9 . 5 4A . 5pA"      => [2, 3]
  "9 . 5A 4A . 3"       => [2, 3]
  "9 . 5A . 4A . 3"     => [2, 4]
}

test "ground that's joined to the bank by a corner is no island" {
  survey = drawn(["9 9 9 9 9", "9 . . . 9", "9 . 1 . 9", "9 . . 9 9", "9 9 9 9 9"])
  expect not mark_small(survey, 99).is_edge(12)
}

test "an island keeps its shore even if a gap within it isn't small" {
  survey = drawn([
    "9 9 9 9 9  9 9 9 9",
    "9 . . . .  . . . 9",
    "9 . 1 1 1  1 1 . 9",
    "9 . 1 2 2  2 1 . 9",
    "9 . 1 2 .s 2 1 . 9",
    "9 . 1 2 2  2 1 . 9",
    "9 . 1 1 1  1 1 . 9",
    "9 . . . .  . . . 9",
    "9 9 9 9 9  9 9 9 9",
  ])
  shores = mark_small(survey, 24).island_shores
  for cell, height in survey.heights { expect shores.has(cell) == (height == 1) }
}

test "on an island, water still goes round a small gap, which may hold an island too" {
  survey = mark_small(
    drawn([
      "9 9 9 9 9 9 9 9 9 9 9",
      "9 . . . . . . . . . 9",
      "9 . 1 1 1 1 1 1 1 . 9",
      "9 . 1 2 2 2 2 2 1 . 9",
      "9 . 1 2 . . . 2 1 . 9",
      "9 . 1 2 . 1 . 2 1 . 9",
      "9 . 1 2 . . . 2 1 . 9",
      "9 . 1 2 2 2 2 2 1 . 9",
      "9 . 1 1 1 1 1 1 1 . 9",
      "9 . . . . . . . . . 9",
      "9 9 9 9 9 9 9 9 9 9 9",
    ]),
    32,
  )
  for cell, height in survey.heights { expect survey.island_shores.has(cell) == (height == 1) }
}

test "the islands' shores match the model" (seed: u64) {
  survey = with_small_gaps(each(gappy(seed), piped(gappy(seed), seed)), seed)
  expect survey.island_shores.map(cell => Int(cell)).sorted() == model.island_shores(survey)
}

test "the edge doesn't depend on the heights, the protected cells or the culverts" (seed: u64) {
  survey = gappy(seed)
  blank = Terrain {
    ..survey,
    heights: survey.heights.map(height => height.map(_ => Height(0))),
    is_protected: survey.heights.map(_ => false),
  }

  (plain, full) = (with_small_gaps(blank, seed), with_small_gaps(piped(survey, seed), seed))
  for cell in 0..survey.heights.size { expect full.is_edge(cell) == plain.is_edge(cell) }
}
