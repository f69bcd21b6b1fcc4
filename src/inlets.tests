import ./carving
import ./model
import ./samples { TinyDepth, drawn, gappy, jagged, piped, rough, terraces, with_small_gaps }

// Returns the columns of the inlets in a valley that's one cell wide, counting from 0.
fn inlet_columns(row: Str) -> List<Int> {
  width = row.words().count()
  wall = "99 ".repeat(width)
  find(drawn([wall, row, wall])).map(cell => cell - width).sorted()
}

test inlet_columns {
  // The higher end sends, even from the edge or with a steeper way down, unless it's a sink.
  "9 3A 9 2A 1"                 => [1]
  "3A 9 9 2A 1"                 => [0]
  "0 8A 9 7A 1"                 => [1]
  "9 3sA 9 2A 1"                => []
  "9 3A 9 2sA 9"                => [1]

  // A level culvert leads toward lower ground, the edge or a sink, however far across a flat.
  "9 3A 9 3A 3 3 1"             => [1]
  "3 3 3A 9 3A 9"               => [4]
  "9 3A 9 3A 3s 9"              => [1]

  // It's idle if both ends' flats have an exit or a drop, however near, or if they share a flat.
  "1 3A 9 3A 3 3 1"             => []
  "9 3A 3 3A 1"                 => []

  // Level culverts are counted, and one that drops is a way to lower ground.
  "9 2A 9 2A 2B 9 2B 1"         => [1, 4]
  "1 2A 9 2A 2B 9 2B 2C 9 2C 1" => [3, 7]
  "1 2A 9 2A 2B 9 2B 2C 9 1C 0" => [3, 4, 7]
}

test "the inlets match the model" (seed: u64, max_depth: TinyDepth) {
  surveys = [rough(seed), jagged(seed), terraces(seed)].map(bare => piped(bare, seed))
  for survey in surveys + [with_small_gaps(piped(gappy(seed), seed), seed)] {
    terrain = carving.correct(survey, max_depth)
    expect find(terrain).map(cell => Int(cell)).sorted() == model.inlets(terrain)
  }
}
