// Terrains for the other tests.
import random
import ./gaps
import ./model
import ./terrain { Depth, Height, Shape, Terrain }

// Depth limits on the scale of these terrains, most of which have a relief of 3 to 40 millimeters.
pub type SmallDepth = Depth where it <= 12

// Depth limits that leave more to be filled, which makes for many flats and level culverts.
pub type TinyDepth = Depth where it <= 3

// Reads a picture that has a word for each cell: its height in millimeters, or `.` for no data.
// A `p` after either protects the cell, and an `s` makes it a sink. Two cells that end in the
// same capital letter are the ends of a culvert. An `o` has no data, and is in a small gap.
pub fn drawn(rows: [Str]) -> Terrain {
  cells = rows.flat_map(row => row.words().list())
  var other_ends = Map<Size, Size>()
  for end, word in cells {
    for other, other_word in cells {
      letter = word[word.size - 1]
      if letter is 'A'..='Z' and other != end and other_word.has(letter) { other_ends[end] = other }
    }
  }

  var terrain = Terrain {
    shape: Shape { rows: rows.size, columns: cells.size / rows.size },
    heights: cells.map(drawn_height),
    is_protected: cells.map(cell => cell.has('p')),
    is_sink: cells.map(cell => cell.has('s')),
    other_ends,
  }

  for cell, word in cells {
    if word.has('o') {
      terrain.small_gaps[cell] = Size(model.group(terrain, cell).sorted()[0])
    }
  }

  terrain
}

const marks = ascii_set_where(c => c is 'p' | 's' | 'A'..='Z')

fn drawn_height(cell: Str) -> Height? {
  if cell.has('.') or cell.has('o') { return none }
  Height(cell.trim_chars(marks).to_int() else panic("not a height: {cell}"))
}

// Returns a small, rough terrain. Some have many ties and some few, and likewise for gaps in the
// data, protected cells and sinks.
pub fn rough(seed: u64) -> Terrain {
  var rng = random.new(seed)
  shape = Shape { rows: 1 + rng.below(12), columns: 1 + rng.below(12) }
  relief = [3, 10, 40][rng.below(3)]
  gap_percent = [0, 0, 3, 20][rng.below(4)]
  protected_percent = [0, 10, 60][rng.below(3)]
  sink_percent = [0, 0, 4][rng.below(3)]

  var heights = List<Height?>(), is_protected = List<Bool>(), is_sink = List<Bool>()
  for _ in 0..shape.size() {
    heights.push(if rng.below(100) < gap_percent { none } else { Height(rng.below(relief) - 2) })
    is_protected.push(rng.below(100) < protected_percent)
    is_sink.push(rng.below(100) < sink_percent)
  }

  Terrain { shape, heights, is_protected, is_sink }
}

// Returns a rough terrain in which two cells are seldom level.
pub fn jagged(seed: u64) -> Terrain {
  var rng = random.new(seed)
  terrain = rough(seed)
  Terrain {
    ..terrain,
    heights: terrain.heights.map(height => height.map(_ => Height(rng.below(2000) - 500))),
  }
}

// Returns a rough terrain with scattered gaps, and with moats that may cross or lie in one another.
pub fn gappy(seed: u64) -> Terrain {
  var rng = random.new(seed)
  shape = Shape { rows: 5 + rng.below(9), columns: 5 + rng.below(9) }
  relief = [3, 10, 40][rng.below(3)]
  gap_percent = [0, 3, 10][rng.below(3)]
  var heights = List<Height?>.filled_by(shape.size(), _ => {
    if rng.below(100) < gap_percent { none } else { Height(rng.below(relief)) }
  })

  for _ in 0..rng.below(4) {
    (top, left) = (1 + rng.below(shape.rows - 4), 1 + rng.below(shape.columns - 4))
    bottom = top + 2 + rng.below(shape.rows - 3 - top)
    right = left + 2 + rng.below(shape.columns - 3 - left)
    for row in top..=bottom {
      for column in left..=right {
        is_in_moat = row == top or row == bottom or column == left or column == right
        if is_in_moat { heights[row * shape.columns + column] = none }
      }
    }
  }

  is_protected = heights.map(_ => rng.below(10) == 0)
  Terrain { shape, heights, is_protected, is_sink: heights.map(_ => rng.below(50) == 0) }
}

// Returns a terrain of wide flats, which a few overlapping rectangles raise and lower.
pub fn plains(seed: u64) -> Terrain {
  var rng = random.new(seed)
  shape = Shape { rows: 15 + rng.below(16), columns: 15 + rng.below(16) }
  var heights = List<Height?>.filled(shape.size(), 2)
  for _ in 0..rng.below(8) {
    (top, left) = (rng.below(shape.rows), rng.below(shape.columns))
    (bottom, right) = (top + 1 + rng.below(12), left + 1 + rng.below(12))
    height = Height(rng.below(5))
    for row in top..min(bottom, shape.rows) {
      for column in left..min(right, shape.columns) {
        heights[row * shape.columns + column] = height
      }
    }
  }

  is_sink = List.filled_by(heights.size, _ => rng.below(500) == 0)
  Terrain { shape, heights, is_protected: List.filled(heights.size, false), is_sink }
}

// Returns a terrain of many small flats at one level, which walls keep apart. Few have a way down.
pub fn terraces(seed: u64) -> Terrain {
  var rng = random.new(seed)
  shape = Shape { rows: 5 + rng.below(9), columns: 5 + rng.below(9) }
  heights = List<Height?>.filled_by(shape.size(), cell => {
    is_wall = cell / shape.columns % 3 == 0 or cell % shape.columns % 3 == 0
    Height(if is_wall { 20 } else if rng.below(25) == 0 { 0 } else { 5 })
  })

  is_sink = List.filled_by(heights.size, _ => rng.below(100) == 0)
  Terrain { shape, heights, is_protected: List.filled(heights.size, false), is_sink }
}

// Returns the terrain with culverts between random cells. Some have a few, and some very many.
pub fn piped(terrain: Terrain, seed: u64) -> Terrain {
  var rng = random.new(seed)
  var cells = List.filled_by(terrain.heights.size, cell => Size(cell))
  cells.retain(cell => terrain.heights[cell] is not none)
  rng.shuffle(edit cells)

  var other_ends = Map<Size, Size>()
  for pair in 0..cells.size / [2, 4, 8, 20][rng.below(4)] {
    other_ends[cells[2 * pair]] = cells[2 * pair + 1]
    other_ends[cells[2 * pair + 1]] = cells[2 * pair]
  }

  Terrain { ..terrain, other_ends }
}

// Returns the terrain with its small gaps marked. In some, that's every gap that's off the border.
pub fn with_small_gaps(terrain: Terrain, seed: u64) -> Terrain {
  var rng = random.new(seed)
  gaps.mark_small(terrain, Size([1, 12, 200, 200][rng.below(4)]))
}
