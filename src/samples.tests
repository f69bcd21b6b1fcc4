// Terrains for the other tests.
import random
import ./terrain { Height, Shape, Terrain }

// Reads a picture that has a word for each cell: its height in millimeters, or `.` for no data.
// A `p` after a height protects the cell, and an `s` makes it a sink.
pub fn drawn(rows: [Str]) -> Terrain {
  cells = rows.flat_map(row => row.words().list())
  Terrain {
    shape: Shape { rows: rows.size, columns: cells.size / rows.size },
    heights: cells.map(drawn_height),
    is_protected: cells.map(cell => cell.has('p')),
    is_sink: cells.map(cell => cell.has('s')),
  }
}

fn drawn_height(cell: Str) -> Height? {
  if cell == "." { return none }
  Height(cell.trim_suffix("p").trim_suffix("s").to_int() else panic("not a height: {cell}"))
}

// Returns a small, rough terrain. Some have many ties and some few, and likewise for gaps in the
// data, protected cells and sinks.
pub fn rough(seed: u64) -> Terrain {
  var rng = random.new(seed)
  shape = Shape { rows: 1 + rng.below(12), columns: 1 + rng.below(12) }
  relief = [3, 10, 40][rng.below(3)]
  gap_percent = [0, 0, 3, 20][rng.below(4)]
  protected_percent = [0, 10, 60][rng.below(3)]
  sink_percent = [0, 0, 4][rng.below(3)]

  var heights = List<Height?>(), is_protected = List<Bool>(), is_sink = List<Bool>()
  for _ in 0..shape.size() {
    heights.push(if rng.below(100) < gap_percent { none } else { Height(rng.below(relief) - 2) })
    is_protected.push(rng.below(100) < protected_percent)
    is_sink.push(rng.below(100) < sink_percent)
  }

  Terrain { shape, heights, is_protected, is_sink }
}

// Returns a rough terrain in which two cells are seldom level.
pub fn jagged(seed: u64) -> Terrain {
  var rng = random.new(seed)
  terrain = rough(seed)
  Terrain {
    ..terrain,
    heights: terrain.heights.map(height => height.map(_ => Height(rng.below(2000) - 500))),
  }
}

// Returns a terrain of wide flats, which a few overlapping rectangles raise and lower.
pub fn plains(seed: u64) -> Terrain {
  var rng = random.new(seed)
  shape = Shape { rows: 15 + rng.below(16), columns: 15 + rng.below(16) }
  var heights = List<Height?>.filled(shape.size(), 2)
  for _ in 0..rng.below(8) {
    (top, left) = (rng.below(shape.rows), rng.below(shape.columns))
    (bottom, right) = (top + 1 + rng.below(12), left + 1 + rng.below(12))
    height = Height(rng.below(5))
    for row in top..min(bottom, shape.rows) {
      for column in left..min(right, shape.columns) {
        heights[row * shape.columns + column] = height
      }
    }
  }

  is_sink = List.filled_by(heights.size, _ => rng.below(500) == 0)
  Terrain { shape, heights, is_protected: List.filled(heights.size, false), is_sink }
}
