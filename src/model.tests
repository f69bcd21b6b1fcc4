// Slow, obvious versions of the rules, for the other tests. They call none of the program's code.
import ./terrain { Terrain }

// Returns the cells around this one that have data.
pub fn around(terrain: Terrain, cell: Int) -> List<Int> {
  columns = terrain.shape.columns
  var cells = List<Int>()
  for row in max(cell / columns - 1, 0)..min(cell / columns + 2, terrain.shape.rows) {
    for column in max(cell % columns - 1, 0)..min(cell % columns + 2, columns) {
      other = row * columns + column
      if other != cell and terrain.heights[other] is not none { cells.push(other) }
    }
  }

  cells
}

pub fn is_way_out(terrain: Terrain, cell: Int) -> Bool {
  terrain.is_sink[cell] or around(terrain, cell).size < 8
}

pub fn millimeters(terrain: Terrain) -> List<Int?> {
  terrain.heights.map(height => height.map(known => Int(known)))
}

// Returns the lowest level at which water can leave each cell, if the ground is at these heights.
// It floods everything, and lets water run off until no more does.
pub fn spill_levels(terrain: Terrain, ground: [Int?]) -> List<Int?> {
  var levels = ground.map(height => height.map(_ => Int.max_value()))
  loop {
    before = copy levels
    for cell, height in ground {
      if height is some(bed) {
        lowest = around(terrain, cell).filter_map(other => levels[other]).min()
        levels[cell] = if is_way_out(terrain, cell) {
          bed
        } else {
          lowest.map(low => max(low, bed))
        }
      }
    }

    if levels == before { return levels }
  }
}
