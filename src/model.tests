// Slow, obvious versions of the rules, for the other tests. They call none of the program's code.
import ./terrain { Terrain }

// Returns the cells that touch this one, by a side or a corner.
fn touching(terrain: Terrain, cell: Int) -> List<Int> {
  columns = terrain.shape.columns
  var cells = List<Int>()
  for row in max(cell / columns - 1, 0)..min(cell / columns + 2, terrain.shape.rows) {
    for column in max(cell % columns - 1, 0)..min(cell % columns + 2, columns) {
      other = row * columns + column
      if other != cell { cells.push(other) }
    }
  }

  cells
}

// Returns the cells around this one that have data.
pub fn around(terrain: Terrain, cell: Int) -> List<Int> {
  touching(terrain, cell).filter(other => terrain.heights[other] is not none)
}

// Returns those cells, and the other end of any culvert that ends in this one.
pub fn neighbors(terrain: Terrain, cell: Int) -> List<Int> {
  var cells = around(terrain, cell)
  if terrain.other_ends.get(cell) is some(other) { cells.push(other) }
  cells
}

// Returns this cell, and all that are joined to it by cells that likewise have data or have none.
pub fn group(terrain: Terrain, cell: Int) -> List<Int> {
  var cells: List<Int> = [cell], at = 0
  while at < cells.size {
    for next in touching(terrain, cells[at]) {
      if (terrain.heights[next] is none) == (terrain.heights[cell] is none) {
        cells.push_unique(next)
      }
    }

    at += 1
  }

  cells
}

// Returns the cells that are in a small gap.
pub fn small_gaps(terrain: Terrain, max_gap: Int) -> List<Int> {
  List.filled_by(terrain.heights.size, cell => cell).filter(cell => {
    if terrain.heights[cell] is not none { return false }
    gap = group(terrain, cell)
    gap.size <= max_gap
      and gap.all(missing => touching(terrain, missing).size == 8)
      and gap.count(missing => terrain.is_sink[missing]) == 0
  })
}

pub fn is_exit(terrain: Terrain, cell: Int) -> Bool {
  in_small_gaps = touching(terrain, cell).count(other => terrain.small_gaps.has(Size(other)))
  terrain.is_sink[cell]
    or around(terrain, cell).size + in_small_gaps < 8
    or terrain.island_shores.has(Size(cell))
}

// Returns whether every way from the cell to the border, over ground or other gaps, meets this gap.
fn surrounds(terrain: Terrain, gap: [Int], cell: Int) -> Bool {
  var seen = Set.of(gap)
  var pending: List<Int> = [cell]
  while pending.pop() is some(next) {
    if seen.has(next) { continue }
    seen.add(next)
    if touching(terrain, next).size < 8 { return false }
    pending.extend(touching(terrain, next))
  }

  true
}

// Returns the cells that touch a small gap that surrounds them.
pub fn island_shores(terrain: Terrain) -> List<Int> {
  List.filled_by(terrain.heights.size, cell => cell).filter(cell => {
    terrain.heights[cell] is not none and touching(terrain, cell).any(next => {
      terrain.small_gaps.has(Size(next)) and surrounds(terrain, group(terrain, next), cell)
    })
  })
}

pub fn millimeters(terrain: Terrain) -> List<Int?> {
  terrain.heights.map(height => height.map(known => Int(known)))
}

// Returns the lowest level at which water can leave each cell, if the ground is at these heights.
// It floods everything, and lets water run off until no more does.
pub fn spill_levels(terrain: Terrain, ground: [Int?]) -> List<Int?> {
  var levels = ground.map(height => height.map(_ => Int.max_value()))
  loop {
    before = copy levels
    for cell, height in ground {
      if height is some(bed) {
        lowest = neighbors(terrain, cell).filter_map(other => levels[other]).min()
        levels[cell] = if is_exit(terrain, cell) { bed } else { lowest.map(low => max(low, bed)) }
      }
    }

    if levels == before { return levels }
  }
}

// Returns the neighbor that one of ESRI's codes points to, unless that's off the data. 256 points
// through a culvert.
pub fn pointed_to(terrain: Terrain, cell: Int, code: u16) -> Int? {
  if code == 256 { return terrain.other_ends.get(cell).map(other => Int(other)) }
  if code is not 1 | 2 | 4 | 8 | 16 | 32 | 64 | 128 { return none }
  columns = terrain.shape.columns
  row = cell / columns + Int(code is 2 | 4 | 8) - Int(code is 32 | 64 | 128)
  column = cell % columns + Int(code is 128 | 1 | 2) - Int(code is 8 | 16 | 32)
  next = row * columns + column
  if 0 <= column < columns and around(terrain, cell).has(next) { next } else { none }
}

// Returns the cells that a drop passes, by ESRI's codes, from this one to its outlet. Returns none
// if it loops, goes uphill, leaves the data or stops where it may not.
pub fn course(terrain: Terrain, codes: [u16], start: Int) -> List<Int>? {
  heights = millimeters(terrain)
  var cells: List<Int> = [start], cell = start
  while codes[cell] != 0 {
    next = try pointed_to(terrain, cell, codes[cell])
    if cells.has(next) or (try heights[next]) > (try heights[cell]) { return none }
    cells.push(next)
    cell = next
  }

  if is_exit(terrain, cell) { cells } else { none }
}

// Returns the course of a drop from each cell that has data, if they all drain.
pub fn courses(terrain: Terrain, codes: [u16]) -> List<List<Int>>? {
  var all = List<List<Int>>()
  for cell, height in terrain.heights {
    if height is not none { all.push(try course(terrain, codes, cell)) }
  }

  all
}

// Returns the lowest height that the rules allow for each cell.
pub fn floors(terrain: Terrain, max_depth: Int) -> List<Int?> {
  List.filled_by(terrain.heights.size, cell => {
    terrain.heights[cell].map(
      height => Int(height) - if terrain.is_protected[cell] { 0 } else { max_depth }
    )
  })
}

// Returns the least total height that has to go for a level channel to lead from the pit to lower
// ground or an exit, or none if the limits allow no channel. `heights` is the ground as it is now.
pub fn least_cut(terrain: Terrain, max_depth: Int, heights: [Int?], pit: Int, level: Int) -> Int? {
  allowed = floors(terrain, max_depth)
  var costs = List<Int?>.filled(heights.size, none)
  loop {
    before = copy costs
    for cell, height in heights {
      if height is some(ground) and allowed[cell] is some(floor) and floor <= level {
        is_end = ground < level and cell != pit or is_exit(terrain, cell)
        onward = if is_end {
          some(0)
        } else {
          neighbors(terrain, cell).filter_map(next => costs[next]).min()
        }

        costs[cell] = onward.map(cost => cost + max(ground - level, 0))
      }
    }

    if costs == before { return costs[pit] }
  }
}

// Returns this cell, and all that are joined to it by cells at its height.
pub fn flat(terrain: Terrain, heights: [Int?], cell: Int) -> List<Int> {
  var cells: List<Int> = [cell], at = 0
  while at < cells.size {
    for next in neighbors(terrain, cells[at]) {
      if heights[next] == heights[cell] { cells.push_unique(next) }
    }

    at += 1
  }

  cells
}

// Returns the terrain with each cell raised to the lowest level that any allowed cut could drain.
pub fn least_filling(terrain: Terrain, max_depth: Int) -> List<Int?> {
  lowest = spill_levels(terrain, floors(terrain, max_depth))
  List.filled_by(lowest.size, cell => max(Int(try terrain.heights[cell]), try lowest[cell]))
}

// Returns the neighbors that are the steepest way down from this cell, which are several in a tie.
pub fn steepest_ways(terrain: Terrain, cell: Int) -> List<Int> {
  slopes = around(terrain, cell).filter_map(next => {
    drop = Int(try terrain.heights[cell]) - (try terrain.heights[next])
    columns = terrain.shape.columns
    is_diagonal = next / columns != cell / columns and next % columns != cell % columns

    // This is twice the slope's square, which is a whole number.
    if drop > 0 {
      (drop * drop * if is_diagonal { 1 } else { 2 }, next)
    } else {
      none
    }
  })

  steepest = slopes.map(((slope, _)) => slope).max()
  slopes.filter(((slope, _)) => slope == steepest).map(((_, next)) => next)
}

// Returns the fewest level steps from each cell to an exit, an inlet or a way down, if there's one.
pub fn steps_across_flats(terrain: Terrain, inlets: [Size]) -> List<Int?> {
  heights = terrain.heights
  var steps = List.filled_by(heights.size, cell => {
    is_end =
      is_exit(terrain, cell) or inlets.has(cell) or not steepest_ways(terrain, cell).is_empty()
    if heights[cell] is not none and is_end { some(0) } else { none }
  })

  for count in 1..heights.size {
    latest = List.filled_by(heights.size, cell => cell).filter(cell => steps[cell] == count - 1)
    if latest.is_empty() { break }
    for cell in latest {
      for next in around(terrain, cell) {
        if steps[next] is none and heights[next] == heights[cell] { steps[next] = count }
      }
    }
  }

  steps
}

// Returns the fewest level culverts to pass from each cell to lower ground, the edge or a sink.
fn level_culverts_to_pass(terrain: Terrain) -> List<Int?> {
  heights = millimeters(terrain)
  var counts = List<Int?>.filled(heights.size, none)
  loop {
    before = copy counts
    for cell, ground in heights {
      height = ground else continue
      var choices: List<Int> = if is_exit(terrain, cell) { [0] } else { [] }
      for next in neighbors(terrain, cell) {
        if heights[next] is some(other) and other < height { choices.push(0) }
        if heights[next] == height and counts[next] is some(count) {
          choices.push(if around(terrain, cell).has(next) { count } else { count + 1 })
        }
      }

      counts[cell] = choices.min()
    }

    if counts == before { return counts }
  }
}

// Returns the cells that send their water through a culvert, in a terrain that drains everywhere.
pub fn inlets(terrain: Terrain) -> List<Int> {
  counts = level_culverts_to_pass(terrain)
  var cells = List<Int>()
  for end, other in terrain.other_ends {
    (some(here), some(there)) = (terrain.heights[end], terrain.heights[other]) else panic("no data")
    (some(from_here), some(from_there)) = (counts[end], counts[other]) else panic("a hollow")
    if terrain.is_sink[end] { continue }
    if there < here or (there == here and from_there < from_here) { cells.push(end) }
  }

  cells.sorted()
}
