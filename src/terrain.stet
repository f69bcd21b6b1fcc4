// An elevation grid, and the cells where water may leave it. Cells are numbered row by row, from
// the north-west corner.

// In millimeters, so that comparisons and totals are exact. The old module keeps them in 32 bits.
pub type Height = i32 where -1_000_000_000 <= it <= 1_000_000_000

pub type Meters = Decimal(3)

// A limit on cuts, in millimeters. No two heights are further apart than the largest.
pub type Depth = Int where 0 <= it <= 2_000_000_000

// Rounds to the nearest millimeter. Returns none if that's out of range.
pub fn height_of(meters: F64) -> Height? { Height.of(try (meters * 1000.0).round().to_int()) }

// A number of rows or columns, which the old module keeps in an int.
pub type Side = Int where 1 <= it < 1 << 31

pub data Shape { rows: Side, columns: Side }

// `code` is the direction's number in the old module and in ESRI's flow grids.
pub table Direction | row_step: Int | column_step: Int | code: u8 {
  east              | 0             | 1                | 1
  south             | 1             | 0                | 4
  west              | 0             | -1               | 16
  north             | -1            | 0                | 64
  south_east        | 1             | 1                | 2
  south_west        | 1             | -1               | 8
  north_west        | -1            | -1               | 32
  north_east        | -1            | 1                | 128
}

// How water can get from a cell to a neighbor.
pub type Way = toward(Direction) | through_culvert

pub const all_ways: [Way; 9] = [
  :toward(:east),
  :toward(:south),
  :toward(:west),
  :toward(:north),
  :toward(:south_east),
  :toward(:south_west),
  :toward(:north_west),
  :toward(:north_east),
  :through_culvert,
]

// A cell's flow code is its Direction's, or one of these. The first two are the old module's too.
pub const outlet_code: u16 = 0
pub const no_way_code: u16 = 255  // The cell has no data, or is at the bottom of a hollow.
pub const inlet_code: u16 = 256

// The way's number in flow.asc.
pub fn Way.code(self) -> u16 {
  match self {
    :toward(direction) => direction.code
    :through_culvert => inlet_code
  }
}

pub fn Shape.size(self) -> Int { @rows * @columns }

// Rows and columns count from 1 wherever a person sees them.
pub fn Shape.describe(self, cell: Size) -> Text {
  "row {cell / @columns + 1}, column {cell % @columns + 1}"
}

pub spec fn Shape.is_on_border(self, cell: Int) -> Bool {
  cell / @columns == 0
    or cell / @columns == @rows - 1
    or cell % @columns == 0
    or cell % @columns == @columns - 1
}

pub fn Shape.is_border(self, cell: Size) -> Bool {
  claim result == @is_on_border(cell)

  (row, column) = (cell / @columns, cell % @columns)
  row == 0 or row == @rows - 1 or column == 0 or column == @columns - 1
}

pub spec fn Shape.are_touching(self, a: Int, b: Int) -> Bool {
  -1 <= a / @columns - b / @columns <= 1 and -1 <= a % @columns - b % @columns <= 1
}

pub spec fn Shape.are_neighbors(self, a: Int, b: Int) -> Bool {
  opaque
  0 <= a < @rows * @columns and 0 <= b < @rows * @columns and a != b and @are_touching(a, b)
}

// Returns none if the step leaves the grid.
pub fn Shape.neighbor(self, cell: Size, direction: Direction) -> Size? {
  require @size() <= 1 << 56  // A header can describe a larger grid, but no list can hold one.
  claim never panics
  claim if result is some(next) { next < @size() and @are_touching(cell, next) }
  claim if result is some(next) and cell < @size() { @are_neighbors(cell, next) }
  claim (result is not none)
    == (0 <= cell / @columns + direction.row_step < @rows
      and 0 <= cell % @columns + direction.column_step < @columns)
  claim if result is some(next) {
    next / @columns == cell / @columns + direction.row_step
      and next % @columns == cell % @columns + direction.column_step
  }

  row = cell / @columns + direction.row_step
  column = cell % @columns + direction.column_step
  if 0 <= row < @rows and 0 <= column < @columns { Size(row * @columns + column) } else { none }
}

pub proof fn neighbors_are_mutual(shape: Shape, a: Int, b: Int) {
  about shape.are_neighbors(a, b)
  claim if shape.are_neighbors(a, b) {
    shape.are_neighbors(b, a)
      and 0 <= a < shape.rows * shape.columns
      and 0 <= b < shape.rows * shape.columns
      and a != b
  }
}

// A cell's height is none where the survey has no data.
pub data Terrain {
  shape: Shape,
  heights: List<Height?>,
  is_protected: List<Bool>,
  is_sink: List<Bool>,
  other_ends: Map<Size, Size> = Map(),  // from each end of a culvert to its other end
  small_gaps: Map<Size, Size> = Map(),  // from each cell of a small gap to that gap's first cell
  island_shores: Set<Size> = Set(),     // cells for which even a small gap is an edge
}
  where heights.size == shape.size(),
    is_protected.size == heights.size,
    is_sink.size == heights.size,
    every end, other in other_ends { other < heights.size and other_ends.get(other) == end },
    every cell, _ in small_gaps { cell < heights.size and heights[cell] is none }

// A culvert's two ends are neighbors, as are cells that touch.
pub spec fn Terrain.are_neighbors(self, a: Int, b: Int) -> Bool {
  opaque
  @shape.are_neighbors(a, b) or (0 <= a < @heights.size and @other_ends.get(a) == b)
}

// Returns none if the step leaves the grid, or needs a culvert that isn't there.
pub fn Terrain.neighbor(self, cell: Size, way: Way) -> Size? {
  claim never panics
  claim if result is some(next) { next < @heights.size }
  claim if result is some(next) and cell < @heights.size { @are_neighbors(cell, next) }

  match way {
    :toward(direction) => @shape.neighbor(cell, direction)
    :through_culvert => @other_ends.get(cell)
  }
}

// A cell is on the edge if it's on the grid's border, or touches a gap that isn't small. On an
// island's shore, any gap will do.
pub spec fn Terrain.is_on_edge(self, cell: Int) -> Bool {
  opaque
  @shape.is_on_border(cell) or any gap in 0..@heights.size {
    @heights[gap] is none
      and @shape.are_neighbors(cell, gap)
      and (not @small_gaps.has(gap) or @island_shores.has(cell))
  }
}

// An exit is a cell where water may leave the terrain: a declared sink, or a cell on the edge.
pub spec fn Terrain.is_at_exit(self, cell: Int) -> Bool {
  0 <= cell < @heights.size and @heights[cell] is not none and (@is_sink[cell] or @is_on_edge(cell))
}

pub fn Terrain.is_edge(self, cell: Size) -> Bool {
  claim never panics
  claim if cell < @heights.size { result == @is_on_edge(cell) }

  Direction.all.any(direction => {
    neighbor = @shape.neighbor(cell, direction) else return true
    @heights[neighbor] is none and (not @small_gaps.has(neighbor) or @island_shores.has(cell))
  })
}

pub fn Terrain.is_exit(self, cell: Size) -> Bool {
  require cell < @heights.size
  claim result == @is_at_exit(cell)
  claim never panics

  @heights[cell] is not none and (@is_sink[cell] or @is_edge(cell))
}

// Returns the lowest height that carving may give a cell, or none if it has no data.
pub fn Terrain.floor(self, cell: Size, max_depth: Depth) -> Int? {
  require cell < @heights.size
  claim never panics

  height = Int(try @heights[cell])
  if @is_protected[cell] { height } else { height - max_depth }
}
