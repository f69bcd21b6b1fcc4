import ./samples { drawn }

fn neighbors(shape: Shape, cell: Size) -> List<Size> {
  Direction.all.filter_map(direction => shape.neighbor(cell, direction)).sorted()
}

test "neighbors don't wrap around the grid's sides" {
  shape = Shape { rows: 3, columns: 4 }
  expect neighbors(shape, 5) == [0, 1, 2, 4, 6, 8, 9, 10]
  expect neighbors(shape, 3) == [2, 6, 7]
  expect neighbors(shape, 8) == [4, 5, 9]
  expect neighbors(Shape { rows: 1, columns: 1 }, 0) == []
}

test "water may leave at the border, beside a gap and at a sink" {
  terrain = drawn([
    "1 1 1 1  1 .",
    "1 1 1 1  1 1",
    "1 1 1 1s 1 1",
    "1 1 1 1  1 1",
  ])
  expect List.filled_by(24, cell => cell).filter(cell => not terrain.is_exit(cell))
    == [5, 7, 8, 9, 13, 14, 16]
}

test "a small gap puts no cell on the edge, and takes none off it" {
  terrain = drawn([
    "1 1 1 1 1 1",
    "1 o 1 o 1 .",
    "1 1 1 1 1 1",
    "1 1 1 1 1 1",
  ])
  expect List.filled_by(24, cell => cell).filter(cell => not terrain.is_exit(cell))
    == [7, 8, 9, 11, 13, 14, 15]
}

test height_of {
  312.45001220703125 => 312_450
  1.005              => 1005
  -0.0016            => -2
  1e6                => 1_000_000_000
  1000000.001        => none
  -3.4e38            => none
  F64.nan()          => none
}

test "a culvert's ends are neighbors, and every direction is a way" {
  terrain = drawn(["1A 1 1 1", "1 1 1 1A"])
  expect all_ways.filter_map(way => terrain.neighbor(0, way)) == [1, 4, 5, 7]
  expect all_ways.filter_map(way => terrain.neighbor(7, way)) == [6, 3, 2, 0]
  expect terrain.neighbor(1, :through_culvert) is none
  expect all_ways[..8] == Direction.all.map(direction => Way.toward(direction))
}
