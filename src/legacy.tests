// These tests call the real C code, in its sandbox.
import ./model
import ./samples { drawn, rough }

test "a hollow is filled to the level where it spills" {
  expect filled_heights(drawn(["9 9 9 9 9", "9 1 2 5 3", "9 9 9 9 9"]))
    == drawn(["9 9 9 9 9", "9 5 5 5 3", "9 9 9 9 9"]).heights
}

test "a hollow that has a sink, or is beside a gap, isn't filled" {
  terrain = drawn(each(["9 9 9 9", "9 1s 2 9", "9 9 9 9"], ["9 9 9 9", "9 1 2 9", ". 9 9 9"]))
  expect filled_heights(terrain) == terrain.heights
}

test "filling matches the model" (seed: u64) {
  terrain = rough(seed)
  expect model.millimeters(Terrain { ..terrain, heights: filled_heights(terrain) })
    == model.spill_levels(terrain, model.millimeters(terrain))
}
