// These tests call the real C code, in its sandbox.
import ./model
import ./samples { drawn, rough }

test "a hollow is filled to the level where it spills" {
  expect filled_heights(drawn(["9 9 9 9 9", "9 1 2 5 3", "9 9 9 9 9"]))
    == drawn(["9 9 9 9 9", "9 5 5 5 3", "9 9 9 9 9"]).heights
}

test "a hollow that has a sink, or is beside a gap, isn't filled" {
  terrain = drawn(each(["9 9 9 9", "9 1s 2 9", "9 9 9 9"], ["9 9 9 9", "9 1 2 9", ". 9 9 9"]))
  expect filled_heights(terrain) == terrain.heights
}

test "filling matches the model" (seed: u64) {
  terrain = rough(seed)
  expect model.millimeters(Terrain { ..terrain, heights: filled_heights(terrain) })
    == model.spill_levels(terrain, model.millimeters(terrain))
}

test "each direction has ESRI's code, and a sink is an outlet even on a slope" {
  expect flow_codes(drawn(["9 9 9", "9 1s 9", "9 9 9"])) == [2, 4, 8, 1, 0, 16, 128, 64, 32]
  expect flow_codes(drawn(["3 2s 1"])) == [1, 0, 0]
}

test "water takes the steepest way, and a diagonal step is longer" {
  expect flow_codes(drawn(["20 10", "20 6"]))[0] == 1
  expect flow_codes(drawn(["20 10", "20 5"]))[0] == 2
}

test "water crosses a flat to its nearest way out" {
  terrain = drawn(["9 9 9 9 9 9 9", "4 5 5 5 5 5 5", "9 9 9 9 9 9 9"])
  expect flow_codes(terrain)[7..14] == [0, 16, 16, 16, 1, 1, 0]
}

test "the bottom of a hollow has no direction, and nor has a gap" {
  codes = flow_codes(drawn(["9 9 9 .", "9 1 9 9", "9 9 9 9"]))
  expect codes[5] == 255 and codes[3] == 255
}
