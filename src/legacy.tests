// These tests call the real C code, in its sandbox.
import ./gaps
import ./inlets
import ./model
import ./samples { drawn, gappy, jagged, piped, plains, rough, with_small_gaps }

test "a hollow is filled to the level where it spills" {
  expect filled_heights(drawn(["9 9 9 9 9", "9 1 2 5 3", "9 9 9 9 9"]))
    == drawn(["9 9 9 9 9", "9 5 5 5 3", "9 9 9 9 9"]).heights
}

test "a hollow that has a sink, or is beside a gap, isn't filled" {
  terrain = drawn(each(["9 9 9 9", "9 1s 2 9", "9 9 9 9"], ["9 9 9 9", "9 1 2 9", ". 9 9 9"]))
  expect filled_heights(terrain) == terrain.heights
}

test "a hollow beside a small gap is filled" {
  expect filled_heights(drawn(["9 9 9 9 9", "9 1 o 2 3", "9 9 5 9 9", "9 9 9 9 9"]))
    == drawn(["9 9 9 9 9", "9 5 . 3 3", "9 9 5 9 9", "9 9 9 9 9"]).heights
}

test "water goes round a small gap, and diagonally between two of its cells" {
  terrain = drawn(["9 9 9 9", "9 5 o 9", "9 o 4 3", "9 9 9 9"])
  expect flow_codes(terrain)[4..12] == [1, 2, 255, 4, 128, 255, 1, 0]
}

test "a small gap is a wall even beside the highest and the lowest ground" {
  top = "1000000000"
  rim = "{top} {top} {top} {top} {top}"
  terrain = drawn([rim, "{top} -{top} o {top} 0", rim])
  expect filled_heights(terrain)[6..8] == [Height(1_000_000_000), none]
  expect flow_codes(terrain)[6..9] == [255, 255, 1]
}

test "the old filling ignores culverts" {
  expect filled_heights(drawn(["9 9 9 9", "9 1A 5 0A", "9 9 9 9"]))[5] == 5
}

test "an island's hollow is filled to its shore, even if a culvert drains it" {
  (bank, moat, shore) = ("9 9 9 9 9 9 9", "9 . . . . . 9", "9 . 6 6 6 . 9")
  terrain = drawn([bank, moat, shore, "9 . 6 5A 6 . 1A", shore, moat, bank])
  expect filled_heights(gaps.mark_small(terrain, 16))[24] == 6
}

test "filling matches the model" (seed: u64) {
  terrain = each(rough(seed), with_small_gaps(gappy(seed), seed))
  expect model.millimeters(Terrain { ..terrain, heights: filled_heights(terrain) })
    == model.spill_levels(terrain, model.millimeters(terrain))
}

test "each direction has ESRI's code, and a sink is an outlet even on a slope" {
  expect flow_codes(drawn(["9 9 9", "9 1s 9", "9 9 9"])) == [2, 4, 8, 1, 0, 16, 128, 64, 32]
  expect flow_codes(drawn(["3 2s 1"])) == [1, 0, 0]
}

test "water takes the steepest way, and a diagonal step is longer" {
  expect flow_codes(drawn(["20 10", "20 6"]))[0] == 1
  expect flow_codes(drawn(["20 10", "20 5"]))[0] == 2
}

test "water crosses a flat to its nearest exit or drop" {
  terrain = drawn(["9 9 9 9 9 9 9", "4 5 5 5 5 5 5", "9 9 9 9 9 9 9"])
  expect flow_codes(terrain)[7..14] == [0, 16, 16, 16, 1, 1, 0]
}

test "a flat may drain to an inlet, which is never an outlet" {
  terrain = drawn(["9 9 9 9 9 9 9", "4B 5 5 5 5A 5 9", "9 9 9 9 9 0A 0B"])
  expect flow_codes(terrain, [7, 11])[7..12] == [256, 16, 16, 1, 256]
}

test "the bottom of a hollow has no direction, and nor has a gap" {
  codes = flow_codes(drawn(["9 9 9 .", "9 1 9 9", "9 9 9 9"]))
  expect codes[5] == 255 and codes[3] == 255
}

test "every cell but an inlet takes its steepest way down, or else the fewest steps across its flat" (
  seed: u64,
) {
  bare = [rough(seed), jagged(seed), plains(seed), with_small_gaps(gappy(seed), seed)]
  for terrain in bare.flat_map(ground => [ground, piped(ground, seed)]) {
    senders = inlets.find(terrain)
    steps = model.steps_across_flats(terrain, senders)
    for cell, code in flow_codes(terrain, senders) {
      ways_down = model.steepest_ways(terrain, cell)
      next = model.pointed_to(terrain, cell, code)
      if steps[cell] is none {
        expect code == 255
      } else if senders.has(cell) {
        expect code == 256
      } else if terrain.is_sink[cell] or (steps[cell] == 0 and ways_down.is_empty()) {
        expect code == 0
      } else if steps[cell] == 0 {
        expect next is some(below) and ways_down.has(below)
      } else {
        expect next is some(beside)
          and terrain.heights[beside] == terrain.heights[cell]
          and steps[beside].map(count => count + 1) == steps[cell]
      }
    }
  }
}

// Two drops in each of these ratios are the nearest to a tie that drops of their size can be.
test "the steeper of a straight and a diagonal drop wins, however close they are" {
  (side, corner) = (each(1, 3, 5, 7), each(0, 2, 6, 8))
  var straight = 1, diagonal = 1
  while diagonal <= 2_000_000_000 {
    var terrain = drawn(["0 0 0", "0 0 0", "0 0 0"])
    terrain.heights = List<Height?>.filled(9, 1_000_000_000)
    terrain.heights[side] = Height(1_000_000_000 - straight)
    terrain.heights[corner] = Height(1_000_000_000 - diagonal)
    expect model.pointed_to(terrain, 4, flow_codes(terrain)[4])
      == if diagonal * diagonal > 2 * straight * straight { corner } else { side }
    (straight, diagonal) = (straight + diagonal, 2 * straight + diagonal)
  }
}
