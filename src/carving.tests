import ./drainage { Drainage }
import ./inlets
import ./legacy
import ./model
import ./samples { SmallDepth, drawn, gappy, jagged, piped, rough, terraces, with_small_gaps }

const wall = "99 99 99 99 99 99 99"

// Corrects a valley that's one cell wide and seven long, and returns its heights.
fn valley(row: Str, max_depth: Depth) -> Text {
  heights = correct(drawn([wall, row, wall]), max_depth).heights[7..14]
  heights.map(height => if height is some(known) { "{known}" } else { "." }).join(" ")
}

test valley {
  // A road is cut through, at exactly the limit.
  "20 8 3 7 6 2 1", 4       => "20 8 3 3 3 2 1"

  // Where that would be too deep, the hollow is filled until the cut isn't.
  "20 8 3 7 6 2 1", 3       => "20 8 4 4 4 2 1"
  "20 8 3 7 6 2 1", 0       => "20 8 7 7 6 2 1"

  // A protected road is never cut, though the bank beyond it is.
  "20 8 3 5p 6 2 1", 4      => "20 8 5 5 5 2 1"

  // The least height in all wins, and not the shallowest or the shortest cut.
  "0 8 3 5 5 5 0", 9        => "0 3 3 5 5 5 0"
  "0 10 3 5 5 5 0", 9       => "0 10 3 3 3 3 0"

  // A pit may drain into a lower one, and a channel may cut the edge.
  "20 5 6 2 4 4 4", 9       => "20 5 5 2 2 2 2"

  // A real sink is kept, and takes the water of a pit beside it.
  "20 5 6 2s 4 4 4", 9      => "20 5 5 2 4 4 4"

  // A channel may end beside a gap, unless it's small.
  "6 5 3 4 . 2 1", 4        => "6 5 3 3 . 2 1"
  "6 5 3 4 o 2 1", 4        => "3 3 3 4 . 2 1"

  // A culvert drains a hollow, whatever ground is between its ends.
  "20 8 3A 90p 90 2A 1", 4  => "20 8 3 90 90 2 1"

  // Either end may be cut, and a channel may lead to one and go on from the other.
  "20 3 4A 90 5A 6 1", 4    => "20 3 3 90 3 3 1"

  // The limit and protection hold at an end, and an end may be filled.
  "20 8 3A 90 90 9A 1", 4   => "20 8 5 90 90 5 1"
  "20 8 3A 90 90 5pA 1", 4  => "20 8 5 90 90 5 1"

  // An end isn't on the edge, so a culvert between two hollows drains neither.
  "20 3A 90 90 90 2A 30", 0 => "20 20 90 90 90 20 30"
}

test "a channel goes round a protected cell" {
  expect correct(
    drawn(["99 99 99 99 99", "99 3 4p 2 1", "99 99 6 99 99", "99 99 99 99 99"]),
    5,
  ).heights == drawn(["99 99 99 99 99", "99 3 4 2 1", "99 99 3 99 99", "99 99 99 99 99"]).heights
}

// The northern pit's channel runs east. Joining it takes 4 off the 6, and leaving by the 7 takes 5.
test "an earlier channel is free to use, even for a pit at the same level" {
  low = each(1, 2)
  survey = drawn([
    "99 99    99 99 99 99 99",
    "99 {low} 3  5  3  3  0",
    "99 99    99 6  99 99 99",
    "99 99    99 2  99 99 99",
    "99 99    99 7  99 99 99",
  ])
  heights = correct(survey, 9).heights
  expect heights[8..13].all(height => height == low)
  expect heights[17] == 2 and heights[31] == 7
}

test "the furthest heights and the largest limit don't overflow" {
  top = "1000000000 1000000000 1000000000"
  survey = drawn([top, "1000000000 -1000000000 1000000000", top])
  expect correct(survey, 2_000_000_000).heights.count(height => height == -1_000_000_000) == 2
}

// Returns terrains with many ties and with few, with and without culverts or small gaps, and a
// limit for each.
fn surveys(seed: u64, max_depth: SmallDepth) -> List<(Terrain, Depth)> {
  [
    (rough(seed), max_depth),
    (jagged(seed), max_depth * 150),
    (piped(rough(seed), seed), max_depth),
    (piped(jagged(seed), seed), max_depth * 150),
    (with_small_gaps(gappy(seed), seed), max_depth),
    (with_small_gaps(piped(gappy(seed), seed), seed), max_depth),
  ]
}

test "every drop drains the corrected terrain, within the limits" (
  seed: u64,
  max_depth: SmallDepth,
) {
  survey = each(
    rough(seed),
    piped(rough(seed), seed),
    piped(terraces(seed), seed),
    with_small_gaps(gappy(seed), seed),
    with_small_gaps(piped(gappy(seed), seed), seed),
  )
  corrected = correct(survey, max_depth)
  codes = legacy.flow_codes(corrected, inlets.find(corrected))
  expect Drainage(corrected, codes) succeeds

  floors = model.floors(survey, max_depth)
  lowest_drained = model.spill_levels(survey, floors)
  old_filling = legacy.filled_heights(survey)
  for cell, before in survey.heights {
    expect (corrected.heights[cell] is none) == (before is none)
    (some(was), some(now)) = (before, corrected.heights[cell]) else continue
    expect model.course(corrected, codes, cell) is not none
    expect floors[cell] is some(floor) and now >= floor
    expect now <= was or lowest_drained[cell] == Int(now)
    expect old_filling[cell] is some(filled) and now <= filled
  }
}

test "a cell is raised only as far as it must be, and lowered only into a hollow's channel" (
  seed: u64,
  max_depth: SmallDepth,
) {
  for (survey, limit) in surveys(seed, max_depth) {
    before = model.millimeters(survey)
    after = model.millimeters(correct(survey, limit))
    filled = model.least_filling(survey, limit)
    spills = model.spill_levels(survey, before)
    for cell in 0..before.size {
      (some(was), some(now)) = (before[cell], after[cell]) else continue
      if now >= was {
        expect filled[cell] == now
      } else {
        expect model.flat(survey, after, cell).any(pit => {
          before[pit] is some(bed) and spills[pit] is some(spill) and bed <= now < spill
        })
      }
    }
  }
}

test "a terrain that already drains everywhere is left as it is" (
  seed: u64,
  max_depth: SmallDepth,
) {
  survey = each(rough(seed), piped(rough(seed), seed))
  for drained in [correct(survey, 0), correct(survey, max_depth)] {
    expect correct(drained, max_depth) == drained
  }
}

test "a lone pit gets the cheapest channel that there is" (seed: u64, max_depth: SmallDepth) {
  terrain = each(rough(seed), piped(rough(seed), seed))
  drained = Terrain { ..terrain, heights: legacy.filled_heights(terrain) }
  for pit in 0..drained.heights.size by 7 {
    var survey = copy drained
    survey.heights[pit] = Height((survey.heights[pit] else continue) - 6)
    after = model.millimeters(correct(survey, max_depth))

    var cut = 0
    for cell, before in model.millimeters(survey) {
      cut += max((before else 0) - (after[cell] else 0), 0)
    }

    level = after[pit] else panic("it has data")
    expect model.least_cut(survey, max_depth, model.millimeters(survey), pit, level) == cut
  }
}

// A channel is level with its pit, so the result shows what was cut at each level, and what the
// ground was like before that. Flats at one level may share a channel, so theirs is only bounded.
test "each channel is the cheapest, given those of lower pits" (seed: u64, max_depth: SmallDepth) {
  for (survey, limit) in surveys(seed, max_depth) {
    filled = model.least_filling(survey, limit)
    after = model.millimeters(correct(survey, limit))
    cells = List.filled_by(after.size, cell => cell)
    for level in Set.of(after.filter_map(height => height)) {
      ground = cells.map(cell => if (try after[cell]) < level { after[cell] } else { filled[cell] })
      cut = cells.sum(cell => if after[cell] == level {
        (filled[cell] else level) - level
      } else {
        0
      })

      var costs = List<Int>()
      for cell in cells {
        if ground[cell] == level and model.flat(survey, ground, cell).min() == cell {
          costs.push(model.least_cut(survey, limit, ground, cell, level) else panic("no channel"))
        }
      }

      expect (costs.max() else 0) <= cut <= costs.sum()
    }
  }
}
