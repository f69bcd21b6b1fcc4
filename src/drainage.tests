import ./inlets
import ./legacy
import ./model
import ./samples { drawn, piped, rough }

test "a ridge parts two catchments" {
  drainage = Drainage(drawn(["1 5 9 4 2 ."]), [0, 16, 16, 1, 0, 255])
  expect drainage.outlets == [0, 4]
  expect drainage.catchments == [0, 0, 0, 1, 1, none]
  expect drainage.catchment_sizes == [3, 2]
  expect drainage.upstream_counts == [3, 2, 1, 1, 2, 0]
}

test "directions that break a rule are refused" {
  expect Drainage(drawn(["1 1"]), [1, 16]) fails BadFlow { fault: :loops, .. }
  expect Drainage(drawn(["1 2"]), [1, 0]) fails BadFlow { cell: 0, fault: :not_downhill }
  expect Drainage(drawn(["1 ."]), [1, 0]) fails BadFlow { cell: 0, fault: :not_downhill }
  expect Drainage(drawn(["1", "1"]), [1, 0]) fails BadFlow { cell: 0, fault: :not_downhill }
  expect Drainage(drawn(["1 1"]), [0, each(3, 255)]) fails BadFlow { cell: 1, fault: :no_direction }
  expect Drainage(drawn(["9 9 9", "9 1 9", "9 9 9"]), [
    2, 4, 8, 1, 0, 16, 128, 64, 32,
  ]) fails BadFlow { cell: 4, fault: :false_outlet }
}

test "water may neither stop beside a small gap nor flow into it" {
  (code, fault) = each((0, Fault.false_outlet), (1, Fault.not_downhill))
  terrain = drawn(["9 9 9 9", "9 1 o 9", "9 9 9 9"])
  expect Drainage(terrain, [0, 0, 0, 0, 0, u16(code), 255, 0, 0, 0, 0, 0]) fails BadFlow {
    cell: 5,
    fault,
  }
}

test "catchments and upstream counts follow the water through a culvert" {
  drainage = Drainage(drawn(["5 3A 9 2A 1"]), [1, 256, 1, 1, 0])
  expect drainage.catchment_sizes == [5]
  expect drainage.upstream_counts == [1, 2, 1, 4, 5]
}

test "a flow through a culvert is held to the same rules" {
  expect Drainage(drawn(["1A 9 1A"]), [256, 1, 256]) fails BadFlow { fault: :loops, .. }
  expect Drainage(drawn(["1A 9 2A"]), [256, 1, 0]) fails BadFlow { cell: 0, fault: :not_downhill }
  expect Drainage(drawn(["2 1"]), [256, 0]) fails BadFlow { cell: 0, fault: :not_downhill }
}

fn filled(seed: u64) -> Terrain {
  terrain = rough(seed)
  Terrain { ..terrain, heights: legacy.filled_heights(terrain) }
}

test "the old module's flow drains its own filling, as following each drop shows" (seed: u64) {
  terrain = each(filled(seed), piped(filled(seed), seed))
  codes = legacy.flow_codes(terrain, inlets.find(terrain))
  drops = model.courses(terrain, codes) else panic("a drop didn't drain")
  drainage = Drainage(terrain, codes)

  for drop in drops {
    position = drainage.catchments[drop[0]] else panic("a cell has no catchment")
    expect drainage.outlets[position] == drop[drop.size - 1]
  }

  for position, outlet in drainage.outlets {
    expect drainage.catchment_sizes[position] == drops.count(drop => drop.has(outlet))
  }

  for cell, count in drainage.upstream_counts {
    expect count == drops.count(drop => drop.has(cell))
  }
}

test "a damaged direction is accepted only if every drop still drains" (
  seed: u64,
  at: u8,
  bit: u8,
) {
  terrain = each(filled(seed), piped(filled(seed), seed))
  var codes = legacy.flow_codes(terrain, inlets.find(terrain))
  codes[Int(at) % codes.size] = u16([0, 1, 2, 4, 8, 16, 32, 64, 128, 256][Int(bit) % 10])
  if model.courses(terrain, codes) is none {
    expect Drainage(terrain, codes) fails BadFlow { .. }
  } else {
    expect Drainage(terrain, codes) succeeds
  }
}
