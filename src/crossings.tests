import ./carving
import ./inlets
import ./legacy
import ./model
import ./samples { TinyDepth, piped, rough, terraces }

test "a culvert's cells are those whose drops pass through it, on the way to its catchment's outlet" (
  seed: u64,
  max_depth: TinyDepth,
) {
  terrain = carving.correct(piped(each(rough(seed), terraces(seed)), seed), max_depth)
  codes = legacy.flow_codes(terrain, inlets.find(terrain))
  drainage = Drainage(terrain, codes)
  drops = model.courses(terrain, codes) else panic("a drop didn't drain")

  // Each culvert is tried with either end first.
  for first, second in terrain.other_ends {
    passing = drops.filter(drop => {
      drop.find(first) is some(a)
        and drop.find(second) is some(b)
        and (a - b).abs() == 1
        and codes[drop[min(a, b)]] == 256
    })

    status = status_of(Culvert { name: "", ends: (first, second) }, drainage)
    if status is :flowing(flow) {
      expect flow.cells == passing.size > 0
      expect codes[[first, second][flow.inlet - 1]] == 256
      expect passing.all(drop => drop[drop.size - 1] == drainage.outlets[flow.catchment])
    } else {
      expect status is :idle and passing.is_empty()
    }
  }
}
