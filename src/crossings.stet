// Measures the water that passes through each culvert.
import ./culverts { Culvert }
import ./drainage { Drainage, count_passing }

pub data Flow {
  inlet: Int,       // which end sends, 1 or 2
  cells: Size,      // how many cells' water passes through
  catchment: Size,  // the position in the Drainage's `outlets` of the one that it reaches
}

pub type Status = flowing(Flow) | idle | outside

pub data Crossing { name: Text, status: Status }

// There's a row for each culvert, in order, which says just what water passes through it.
pub spec fn are_reported(culverts: [Culvert], drainage: Drainage, crossings: [Crossing]) -> Bool {
  crossings.size == culverts.size and every at, crossing in crossings {
    crossing.name == culverts[at].name and is_status(culverts[at], drainage, crossing.status)
  }
}

spec fn is_status(culvert: Culvert, drainage: Drainage, status: Status) -> Bool {
  (first, second) = culvert.ends else return status is :outside
  match status {
    :flowing(flow) => (flow.inlet == 1 and is_flow_from(drainage, first, flow))
      or (flow.inlet == 2 and is_flow_from(drainage, second, flow))
    :idle => not sends(drainage, first) and not sends(drainage, second)
    :outside => false
  }
}

spec fn sends(drainage: Drainage, end: Size) -> Bool {
  end < drainage.ways.size and drainage.ways[end] is some(:through_culvert)
}

spec fn is_flow_from(drainage: Drainage, inlet: Size, flow: Flow) -> Bool {
  sends(drainage, inlet)
    and flow.cells == count_passing(drainage.terrain, drainage.ways, inlet)
    and drainage.catchments[inlet] == flow.catchment
}

pub fn measure(culverts: [Culvert], drainage: Drainage) -> List<Crossing> {
  claim are_reported(culverts, drainage, result)

  culverts.map(culvert => Crossing { name: culvert.name, status: status_of(culvert, drainage) })
}

fn status_of(culvert: Culvert, drainage: Drainage) -> Status {
  claim is_status(culvert, drainage, result)

  (first, second) = culvert.ends else return :outside
  for (inlet, end) in [(1, first), (2, second)] {
    if drainage.ways[end] is some(:through_culvert) {
      catchment = drainage.catchments[end] else panic("a culvert's ends have data")
      return :flowing(Flow { inlet, cells: drainage.upstream_counts[end], catchment })
    }
  }

  :idle
}
