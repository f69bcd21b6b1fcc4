// Measures the water that passes through each culvert.
import ./culverts { Culvert }
import ./drainage { Drainage }

pub data Flow {
  inlet: Int,       // which end sends, 1 or 2
  cells: Size,      // how many cells' water passes through
  catchment: Size,  // the position in the Drainage's `outlets` of the one that it reaches
}

pub type Status = flowing(Flow) | idle | outside

pub data Crossing { name: Text, status: Status }

pub fn measure(culverts: [Culvert], drainage: Drainage) -> List<Crossing> {
  culverts.map(culvert => Crossing { name: culvert.name, status: status_of(culvert, drainage) })
}

fn status_of(culvert: Culvert, drainage: Drainage) -> Status {
  (first, second) = culvert.ends else return :outside
  for (inlet, end) in [(1, first), (2, second)] {
    if drainage.directions[end] is some(:through_culvert) {
      catchment = drainage.catchments[end] else panic("a culvert's ends have data")
      return :flowing(Flow { inlet, cells: drainage.upstream_counts[end], catchment })
    }
  }

  :idle
}
