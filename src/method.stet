// The whole method, from a survey to its results. It uses no files.
import ./ascii_grid { Layout }
import ./carving
import ./crossings
import ./culverts { Culvert }
import ./drainage { Drainage }
import ./inlets
import ./legacy
import ./results { Results }
import ./rules
import ./summary
import ./terrain { Depth, Terrain }

pub fn drain(layout: Layout, survey: Terrain, listed: List<Culvert>?, max_depth: Depth) -> Results {
  proved require rules.none_is_shut_in(survey)
  claim if succeeds {
    rules.keeps_limits(survey, max_depth, result.drainage.terrain.heights)
      and rules.fills_least(survey, max_depth, result.drainage.terrain.heights)
      and rules.cuts_only_channels(survey, result.drainage.terrain.heights)
  }

  // These decide which cells are neighbors, and where water may leave.
  claim if succeeds { result.drainage.terrain.shape == survey.shape }
  claim if succeeds { result.drainage.terrain.is_sink == survey.is_sink }
  claim if succeeds {
    identical(result.drainage.terrain.other_ends, survey.other_ends)
      and identical(result.drainage.terrain.small_gaps, survey.small_gaps)
      and identical(result.drainage.terrain.island_shores, survey.island_shores)
  }

  claim if succeeds and listed is some(known) {
    result.crossings is some(rows) and crossings.are_reported(known, result.drainage, rows)
  }

  corrected = carving.correct(survey, max_depth)
  codes = legacy.flow_codes(corrected, inlets.find(corrected))
  drainage = Drainage(corrected, codes)
  measured = listed.map(known => crossings.measure(known, drainage))
  report = summary.report(survey.heights, legacy.filled_heights(survey), drainage, measured)
  Results { layout, drainage, crossings: measured, report }
}
