// Reads the terrain, the masks and the culverts that the options name.
import cli
import io
import ./ascii_grid { Grid, Layout }
import ./culverts { Culvert }
import ./failure { Failure }
import ./gaps
import ./options { Options }
import ./rules
import ./terrain { Height, Terrain, height_of }

pub fn read_survey(options: Options) -> (Layout, Terrain, List<Culvert>?) {
  // Each mask comes from its own option's file.
  claim if succeeds {
    (any read_mask(file, _) returned mask {
      identical(file, options.protected) and mask == result.1.is_protected
    })
      and any read_mask(file, _) returned mask {
        identical(file, options.sinks) and mask == result.1.is_sink
      }
  }

  // So do the culverts, and the survey has just those.
  claim if succeeds {
    any read_culverts(file, _) returned listed {
      identical(file, options.culverts) and listed == result.2
    }
  }

  claim if succeeds { culverts.are_joined(result.2 else [], result.1.other_ends) }

  // Its small gaps are those that the user's limit gives. They shut no cell in, and hide no sink.
  claim if succeeds {
    gaps.are_marked(result.1, options.max_gap.cells, result.1.small_gaps)
  }

  claim if succeeds { gaps.are_shores(result.1, result.1.island_shores) }
  claim if succeeds { gaps.all_have_data(result.1, result.1.island_shores) }
  claim if succeeds {
    rules.none_is_shut_in(result.1) and gaps.no_sink_is_lost(result.1)
  }

  ground = read_grid(options.terrain, height_of)
  listed = read_culverts(options.culverts, ground)
  Grid { layout, cells } = take ground
  survey = Terrain {
    shape: layout.shape,
    heights: cells,
    is_protected: read_mask(options.protected, layout),
    is_sink: read_mask(options.sinks, layout),
    other_ends: culverts.other_ends(listed else []),
  }

  (layout, gaps.mark_small(survey, options.max_gap.cells), listed)
}

fn read_input(file: cli.File) -> List<u8> {
  io.read(file.path()) catch e { fail Failure.bad_input("{e.unquoted()}") }
}

fn read_grid<T: Plain>(file: cli.File, convert: fn(F64) -> T?) -> Grid<T> {
  contents = read_input(file)
  ascii_grid.parse(contents, convert) catch e {
    fail Failure.bad_input("{file.text()}: {e.message}")
  }
}

// A mask's value that's this far from zero is likely missing data, whose marker the header rounded.
const mask_limit = 1e38

// Returns whether each of the terrain's cells is marked. With no file, none is.
fn read_mask(file: cli.File?, layout: Layout) -> List<Bool> {
  named = file else return List.filled(layout.shape.size(), false)
  mask =
    read_grid(named, number => if number.abs() < mask_limit { some(number != 0.0) } else { none })
  if not layout.lines_up_with(mask.layout) {
    fail Failure.bad_input("{named.text()}: its cells don't line up with the terrain's")
  }

  mask.cells.map(is_marked => is_marked == true)
}

// Returns none if there's no file.
fn read_culverts(file: cli.File?, ground: Grid<Height>) -> List<Culvert>? {
  claim if succeeds { (result is none) == (file is none) }
  claim if succeeds and result is some(listed) { culverts.share_no_cell(listed) }

  named = try file
  contents = read_input(named)
  culverts.parse(contents, ground) catch e {
    fail Failure.bad_input("{named.text()}: line {e.line}: {e.problem}")
  }
}
