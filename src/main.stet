// drain TERRAIN --out FOLDER [--max-depth METERS] [--protected GRID] [--sinks GRID]
//   [--culverts FILE] [--max-gap CELLS]
//
// Removes the false hollows from an elevation grid, and saves it with its flow and catchments.
import cli
import glue
import io
import system
import ./drainage { BadFlow }
import ./failure { Failure }
import ./inputs { read_survey }
import ./method { drain }
import ./options { Options }
import ./results_folder { find_places, folder_path, refuse_if_taken, refuse_to_overwrite, save }

fn run(options: Options) {
  // The rules are kept for the survey that was read, and for the limit that the user gave.
  claim before drain(_, given, listed, limit) {
    limit == options.max_depth.units
      and last read_survey(asked) returned loaded
      and identical(asked, options)
      and identical(loaded.1, given)
      and identical(loaded.2, listed)
  }

  // Only results that `drain` returned are saved, and only in a folder that passed for each input.
  claim before save(saved, _) { last drain returned drained and identical(drained, saved) }
  claim before save(_, folder) {
    every input in [some(options.terrain), options.protected, options.sinks, options.culverts] {
      if input is some(file) { refuse_to_overwrite(file, folder) returned _ }
    }
  }

  out = folder_path(options.out)
  for input in [some(options.terrain), options.protected, options.sinks, options.culverts] {
    if input is some(file) { refuse_to_overwrite(file, out) }
  }

  refuse_if_taken(find_places(out), out)  // So a refusal doesn't wait for all the work.
  (layout, survey, listed) = read_survey(options)
  results = drain(layout, survey, listed, options.max_depth.units) catch e {
    fail Failure.old_module(match e {
      glue.LibraryError(error) => "the old module failed: {error.message}"
      BadFlow(bad) => "the flow traced from {layout.shape.describe(bad.cell)} {bad.fault.message}"
    })
  }

  save(results, out) catch io.Error(e) {
    fail Failure.write_failed("the results are incomplete: {e.unquoted()}")
  }

  io.with_stdout(add => add(results.report)) catch e {
    fail Failure.write_failed("the results are saved, but the summary wasn't printed: {e}")
  }
}

fn report_error(exit_code: u8, message: Str) -> u8 {
  io.report(exit_code, "drain: {system.unquoted_line(message)}")
}

pub fn main() -> u8 {
  claim never uses files except [files.read, save]
  claim never uses save except [run]

  options = cli.read<Options>("drain", reject_repeats: true) catch e { return cli.report(e) }
  run(options) catch failure {
    return match failure {
      :old_module(message) => report_error(1, message)
      :bad_input(message) => report_error(2, message)
      :write_failed(message) => report_error(3, message)
    }
  }

  0
}
