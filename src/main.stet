// drain TERRAIN --out FOLDER [--max-depth METERS] [--protected GRID] [--sinks GRID]
//   [--culverts FILE] [--max-gap CELLS]
//
// Removes the false hollows from an elevation grid, and saves it with its flow and catchments.
import cli
import file_details
import glue
import io
import system
import ./ascii_grid { Layout }
import ./carving
import ./crossings
import ./culverts { Culvert }
import ./drainage { BadFlow, Drainage }
import ./failure { Failure }
import ./inlets
import ./inputs { read_survey }
import ./legacy
import ./options { Options }
import ./results { Output, Results }
import ./rules
import ./summary
import ./terrain { Depth, Terrain }

// Drops each final /. from the path, since a Path takes that for a marker when a name is added to
// it.
fn folder_path(folder: cli.File) -> Path {
  var names = folder.setting().split_settings("/")
  while names.size > 1 and names[names.size - 1] == "." { _ = names.pop() }

  var joined = copy names[0]
  for name in names[1..] { joined = "{joined}/{name}" }
  if joined.is_empty() { "{joined}/" } else { "{joined}" }  // Of "/.", the root is left.
}

fn result_path(folder: Path, output: Output) -> Path { "{folder}/{output.file_name}" }

spec fn is_result_path(path: Path, folder: Path) -> Bool {
  any output in Output.all { identical(path, result_path(folder, output)) }
}

// Every result but crossings.csv is replaced, whoever wrote it.
spec fn is_replaceable(path: Path, folder: Path) -> Bool {
  any output in Output.all {
    output != :crossings and identical(path, result_path(folder, output))
  }
}

fn refuse_to_overwrite(input: cli.File, folder: Path) {
  for output in Output.all {
    is_input = io.is_same_file(input.path(), result_path(folder, output)) catch e {
      fail Failure.bad_input("{e.unquoted()}")
    }

    if is_input {
      fail Failure.bad_input("{input.text()}: the results would overwrite this input")
    }
  }
}

// Returns whether the file's first line is exactly the header that this program gives
// crossings.csv.
fn has_crossings_header(path: Path) -> Bool {
  claim never uses files except [files.read]
  claim every contents: List<u8> {
    if succeeds and result and io.holds(path.display(), contents) {
      contents == results.crossings_header.bytes
        or contents.starts_with("{results.crossings_header}\n")
    }
  }

  if io.stat(path) is some(found) and found.kind != :file { return false }
  file = io.open(path)
  (header, line) = (results.crossings_header, "{results.crossings_header}\n")
  size = file.size()
  file.read_exact(0, min(size, line.size)) is some(start)
    and (start == line.bytes or start == header.bytes)
}

// Returns whether the folder has an earlier run's crossings.csv. Any other is refused, since that's
// a likely name for the user's own list of culverts.
fn check_crossings(folder: Path) -> Bool {
  path = result_path(folder, :crossings)
  is_result = has_crossings_header(path) catch e {
    if e.reason is not :missing | :not_folder { fail Failure.bad_input("{e.unquoted()}") }
    if not is_link(path) { return false }
    false  // A broken link may lead to the user's file again.
  }

  if not is_result {
    fail Failure.bad_input("{path}: it isn't an earlier result, so move it or change --out")
  }

  true
}

fn is_link(path: Path) -> Bool {
  found = file_details.metadata(path, follow: false) catch e {
    fail Failure.bad_input("{e.unquoted()}")
  }

  found?.kind == :link
}

fn drain(layout: Layout, survey: Terrain, listed: List<Culvert>?, max_depth: Depth) -> Results {
  proved require rules.none_is_shut_in(survey)
  claim if succeeds {
    rules.keeps_limits(survey, max_depth, result.drainage.terrain.heights)
      and rules.fills_least(survey, max_depth, result.drainage.terrain.heights)
      and rules.cuts_only_channels(survey, result.drainage.terrain.heights)
  }

  // These decide which cells are neighbors, and where water may leave.
  claim if succeeds { result.drainage.terrain.shape == survey.shape }
  claim if succeeds { result.drainage.terrain.is_sink == survey.is_sink }
  claim if succeeds {
    identical(result.drainage.terrain.other_ends, survey.other_ends)
      and identical(result.drainage.terrain.small_gaps, survey.small_gaps)
      and identical(result.drainage.terrain.island_shores, survey.island_shores)
  }

  claim if succeeds and listed is some(known) {
    result.crossings is some(rows) and crossings.are_reported(known, result.drainage, rows)
  }

  corrected = carving.correct(survey, max_depth)
  codes = legacy.flow_codes(corrected, inlets.find(corrected))
  drainage = Drainage(corrected, codes)
  measured = listed.map(known => crossings.measure(known, drainage))
  report = summary.report(survey.heights, legacy.filled_heights(survey), drainage, measured)
  Results { layout, drainage, crossings: measured, report }
}

// An earlier run's files go first, so a run that stops partway can't leave a mix of the two.
fn save(results: Results, folder: Path) {
  // The folder may hold the user's own files, even the inputs.
  claim never uses files except [
    files.read,
    io.make_folders,
    io.lock,
    io.remove,
    io.save_new,
    io.save_with,
  ]
  claim before io.remove(path, _) {
    is_replaceable(path, folder)
      or (is_result_path(path, folder) and has_crossings_header(path) returned true)
  }

  claim before io.save_new(path, _, _) { is_result_path(path, folder) }
  claim before io.save_with(path, _, _) { is_replaceable(path, folder) }

  io.make_folders(folder)
  _lock = io.lock("{folder}/")
  has_earlier_crossings = check_crossings(folder)  // The file may have changed during the work.
  for output in reverse Output.all {
    if output != :crossings or has_earlier_crossings { io.remove(result_path(folder, output)) }
  }

  for output in Output.all {
    if not results.has(output) { continue }
    path = result_path(folder, output)
    if output == :crossings {
      io.save_new(path, results.crossings_text())  // The user may have added one even since then.
    } else {
      io.save_with(path, add => results.write(output, add))
    }
  }
}

fn run(options: Options) {
  // The rules are kept for the survey that was read, and for the limit that the user gave.
  claim before drain(_, given, listed, limit) {
    limit == options.max_depth.units
      and last read_survey(asked) returned loaded
      and identical(asked, options)
      and identical(loaded.1, given)
      and identical(loaded.2, listed)
  }

  // Only results that `drain` returned are saved, and only in a folder that passed for each input.
  claim before save(saved, _) { last drain returned drained and identical(drained, saved) }
  claim before save(_, folder) {
    every input in [some(options.terrain), options.protected, options.sinks, options.culverts] {
      if input is some(file) { refuse_to_overwrite(file, folder) returned _ }
    }
  }

  out = folder_path(options.out)
  for input in [some(options.terrain), options.protected, options.sinks, options.culverts] {
    if input is some(file) { refuse_to_overwrite(file, out) }
  }

  _ = check_crossings(out)  // So a refusal doesn't wait for all the work.
  (layout, survey, listed) = read_survey(options)
  results = drain(layout, survey, listed, options.max_depth.units) catch e {
    fail Failure.old_module(match e {
      glue.LibraryError(error) => "the old module failed: {error.message}"
      BadFlow(bad) => "the flow traced from {layout.shape.describe(bad.cell)} {bad.fault.message}"
    })
  }

  save(results, out) catch io.Error(e) {
    fail Failure.write_failed("the results are incomplete: {e.unquoted()}")
  }

  io.with_stdout(add => add(results.report)) catch e {
    fail Failure.write_failed("the results are saved, but the summary wasn't printed: {e}")
  }
}

fn report_error(exit_code: u8, message: Str) -> u8 {
  io.report(exit_code, "drain: {system.unquoted_line(message)}")
}

pub fn main() -> u8 {
  claim never uses files except [files.read, save]
  claim never uses save except [run]

  options = cli.read<Options>("drain", reject_repeats: true) catch e { return cli.report(e) }
  run(options) catch failure {
    return match failure {
      :old_module(message) => report_error(1, message)
      :bad_input(message) => report_error(2, message)
      :write_failed(message) => report_error(3, message)
    }
  }

  0
}
