// Saves the results in their folder, which may also hold the user's own files.
import cli
import file_details
import io
import ./failure { Failure }
import ./results { Output, Results }

// Drops each final /. from the path, since a Path takes that for a marker when a name is added to
// it.
pub fn folder_path(folder: cli.File) -> Path {
  var names = folder.setting().split_settings("/")
  while names.size > 1 and names[names.size - 1] == "." { _ = names.pop() }

  var joined = copy names[0]
  for name in names[1..] { joined = "{joined}/{name}" }
  if joined.is_empty() { "{joined}/" } else { "{joined}" }  // Of "/.", the root is left.
}

fn result_path(folder: Path, output: Output) -> Path { "{folder}/{output.file_name}" }

spec fn is_result_path(path: Path, folder: Path) -> Bool {
  any output in Output.all { identical(path, result_path(folder, output)) }
}

// Every result but crossings.csv is replaced, whoever wrote it.
spec fn is_always_replaced(path: Path, folder: Path) -> Bool {
  any output in Output.all {
    output != :crossings and identical(path, result_path(folder, output))
  }
}

pub fn refuse_to_overwrite(input: cli.File, folder: Path) {
  for output in Output.all {
    is_input = io.is_same_file(input.path(), result_path(folder, output)) catch e {
      fail Failure.bad_input("{e.unquoted()}")
    }

    if is_input {
      fail Failure.bad_input("{input.text()}: the results would overwrite this input")
    }
  }
}

// Returns whether the file's first line is exactly this header.
fn has_header(path: Path, header: Str) -> Bool {
  claim never uses files except [files.read]
  claim every contents: List<u8> {
    if succeeds and result and io.holds(path.display(), contents) {
      contents == header.bytes or contents.starts_with("{header}\n")
    }
  }

  if io.stat(path) is some(found) and found.kind != :file { return false }
  file = io.open(path)
  line = "{header}\n"
  size = file.size()
  file.read_exact(0, min(size, line.size)) is some(start)
    and (start == line.bytes or start == header.bytes)
}

fn is_link(path: Path) -> Bool { file_details.metadata(path, follow: false)?.kind == :link }

// Whether a result may take its place in the folder.
pub type Place =
  | vacant       // Nothing was there, so whatever comes later is the user's.
  | replaceable  // Anything that's there may be removed.
  | taken        // The user's own file is there.

fn place_of(output: Output, folder: Path) -> Place {
  header = output.required_header else return :replaceable
  path = result_path(folder, output)
  is_result = has_header(path, header) catch io.Error { reason: :missing | :not_folder, .. } {
    // A broken link may lead to the user's file again.
    return if is_link(path) { :taken } else { :vacant }
  }

  if is_result { :replaceable } else { :taken }
}

// Returns each result's place, in the order that they're saved.
pub fn find_places(folder: Path) -> List<(Output, Place)> {
  Output.all.map(output => (output, place_of(output, folder))) catch e {
    fail Failure.bad_input("{e.unquoted()}")
  }
}

pub fn refuse_if_taken(places: [(Output, Place)], folder: Path) {
  for (output, place) in places {
    if place is :taken {
      path = result_path(folder, output)
      fail Failure.bad_input("{path}: it isn't an earlier result, so move it or change --out")
    }
  }
}

// An earlier run's files go first, so a run that stops partway can't leave a mix of the two.
pub fn save(results: Results, folder: Path) {
  // The folder may hold the user's own files, even the inputs.
  claim never uses files except [
    files.read,
    io.make_folders,
    io.lock,
    io.remove,
    io.save_new,
    io.save_with,
  ]
  claim before io.remove(path, _) {
    is_always_replaced(path, folder)
      or (is_result_path(path, folder)
        and has_header(path, "name,status,inlet,cells,area,catchment") returned true)
  }

  claim before io.save_new(path, _, _) { is_result_path(path, folder) }
  claim before io.save_with(path, _, _) { is_always_replaced(path, folder) }

  io.make_folders(folder)
  _lock = io.lock("{folder}/")
  places = find_places(folder)  // They may have changed during the work.
  refuse_if_taken(places, folder)
  for (output, place) in reverse places {
    if place is :replaceable { io.remove(result_path(folder, output)) }
  }

  for output in Output.all {
    if results.has(output) { save_file(results, output, folder) }
  }
}

fn save_file(results: Results, output: Output, folder: Path) {
  path = result_path(folder, output)
  if output.required_header is none {
    io.save_with(path, add => results.write(output, add))
  } else {
    // The user may have taken the name just now. save_new then fails, but it can't work in pieces.
    var contents = List<u8>()
    results.write(output, piece => contents.extend(piece))
    io.save_new(path, contents)
  }
}
