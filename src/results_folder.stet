// Saves the results in their folder, which may also hold the user's own files.
import cli
import file_details
import io
import ./failure { Failure }
import ./results { Output, Results }

// Drops each final /. from the path, since a Path takes that for a marker when a name is added to
// it.
pub fn folder_path(folder: cli.File) -> Path {
  var names = folder.setting().split_settings("/")
  while names.size > 1 and names[names.size - 1] == "." { _ = names.pop() }

  var joined = copy names[0]
  for name in names[1..] { joined = "{joined}/{name}" }
  if joined.is_empty() { "{joined}/" } else { "{joined}" }  // Of "/.", the root is left.
}

fn result_path(folder: Path, output: Output) -> Path { "{folder}/{output.file_name}" }

spec fn is_result_path(path: Path, folder: Path) -> Bool {
  any output in Output.all { identical(path, result_path(folder, output)) }
}

// Every result but crossings.csv is replaced, whoever wrote it.
spec fn is_replaceable(path: Path, folder: Path) -> Bool {
  any output in Output.all {
    output != :crossings and identical(path, result_path(folder, output))
  }
}

pub fn refuse_to_overwrite(input: cli.File, folder: Path) {
  for output in Output.all {
    is_input = io.is_same_file(input.path(), result_path(folder, output)) catch e {
      fail Failure.bad_input("{e.unquoted()}")
    }

    if is_input {
      fail Failure.bad_input("{input.text()}: the results would overwrite this input")
    }
  }
}

// Returns whether the file's first line is exactly the header that this program gives
// crossings.csv.
fn has_crossings_header(path: Path) -> Bool {
  claim never uses files except [files.read]
  claim every contents: List<u8> {
    if succeeds and result and io.holds(path.display(), contents) {
      contents == results.crossings_header.bytes
        or contents.starts_with("{results.crossings_header}\n")
    }
  }

  if io.stat(path) is some(found) and found.kind != :file { return false }
  file = io.open(path)
  (header, line) = (results.crossings_header, "{results.crossings_header}\n")
  size = file.size()
  file.read_exact(0, min(size, line.size)) is some(start)
    and (start == line.bytes or start == header.bytes)
}

// Returns whether the folder has an earlier run's crossings.csv. Any other is refused, since that's
// a likely name for the user's own list of culverts.
pub fn check_crossings(folder: Path) -> Bool {
  path = result_path(folder, :crossings)
  is_result = has_crossings_header(path) catch e {
    if e.reason is not :missing | :not_folder { fail Failure.bad_input("{e.unquoted()}") }
    if not is_link(path) { return false }
    false  // A broken link may lead to the user's file again.
  }

  if not is_result {
    fail Failure.bad_input("{path}: it isn't an earlier result, so move it or change --out")
  }

  true
}

fn is_link(path: Path) -> Bool {
  found = file_details.metadata(path, follow: false) catch e {
    fail Failure.bad_input("{e.unquoted()}")
  }

  found?.kind == :link
}

// An earlier run's files go first, so a run that stops partway can't leave a mix of the two.
pub fn save(results: Results, folder: Path) {
  // The folder may hold the user's own files, even the inputs.
  claim never uses files except [
    files.read,
    io.make_folders,
    io.lock,
    io.remove,
    io.save_new,
    io.save_with,
  ]
  claim before io.remove(path, _) {
    is_replaceable(path, folder)
      or (is_result_path(path, folder) and has_crossings_header(path) returned true)
  }

  claim before io.save_new(path, _, _) { is_result_path(path, folder) }
  claim before io.save_with(path, _, _) { is_replaceable(path, folder) }

  io.make_folders(folder)
  _lock = io.lock("{folder}/")
  has_earlier_crossings = check_crossings(folder)  // The file may have changed during the work.
  for output in reverse Output.all {
    if output != :crossings or has_earlier_crossings { io.remove(result_path(folder, output)) }
  }

  for output in Output.all {
    if not results.has(output) { continue }
    path = result_path(folder, output)
    if output == :crossings {
      io.save_new(path, results.crossings_text())  // The user may have added one even since then.
    } else {
      io.save_with(path, add => results.write(output, add))
    }
  }
}
