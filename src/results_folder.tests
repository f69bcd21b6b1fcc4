// These tests run the whole command.
import sim
import server/scenarios { check_concurrent, read_file, read_file_bytes, run_command, write_file }
import ./harness {
  Summary, bowl, crossings_header, culverts_header, high_dam, pipe, pipe_crossings, printed,
  refused, road, run_on, saved, silted_culvert, silted_valley, slope, with_tool,
}

const ford = "{culverts_header}ford,2.5,2.5,2.5,0.5\n"
const not_a_result = "out/crossings.csv: it isn't an earlier result, so move it or change --out"

const cut_bowl = Summary {
  cells: 25,
  outlets: 1,
  old_filling: (1, 1.0, 1.0),
  new_method: (1, 1.0, 1.0),
  carving: (1, 1.0, 1.0),
}

// The inputs, and the user's other files

test "an input is never overwritten" with scenarios {
  with_tool(() => {
    name = each(Output.all).file_name
    write_file(name, road)
    before = each("", "road.asc --sinks", "road.asc --protected", "road.asc --culverts")
    expect run_command("{before} {name} --out .")
      == refused("{name}: the results would overwrite this input")
    expect read_file(name) == road
  })
}

test "the crossings never overwrite the culverts" with scenarios {
  with_tool(() => {
    write_file("t.asc", silted_valley)
    write_file("out/crossings.csv", silted_culvert)
    expect run_command("t.asc --out out --culverts out/crossings.csv")
      == refused("out/crossings.csv: the results would overwrite this input")
    expect read_file("out/crossings.csv") == silted_culvert
  })
}

test "the inputs and other files in the results' folder are left alone" with scenarios {
  with_tool(() => {
    expect run_command("road.asc --out .").exit_code == 0
    expect read_file("road.asc") == road and read_file("slope.asc") == slope
  })
}

// Whose crossings.csv it is

test "a crossings.csv of the user's own is refused, with or without culverts" with scenarios {
  with_tool(() => {
    (own, options) = each(
      (ford, ""),
      (
        "name,status,inlet,cells,area,catchment,inspected\nford,flowing,1,19,19.000,1,May\n",
        "--culverts c.csv",
      ),
    )
    write_file("c.csv", ford)
    write_file("out/crossings.csv", own)
    expect run_on(bowl, options) == refused(not_a_result)
    expect read_file("out/crossings.csv") == own
  })
}

test "a crossings.csv that has the program's header is an earlier result" with scenarios {
  with_tool(() => {
    write_file("out/crossings.csv", "{crossings_header}ford,flowing,1,19,19.000,1\n")
    expect run_on(bowl) == printed(cut_bowl)
    expect read_file("out/crossings.csv") is none
  })
}

test "a crossings.csv whose header ends in CR LF is refused" with scenarios {
  with_tool(() => {
    write_file("out/crossings.csv", "name,status,inlet,cells,area,catchment\r\nford,idle,,,,\r\n")
    expect run_on(high_dam) == refused(not_a_result)
  })
}

// Any byte of the header, its line end, or one of the first row's.
type CrossingsByte = Int where 0 <= it < 45
type Change = cut_off | insert | overwrite

test "whatever crossings.csv holds, it's replaced just if its first line is the header" (
  at: CrossingsByte,
  byte: u8,
  change: Change,
  has_culverts: Bool,
) with scenarios {
  var contents = copy "{crossings_header}ford,idle,,,,\n".bytes
  match change {
    :cut_off => contents.truncate(at)
    :insert => contents.insert(at, byte)
    :overwrite => contents[at] = byte
  }

  with_tool(() => expect_kept_unless_a_result(contents, has_culverts))
}

test "a crossings.csv is kept if it's empty, or has a spreadsheet's copy of the header"
    with scenarios {
  line = crossings_header.trim()
  contents = each("", "\u{feff}{line}\n", "{line}\r\n", "\n{line}\n", "{line} ", "{line}")
  with_tool(() => expect_kept_unless_a_result(contents, each(false, true)))
}

// Puts these contents among an earlier run's results, as crossings.csv, and runs again.
fn expect_kept_unless_a_result(contents: [u8], has_culverts: Bool) {
  for output in Output.all { write_file("out/{output.file_name}", "earlier") }
  write_file("out/crossings.csv", contents)
  result = run_command("road.asc --out out {if has_culverts { "--culverts pipe.csv" } else { "" }}")
  if contents.cut('\n').0 == crossings_header.trim().bytes {
    expect result.exit_code == 0
    expect read_file("out/crossings.csv") == if has_culverts { some(pipe_crossings) } else { none }
  } else {
    expect result == refused(not_a_result)
    expect read_file_bytes("out/crossings.csv") == contents
    for output in Output.all {
      if output != :crossings { expect read_file("out/{output.file_name}") == "earlier" }
    }
  }
}

test "a crossings.csv that the user adds at any point of a run is kept" with scenarios {
  with_tool(() => {
    (operation, option) = (each(1..=150), each("", "--culverts pipe.csv"))
    (result, added) = sim.pause_at_file_operation(
      operation,
      1m,
      () => run_command("road.asc --out out {option}"),
      _ => write_file("out/crossings.csv", ford),
    )

    if added is none { return }
    expect operation < 150  // So no operation was left out.
    expect read_file("out/crossings.csv") == ford
    expect (result.exit_code == 0) == (read_file("out/summary.txt") is not none)
    if result.exit_code == 2 { expect saved("out").filter_map(file => file) == [ford] }
  })
}

// Runs that fail or overlap

test "a run whose results can't be saved exits with 3" with scenarios {
  with_tool(() => {
    result = run_command("road.asc --out slope.asc")
    expect result.exit_code == 3 and result.stdout == ""
    expect read_file("slope.asc") == slope
  })
}

test "whatever fails, a folder has whole files from one run, and a summary only with them all"
    with scenarios {
  with_tool(() => {
    (earlier, later) = (each("", "--culverts pipe.csv"), each("", "--culverts pipe.csv"))
    expect run_command("road.asc --out expected {later}").exit_code == 0
    expect run_command("slope.asc --out out {earlier}").exit_code == 0
    runs = [saved("out"), saved("expected")]

    exit_code = simulate(() => run_command("road.asc --out out {later}").exit_code)

    files = saved("out")
    count = files.find_last_where(file => file is not none).map(last => last + 1) else 0
    expect runs.any(run => files[..count] == run[..count])
    if exit_code == 0 { expect files == runs[1] }
  })
}

test "two runs into one folder act as if one ran after the other" with scenarios {
  option = each("", "--culverts pipe.csv")
  with_tool(() => check_concurrent("road.asc --out out {option}", "slope.asc --out out"))
}

// The folder's path

test "a folder whose path ends in /. takes the results" with scenarios {
  with_tool(() => {
    write_file("t.asc", bowl)
    expect run_command("t.asc --out out/.") == printed(cut_bowl)
    expect read_file("out/summary.txt") == printed(cut_bowl).stdout
  })
}

test "however a folder is written, a final /. changes no result or refusal" with scenarios {
  with_tool(() => {
    folder = each(".", "out", "out/", "./new/./out", "out.", "in/..")
    ending = each("/.", "/././.")
    expect run_command("road.asc --out in").exit_code == 0
    expect run_command("slope.asc --out {folder}{ending} --culverts pipe.csv").exit_code == 0
    expect run_command("road.asc --out {folder}{ending}").exit_code == 0
    expect saved(folder) == saved("in")

    write_file("{folder}/crossings.csv", ford)
    for (command, exit_code) in [
      ("{folder}/corrected.asc --out {folder}", 2),
      ("road.asc --out {folder}", 2),
      ("road.asc --out {folder}/flow.asc", 3),
    ] {
      result = run_command("{command}{ending}")
      expect result.exit_code == exit_code and result == run_command(command)
    }
  })
}
