// These tests run the real main on a simulated machine, with the real C code.
import server/scenarios { CommandResult, check_concurrent, read_file, run_command, write_file }
import ./legacy { Hydro }

const header = "ncols 6\nnrows 3\nxllcorner 0\nyllcorner 0\ncellsize 2\nNODATA_value -9999\n"

// A stream runs east, and a road dams it in the fourth column.
const road = "{header}9 9 9 9 9 9\n6 4 3 4.5 2 1\n9 9 9 9 9 9\n"
const slope = "{header}6 5 4 3 2 1\n6 5 4 3 2 1\n6 5 4 3 2 1\n"

fn with_tool(scene: fn()) {
  scenarios.run(main, autostart: false, files: [("road.asc", road), ("slope.asc", slope)], scene)
}

// Returns the stream's row of a saved grid.
fn stream_row(path: Str) -> Text? { read_file(path).map(text => Text(text.lines()[7])) }

fn refused(message: Str) -> CommandResult {
  CommandResult { exit_code: 2, stderr: "drain: {message}\n" }
}

test "a dammed stream is drained to the edge" with scenarios {
  with_tool(() => {
    expect run_command("road.asc --out new/out") == CommandResult {}
    expect stream_row("new/out/corrected.asc") == "6.000 4.500 4.500 4.500 2.000 1.000"
    expect stream_row("new/out/flow.asc") == "1 1 1 1 1 0"
    expect stream_row("new/out/catchments.asc") == "1 1 1 1 1 1"
    expect read_file("new/out/outlets.csv")
      == "outlet,kind,row,column,x,y,cells,area\n1,edge,2,6,11.000,3.000,18,72.000\n"
  })
}

test "input that can't be used is refused" with scenarios {
  with_tool(() => {
    write_file("short.asc", "{header}1 2")
    expect run_command("short.asc --out out") == refused("short.asc: it ends after 2 of 18 cells")
    expect run_command("x --out out") == refused("x: no such file or folder")
    expect run_command("road.asc").exit_code == 2
    expect read_file("out/corrected.asc") is none
  })
}

test "an input is never overwritten" with scenarios {
  with_tool(() => {
    write_file("flow.asc", road)
    expect run_command("flow.asc --out .")
      == refused("flow.asc: the results would overwrite this input")
    expect read_file("flow.asc") == road
  })
}

test "nothing is saved if the old module traces a wrong flow" with scenarios {
  Hydro.trace.answer_next(List.filled(18, u8(0)))
  with_tool(() => {
    expect run_command("road.asc --out out") == CommandResult {
      exit_code: 1,
      stderr: "drain: the flow traced from row 2, column 2 stops away from the edge and the sinks\n",
    }

    expect read_file("out/corrected.asc") is none
  })
}

test "two runs into one folder act as if one ran after the other" with scenarios {
  with_tool(() => check_concurrent("road.asc --out out", "slope.asc --out out"))
}
