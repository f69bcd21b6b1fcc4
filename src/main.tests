// These tests run the real main on a simulated machine, with the real C code.
import server/scenarios { CommandResult, read_file, run_command, write_file }
import ./harness { road, saved_row, with_tool }
import ./legacy { Hydro }

test "a dammed stream is drained to the edge" with scenarios {
  with_tool(() => {
    report = """
      cells with data: 18
      outlets: 1

      height altered by       cells        total (m)  largest (m)
      old filling                 2            2.000        1.500
      new method                  1            1.500        1.500
        carving                   1            1.500        1.500
        fallback filling          0            0.000        0.000

      """
    expect run_command("road.asc --out new/out") == CommandResult { stdout: report }
    expect read_file("new/out/summary.txt") == report
    expect saved_row("new/out/corrected.asc", 2) == "6.000 4.000 3.000 3.000 2.000 1.000"
    expect saved_row("new/out/flow.asc", 2) == "1 1 1 1 1 0"
    expect saved_row("new/out/catchments.asc", 2) == "1 1 1 1 1 1"
    expect read_file("new/out/outlets.csv")
      == "outlet,kind,row,column,x,y,cells,area\n1,edge,2,6,11.000,3.000,18,72.000\n"
  })
}

test "small cells don't lose an outlet's place or area" with scenarios {
  with_tool(() => {
    (cell_size, figures) = each(
      ("0.00001", "0.000055,0.000015,18,0.0000000018"),
      ("0.125", "0.6875,0.1875,18,0.28125"),
      ("0.1", "0.550,0.150,18,0.180"),
    )
    write_file("fine.asc", road.replace("cellsize 2", "cellsize {cell_size}"))
    expect run_command("fine.asc --out out").exit_code == 0
    expect read_file("out/outlets.csv")
      == "outlet,kind,row,column,x,y,cells,area\n1,edge,2,6,{figures}\n"
  })
}

test "nothing is saved if the old module traces a wrong flow" with scenarios {
  Hydro.trace.answer_next(List.filled(18, u8(0)))
  with_tool(() => {
    expect run_command("road.asc --out out") == CommandResult {
      exit_code: 1,
      stderr: "drain: the flow traced from row 2, column 2 stops away from the edge and the sinks\n",
    }

    expect read_file("out/corrected.asc") is none
  })
}

test "nothing is saved if the old module runs out of memory" with scenarios {
  Hydro.fill.answer_next(glue.LibraryError { message: "out of memory" })
  with_tool(() => {
    expect run_command("road.asc --out out")
      == CommandResult { exit_code: 1, stderr: "drain: the old module failed: out of memory\n" }
    expect read_file("out/corrected.asc") is none
  })
}
