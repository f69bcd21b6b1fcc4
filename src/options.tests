// These tests run the whole command.
import server/scenarios { read_file, run_command, write_file }
import ./harness {
  Summary, cut_round_gap, gapped_stream, high_dam, printed, refused, road_mask, run_on, saved_row,
  with_tool,
}

test "the depth limit is in meters, and 0 gives the old filling" with scenarios {
  with_tool(() => {
    expect run_command("road.asc --out out --max-depth 1.25").exit_code == 0
    expect saved_row("out/corrected.asc", 2) == "6.000 4.000 3.250 3.250 2.000 1.000"
    expect run_command("road.asc --out out --max-depth 0").exit_code == 0
    expect saved_row("out/corrected.asc", 2) == "6.000 4.500 4.500 4.500 2.000 1.000"
    for depth in ["-1", "0.0005", "2000001", "deep"] {
      expect run_command("road.asc --out out --max-depth={depth}").exit_code == 2
    }
  })
}

test "with a depth limit of 0, both methods alter the same height" with scenarios {
  with_tool(() => {
    summary = Summary {
      cells: 15,
      outlets: 1,
      old_filling: (2, 7.0, 5.0),
      new_method: (2, 7.0, 5.0),
      fallback_filling: (2, 7.0, 5.0),
    }

    expect run_on(high_dam, "--max-depth 0") == printed(summary)
  })
}

test "the limit on gaps is a whole number from 0 up, however large" with scenarios {
  with_tool(() => {
    for limit in ["1.5", "-1", "1e3", "wide"] {
      result = run_on(gapped_stream, "--max-gap {limit}")
      expect result.exit_code == 2 and result.stdout == "" and result.stderr.contains("--max-gap")
    }

    expect run_on(gapped_stream, "--max-gap=").exit_code == 2
    expect read_file("out/corrected.asc") is none
    for limit in ["01", "9223372036854775807", "9".repeat(30)] {
      expect run_on(gapped_stream, "--max-gap {limit}") == printed(cut_round_gap)
    }
  })
}

test "an option that's given twice is refused, so that no mask or limit is dropped" with scenarios {
  with_tool(() => {
    write_file("flow.asc", road_mask("0 0 0 1 0 0"))
    write_file("blank.asc", road_mask("0 0 0 0 0 0"))
    (option, first, second) = each(
      ("--protected", "flow.asc", "blank.asc"),
      ("--sinks", "flow.asc", "blank.asc"),
      ("--culverts", "flow.asc", "pipe.csv"),
      ("--max-depth", "1", "2"),
      ("--max-gap", "1", "2"),
      ("--out", "here", "there"),
    )
    expect run_command("road.asc --out . {option} {first} {option} {second}")
      == refused("{option} was given twice (see --help)")
    expect run_on(high_dam, "{option} {first} {option} {second}")
      == refused("{option} was given twice (see --help)")
    expect read_file("flow.asc") == road_mask("0 0 0 1 0 0")
  })
}
