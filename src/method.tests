// These tests run the whole command.
import server/scenarios { read_file, run_command, write_file }
import ./harness {
  Summary, culverts_header, cut_round_gap, gapped_stream, grid_of, hillside, pipe_crossings,
  printed, road, road_mask, run_on, saved, saved_row, silted_culvert, silted_valley, with_tool,
}
import ./samples { SmallDepth, drawn, gappy, piped }
import ./terrain { Meters, Shape }

// Protected cells and sinks

test "a channel passes between the corners of a thin, diagonal protected line" with scenarios {
  with_tool(() => {
    grid = grid_of([
      "9 9 9 9 9 9",
      "9 9 9 9 5 9",
      "9 9 9 6 9 9",
      "9 9 6 9 9 9",
      "9 4 9 9 9 9",
      "3 9 9 9 9 9",
    ])
    line = grid_of([
      "1 0 0 0 0 0",
      "0 1 0 0 0 0",
      "0 0 1 0 0 0",
      "0 0 0 1 0 0",
      "0 0 0 0 1 0",
      "0 0 0 0 0 1",
    ])
    write_file("p.asc", line)
    summary = Summary {
      cells: 36,
      outlets: 11,
      old_filling: (1, 1.0, 1.0),
      new_method: (2, 2.0, 1.0),
      carving: (2, 2.0, 1.0),
    }

    expect run_on(grid, "--protected p.asc") == printed(summary)
  })
}

test "a real sink keeps its hollow, and has a catchment of its own" with scenarios {
  with_tool(() => {
    write_file("sinks.asc", road_mask("0 0 1 0 0 0"))
    expect run_command("road.asc --out out --sinks sinks.asc").exit_code == 0
    expect saved_row("out/corrected.asc", 2) == "6.000 4.000 3.000 4.500 2.000 1.000"
    expect read_file("out/outlets.csv") == """
      outlet,kind,row,column,x,y,cells,area
      1,sink,2,3,5.000,3.000,9,36.000
      2,edge,2,6,11.000,3.000,9,36.000

      """
  })
}

test "a sinkhole that's marked on a gap isn't filled" with scenarios {
  with_tool(() => {
    (rim, blank) = ("9 9 9 9 9", "0 0 0 0 0")
    sinkhole = grid_of([rim, "9 1 1 1 9", "9 1 x 1 9", "9 1 1 1 9", rim])
    (beside, sink_count) = each(("0", 0), ("1", 1))
    write_file("s.asc", grid_of([blank, blank, "0 {beside} 1 0 0", blank, blank]))
    expect run_on(sinkhole, "--sinks s.asc --max-gap 1")
      == printed(Summary { cells: 24, outlets: 8 })
    expect read_file("out/outlets.csv")?.count(",sink,") == sink_count
    expect run_command("t.asc --out plain --sinks s.asc").exit_code == 0
    expect saved("out") == saved("plain")
  })
}

// Culverts

// The row on either side of a valley, in a mask.
const unmarked = "0 ".repeat(8)

test "a culvert spares the road, and a run without it leaves no crossings" with scenarios {
  with_tool(() => {
    printed = run_command("road.asc --out out --culverts pipe.csv").stdout
    expect printed.contains("outlets: 1\nculverts: 1 flowing, 0 idle, 0 outside\n\nheight")
    expect read_file("out/summary.txt") == printed
    expect saved_row("out/corrected.asc", 2) == "6.000 4.000 3.000 4.500 2.000 1.000"
    expect saved_row("out/flow.asc", 2) == "1 1 256 1 1 0"
    expect saved_row("out/upstream.asc", 2) == "1 6 9 1 15 18"
    expect read_file("out/crossings.csv") == pipe_crossings

    expect not run_command("road.asc --out out").stdout.contains("culverts")
    expect read_file("out/crossings.csv") is none
  })
}

test "a stream passes under a protected road, and every culvert is reported" with scenarios {
  with_tool(() => {
    rows: List<Str> = [
      "108.0 107.0 106.0 105.0 105.0 105.0 104.0 103.0 102.0",
      "107.0 104.5 103.5 102.5 102.2 103.5 102.0 101.5 101.0",
      "106.0 104.0 103.0 102.0 101.7 103.2 101.2 100.8 100.0",
      "107.0 104.5 103.5 102.5 102.2 103.5 102.0 101.5 101.0",
      "108.0 107.0 106.0 105.0 105.0 105.0 104.0 103.0 102.0",
    ]
    corner = (500_000, 6_700_000)
    grid = grid_of(rows, cell_size: 2, corner: corner)
    write_file("p.asc", grid_of(["0 0 0 0 0 1 0 0 0"; 5], cell_size: 2, corner: corner))
    listed = """
      name,x1,y1,x2,y2
      Mill Brook,500013,6700005,500009,6700005
      ridge,500001,6700009,500001,6700001
      next tile,500017,6700005,500031,6700005
      """
    summary = Summary {
      cells: 45,
      outlets: 1,
      culverts: "1 flowing, 1 idle, 1 outside",
      old_filling: (7, 6.3, 1.5),
    }

    expect run_on(grid, "--protected p.asc", culverts: listed) == printed(summary)
    expect read_file("out/crossings.csv") == """
      name,status,inlet,cells,area,catchment
      Mill Brook,flowing,2,25,100.000,1
      ridge,idle,,,,
      next tile,outside,,,,

      """
  })
}

test "a culvert's silted end is cut" with scenarios {
  with_tool(() => {
    summary = Summary {
      cells: 24,
      outlets: 1,
      culverts: "1 flowing, 0 idle, 0 outside",
      old_filling: (2, 5.3, 3.3),
      new_method: (1, 0.2, 0.2),
      carving: (1, 0.2, 0.2),
    }

    expect run_on(silted_valley, culverts: silted_culvert) == printed(summary)
    expect saved_row("out/flow.asc", 2) == "1 1 256 16 1 1 1 0"
  })
}

test "if a culvert's silted end is protected, its other end is filled" with scenarios {
  with_tool(() => {
    write_file("p.asc", grid_of([unmarked, "0 0 0 0 0 1 0 0", unmarked]))
    summary = Summary {
      cells: 24,
      outlets: 1,
      culverts: "1 flowing, 0 idle, 0 outside",
      old_filling: (2, 5.3, 3.3),
      new_method: (1, 0.2, 0.2),
      fallback_filling: (1, 0.2, 0.2),
    }

    expect run_on(silted_valley, "--protected p.asc", culverts: silted_culvert) == printed(summary)
  })
}

test "a channel leads to a culvert's end whose point is on two of the grid's lines" with scenarios {
  with_tool(() => {
    grid = grid_of([hillside, "105 101.5 101.8 106 106 101 100.5 100", hillside])
    listed = "{culverts_header}on the lines,2,2,5.5,1.5\n"
    summary = Summary {
      cells: 24,
      outlets: 1,
      culverts: "1 flowing, 0 idle, 0 outside",
      old_filling: (2, 6.7, 3.5),
      new_method: (1, 0.3, 0.3),
      carving: (1, 0.3, 0.3),
    }

    expect run_on(grid, culverts: listed) == printed(summary)
  })
}

test "water passes two level culverts, from a spreadsheet's file" with scenarios {
  with_tool(() => {
    grid = grid_of([hillside, "109 102 108 102 102 108 102 100", hillside])
    listed = "\u{feff}x1,y1,x2,y2,diameter,name\r\n6.5,1.5,4.5,1.5,600,\"Lower road, km 2\"\r\n"
      + "\r\n1.5,1.5,3.5,1.5,400,Upper road\r\n"
    summary = Summary {
      cells: 24,
      outlets: 1,
      culverts: "2 flowing, 0 idle, 0 outside",
      old_filling: (3, 18.0, 6.0),
    }

    expect run_on(grid, "--max-depth 0", culverts: listed) == printed(summary)
    expect read_file("out/crossings.csv") == """
      name,status,inlet,cells,area,catchment
      "Lower road, km 2",flowing,2,16,16.000,1
      Upper road,flowing,1,7,7.000,1

      """
  })
}

test "a culvert's end sends its water from the edge, but not from a sink" with scenarios {
  with_tool(() => {
    grid = grid_of([hillside, "103 104 108 102 108 101 100 -9999", hillside])
    write_file("s.asc", grid_of([unmarked, "0 0 0 1 0 0 0 0", unmarked]))
    listed = """
      name,x1,y1,x2,y2
      from the edge,0.5,1.5,6.5,1.5
      from the sink,3.5,1.5,5.5,1.5
      into the gap,5.5,1.5,7.5,1.5
      """
    summary = Summary { cells: 23, outlets: 2, culverts: "1 flowing, 1 idle, 1 outside" }
    expect run_on(grid, "--sinks s.asc", culverts: listed) == printed(summary)
    expect read_file("out/crossings.csv") == """
      name,status,inlet,cells,area,catchment
      from the edge,flowing,1,6,6.000,2
      from the sink,idle,,,,
      into the gap,outside,,,,

      """
  })
}

// Gaps

test "a stream is cut round a small gap, which has no data in any result" with scenarios {
  with_tool(() => {
    expect run_on(gapped_stream, "--max-gap 1") == printed(cut_round_gap)
    expect saved_row("out/corrected.asc", 2)
      == "107.000 104.500 103.500 103.000 102.500 102.400 102.000 101.500 101.200"
    expect read_file("out/outlets.csv")
      == "outlet,kind,row,column,x,y,cells,area\n1,edge,3,9,8.500,2.500,44,44.000\n"
    for name in ["corrected", "flow", "upstream", "catchments"] {
      expect read_file("out/{name}.asc") is some(grid) and grid.lines()[8].words().get(4) == "-9999"
    }
  })
}

test "--max-gap 0 gives the same results as leaving the option out" with scenarios {
  with_tool(() => {
    expect run_on(gapped_stream, "--max-gap 0") == printed(Summary { cells: 44, outlets: 2 })
    expect run_command("t.asc --out plain").exit_code == 0
    expect saved("out") == saved("plain")
  })
}

test "a gap is small only if it has at most --max-gap cells" with scenarios {
  with_tool(() => {
    grid = grid_of([
      "108 107   106   105   104.5 104.4 104   103   102",
      "107 104.5 103.5 103   102.9 x     102   101.5 101.2",
      "106 104   102.7 102.5 x     101.6 101.2 100.8 100",
      "107 104.6 103.6 103.1 103   102.3 102.1 101.6 101.3",
      "108 107   106   105   104.6 104.5 104   103   102",
    ])
    expect run_on(grid, "--max-gap 1") == printed(Summary { cells: 43, outlets: 2 })
    expect run_command("t.asc --out plain").exit_code == 0
    expect saved("out") == saved("plain")
    expect run_on(grid, "--max-gap 2") == printed(Summary { ..cut_round_gap, cells: 43 })
  })
}

test "a cell that touches both a small gap and a gap on the border is on the edge" with scenarios {
  with_tool(() => {
    grid = grid_of([
      "108 107   x     105   104.5 104.4 104   103   102",
      "107 104.5 x     103   102.9 102.4 102   101.5 101.2",
      "106 104   102.7 102.5 x     101.6 101.2 100.8 100",
      "107 104.6 103.6 103.1 103   102.3 102.1 101.6 101.3",
      "108 107   106   105   104.6 104.5 104   103   102",
    ])
    expect run_on(grid, "--max-gap 9") == printed(Summary { cells: 42, outlets: 2 })
  })
}

test "a hollow beside a small gap is filled where the cut would be too deep" with scenarios {
  with_tool(() => {
    summary = Summary {
      cells: 44,
      outlets: 1,
      old_filling: (2, 0.6, 0.4),
      new_method: (3, 0.5, 0.3),
      carving: (1, 0.1, 0.1),
      fallback_filling: (2, 0.4, 0.3),
    }

    expect run_on(gapped_stream, "--max-gap 4 --max-depth 0.1") == printed(summary)
  })
}

test "a culvert may pass under a small gap, but is outside if it ends in one" with scenarios {
  with_tool(() => {
    listed = "{culverts_header}ford,3.5,2.5,5.5,2.5\npool,4.5,2.5,7.5,2.5\n"
    summary = Summary {
      cells: 44,
      outlets: 1,
      culverts: "1 flowing, 0 idle, 1 outside",
      old_filling: (2, 0.6, 0.4),
    }

    expect run_on(gapped_stream, "--max-gap 1", culverts: listed) == printed(summary)
  })
}

test "ground that's joined to the bank by a corner has no shore, so its pit is cut" with scenarios {
  with_tool(() => {
    grid = grid_of(["9 9 9 9 9", "9 x x x 9", "9 x 4 x 9", "9 x x 5 9", "9 9 9 9 3"])
    summary = Summary {
      cells: 18,
      outlets: 12,
      old_filling: (1, 1.0, 1.0),
      new_method: (1, 1.0, 1.0),
      carving: (1, 1.0, 1.0),
    }

    expect run_on(grid, "--max-gap 7") == printed(summary)
  })
}

// Islands

test "an island in a small gap has an outlet of its own, and the stream goes round" with scenarios {
  with_tool(() => {
    grid = grid_of([
      "108 107   106   105   104.5 104.4 104   103   102",
      "107 104.5 103.5 x     x     x     102   101.5 101.2",
      "106 104   102.7 x     102   x     101.2 100.8 100",
      "107 104.6 103.6 x     x     x     102.1 101.6 101.3",
      "108 107   106   105   104.6 104.5 104   103   102",
    ])
    expect run_on(grid, "--max-gap 8 --max-depth 0").exit_code == 0
    expect read_file("out/outlets.csv") == """
      outlet,kind,row,column,x,y,cells,area
      1,edge,3,5,4.500,2.500,1,1.000
      2,edge,3,9,8.500,2.500,36,36.000

      """
  })
}

test "an island that has a culvert keeps its shore, so nothing is cut for it" with scenarios {
  with_tool(() => {
    (bank, moat) = ("20 ".repeat(9), "20 x x x 20 20 20 20 20")
    grid = grid_of([bank, moat, "20 x 3 x 4.9 4.9 5 5 5", moat, bank])
    summary = Summary {
      cells: 37,
      outlets: 23,
      culverts: "1 flowing, 0 idle, 0 outside",
      old_filling: (2, 0.2, 0.1),
    }

    expect run_on(grid, "--max-gap 8", culverts: "{culverts_header}pipe,2.5,2.5,4.5,2.5\n")
      == printed(summary)
    expect read_file("out/crossings.csv")?.contains("pipe,flowing,2,") == true
  })
}

test "an island's sink doesn't have to take all its water" with scenarios {
  with_tool(() => {
    (bank, moat, blank) = ("2 ".repeat(7), "2 x x x x x 2", "0 ".repeat(7))
    grid = grid_of([bank, moat, "2 x 1 2 15 x 2", moat, bank])
    write_file("s.asc", grid_of([blank, blank, "0 0 0 0 1 0 0", blank, blank]))
    expect run_on(grid, "--sinks s.asc --max-gap 12") == printed(Summary { cells: 23, outlets: 22 })
  })
}

test "a hollow round a small gap on an island is cut through to the shore" with scenarios {
  with_tool(() => {
    grid = grid_of([
      "9 9 9 9 9 9 9   9 9",
      "9 x x x x x x   x 9",
      "9 x 6 6 6 6 6   x 9",
      "9 x 6 5 5 5 6   x 9",
      "9 x 6 5 x 5 5.5 x 9",
      "9 x 6 5 5 5 6   x 9",
      "9 x 6 6 6 6 6   x 9",
      "9 x x x x x x   x 9",
      "9 9 9 9 9 9 9   9 9",
    ])
    summary = Summary {
      cells: 56,
      outlets: 33,
      old_filling: (8, 4.0, 0.5),
      new_method: (1, 0.5, 0.5),
      carving: (1, 0.5, 0.5),
    }

    expect run_on(grid, "--max-gap 24") == printed(summary)
  })
}

// A second run, on the corrected terrain

test "a second run changes nothing, where the first cut the way to an island" with scenarios {
  (bank, moat) = ("200 ".repeat(9), "200 . . . 200 200 200 200 200")
  survey = drawn([bank, moat, "200 . 30A . 51A 49 50 50 50", moat, bank])
  with_tool(() => expect_second_run_agrees(survey, "--max-gap 8 --max-depth 0.02"))
}

test "a second run leaves any corrected terrain as it is, with the same flow" (
  seed: u64,
  max_gap: u8,
  max_depth: SmallDepth,
) with scenarios {
  limits = "--max-gap {max_gap} --max-depth {Meters.units(max_depth)}"
  with_tool(() => expect_second_run_agrees(piped(gappy(seed), seed), limits))
}

fn expect_second_run_agrees(survey: Terrain, limits: Str) {
  write_survey(survey)
  options = "--protected p.asc --sinks s.asc --culverts c.csv {limits}"
  expect run_command("t.asc --out first {options}").exit_code == 0
  expect run_command("first/corrected.asc --out second {options}").exit_code == 0
  expect saved("second")[..6] == saved("first")[..6]  // Only the summary may differ.
}

// Saves a sample as t.asc, p.asc, s.asc and c.csv.
fn write_survey(survey: Terrain) {
  write_grid(
    "t.asc",
    survey.shape,
    survey.heights.map(height => height.map(mm => "{mm}e-3") else "x"),
  )
  write_grid("p.asc", survey.shape, survey.is_protected.map(is_marked => "{Int(is_marked)}"))
  write_grid("s.asc", survey.shape, survey.is_sink.map(is_marked => "{Int(is_marked)}"))

  Shape { rows, columns } = survey.shape
  var listed = Text(culverts_header)
  for end, other in survey.other_ends {
    points = [end, other].map(cell => "{cell % columns},{rows - cell / columns}")
    if end < other { listed.add("{end},{points.join(",")}\n") }
  }

  write_file("c.csv", listed)
}

fn write_grid(path: Str, shape: Shape, cells: [Text]) {
  rows = cells.chunks(shape.columns).map(row => row.join(" "))
  write_file(path, grid_of(rows.map(row => row[..])))
}
