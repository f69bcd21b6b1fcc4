// These tests run the whole command.
import server/scenarios { read_file, run_command, write_file }
import ./harness {
  Summary, bowl, crossings_header, culverts_header, grid_of, high_dam, pipe, printed, refused, road,
  road_mask, run_on, saved, saved_row, silted_valley, with_tool,
}

// Grids

test "input that can't be used is refused" with scenarios {
  with_tool(() => {
    write_file("short.asc", "{road.cut_text("9 9 9 9 9 9").0}1 2")
    expect run_command("short.asc --out out") == refused("short.asc: it ends after 2 of 18 cells")
    expect run_command("x --out out") == refused("x: no such file or folder")
    write_file("nan.asc", road_mask("0 0 nan 0 0 0"))
    expect run_command("road.asc --out out --protected nan.asc")
      == refused("nan.asc: the value in row 2, column 3 is out of range")
    expect run_command("road.asc").exit_code == 2
    expect read_file("out/corrected.asc") is none
  })
}

test "a grid's lines needn't be its rows, and its heights are rounded" with scenarios {
  with_tool(() => {
    header = "NROWS 3\r\nNCOLS 6\r\nXLLCENTER 0.5\r\nYLLCENTER 0.5\r\nCELLSIZE 1\r\n"
      + "NODATA_VALUE nan\r\n"
    values = "nan 9 9 9 9 9 9 8 3.0004\r\n3.0016 2.9996 1 9 9 9 9 9 9"
    summary = Summary {
      cells: 17,
      outlets: 1,
      old_filling: (1, 0.002, 0.002),
      new_method: (1, 0.002, 0.002),
      carving: (1, 0.002, 0.002),
    }

    expect run_on(header + values) == printed(summary)
  })
}

test "a missing cell that was saved as a 32-bit float is neither ground nor a sink" with scenarios {
  with_tool(() => {
    write_file("gap.asc", road.replace("-9999", "-9999.9").replace("4.5", "-9999.900390625"))
    expect run_command("gap.asc --out out").exit_code == 0
    expect saved_row("out/corrected.asc", 2) == "6.000 4.000 3.000 -9999 2.000 1.000"

    write_file(
      "sinks.asc",
      road_mask("0 0 -3.3999999521443642e+38 0 0 0").replace("-9999", "-3.4e+38"),
    )
    expect run_command("road.asc --out out --sinks sinks.asc").exit_code == 0
    expect saved_row("out/flow.asc", 2) == "1 1 1 1 1 0"
  })
}

test "a grid with no data at all has no outlets" with scenarios {
  with_tool(() => {
    write_file("sea.asc", grid_of(["x x x x x x"; 3], cell_size: 2))
    expect run_command("sea.asc --out out").stdout.starts_with("cells with data: 0\noutlets: 0\n")
  })
}

// Masks

test "a protected road isn't cut, and a mask's missing cells aren't marked" with scenarios {
  with_tool(() => {
    write_file("keep.asc", road_mask("0 0 0 {each("1", "-0.0001", "5e9")} 0 0"))
    expect run_command("road.asc --out out --protected keep.asc").exit_code == 0

    // The west edge can be cut by 2 m, so the hollow drains that way.
    expect saved_row("out/corrected.asc", 2) == "4.000 4.000 4.000 4.500 2.000 1.000"

    write_file("keep.asc", road_mask("0 0 0 -9999 0 0"))
    expect run_command("road.asc --out out --protected keep.asc").exit_code == 0
    expect saved_row("out/corrected.asc", 2) == "6.000 4.000 3.000 3.000 2.000 1.000"
  })
}

test "a mask of some other place is refused" with scenarios {
  with_tool(() => {
    write_file("far.asc", road_mask("0 0 1 0 0 0").replace("xllcorner 0", "xllcorner 2"))
    expect run_command("road.asc --out out {each("--sinks", "--protected")} far.asc")
      == refused("far.asc: its cells don't line up with the terrain's")
  })
}

test "a mask that's a fiftieth of a cell out of line is refused" with scenarios {
  with_tool(() => {
    sinks = grid_of(["0 0 0 0 0", "0 0 1 0 0", "0 0 0 0 0"])
    write_file("s.asc", sinks.replace("xllcorner 0", "xllcorner 0.02"))
    expect run_on(high_dam, "--sinks s.asc")
      == refused("s.asc: its cells don't line up with the terrain's")
  })
}

test "a mask whose missing cells have more digits than its marker is refused" with scenarios {
  with_tool(() => {
    row = "-3.4028234663852886e+38 ".repeat(5)
    write_file("p.asc", grid_of([row, row, row, row, row]).replace("-9999", "-3.40282e+38"))
    expect run_on(bowl, "{each("--protected", "--sinks")} p.asc")
      == refused("p.asc: the value in row 1, column 1 is out of range")
  })
}

type Mantissa = Int where 100_000 <= it <= 999_999
type NearLimit = Int where 35 <= it <= 40

test "a mask's value is no data if it's the marker, and else marks its cell only below 1e38" (
  mantissa: Mantissa,
  magnitude: NearLimit,
  is_negative: Bool,
) with scenarios {
  value = "{if is_negative { -mantissa } else { mantissa }}e{magnitude - 5}"
  with_tool(() => expect_mask_value(value, is_allowed: magnitude < 38))
}

test "a mask's limit of 1e38 is exact, and holds however large the value is" with scenarios {
  with_tool(() => {
    sign = each("", "-")
    expect_mask_value("{sign}9.99999999999999e37", is_allowed: true)
    for value in ["1e38", "1{"0".repeat(38)}", "1.7976931348623157e308"] {
      expect_mask_value("{sign}{value}", is_allowed: false)
    }

    write_file("s.asc", road_mask("0 0 {sign}inf 0 0 0"))
    expect run_on(road, "--sinks s.asc")
      == refused("s.asc: the value in row 2, column 3 isn't a number")
  })
}

// Tries a mask of sinks that has this value in the road's hollow, and then also as its marker.
fn expect_mask_value(value: Str, is_allowed: Bool) {
  sinks = road_mask("0 0 {value} 0 0 0")
  write_file("s.asc", sinks)
  result = run_on(road, "--sinks s.asc")
  if is_allowed {
    expect result.stdout.contains("outlets: 2\n")
  } else {
    expect result == refused("s.asc: the value in row 2, column 3 is out of range")
  }

  write_file("s.asc", sinks.replace("value -9999", "value {value}"))
  expect run_on(road, "--sinks s.asc").stdout.contains("outlets: 1\n")
}

// The file of culverts

test "a file that lists no culverts adds an empty report, and changes nothing else" with scenarios {
  with_tool(() => {
    write_file("none.csv", culverts_header)
    plain = run_command("road.asc --out plain").stdout
    expect run_command("road.asc --out out --culverts none.csv").stdout
      == plain.replace("\n\n", "\nculverts: 0 flowing, 0 idle, 0 outside\n\n")
    expect read_file("out/crossings.csv") == crossings_header
    expect saved("out")[..5] == saved("plain")[..5]
  })
}

test "a bad file of culverts is refused, and an earlier run's results stay" with scenarios {
  with_tool(() => {
    expect run_command("road.asc --out out --culverts pipe.csv").exit_code == 0
    earlier = saved("out")
    write_file("bad.csv", "{pipe}\"open,1,1,3,1\n")
    expect run_command("road.asc --out out --culverts bad.csv")
      == refused("bad.csv: line 3: a quote isn't closed")
    expect run_command("road.asc --out out --culverts x") == refused("x: no such file or folder")
    expect saved("out") == earlier
  })
}

test "of two culverts that share a cell, the later is refused" with scenarios {
  with_tool(() => {
    listed = "{culverts_header}left,2.5,1.5,5.5,1.5\nright,6.5,1.5,2.9,1.1\n"
    expect run_on(silted_valley, culverts: listed)
      == refused("c.csv: line 3: it shares a cell with \"left\"")
  })
}
