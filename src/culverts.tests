import ./terrain { height_of }

const header = "name,x1,y1,x2,y2\n"

// The grid has two rows of four cells, and the last cell has no data.
fn read(contents: [u8]) -> List<Culvert> {
  grid = "ncols 4\nnrows 2\nxllcorner 0\nyllcorner 0\ncellsize 1\n1 1 1 1\n1 1 1 -9999\n"
  parse(contents, ascii_grid.parse(grid, height_of))
}

fn refusal(contents: [u8]) -> Text {
  _ = read(contents) catch BadCulverts(e) { return "line {e.line}: {e.problem}" }
  "accepted"
}

test "each end is a cell, unless one is off the grid or on missing data" {
  culverts = read("{header}a,2.5,0.5,0,2\nfar,0.5,1.5,4,1.5\ngap,3.5,0.5,2.5,0.5\n")
  expect culverts == [
    Culvert { name: "a", ends: (6, 0) },
    Culvert { name: "far", ends: none },
    Culvert { name: "gap", ends: none },
  ]
  expect other_ends(culverts) == Map.of_pairs([(Size(0), Size(6)), (6, 0)])
}

test "order, other columns, quotes, line ends, a byte-order mark and blank lines don't matter" {
  text = "\u{feff}\r\n\"y2\",note,x2,name,note,y1,x1\r\n \r\n"
    + "1.5,,\"1.5\",\"Å, \"\"b\"\"\nc\",x, 15e-1 ,+.5\r\n\r\n"
  expect read(text) == [Culvert { name: "Å, \"b\"\nc", ends: (0, 1) }]
  expect read(each(header, header.trim())) == []
}

test "a header has each of the five columns once" {
  expect refusal("") == "line 1: the header has no column name"
  expect refusal("\n\nname,x1,y1,x2\n") == "line 3: the header has no column y2"
  expect refusal("name,x1,y1,x2,y2,x1\n") == "line 1: the header has the column x1 twice"
}

// The first culvert takes two lines, and a blank one follows it, so these rows start on line 5.
fn refusal_of_rows(rows: Str) -> Text { refusal("{header}\"a\nb\",0.5,1.5,1.5,1.5\n\n{rows}") }

test refusal_of_rows {
  "b,1,1,2,1"                                  => "accepted"
  ",1,1,2,1"                                   => "line 5: the name is empty"
  "b,9,9,9,9\nb,1,1,2,1"                       => "line 6: an earlier culvert has the name \"b\""
  "b,,1,2,1"                                   => "line 5: x1 isn't a finite number"
  "b,1,nan,2,1"                                => "line 5: y1 isn't a finite number"
  "b,9,9,inf,1"                                => "line 5: x2 isn't a finite number"
  "b,9,9,2,1e999"                              => "line 5: y2 isn't a finite number"
  "b,1,1,1.9,0.1"                              => "line 5: both ends are in one cell"
  "b,1,1,0.1,1.1"                              => "line 5: it shares a cell with \"a\nb\""
  "b,1,1,2,1\nc,2,1,0,1"                       => "line 6: it shares a cell with \"b\""

  // A culvert that's outside takes no cell.
  "b,3,1,3,1\nc,0,2,9,9\nd,1,1,3,1\ne,1,1,2,1" => "accepted"
}

test "malformed CSV is refused" {
  row = each("b,1,1,2", "b,1,1,2,1,", "\"b,1,1,2,1\nc\n", "b\"c,1,1,2,1", "\"b\"c,1,1,2,1")
  expect refusal_of_rows(row).starts_with("line 5: ")
  expect refusal(concat([header, "a,1,1,2,1\nS", [0xe4], "var,0,2,1,2\n"])).starts_with("line 3: ")
}

test "a lone quote opens a field, which swallows the next row if that ends in one too" {
  text = "name,x1,y1,x2,y2,note\na,0,2,1,2,\"\nb,0,1,1,1,\"\n"
  expect read(text) == [Culvert { name: "a", ends: (0, 1) }]
}

type Piece = Int where 0 <= it < 12

test "any file is either refused, or has each end in a cell of its own" (pieces: List<Piece>) {
  words = ["a", "b", ",0,2", ",1,1", ",2,1", ",3,1", ",1e308,-1e-308", "\n", "\r", "\"", ",", " "]
  culverts = read(header + pieces.map(piece => words[piece]).join("")) catch BadCulverts(_) {
    return
  }

  expect other_ends(culverts).size == 2 * culverts.count(culvert => culvert.ends is not none)
}
