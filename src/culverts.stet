// Reads the user's CSV file of culverts, and places them on the grid.
import csv
import ./ascii_grid { Grid }
import ./terrain { Height }

// `ends` are its cells, in the file's order. It's none if the culvert is outside.
pub data Culvert { name: Text, ends: (Size, Size)? }

pub data BadCulverts { line: Size, problem: Text }

type Column = name | x1 | y1 | x2 | y2

// A row of the file, with a field for each Column.
data Row { line: Size, fields: List<Text> }

spec fn Culvert.ends_in(self, cell: Size) -> Bool {
  @ends is some((first, second)) and (cell == first or cell == second)
}

pub spec fn share_no_cell(culverts: [Culvert]) -> Bool {
  every later, culvert in culverts {
    every earlier in 0..later {
      if culvert.ends is some((first, second)) {
        not culverts[earlier].ends_in(first) and not culverts[earlier].ends_in(second)
      }
    }
  }
}

// Each culvert's ends lead to each other, and nothing else is joined.
pub spec fn are_joined(culverts: [Culvert], others: Map<Size, Size>) -> Bool {
  (every culvert in culverts {
    if culvert.ends is some((first, second)) {
      others.get(first) == second and others.get(second) == first
    }
  })
    and every end, _ in others {
      any culvert in culverts { culvert.ends_in(end) }
    }
}

// Returns the culverts in the file's order.
pub fn parse(contents: [u8], ground: Grid<Height>) -> List<Culvert> {
  claim if succeeds { share_no_cell(result) }

  var culverts = List<Culvert>(), names = Set<Text>(), owners = Map<Size, Text>()
  for_each_row(contents, row => {
    invariant every culvert in culverts {
      if culvert.ends is some((first, second)) { owners.has(first) and owners.has(second) }
    }

    name = row.field(:name)
    if name.is_empty() { fail row.bad("the name is empty") }
    if names.has(name) { fail row.bad("an earlier culvert has the name \"{name}\"") }
    names.add(name)

    ends = row.ends(ground)
    if ends is some((first, second)) {
      if first == second { fail row.bad("both ends are in one cell") }
      for end in [first, second] {
        if owners.put(end, name) is some(owner) {
          fail row.bad("it shares a cell with \"{owner}\"")
        }
      }
    }

    culverts.push(Culvert { name, ends })
  }) catch csv.ParseError(e) {
    fail BadCulverts { line: e.line, problem: "{e.kind.message()}" }
  }

  culverts
}

// Returns a Terrain's `other_ends`.
pub fn other_ends(culverts: [Culvert]) -> Map<Size, Size> {
  proved require share_no_cell(culverts)
  claim are_joined(culverts, result)

  var others = Map<Size, Size>()
  for at, culvert in culverts {
    invariant are_joined(culverts[..at], others)

    (first, second) = culvert.ends else continue
    others[first] = second
    others[second] = first
  }

  others
}

fn Row.field(self, column: Column) -> Str { @fields[Int(column)] }

fn Row.bad(self, problem: Str) -> BadCulverts { BadCulverts { line: @line, problem } }

fn Row.coordinate(self, column: Column) -> F64 {
  @field(column).trim().to_float() else fail @bad("{column.name} isn't a finite number")
}

// Returns none if an end is off the grid or on missing data.
fn Row.ends(self, ground: Grid<Height>) -> (Size, Size)? {
  first = ground.layout.cell_at(@coordinate(:x1), @coordinate(:y1))
  second = ground.layout.cell_at(@coordinate(:x2), @coordinate(:y2))
  ends = (try first, try second)
  if ground.cells[ends.0] is none or ground.cells[ends.1] is none { none } else { ends }
}

// csv.named_reader won't do, since it refuses a repeated column even if that's one to ignore.
fn for_each_row(contents: [u8], handle: fn(Row) fails BadCulverts) {
  var reader = csv.reader(decode(contents), ',')
  header = if next_row(edit reader) {
    Row { line: reader.line, fields: reader.row }
  } else {
    Row { line: 1, fields: [] }
  }

  positions = Column.all.map(column => {
    if header.fields.count(field => field == column.name) > 1 {
      fail header.bad("the header has the column {column.name} twice")
    }

    header.fields.find(column.name) else fail header.bad("the header has no column {column.name}")
  })

  while next_row(edit reader) {
    if reader.row.size != header.fields.size {
      fail csv.ParseError { line: reader.line, kind: :wrong_cell_count }
    }

    handle(Row { line: reader.line, fields: positions.map(position => reader.row[position]) })
  }
}

// The reader skips an empty line, but not one that has only spaces.
fn next_row(edit reader: csv.Reader) -> Bool {
  while reader.next() {
    if reader.row.size > 1 or not reader.row[0].is_blank() { return true }
  }

  false
}

fn decode(contents: [u8]) -> Str {
  if contents.utf8() is some(text) { return text }
  good_lines = contents.split('\n').list().find_where(line => line.utf8() is none)
    else panic("no character holds a line end")
  fail csv.ParseError { line: good_lines + 1, kind: :invalid_utf8 }
}
