// Compares how much the old method and the new one alter the survey.
import ./crossings { Crossing }
import ./drainage { Drainage }
import ./terrain { Height, Meters }

// The cells that moved in one direction, and how far in millimeters.
data Alteration { cells: Int = 0, total: Int = 0, largest: Int = 0 }

// Measures where `upper` is above `lower`.
fn rise(lower: [Height?], upper: [Height?]) -> Alteration {
  require lower.size == upper.size

  var alteration = Alteration {}
  for cell in 0..lower.size {
    if lower[cell] is some(low) and upper[cell] is some(high) and high > low {
      alteration.cells += 1
      alteration.total += Int(high) - low
      alteration.largest = max(alteration.largest, Int(high) - low)
    }
  }

  alteration
}

fn Alteration.plus(self, other: Alteration) -> Alteration {
  Alteration {
    cells: @cells + other.cells,
    total: @total + other.total,
    largest: max(@largest, other.largest),
  }
}

fn table_row(method: Str, cells: Str, total: Str, largest: Str) -> Text {
  "{method.pad_end(18)} {cells.pad_start(10)} {total.pad_start(16)} {largest.pad_start(12)}\n"
}

fn Alteration.row(self, method: Str) -> Text {
  table_row(method, "{@cells}", Meters.units(@total).text(), Meters.units(@largest).text())
}

fn culverts_line(crossings: [Crossing]) -> Text {
  flowing = crossings.count(crossing => crossing.status is :flowing(_))
  idle = crossings.count(crossing => crossing.status is :idle)
  outside = crossings.count(crossing => crossing.status is :outside)
  "culverts: {flowing} flowing, {idle} idle, {outside} outside\n"
}

pub fn report(
  survey: [Height?],
  old_filling: [Height?],
  drainage: Drainage,
  crossings: List<Crossing>? = none,
) -> Text {
  carved = rise(drainage.terrain.heights, survey)
  filled = rise(survey, drainage.terrain.heights)
  cell_count = survey.count(height => height is not none)
  [
    "cells with data: {cell_count}\noutlets: {drainage.outlets.size}\n",
    crossings.map(listed => culverts_line(listed)) else "",
    "\n",
    table_row("height altered by", "cells", "total (m)", "largest (m)"),
    rise(survey, old_filling).row("old filling"),
    carved.plus(filled).row("new method"),
    carved.row("  carving"),
    filled.row("  fallback filling"),
  ].join("")
}
