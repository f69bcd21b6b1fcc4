// The command line. The comments on Options and its fields are what --help prints.
import cli
import ./terrain { Meters }

pub type DepthInMeters = Meters where 0 <= it <= 2_000_000

// A whole number from 0 up. One that's more than any grid can hold is as good as the largest Size.
pub data CellLimit { cells: Size }

pub CellLimit is Shown {
  fn text(self) -> Text { "{@cells}" }
}

pub CellLimit is FromText {
  misfit = "must be a whole number from 0 up"

  fn read(text: Str) -> CellLimit? {
    if text.is_empty() or not text.bytes.all(byte => byte.is_digit()) { return none }
    cells = if text.to_int() is some(count) { Size.of(count) } else { none }
    CellLimit { cells: cells else Size.largest() }
  }
}

// Removes the false hollows from an ESRI ASCII elevation grid, and finds its catchments.
pub data Options {
  terrain: cli.File,
  out: cli.File,  // the folder for the results
  max_depth: DepthInMeters = 2,  // how far carving may lower a cell
  protected: cli.File?,  // a grid that's nonzero where carving may not cut
  sinks: cli.File?,  // a grid that's nonzero where water really goes underground
  culverts: cli.File?,  // a CSV of culverts, with the columns name, x1, y1, x2 and y2
  max_gap: CellLimit = CellLimit { cells: 0 },  // the largest gap in the data that water goes round
}

pub Options is cli.Cli {
  terrain as "TERRAIN",
  out as "--out FOLDER",
  max_depth as "--max-depth METERS",
  protected as "--protected GRID",
  sinks as "--sinks GRID",
  culverts as "--culverts FILE",
  max_gap as "--max-gap CELLS"
}
