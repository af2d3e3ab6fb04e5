// Takes apart what the game prints, so that a test can name the part that it's about.
import ./keepers { Keeper }

// The report of a flight that had bids.
pub data Report {
  talons: Text,   // The last line of the roc's picture.
  summary: Text,  // "The roc lifts ..."
  heading: Text,
  rows: List<Text>,     // The winning bids, and then the losing ones.
  remarks: List<Text>,  // Any "Together" line, reunions, swimmers and moods.
}

fn is_row(line: Str) -> Bool { line.starts_with("WON ") or line.starts_with("lost ") }

// Reads the reply to `fly`, as far as the blank line before the next board or the ending.
pub fn Report.new(screen: Str) -> Report {
  (report, _) = screen.cut_text("\n\n")
  lines: List<Text> = report.lines().map(line => "{line}")
  ["", _wings, _legs, talons, summary, heading, ..] = lines else panic("not a flight's report")
  first_row = lines.find_where(line => is_row(line)) else panic("no rows")
  expect lines[first_row - 1] == heading

  rows = lines.filter(line => is_row(line))
  remarks = lines[first_row + rows.size..]
  expect not remarks.any(line => is_row(line))
  Report { talons, summary, heading, rows, remarks }
}

pub fn Report.winners(self) -> List<Text> { @rows.filter(row => row.starts_with("WON ")) }

pub fn Report.rows_of(self, keeper: Keeper) -> List<Text> {
  @rows.filter(row => row.words().has(keeper.title))
}

pub fn Report.reunions(self) -> List<Text> { @remarks.filter(line => line.starts_with("Reunion")) }
