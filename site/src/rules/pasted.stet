// Reads runs that are pasted from a spreadsheet: configuration, downforce, drag and perhaps a note.
import csv
import ./family { ConfigId }
import ./row_checks { BadRow, Layout, is_number, misplaced_quote, read_reading, split_reading }
import ./runs { Reading }
import ./season { Season }

pub data PastedRun { config: ConfigId, downforce: Reading, drag: Reading, note: Text }

// One bad row refuses them all, since leaving out a run would change the drift of its neighbors.
pub fn read_runs(text: Str, season: Season) -> List<PastedRun> {
  layout = Layout { separator: csv.guess_separator(text), width: 4, readings: [1, 2], note: 3 }
  rows = csv.rows(text, layout.separator) catch error {
    fail BadRow { number: error.line, reason: misplaced_quote }
  }

  var runs = List<PastedRun>()
  for index, row in rows {
    number = index + 1
    if layout.swallows_a_run(row) { fail BadRow { number, reason: misplaced_quote } }
    if row.all(cell => cell.is_blank()) or (index == 0 and is_header(row, season)) { continue }
    runs.push(read_row(row, number, layout, season))
    if layout.may_split_a_reading(row) { fail BadRow { number, reason: split_reading } }
  }

  runs
}

fn is_header(row: [Text], season: Season) -> Bool {
  season.config_named(row[0]) is none
    and row.size >= 3
    and not row[1].bytes.any(byte => byte.is_digit())
    and not is_number(row[2])
}

fn read_row(row: [Text], number: Int, layout: Layout, season: Season) -> PastedRun {
  if row.size < 3 or layout.has_extra_cells(row) {
    fail BadRow {
      number,
      reason: "should have a configuration, a downforce, a drag and at most a note",
    }
  }

  config = season.config_named(row[0])
    else fail BadRow { number, reason: "names “{row[0].trim()}”, which isn't a configuration yet" }
  note = if row.size > 3 { row[3].trim() } else { "" }
  PastedRun {
    config,
    downforce: read_reading(row[1], number),
    drag: read_reading(row[2], number),
    note,
  }
}
