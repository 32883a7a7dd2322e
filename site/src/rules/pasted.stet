// Reads runs that are pasted from a spreadsheet: configuration, downforce, drag and perhaps a note.
import csv
import unicode
import ./family { ConfigId }
import ./runs { Amount, Reading }
import ./season { Season }

pub data PastedRun { config: ConfigId, downforce: Reading, drag: Reading, note: Text }

pub data BadRow { number: Int, reason: Text }

pub const misplaced_quote = "has a quotation mark or a line break out of place"

pub const split_reading =
  "may have a comma inside a reading. Take it out, or put a space after each comma between cells"

// One bad row refuses them all, since leaving out a run would change the drift of its neighbors.
pub fn read_runs(text: Str, season: Season) -> List<PastedRun> {
  separator = csv.guess_separator(text)
  rows = csv.rows(text, separator) catch error {
    fail BadRow { number: error.line, reason: misplaced_quote }
  }

  var runs = List<PastedRun>()
  for index, row in rows {
    if swallows_a_run(row, separator, [1, 2]) {
      fail BadRow { number: index + 1, reason: misplaced_quote }
    }

    if row.all(cell => cell.is_blank()) or (index == 0 and is_header(row, season)) { continue }
    runs.push(read_row(row, index + 1, season))
    if separator == ',' and may_split_a_reading(row) {
      fail BadRow { number: index + 1, reason: split_reading }
    }
  }

  runs
}

fn is_header(row: [Text], season: Season) -> Bool {
  season.config_named(row[0]) is none
    and row.size >= 3
    and not row[1].bytes.any(byte => byte.is_digit())
    and not is_number(row[2])
}

pub fn is_number(cell: Str) -> Bool { cell.replace(",", "").trim().to_float() is not none }

// Whether quotation marks stretch the row over several lines, two of which each have numbers at the
// readings' places. Two ditto marks do that, and are still sound CSV.
pub fn swallows_a_run(row: [Text], separator: csv.Separator, readings: [Size]) -> Bool {
  if not row.any(has_line_break) { return false }
  runs = lines_of(row, separator).count(cells => {
    readings.all(at => is_number(unicode.trim(cells.get(at) else "")))
  })

  runs >= 2
}

fn has_line_break(cell: Text) -> Bool { cell.has('\n') or cell.has('\r') }

// The cells that each of the row's lines would have, were it not for the marks that join them.
fn lines_of(row: [Text], separator: csv.Separator) -> List<List<Text>> {
  var lines = List<List<Text>>(), line = List<Text>()
  for cell in row {
    if not has_line_break(cell) {
      line.push(cell)
      continue
    }

    for at, piece in cell.replace("\r", "\n").split('\n').list() {
      if at > 0 { lines.push(replace(edit line, [])) }
      for part in piece.split(separator) { line.push(part) }
    }
  }

  lines + [line]
}

// A reading such as 1,200.5 or 400,5 would become two cells, and push a number into the note.
fn may_split_a_reading(row: [Text]) -> Bool {
  row.size > 3 and is_number(row[3]) and [1, 2].any(at => may_run_on(row, at))
}

// Whether the next cell could be the rest of the reading in this one.
pub fn may_run_on(row: [Text], at: Int) -> Bool {
  row.get(at + 1)?.bytes.first()?.is_digit() == true and not row[at].has('.')
}

fn read_row(row: [Text], number: Int, season: Season) -> PastedRun {
  if row.size < 3 or row[min(row.size, 4)..].any(cell => not cell.is_blank()) {
    fail BadRow {
      number,
      reason: "should have a configuration, a downforce, a drag and at most a note",
    }
  }

  config = season.config_named(row[0])
    else fail BadRow { number, reason: "names “{row[0].trim()}”, which isn't a configuration yet" }
  note = if row.size > 3 { row[3].trim() } else { "" }
  PastedRun {
    config,
    downforce: read_reading(row[1], number),
    drag: read_reading(row[2], number),
    note,
  }
}

// A comma or a point is a decimal mark only if it can't be marking thousands.
pub fn read_reading(cell: Str, number: Int) -> Reading {
  typed = cell.trim()
  spelled = if typed.cut(',').1 is some(decimals) and decimals.size <= 2 {
    typed.replace(",", ".")
  } else {
    typed
  }

  if spelled.cut('.').1?.size != 3
      and Amount.read(spelled) is some(amount)
      and Reading.of(amount) is some(reading) {
    return reading
  }

  fail BadRow {
    number,
    reason: "has “{typed}”, which isn't a reading of up to 100000 with at most two decimals",
  }
}
