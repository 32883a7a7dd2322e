// What makes a row from a spreadsheet bad, whether it comes through Paste runs or an import.
import csv
import unicode
import ./runs { Amount, Reading }

pub data BadRow { number: Int, reason: Text }

pub const misplaced_quote = "has a quotation mark or a line break out of place"

pub const split_reading =
  "may have a comma inside a reading. Take it out, or put a space after each comma between cells"

// How a row is split, how many cells it may have, and the places of the two readings and the note.
pub data Layout { separator: csv.Separator, width: Size, readings: [Size; 2], note: Size? }

pub fn Layout.has_extra_cells(self, row: [Text]) -> Bool {
  row[min(row.size, @width)..].any(cell => not cell.is_blank())
}

// A reading such as 1,200.5 or 400,5 would become two cells, and push a number into the cell after
// the readings. Whether a number there is suspect differs between the two ways in:
// - In a paste it always is, since that cell is always the note.
// - A sheet may have a column of other numbers there, such as a speed. So it's suspect only if that
//   column is the note, or the row has outgrown the header.
pub fn Layout.may_split_a_reading(self, row: [Text]) -> Bool {
  @separator == ',' and @readings.any(at => may_run_on(row, at)) and @readings.any(at => {
    next = Size(at + 1)
    not @readings.has(next)
      and is_number(row.get(next) else "")
      and (@note == next or row.size > @width)
  })
}

// Whether the next cell could be the rest of the reading in this one.
fn may_run_on(row: [Text], at: Int) -> Bool {
  row.get(at + 1)?.bytes.first()?.is_digit() == true and not row[at].has('.')
}

// Whether quotation marks stretch the row over several lines, two of which each have numbers at the
// readings' places. Two ditto marks do that, and are still sound CSV.
pub fn Layout.swallows_a_run(self, row: [Text]) -> Bool {
  if not row.any(has_line_break) { return false }
  runs = lines_of(row, @separator).count(cells => {
    @readings.all(at => is_number(unicode.trim(cells.get(at) else "")))
  })

  runs >= 2
}

fn has_line_break(cell: Text) -> Bool { cell.has('\n') or cell.has('\r') }

// The cells that each of the row's lines would have, were it not for the marks that join them.
fn lines_of(row: [Text], separator: csv.Separator) -> List<List<Text>> {
  var lines = List<List<Text>>(), line = List<Text>()
  for cell in row {
    if not has_line_break(cell) {
      line.push(cell)
      continue
    }

    for at, piece in cell.replace("\r", "\n").split('\n').list() {
      if at > 0 { lines.push(replace(edit line, [])) }
      for part in piece.split(separator) { line.push(part) }
    }
  }

  lines + [line]
}

pub fn is_number(cell: Str) -> Bool { cell.replace(",", "").trim().to_float() is not none }

// A comma or a point is a decimal mark only if it can't be marking thousands.
pub fn read_reading(cell: Str, number: Int) -> Reading {
  typed = cell.trim()
  spelled = if typed.cut(',').1 is some(decimals) and decimals.size <= 2 {
    typed.replace(",", ".")
  } else {
    typed
  }

  if spelled.cut('.').1?.size != 3
      and Amount.read(spelled) is some(amount)
      and Reading.of(amount) is some(reading) {
    return reading
  }

  fail BadRow {
    number,
    reason: "has “{typed}”, which isn't a reading of up to 100000 with at most two decimals",
  }
}
