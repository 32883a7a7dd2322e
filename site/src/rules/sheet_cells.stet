// Splits a run sheet's text into cells, and finds its columns by the names in its first row.
import csv
import unicode
import ./pasted { BadRow, is_number, may_run_on, misplaced_quote, split_reading, swallows_a_run }

pub table Column | label: Str      | is_required: Bool {
  parts          | "Parts"         | true
  downforce      | "Downforce"     | true
  drag           | "Drag"          | true
  session        | "Session"       | false
  date           | "Date"          | false
  configuration  | "Configuration" | false
  reference      | "Reference car" | false
  parent         | "Parent"        | false
  area           | "Area"          | false
  standing       | "Standing"      | false
  note           | "Note"          | false
}

// The header is row 1, and blank rows count, as they do in a spreadsheet.
pub data Line { number: Int, cells: List<Text> }

pub data Cells { columns: Map<Column, Size>, lines: List<Line>, bad_rows: List<BadRow> }

pub type BadHeader = lacks(List<Column>) | repeats(Column)

const separators: [csv.Separator] = [',', '\t', ';']

pub fn read_cells(text: Str) -> Cells {
  // Parts are split at semicolons too, so only the header shows what splits the cells.
  separator = separators.max_by(it => header_of(text, it).count(name => name is not none))
    else panic("there are three")
  header = header_of(text, separator)
  columns = find_columns(header)
  repaired = csv.repair(text, separator, csv.Leniency { quotes: :allow_bare })

  var reader = csv.reader(repaired, separator), lines = List<Line>(), bad_rows = List<BadRow>()
  var header_number: Int? = none
  loop {
    has_row = reader.next() catch _ {
      bad_rows.push(BadRow {
        number: reader.row_number - (header_number else 1) + 1,
        reason: misplaced_quote,
      })

      break
    }

    if not has_row { break }
    row = reader.row
    number = reader.row_number - (header_number else reader.row_number) + 1
    if swallows_a_run(row, separator, [columns[:downforce], columns[:drag]]) {
      bad_rows.push(BadRow { number, reason: misplaced_quote })
    }

    if header_number is none {
      header_number = reader.row_number
      continue
    }

    if row.all(cell => cell.is_blank()) { continue }
    lines.push(Line { number, cells: row })
    if row[min(row.size, header.size)..].any(cell => not cell.is_blank()) {
      bad_rows.push(BadRow { number, reason: "has more cells than the header" })
    } else if separator == ',' and may_split_a_reading(row, columns, header.size) {
      bad_rows.push(BadRow { number, reason: split_reading })
    }
  }

  Cells { columns, lines, bad_rows }
}

// The column that each cell of the first row names, if any.
fn header_of(text: Str, separator: csv.Separator) -> List<Column?> {
  repaired = csv.repair(text, separator, csv.Leniency { quotes: :allow_bare })
  var reader = csv.reader(repaired, separator)
  _ = reader.next() catch _ { return [] }
  reader.row.map(
    name => Column.all.first_where(it => unicode.name_key(it.label) == unicode.name_key(name))
  )
}

fn find_columns(header: [Column?]) -> Map<Column, Size> {
  var columns = Map<Column, Size>()
  for at, named in header {
    column = named else continue
    if columns.has(column) { fail BadHeader.repeats(column) }
    columns[column] = at
  }

  lacking = Column.all.filter(column => column.is_required and not columns.has(column))
  if not lacking.is_empty() { fail BadHeader.lacks(lacking) }
  columns
}

// A reading such as 400,5 would become two cells, and push a number into the column after the
// readings. That's suspect if the row has outgrown the header, or as in a paste, if it's the note.
fn may_split_a_reading(row: [Text], columns: Map<Column, Size>, width: Int) -> Bool {
  readings = [columns[:downforce], columns[:drag]]
  readings.any(at => may_run_on(row, at)) and readings.any(at => {
    not readings.has(Size(at + 1))
      and is_number(row.get(at + 1) else "")
      and (row.size > width or (columns.get(:note) is some(note) and note == at + 1))
  })
}

// This is blank if the sheet has no such column, or the row stops short of it. The export puts a '
// before a cell that could run as a formula, and that comes off here.
pub fn Cells.get(self, line: Line, column: Column) -> Text {
  at = @columns.get(column) else return ""
  unicode.trim(csv.unescape_formula(line.cells.get(at) else ""))
}
