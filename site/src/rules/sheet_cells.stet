// Splits a run sheet's text into cells, and finds its columns by the names in its first row.
import csv
import unicode
import ./row_checks { BadRow, Layout, misplaced_quote, split_reading }

pub table Column | label: Str      | is_required: Bool {
  parts          | "Parts"         | true
  downforce      | "Downforce"     | true
  drag           | "Drag"          | true
  session        | "Session"       | false
  date           | "Date"          | false
  configuration  | "Configuration" | false
  reference      | "Reference car" | false
  parent         | "Parent"        | false
  area           | "Area"          | false
  standing       | "Standing"      | false
  note           | "Note"          | false
}

// The header is row 1, and blank rows count, as they do in a spreadsheet.
pub data Line { number: Int, cells: List<Text> }

pub data Cells { columns: Map<Column, Size>, lines: List<Line>, bad_rows: List<BadRow> }

pub type BadHeader = lacks(List<Column>) | repeats(Column)

const separators: [csv.Separator] = [',', '\t', ';']

// An inch mark is part of its cell.
const leniency = csv.Leniency { quotes: :allow_bare }

pub fn read_cells(text: Str) -> Cells {
  header = find_header(text)
  columns = find_columns(header.named)
  layout = Layout {
    separator: header.separator,
    width: header.named.size,
    readings: [columns[:downforce], columns[:drag]],
    note: columns.get(:note),
  }

  (lines, unreadable) = read_lines(text, header.separator)
  var bad_rows =
    lines.filter_map(line => BadRow { number: line.number, reason: try fault_in(line, layout) })
  if layout.swallows_a_run(header.cells) {
    bad_rows.insert(0, BadRow { number: 1, reason: misplaced_quote })
  }

  if unreadable is some(number) { bad_rows.push(BadRow { number, reason: misplaced_quote }) }
  Cells { columns, lines, bad_rows }
}

fn fault_in(line: Line, layout: Layout) -> Text? {
  if layout.swallows_a_run(line.cells) { return misplaced_quote }
  if layout.has_extra_cells(line.cells) { return "has more cells than the header" }
  if layout.may_split_a_reading(line.cells) { return split_reading }
  none
}

// Returns the rows under the header that aren't blank. If one can't be split into cells, they stop
// there, and its number is returned too.
fn read_lines(text: Str, separator: csv.Separator) -> (List<Line>, Int?) {
  repaired = csv.repair(text, separator, leniency)
  var reader = csv.reader(repaired, separator), lines = List<Line>()
  _ = reader.next() catch _ { panic("the header has been read already") }
  above_header = reader.row_number - 1
  loop {
    has_row = reader.next() catch _ { return (lines, reader.row_number - above_header) }
    if not has_row { return (lines, none) }
    if reader.row.all(cell => cell.is_blank()) { continue }
    lines.push(Line { number: reader.row_number - above_header, cells: reader.row })
  }
}

// The first row as one separator splits it, and the column that each cell names, if any.
data Header { separator: csv.Separator, cells: List<Text>, named: List<Column?> }

// Parts are split at semicolons too, so only the header shows what splits the cells.
fn find_header(text: Str) -> Header {
  headers = separators.map(separator => {
    cells = first_row(text, separator)
    Header { separator, cells, named: cells.map(column_named) }
  })

  headers.max_by(header => header.named.count(it => it is not none)) else panic("there are three")
}

fn column_named(name: Text) -> Column? {
  Column.all.first_where(it => unicode.name_key(it.label) == unicode.name_key(name))
}

// A sheet can be long, so this stops once it's past a line with a word in it, and outside quotes.
fn first_row(text: Str, separator: csv.Separator) -> List<Text> {
  var repairer = csv.Repairer.new(separator, leniency, text.size), start = List<u8>()
  for line in text.split_inclusive('\n') {
    repairer.add(line, edit start)
    if line.bytes.any(byte => byte.is_letter()) and not repairer.is_in_quotes() { break }
  }

  repairer.end(edit start)
  var reader = csv.reader(start.utf8() else panic("only ASCII is repaired"), separator)
  _ = reader.next() catch _ { return [] }
  reader.row
}

fn find_columns(header: [Column?]) -> Map<Column, Size> {
  var columns = Map<Column, Size>()
  for at, named in header {
    column = named else continue
    if columns.has(column) { fail BadHeader.repeats(column) }
    columns[column] = at
  }

  lacking = Column.all.filter(column => column.is_required and not columns.has(column))
  if not lacking.is_empty() { fail BadHeader.lacks(lacking) }
  columns
}

// This is blank if the sheet has no such column, or the row stops short of it. The export puts a '
// before a cell that could run as a formula, and that comes off here.
pub fn Cells.get(self, line: Line, column: Column) -> Text {
  at = @columns.get(column) else return ""
  unicode.trim(csv.unescape_formula(line.cells.get(at) else ""))
}
