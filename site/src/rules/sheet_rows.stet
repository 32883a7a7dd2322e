// Reads a run sheet's rows, and gathers them into sessions.
import time
import unicode
import ./config_draft { Spellings }
import ./parts { Parts }
import ./row_checks { BadRow }
import ./runs { Session }
import ./sheet_cells { Cells, Line }

// The parts are spelled as the season spells them. The other cells are as they were typed, since
// what they mean depends on what's logged.
pub data Row {
  number: Int,
  // This stays the row's own, even if it goes to a split session's half that has another date.
  date: time.Date?,
  name: Text,
  parts: Parts,
  downforce: Text,
  drag: Text,
  reference: Text,
  parent: Text,
  area: Text,
  is_struck_out: Bool,
  note: Text,
}

pub data SheetSession { title: Text, date: time.Date, rows: List<Row> }

pub fn SheetSession.is_called(self, title: Str, date: time.Date) -> Bool {
  @date == date and unicode.name_key(@title) == unicode.name_key(title)
}

// The first of the logged sessions that has this one's title and date.
pub fn SheetSession.index_in(self, sessions: [Session]) -> Size? {
  sessions.find_where(session => @is_called(session.title, session.date))
}

pub data Sheet { sessions: List<SheetSession>, bad_rows: List<BadRow> }

// `title` and `date` stand in for a Session or a Date column that the sheet doesn't have.
pub fn read_sheet(cells: Cells, title: Str, date: time.Date?, known: Parts) -> Sheet {
  var sheet = Sheet { sessions: [], bad_rows: cells.bad_rows }, spellings = Spellings(known)

  // A row with no readable title or date is kept in the session that it seems to belong to. If it
  // were left out, the sound rows after it might be reported too.
  var strays = List<(Text, Row)>()
  for line in cells.lines {
    row_title = if cells.columns.has(:session) {
      cells.get(line, :session)
    } else {
      Text(unicode.trim(title))
    }

    typed_date = cells.get(line, :date)
    row_date = if cells.columns.has(:date) { time.Date.parse(typed_date) } else { date }
    row = read_row(cells, line, row_date, edit spellings)

    if row_date is some(day) and not row_title.is_empty() {
      rows = strays.filter(stray => stray.0 == row_title).map(stray => stray.1) + [row]
      strays.clear()
      sheet.add(SheetSession { title: row_title, date: day, rows })
      continue
    }

    reason: Text = if row_title.is_empty() {
      "has no session"
    } else if typed_date.is_empty() {
      "has no date"
    } else {
      "has the date “{typed_date}”, which isn't a day written as 2027-01-04"
    }

    sheet.bad_rows.push(BadRow { number: row.number, reason })
    if edit sheet.sessions.last() is some(last)
        and (row_title.is_empty() or row_title == last.title) {
      last.rows.push(row)
    } else {
      strays.push((row_title, row))
    }
  }

  sheet
}

fn Sheet.add(edit self, take more: SheetSession) {
  at = @sessions.find_last_where(session => session.is_called(more.title, more.date)) else {
    @sessions.push(more)
    return
  }

  if at == @sessions.size - 1 {
    @sessions[at].rows.append(more.rows)
    return
  }

  for row in more.rows {
    reason = "goes back to {more.title}, but a session's rows must be together"
    @bad_rows.push(BadRow { number: row.number, reason })
  }
}

fn read_row(cells: Cells, line: Line, date: time.Date?, edit spellings: Spellings) -> Row {
  Row {
    number: line.number,
    date,
    name: cells.get(line, :configuration),
    parts: spellings.respell(cells.get(line, :parts).split(';').list().map(part => Text(part))),
    downforce: cells.get(line, :downforce),
    drag: cells.get(line, :drag),
    reference: cells.get(line, :reference),
    parent: cells.get(line, :parent),
    area: cells.get(line, :area),
    is_struck_out: unicode.name_key(cells.get(line, :standing)) == "struck out",
    note: cells.get(line, :note),
  }
}
