// Works out the reference of a sheet's session. That comes before its rows, whose cars depend on
// it.
import unicode { name_key }
import ./family { ConfigId, Entry, baseline }
import ./parts { Change }
import ./row_checks { BadRow }
import ./roster { Roster }
import ./season { Season }
import ./sheet_rows { Row, Sheet }
import ./sheet_spec { keeps_cars }

// The place of the row whose car is the reference, if one of these is.
fn reference_row(rows: [Row]) -> Size? {
  wanted = name_key(try rows.first()?.reference)
  if wanted.is_empty() { 0 } else { rows.find_where(row => name_key(row.name) == wanted) }
}

// In a season with no runs and only the starting car, the first reference becomes the starting car.
pub fn with_starting_car(season: Season, sheet: Sheet) -> Season {
  claim result.sessions == season.sessions and result.current == season.current
  claim identical(result, season) or every session in season.sessions { session.runs.is_empty() }

  if season.family.configs.size > 1 or season.sessions.any(session => not session.runs.is_empty()) {
    return season
  }

  first = sheet.sessions.first() else return season
  row = first.rows[reference_row(first.rows) else return season]
  if row.parts.is_empty() { return season }

  was = season.family.entry(baseline)
  name = if row.name.is_empty() { was.name } else { row.name }
  var started = season
  started.amend_config(was, Entry { ..was, name, change: Change { fitted: row.parts } }) catch _ {
    panic("no other configuration has this name, or depends on these parts")
  }

  started
}

// What a new reference is built on.
pub fn previous_reference(season: Season) -> ConfigId {
  season.sessions.last()?.reference else season.current
}

// Returns the reference for a new session that has these rows, having added it if it's new.
pub fn settle_reference(edit season: Season, edit roster: Roster, rows: [Row]) -> ConfigId {
  claim keeps_cars(old season.family, season.family)
  claim season.sessions == old season.sessions and season.current == old season.current

  first = rows[0]
  if roster.named(first.reference) is some(car) { return car }
  place = reference_row(rows) else fail BadRow {
    number: first.number,
    reason: "has the reference car “{first.reference}”, which isn't a configuration or the name of a row in its session",
  }

  // A new reference's Parent may be an earlier row that's new too, and so on. Those can't be built
  // on the reference, so the previous one stands in for it.
  var line: List<Size> = [place]
  while parent_row(season, roster, rows, line[0]) is some(above) { line.insert(0, above) }

  previous = previous_reference(season)
  var car = previous
  for at in line {
    earlier = if at == place { rows[..0] } else { rows[..at] }
    known = earlier.reversed().filter_map(row => roster.find(season, row, none) catch _ { none })
    car = roster.find(season, rows[at], none)
      else roster.add(edit season, rows[at], [previous] + known)
    roster.note(rows[at], car)
  }

  car
}

// The earlier row that has to be settled before the car of the row at `place` can be added.
fn parent_row(season: Season, roster: Roster, rows: [Row], place: Size) -> Size? {
  row = rows[place]
  if row.parent.is_empty() or roster.named(row.parent) is not none { return none }
  if roster.find(season, row, none) is not none { return none }
  rows[..place].find_last_where(
    it => name_key(it.name) == name_key(row.parent) and not it.parts.is_empty()
  )
}
