// Logs a run sheet in a season. A row is logged only if its session has no run at its place yet.
import ./evidence { Spot }
import ./pasted { BadRow, read_reading }
import ./roster { Roster }
import ./season { Season }
import ./sheet_reference { previous_reference, settle_reference, with_starting_car }
import ./sheet_rows { Row, Sheet, SheetSession }

// Each bad row is here once, in the sheet's order.
pub data Refused { bad_rows: List<BadRow> }

// Returns the season as it would be with the sheet in it. One bad row refuses the whole sheet, but
// the rest are still tried, so that every bad one is found.
pub fn import_sheet(before: Season, sheet: Sheet) -> Season {
  var season = with_starting_car(before, sheet), bad_rows = sheet.bad_rows
  var roster = Roster(season.family)
  for listed in sheet.sessions {
    bad_rows.append(import_session(edit season, edit roster, listed))
  }

  bad_rows.extend(roster.bad_rows)
  if not bad_rows.is_empty() { fail Refused { bad_rows: first_for_each_row(bad_rows) } }
  season
}

fn first_for_each_row(bad_rows: [BadRow]) -> List<BadRow> {
  var by_number = Map<Int, BadRow>()
  for bad in bad_rows { _ = by_number.get_or_insert(bad.number, bad) }
  by_number.values().sorted_by(bad => bad.number)
}

// Returns the bad rows.
fn import_session(edit season: Season, edit roster: Roster, listed: SheetSession) -> List<BadRow> {
  var bad_rows = List<BadRow>()
  index = if listed.index_in(season.sessions) is some(logged) {
    if listed.index_in(season.sessions[logged + 1..]) is not none {
      reason = "matches more than one logged session called {listed.title} on {listed.date}"
      return listed.rows.map(row => BadRow { number: row.number, reason })
    }

    logged
  } else {
    reference = settle_reference(edit season, edit roster, listed.rows) catch bad {
      bad_rows.push(bad)
      previous_reference(season)
    }

    _ = season.add_session(listed.title, listed.date, reference) catch _ {
      panic("the reference is in the family")
    }

    season.sessions.size - 1
  }

  for place, row in listed.rows {
    if place < season.sessions[index].runs.size {
      match_row(season, edit roster, Spot { session: index, place }, row) catch bad {
        bad_rows.push(bad)
      }
    } else {
      log_row(edit season, edit roster, index, row) catch bad { bad_rows.push(bad) }
    }
  }

  bad_rows
}

// Fails unless the row is the run that's logged at this spot.
fn match_row(season: Season, edit roster: Roster, spot: Spot, row: Row) {
  run = season.sessions[spot.session].runs[spot.place]
  is_same_car = roster.is_car_of(season, row, run)
  if is_same_car { roster.note(row, run.config) }
  (downforce, drag) = (read_reading(row.downforce, row.number), read_reading(row.drag, row.number))
  if not is_same_car or downforce != run.downforce or drag != run.drag {
    name = season.family.name(run.config)
    fail BadRow {
      number: row.number,
      reason: "differs from run {spot.label()}, which is logged as {name} with downforce {run.downforce} and drag {run.drag}",
    }
  }
}

fn log_row(edit season: Season, edit roster: Roster, index: Size, row: Row) {
  reference = season.sessions[index].reference
  car = roster.find(season, row, reference) else {
    earlier = season.sessions[index].runs.map(run => run.config)
    roster.add(edit season, row, [reference] + earlier.reversed())
  }

  roster.note(row, car)
  (downforce, drag) = (read_reading(row.downforce, row.number), read_reading(row.drag, row.number))
  _ = season.append_run(
    index,
    car,
    downforce,
    drag,
    row.note,
    is_struck_out: row.is_struck_out,
  ) catch _ {
    panic("the car is in the family")
  }
}
