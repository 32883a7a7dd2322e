// Logs a run sheet in a season. A row is logged only if its session has no run at its place yet.
import ./evidence { Spot }
import ./row_checks { BadRow, read_reading }
import ./roster { Roster }
import ./season { Season }
import ./sheet_reference { previous_reference, settle_reference, with_starting_car }
import ./sheet_rows { Row, Sheet, SheetSession }
import ./sheet_spec {
  covers, has_listed_parts, holds_rows, is_just_rows, keeps_sessions, only_adds, starts_none_twice,
}

// Each bad row is here once, in the sheet's order.
pub data Refused { bad_rows: List<BadRow> }

// Returns the season as it would be with the sheet in it. One bad row refuses the whole sheet, but
// the rest are still tried, so that every bad one is found.
pub fn import_sheet(before: Season, sheet: Sheet) -> Season {
  // No run that's already logged changes, nor do its configuration's parts, and nothing is adopted.
  claim if succeeds {
    keeps_sessions(before.sessions, result.sessions)
      and result.current == before.current
      and every session in before.sessions {
        every run in session.runs {
          identical(result.family.configs.get(run.config), before.family.configs.get(run.config))
        }
      }
  }

  // Each row has a run at its place in its session, with exactly the parts that it lists.
  claim if succeeds {
    every listed in sheet.sessions {
      any session in result.sessions { holds_rows(session, listed, result.family) }
    }
  }

  // No other run is logged.
  claim if succeeds {
    every index, session in result.sessions {
      before.sessions.get(index) == session
        or any listed in sheet.sessions { is_just_rows(session, listed, result.family) }
    }
  }

  // A session that's logged already isn't started again, even if the sheet has grown.
  claim if succeeds { starts_none_twice(before.sessions, result.sessions) }

  // Once each row has a run at its place, as it does after an import, nothing more is logged.
  spec is_logged = every listed in sheet.sessions {
    any session in before.sessions { covers(session, listed) }
  }

  claim if succeeds and is_logged { result.sessions == before.sessions }

  var season = with_starting_car(before, sheet), bad_rows = sheet.bad_rows
  var roster = Roster(season.family)
  for listed in sheet.sessions {
    invariant if bad_rows.is_empty() {
      every index, session in season.sessions {
        before.sessions.get(index) == session
          or any other in sheet.sessions { is_just_rows(session, other, season.family) }
      }
    }

    bad_rows.append(import_session(edit season, edit roster, listed))
  }

  bad_rows.extend(roster.bad_rows)
  if not bad_rows.is_empty() { fail Refused { bad_rows: first_for_each_row(bad_rows) } }
  season
}

fn first_for_each_row(bad_rows: [BadRow]) -> List<BadRow> {
  var by_number = Map<Int, BadRow>()
  for bad in bad_rows { _ = by_number.get_or_insert(bad.number, bad) }
  by_number.values().sorted_by(bad => bad.number)
}

// Returns the bad rows.
fn import_session(edit season: Season, edit roster: Roster, listed: SheetSession) -> List<BadRow> {
  spec was = old season
  claim only_adds(was, season) and starts_none_twice(was.sessions, season.sessions)
  claim if result.is_empty() {
    (any session in season.sessions { holds_rows(session, listed, season.family) })
      and every at, session in season.sessions {
        was.sessions.get(at) == session or is_just_rows(session, listed, season.family)
      }
  }

  claim if any session in was.sessions { covers(session, listed) } {
    season.sessions == was.sessions
  }

  var bad_rows = List<BadRow>()
  index = if listed.index_in(season.sessions) is some(logged) {
    if listed.index_in(season.sessions[logged + 1..]) is not none {
      reason = "matches more than one logged session called {listed.title} on {listed.date}"
      return listed.rows.map(row => BadRow { number: row.number, reason })
    }

    logged
  } else {
    reference = settle_reference(edit season, edit roster, listed.rows) catch bad {
      bad_rows.push(bad)
      previous_reference(season)
    }

    _ = season.add_session(listed.title, listed.date, reference) catch _ {
      panic("the reference is in the family")
    }

    season.sessions.size - 1
  }

  bad_rows + import_rows(edit season, edit roster, index, listed.rows)
}

// Matches each row with the run at its place in the session, or else logs it. Returns the bad rows.
fn import_rows(edit season: Season, edit roster: Roster, index: Size, rows: [Row]) -> List<BadRow> {
  require index < season.sessions.size
  spec was = old season
  spec logged = was.sessions[index].runs.size
  claim only_adds(was, season) and season.sessions.size == was.sessions.size
  claim every at, session in was.sessions { at == index or season.sessions[at] == session }
  claim if rows.size <= logged { season.sessions == was.sessions }
  claim if result.is_empty() {
    spec runs = season.sessions[index].runs
    runs.size == max(logged, rows.size)
      and every place, row in rows { has_listed_parts(season.family, runs[place].config, row) }
  }

  var bad_rows = List<BadRow>()
  for place, row in rows {
    invariant if bad_rows.is_empty() {
      spec runs = season.sessions[index].runs
      runs.size == max(logged, place) and every done in 0..place {
        has_listed_parts(season.family, runs[done].config, rows[done])
      }
    }

    if place < season.sessions[index].runs.size {
      match_row(season, edit roster, Spot { session: index, place }, row) catch bad {
        bad_rows.push(bad)
      }
    } else {
      log_row(edit season, edit roster, index, row) catch bad { bad_rows.push(bad) }
    }
  }

  bad_rows
}

// Fails unless the row is the run that's logged at this spot.
fn match_row(season: Season, edit roster: Roster, spot: Spot, row: Row) {
  claim if succeeds {
    has_listed_parts(season.family, season.sessions[spot.session].runs[spot.place].config, row)
  }

  run = season.sessions[spot.session].runs[spot.place]
  is_same_car = roster.is_car_of(season, row, run)
  if is_same_car { roster.note(row, run.config) }
  (downforce, drag) = (read_reading(row.downforce, row.number), read_reading(row.drag, row.number))
  if not is_same_car or downforce != run.downforce or drag != run.drag {
    name = season.family.name(run.config)
    fail BadRow {
      number: row.number,
      reason: "differs from run {spot.label()}, which is logged as {name} with downforce {run.downforce} and drag {run.drag}",
    }
  }
}

fn log_row(edit season: Season, edit roster: Roster, index: Size, row: Row) {
  spec was = old season
  claim only_adds(was, season) and season.sessions.size == was.sessions.size
  claim every at, session in was.sessions { at == index or season.sessions[at] == session }
  claim if succeeds {
    spec place = was.sessions[index].runs.size
    spec runs = season.sessions[index].runs
    runs.size == place + 1 and has_listed_parts(season.family, runs[place].config, row)
  }

  reference = season.sessions[index].reference
  car = roster.find(season, row, reference) else {
    earlier = season.sessions[index].runs.map(run => run.config)
    roster.add(edit season, row, [reference] + earlier.reversed())
  }

  roster.note(row, car)
  (downforce, drag) = (read_reading(row.downforce, row.number), read_reading(row.drag, row.number))
  _ = season.append_run(
    index,
    car,
    downforce,
    drag,
    row.note,
    is_struck_out: row.is_struck_out,
  ) catch _ {
    panic("the car is in the family")
  }
}
