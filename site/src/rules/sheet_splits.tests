import ./csv_export { log_as_csv }
import ./family { baseline }
import ./fixtures { rename_session, split_at }
import ./runs { Run }
import ./season { Season }
import ./sheet_fixtures {
  after_day_1, bare_season, day_1, day_1_rows, day_2, faults, first_rows, imported, sheet_text,
}

// Day 1's eight runs, with the last three split off.
fn split_day_1() -> Season {
  var season = after_day_1()
  split_at(edit season, 1, 6)
  season
}

fn sizes(season: Season) -> List<Text> { season.sessions.map(it => "{it.title}: {it.runs.size}") }

test "a sheet that's imported again after a split logs nothing twice, whatever the later half is called" {
  var season = split_day_1()
  if each(true, false) { rename_session(edit season, 1, "Afternoon") }
  expect imported(season, first_rows(each(1..=8))) == season
  expect imported(season, log_as_csv(season)) == season
}

test "a grown sheet's further rows go to the last half" {
  var season = split_day_1()
  split_at(edit season, 1, 3)
  season = imported(season, day_2, day: 2)
  grown = imported(season, day_1 + "Nose; Wing 1; Fin,401.80,100.00")
  expect sizes(grown) == ["Day 1: 2", "Day 1 (3): 3", "Day 1 (2): 4", "Day 2: 6"]
  expect grown.sessions[2].runs[3].downforce == 401.80
}

test "a row that differs from a moved run is bad, and isn't logged in the first half" {
  var season = split_day_1()
  run = copy season.sessions[1].runs[0]
  season.amend_run(run, Run { ..run, downforce: 400.85 })
  expect faults(season, first_rows(6), day: 1)
    == ["7 differs from run 2.01, which is logged as Wing 2 with downforce 400.85 and drag 100.00"]
}

test "a sheet that lists both halves can add to each, and be imported again after another split" {
  rows = (day_1_rows[..5] + ["Nose; Wing 1,400.50"]).map(row => "Day 1,{row}")
    + (day_1_rows[5..] + ["Nose; Wing 1,400.80"]).map(row => "day 1 (2),{row}")
  text = sheet_text("Session,Parts,Downforce", rows)
  var season = imported(split_day_1(), text)
  expect sizes(season) == ["Day 1: 6", "Day 1 (2): 4"]
  split_at(edit season, 2, 2)
  split_at(edit season, 1, 2)
  expect imported(season, text) == season
}

test "a session that only has a half's title isn't one" {
  var season = imported(bare_season(), first_rows(5))
  _ = season.add_session("Day 1 (2)", season.sessions[0].date, baseline)
  expect sizes(imported(season, day_1)) == ["Day 1: 8", "Day 1 (2): 0"]
}

test "a split session's sheet is bad once its first half has been renamed or deleted" {
  var season = split_day_1()
  if each(true, false) {
    rename_session(edit season, 0, "Morning")
  } else {
    season.remove_session(season.sessions[0].id)
  }

  expect faults(season, day_1, day: 1) == List.filled_by(8, i => {
    "{i + 2} is of Day 1, which was split, and whose later runs are still logged in Day 1 (2)"
  })
}

test "a half that's deleted can be imported again from the export, and the other isn't" {
  var season = split_day_1()
  text = log_as_csv(season)
  season.remove_session(season.sessions[each(0, 1)].id)
  expect sizes(imported(season, text)).sorted() == ["Day 1 (2): 3", "Day 1: 5"]
}
