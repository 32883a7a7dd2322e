import ./fixtures { fit, log_session, new_season }

test "two configurations can't share a name, however it's capitalized" {
  var season = new_season()
  change = Change { fitted: Set.of(["fin"]) }
  expect season.add_config("LAUNCH", baseline, change, :floor) fails Refusal.name_taken
  expect season.add_config(" ", baseline, change, :floor) fails Refusal.blank_name
  fin = season.add_config("Fin", baseline, change, :floor)
  entry = copy season.family.entry(fin)
  season.amend_config(entry, Entry { ..entry, name: "FIN" })
  expect season.config_named("fin") == fin
}

test "a configuration can't be removed while anything depends on it" {
  var season = new_season()
  fin = fit(edit season, baseline, ["fin"])
  session = log_session(edit season, baseline, [(fin, 400)])
  expect season.remove_config(fin) fails Refusal.in_use
  season.remove_session(session)
  season.adopt(fin)
  expect season.remove_config(fin) fails Refusal.in_use
  season.adopt(baseline)
  season.remove_config(fin)
  expect season.adopt(fin) fails Refusal.missing
}

test "runs can be corrected, moved and removed" {
  var season = new_season()
  log_session(edit season, baseline, [(baseline, 1), (baseline, 2), (baseline, 3)])
  runs = copy season.sessions[0].runs
  season.amend_run(runs[1], Run { ..runs[1], downforce: 20 })
  season.move_run(runs[2].id, true)
  season.move_run(runs[0].id, true)
  expect season.sessions[0].runs.map(run => "{run.downforce}") == ["1.00", "3.00", "20.00"]
  season.remove_run(runs[0].id)
  expect season.sessions[0].runs.map(run => "{run.downforce}") == ["3.00", "20.00"]
  expect season.remove_run(runs[0].id) fails Refusal.missing
}

test "a saved season reads back, unless its ids make no sense" {
  var season = new_season()
  fin = fit(edit season, baseline, ["fin"])
  log_session(edit season, baseline, [(fin, 400.25)])
  saved = json.encode(season)
  expect json.try_decode<Season>(saved) == season
  expect json.try_decode<Season>(saved.replace(`"config":1`, `"config":7`)) is none
  expect json.try_decode<Season>(saved.replace(`"next_id":4`, `"next_id":3`)) is none
  expect json.try_decode<Season>(saved.replace(`"id":3`, `"id":2`)) is none
}
