import ../example { example_season }
import ./analysis { analyze }
import ./fixtures { fit, log_session, new_season }
import ./lens { Lens, Measure }

test "two configurations can't share a name, however it's capitalized" {
  var season = new_season()
  change = Change { fitted: Set.of(["fin"]) }
  expect season.add_config("LAUNCH", baseline, change, :floor) fails Refusal.name_taken
  expect season.add_config(" ", baseline, change, :floor) fails Refusal.blank_name
  fin = season.add_config("Fin", baseline, change, :floor)
  entry = copy season.family.entry(fin)
  season.amend_config(entry, Entry { ..entry, name: "FIN" })
  expect season.config_named("fin") == fin
}

test "a configuration can't be removed while anything depends on it" {
  var season = new_season()
  fin = fit(edit season, baseline, ["fin"])
  session = log_session(edit season, baseline, [(fin, 400)])
  expect season.remove_config(fin) fails Refusal.in_use
  season.remove_session(session)
  season.adopt(fin)
  expect season.remove_config(fin) fails Refusal.in_use
  season.adopt(baseline)
  season.remove_config(fin)
  expect season.adopt(fin) fails Refusal.missing
}

test "runs can be corrected, moved and removed" {
  var season = new_season()
  log_session(edit season, baseline, [(baseline, 1), (baseline, 2), (baseline, 3)])
  runs = copy season.sessions[0].runs
  season.amend_run(runs[1], Run { ..runs[1], downforce: 20 })
  season.move_run(runs[2].id, true)
  season.move_run(runs[0].id, true)
  expect season.sessions[0].runs.map(run => "{run.downforce}") == ["1.00", "3.00", "20.00"]
  season.remove_run(runs[0].id)
  expect season.sessions[0].runs.map(run => "{run.downforce}") == ["3.00", "20.00"]
  expect season.remove_run(runs[0].id) fails Refusal.missing
}

test "a saved season reads back, unless its ids make no sense" {
  var season = new_season()
  fin = fit(edit season, baseline, ["fin"])
  log_session(edit season, baseline, [(fin, 400.25)])
  saved = json.encode(season)
  expect json.try_decode<Season>(saved) == season
  expect json.try_decode<Season>(saved.replace(`"config":1`, `"config":7`)) is none
  expect json.try_decode<Season>(saved.replace(`"next_id":4`, `"next_id":3`)) is none
  expect json.try_decode<Season>(saved.replace(`"id":3`, `"id":2`)) is none
}

test "a split moves the later runs to a new session, directly after the old one" {
  var season = new_season()
  fin = fit(edit season, baseline, ["fin"])
  log_session(edit season, fin, [(fin, 1), (baseline, 2), (fin, 3)])
  log_session(edit season, baseline, [(baseline, 4)])
  was = copy season.sessions
  id = season.split_session(was[0].runs[1].id)
  expect season.sessions.map(it => it.id) == [was[0].id, id, was[1].id]
  expect season.sessions.map(it => it.title) == ["Session", "Session (2)", "Session"]
  expect season.sessions[0].runs == was[0].runs[..1] and season.sessions[1].runs == was[0].runs[1..]
  expect season.sessions[1].date == was[0].date and season.sessions[1].reference == fin
  expect json.try_decode<Season>(json.encode(season)) == season
}

test "a session can't be split at its first run, or at one that has gone" {
  var season = new_season()
  log_session(edit season, baseline, [(baseline, 1), (baseline, 2)])
  runs = copy season.sessions[0].runs
  season.remove_run(runs[0].id)
  was = copy season
  expect season.split_session(runs[0].id) fails Refusal.missing
  expect season.split_session(runs[1].id) fails Refusal.first_run
  expect season == was
}

// The example, logged afresh with a new session started at each of these runs.
fn example_with_breaks(breaks: Set<RunId>) -> Season {
  example = example_season()
  var season = example
  for session in example.sessions {
    season.remove_session(session.id)
    var id = season.add_session("Session", session.date, session.reference)
    for run in session.runs {
      if breaks.has(run.id) {
        id = season.add_session("Session", session.date, session.reference)
      }

      _ = season.log_run(id, run.config, run.downforce, run.drag)
    }
  }

  season
}

test "a split season has the figures of one that was logged that way" (
  picks: List<u8>,
  measure: Measure,
) {
  var season = example_season(), breaks = Set<RunId>()
  splittable = season.sessions.flat_map(session => session.runs[1..].map(run => run.id))
  for pick in picks {
    at = splittable[Int(pick) % splittable.size]
    if breaks.add(at) { _ = season.split_session(at) }
  }

  expect analyze(season, Lens { measure }) == analyze(example_with_breaks(breaks), Lens { measure })
}

test "a season that was saved before sessions could be split still reads" {
  saved = json.encode(example_season()).replace(`,"split_from":[]`, "")
  expect not saved.contains("split_from") and json.try_decode<Season>(saved) == example_season()
}
