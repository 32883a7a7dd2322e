import ./family { baseline }
import ./fixtures { fit, log_session, measure, new_season, take_off, trials_of, try_out }
import ./runs { Amount }
import ./season { Season }

// Each combination's members, what they promised and what it gave.
pub fn described(season: Season) -> List<Text> {
  find_combinations(season.family, trials_of(season)).map(found => {
    members = found.members.map(member => "{member.config}").join("+")
    "{found.config} is {members}: {found.promised().gain} then {found.delivered.gain}, {found.outcome().name}"
  })
}

test "parts that gain less together than apart are exposed" {
  var season = new_season()
  fin = try_out(edit season, baseline, ["fin"], 1)
  fence = try_out(edit season, baseline, ["fence"], 0.8)
  both = try_out(edit season, baseline, ["fence", "fin"], 1.1)
  expect described(season) == ["{both} is {fin}+{fence}: 1.80 then 1.10, vanished"]
}

fn outcome_when_together(gain: Amount) -> Outcome {
  var season = new_season()
  try_out(edit season, baseline, ["fin"], 1)
  try_out(edit season, baseline, ["fence"], 0.8)
  try_out(edit season, baseline, ["fence", "fin"], gain)
  find_combinations(season.family, trials_of(season))[0].outcome()
}

// The promise's scatter is 0.15, and with the combination's own 0.10 that makes 0.19.
test "a shortfall or a bonus has to beat the scatter of all three measurements" {
  expect outcome_when_together(1.60) == :vanished
  expect outcome_when_together(1.61) == :adds_up
  expect outcome_when_together(1.99) == :adds_up
  expect outcome_when_together(2.00) == :better
}

test "a part that's tried again on a developed car is compared with its first trial" {
  var season = new_season()
  fin = try_out(edit season, baseline, ["fin"], 1)
  fence = try_out(edit season, baseline, ["fence"], 0.8)
  stacked = try_out(edit season, fin, ["fence"], 0.1)
  expect described(season) == ["{stacked} is {fence}: 0.80 then 0.10, vanished"]
}

test "taking a part off shows what it's still worth" {
  var season = new_season()
  fin = try_out(edit season, baseline, ["fin"], 1)
  fence = try_out(edit season, fin, ["fence"], 0.8)
  bare = take_off(edit season, fence, ["fin"])
  measure(edit season, fence, bare, -0.2)
  expect described(season) == ["{bare} is {fin}: 1.00 then 0.20, vanished"]
}

test "undoing a change straight away is a repeat, and no combination" {
  var season = new_season()
  fin = try_out(edit season, baseline, ["fin"], 1)
  bare = take_off(edit season, fin, ["fin"])
  measure(edit season, fin, bare, -1)
  expect described(season).is_empty()
}

test "a provisional run neither promises a gain nor shows one to have vanished" {
  var season = new_season()
  fin = try_out(edit season, baseline, ["fin"], 1)
  fence = fit(edit season, baseline, ["fence"])
  both = fit(edit season, baseline, ["fence", "fin"])
  log_session(edit season, baseline, [(baseline, 400), (fence, 401), (both, 400)])
  expect described(season).is_empty()
  measure(edit season, baseline, fence, 1)
  expect described(season) == ["{both} is {fin}+{fence}: 2.00 then 0.00, unsettled"]
}

test "the greatest shortfall comes first" {
  var season = new_season()
  for part in ["a", "b", "c"] { try_out(edit season, baseline, [part], 1) }
  small = try_out(edit season, baseline, ["a", "b"], 1.5)
  large = try_out(edit season, baseline, ["a", "c"], 0.5)
  expect find_combinations(season.family, trials_of(season)).map(found => found.config)
    == [large, small]
}
