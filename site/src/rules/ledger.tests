import ./combinations { find_combinations }
import ./evidence { gather }
import ./fixtures { fit, log_session, measure, new_season, take_off, trials_of, try_out }
import ./lens { Lens }
import ./runs { Reading, Run }

pub fn ledger_of(season: Season) -> Ledger {
  trials = trials_of(season)
  draw_up(season, gather(season, Lens {}), trials, find_combinations(season.family, trials))
}

// Two steps are adopted, of 1.00 and 0.50, and a larger gain is left on a side branch.
fn two_steps() -> Season {
  var season = new_season()
  fin = try_out(edit season, baseline, ["fin"], 1)
  try_out(edit season, fin, ["scoop"], 4)
  fence = try_out(edit season, fin, ["fence"], 0.5)
  season.adopt(fence)
  season
}

test "only the adopted branch is totalled" {
  ledger = ledger_of(two_steps())
  expect booked_in(ledger.steps) == 1.5 and promised_in(ledger.steps) == 1.5
  expect ledger.answer() == :unchecked
  expect ledger_of(new_season()).answer() == :nothing_adopted
}

fn answer_when_whole_car_gains(gain: Amount) -> Answer {
  var season = two_steps()
  measure(edit season, season.current, baseline, -gain)
  ledger_of(season).answer()
}

test "the whole car decides whether the season adds up" {
  expect answer_when_whole_car_gains(1.31) == :falls_short
  expect answer_when_whole_car_gains(1.32) == :adds_up
  expect answer_when_whole_car_gains(1.68) == :adds_up
  expect answer_when_whole_car_gains(1.69) == :exceeds
}

test "a season of noise that matches a whole car of noise hasn't added up to anything" {
  var season = new_season()
  fin = try_out(edit season, baseline, ["fin"], 0.05)
  season.adopt(fin)
  expect ledger_of(season).answer() == :no_real_gain
}

test "a provisional or unmeasured step isn't booked, and holds up the answer" {
  var season = two_steps()
  vane = fit(edit season, season.current, ["vane"])
  log_session(edit season, season.current, [(season.current, 400), (vane, 409)])
  flap = fit(edit season, vane, ["flap"])
  season.adopt(flap)
  measure(edit season, baseline, flap, 1.5)
  ledger = ledger_of(season)
  expect booked_in(ledger.steps) == 1.5 and promised_in(ledger.steps) == 1.5
  expect ledger.answer() == :too_early
}

test "a check covers only the steps that had been adopted when it was run" {
  var season = two_steps()
  measure(edit season, baseline, season.current, 1.5)
  vane = try_out(edit season, season.current, ["vane"], 2)
  season.adopt(vane)
  ledger = ledger_of(season)
  expect ledger.check?.depth == 2 and ledger.answer() == :adds_up
}

test "a combination promises what its members gained apart" {
  var season = new_season()
  try_out(edit season, baseline, ["fin"], 1)
  try_out(edit season, baseline, ["fence"], 0.8)
  both = try_out(edit season, baseline, ["fence", "fin"], 1.1)
  season.adopt(both)
  ledger = ledger_of(season)
  expect booked_in(ledger.steps) == 1.1 and promised_in(ledger.steps) == 1.8
  expect ledger.answer() == :falls_short
}

test "two cars that only shared a reference haven't been checked against each other" {
  var season = two_steps()
  measure(edit season, season.current, baseline, -1.5)
  vane = try_out(edit season, season.current, ["vane"], 2)
  season.adopt(vane)
  expect ledger_of(season).check?.depth == 2
}

test "taking a part off again takes back its promise, and books what it measured" {
  var season = two_steps()
  today = season.current
  bare = take_off(edit season, today, ["fin"])
  measure(edit season, today, bare, -0.2)
  season.adopt(bare)
  steps = ledger_of(season).steps
  expect promised_in(steps) == 0.5 and booked_in(steps) == 1.3
}

// The cars along the branch of `two_steps`.
type Car = start | middle | today

// The middle car is each session's reference, so the other two are compared through it.
fn check_after(sessions: [List<(Car, Reading)>], struck_out: Reading? = none) -> Finding? {
  var season = two_steps()
  branch = season.family.lineage(season.current)
  for runs in sessions {
    log_session(edit season, branch[1], runs.map(((car, reading)) => (branch[Int(car)], reading)))
  }

  for run in season.sessions.flat_map(session => session.runs) {
    if run.downforce == struck_out { season.amend_run(run, Run { ..run, is_struck_out: true }) }
  }

  ledger_of(season).check?.whole_car.finding
}

test "a run that's struck out doesn't make its session a check of the whole car" {
  sessions: List<List<(Car, Reading)>> = [
    [(:middle, 400), (:start, 399), (:today, 400.5), (:middle, 400)],
    [(:middle, 400), (:start, 123), (:today, 402.5), (:middle, 400)],
  ]
  expect check_after(sessions, struck_out: 123)?.gain == 1.5
}

test "a check is provisional until one session has both cars between references" {
  var sessions: List<List<(Car, Reading)>> = [
    [(:middle, 400), (:start, 399), (:middle, 400), (:today, 400.5)],
    [(:middle, 400), (:today, 402.5), (:middle, 400), (:start, 399)],
  ]
  expect check_after(sessions)?.verdict == :provisional

  // The second session still has only one of them, so it counts for nothing.
  sessions[0].push((:middle, 400))
  expect check_after(sessions)?.is_provisional == false
  expect check_after(sessions)?.gain == 1.5
}

// The two are 1.00 apart back to back, and level by way of a third car, so their difference is
// 0.50.
test "a whole car with just the starting car's parts shows no real gain over it" {
  var season = new_season()
  fin = try_out(edit season, baseline, ["fin"], 1)
  bare = take_off(edit season, fin, ["fin"])
  season.adopt(bare)
  measure(edit season, baseline, bare, 1)
  side = fit(edit season, baseline, ["side"])
  measure(edit season, side, baseline, 0)
  measure(edit season, side, bare, 0)
  expect ledger_of(season).check?.whole_car.finding == Finding(1, 1, false)
}

type Depth = Int where 0 <= it <= 4

// Four steps are adopted. Each loose run is the last of a session that opens with its reference.
test "the ledger goes by the latest settled check, whatever provisional runs are logged" (
  unmeasured: Depth,
  checked: List<Depth>,
  loose_runs: List<(Depth, Depth, i8)>,
) {
  var season = new_season()
  for depth in 1..=4 {
    parent = season.current
    car = fit(edit season, parent, ["part {depth}"])
    season.adopt(car)
    if depth != unmeasured { measure(edit season, parent, car, 1) }
    if depth >= 2 and checked.has(depth) { measure(edit season, car, baseline, -2) }
  }

  cars = season.family.lineage(season.current)
  latest = checked.filter(depth => depth >= 2 and not (1 <= unmeasured <= depth)).max() else return
  before = ledger_of(season)
  expect before.check?.config == cars[latest]
  expect before.answer() == if latest == 2 { :adds_up } else { :falls_short }
  for (reference, car, gain) in loose_runs {
    if car == reference { continue }
    runs: List<(ConfigId, Reading)> = [(cars[reference], 0), (cars[car], Amount.units(gain))]
    log_session(edit season, cars[reference], runs)
    after = ledger_of(season)
    expect after.check == before.check and after.answer() == before.answer()
  }
}
