import ./family { baseline }
import ./fixtures { fit, log_session, measure, new_season, take_off, trials_of, try_out }
import ./runs { Amount }
import ./season { Season }

fn described(season: Season) -> List<Text> {
  find_combinations(season.family, trials_of(season)).map(found => {
    members = found.members.map(member => "{member.config}").join("+")
    "{found.config} is {members}: {found.promised().gain} then {found.delivered.gain}, {found.outcome().name}"
  })
}

test "parts that gain less together than apart are exposed" {
  var season = new_season()
  fin = try_out(edit season, baseline, ["fin"], 1)
  fence = try_out(edit season, baseline, ["fence"], 0.8)
  both = try_out(edit season, baseline, ["fence", "fin"], 1.1)
  expect described(season) == ["{both} is {fin}+{fence}: 1.80 then 1.10, vanished"]
}

fn outcome_when_together(gain: Amount) -> Outcome {
  var season = new_season()
  try_out(edit season, baseline, ["fin"], 1)
  try_out(edit season, baseline, ["fence"], 0.8)
  try_out(edit season, baseline, ["fence", "fin"], gain)
  find_combinations(season.family, trials_of(season))[0].outcome()
}

// The promise's scatter is 0.15, and with the combination's own 0.10 that makes 0.19.
test "a shortfall or a bonus has to beat the scatter of all three measurements" {
  expect outcome_when_together(1.60) == :vanished
  expect outcome_when_together(1.61) == :adds_up
  expect outcome_when_together(1.99) == :adds_up
  expect outcome_when_together(2.00) == :better
}

test "a part that's tried again on a developed car is compared with its first trial" {
  var season = new_season()
  fin = try_out(edit season, baseline, ["fin"], 1)
  fence = try_out(edit season, baseline, ["fence"], 0.8)
  stacked = try_out(edit season, fin, ["fence"], 0.1)
  expect described(season) == ["{stacked} is {fence}: 0.80 then 0.10, vanished"]
}

test "taking a part off shows what it's still worth" {
  var season = new_season()
  fin = try_out(edit season, baseline, ["fin"], 1)
  fence = try_out(edit season, fin, ["fence"], 0.8)
  bare = take_off(edit season, fence, ["fin"])
  measure(edit season, fence, bare, -0.2)
  expect described(season) == ["{bare} is {fin}: 1.00 then 0.20, vanished"]
}

test "undoing a change straight away is a repeat, and no combination" {
  var season = new_season()
  fin = try_out(edit season, baseline, ["fin"], 1)
  bare = take_off(edit season, fin, ["fin"])
  measure(edit season, fin, bare, -1)
  expect described(season).is_empty()
}

test "the members have to account for every part, once" {
  var season = new_season()
  try_out(edit season, baseline, ["a"], 1)
  pair = try_out(edit season, baseline, ["a", "b"], 2)
  all = try_out(edit season, baseline, ["a", "b", "c"], 3)
  expect described(season).is_empty()
  last = try_out(edit season, baseline, ["c"], 1)
  expect described(season) == ["{all} is {pair}+{last}: 3.00 then 3.00, adds_up"]
}

test "a provisional run neither promises a gain nor shows one to have vanished" {
  var season = new_season()
  fin = try_out(edit season, baseline, ["fin"], 1)
  fence = fit(edit season, baseline, ["fence"])
  both = fit(edit season, baseline, ["fence", "fin"])
  log_session(edit season, baseline, [(baseline, 400), (fence, 401), (both, 400)])
  expect described(season).is_empty()
  measure(edit season, baseline, fence, 1)
  expect described(season) == ["{both} is {fin}+{fence}: 2.00 then 0.00, unsettled"]
}

test "the greatest shortfall comes first" {
  var season = new_season()
  for part in ["a", "b", "c"] { try_out(edit season, baseline, [part], 1) }
  small = try_out(edit season, baseline, ["a", "b"], 1.5)
  large = try_out(edit season, baseline, ["a", "c"], 0.5)
  expect find_combinations(season.family, trials_of(season)).map(found => found.config)
    == [large, small]
}

test "a season's packages are put together on the starting car without a long search" {
  var season = new_season()
  var all = List<Text>()
  for week in 0..30 {
    package: List<Text> = ["floor fence {week}", "rear flap {week}"]
    try_out(edit season, baseline, package[..1], 1)
    try_out(edit season, baseline, package, 2)
    all.extend(package)
  }

  try_out(edit season, baseline, all, 50)
  expect find_combinations(season.family, trials_of(season)).map(found => found.promised().gain)
    == [60]
}

// Each bit stands for one of a week's four parts.
type Package = Int where 1 <= it <= 15

fn can_fill(wanted: Int, packages: [Package]) -> Bool {
  wanted == 0
    or packages.any(package => (package & ~wanted) == 0 and can_fill(wanted - package, packages))
}

fn parts_in(package: Package, week: Int) -> List<Text> {
  var parts = List<Text>()
  for bit in 0..4 {
    if (package >> bit) % 2 == 1 { parts.push("part {bit} of week {week}") }
  }

  parts
}

// Tries these parts on the starting car, where each is worth 1.00 in any company.
fn try_parts(edit season: Season, parts: [Text]) -> ignorable ConfigId {
  name = "Car {season.family.configs.size}"
  config = season.add_config(name, baseline, Change { fitted: Set.of(parts) }, :several)
  measure(edit season, baseline, config, Amount.units(100 * parts.size))
  config
}

fn promise_of(season: Season, config: ConfigId) -> Amount? {
  find_combinations(season.family, trials_of(season))
    .first_where(found => found.config == config)
    ?.promised().gain
}

// Every week tries the same packages of its own parts, and every fifth has tried all the parts
// before.
test "however a season's packages overlap, they're found if they make up the whole" (
  packages: [Package; 4],
  has_roundups: Bool,
) {
  var season = new_season()
  var all = List<Text>()
  for week in 0..20 {
    if has_roundups and week % 5 == 4 { try_parts(edit season, all) }
    for package in packages { try_parts(edit season, parts_in(package, week)) }
    all.extend(parts_in(15, week))
  }

  whole = try_parts(edit season, all)
  expect promise_of(season, whole)
    == if can_fill(15, packages) { some(Amount.units(8000)) } else { none }
}

test "the search ends even when every part has been paired with every other" {
  count = each(40, 41)
  var season = new_season()
  all = List.filled_by(count, i => "part {i}")
  for i in 0..count {
    for earlier in 0..i { try_parts(edit season, [all[earlier], all[i]]) }
  }

  whole = try_parts(edit season, all)
  expect promise_of(season, whole) == if count == 40 { some(Amount.units(4000)) } else { none }
}
