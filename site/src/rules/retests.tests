import ./analysis { analyze }
import ./family { baseline }
import ./fixtures {
  adopt_named, advance, build, fit, log_session, measure, new_season, take_off, three_wings,
  try_out,
}
import ./lens { Lens }

fn listed(season: Season) -> List<Text> {
  analyze(season, Lens {}).retests
    .map(retest => "{retest.config}: {retest.reason()}, {retest.stake}, {retest.priority()}")
}

test "doubtful decisions are named, and clear ones are left alone" {
  var season = new_season()
  advance(edit season, "+sure", 2)
  lucky = advance(edit season, "+lucky", 0.04)
  try_out(edit season, season.current, ["dud"], -2)
  shelved = try_out(edit season, season.current, ["shelved"], 0.6)
  advance(edit season, "+latest", 0.04)
  expect listed(season) == [
    "{shelved}: Left off despite a real gain, 0.80, 1.00",
    "{lucky}: Adopted on a result within scatter, 0.16, 0.20",
  ]
}

test "a later change in the same area counts double" {
  var season = new_season()
  wing = try_out(edit season, baseline, ["flap"], 0, area: :rear_wing)
  floor = try_out(edit season, baseline, ["fence"], 0, area: :floor)
  advance(edit season, "+edge", 2, area: :floor)
  expect listed(season) == [
    "{floor}: Left off on a result within scatter, 0.20, 0.30",
    "{wing}: Left off on a result within scatter, 0.20, 0.25",
  ]
}

test "the members of an adopted combination are suspected of its shortfall" {
  var season = new_season()
  fin = try_out(edit season, baseline, ["fin"], 1)
  fence = try_out(edit season, baseline, ["fence"], 0.8)
  both = try_out(edit season, baseline, ["fence", "fin"], 0.9)
  season.adopt(both)
  expect listed(season) == [
    "{fence}: Part of a combination that lost gain, 0.30, 0.38",
    "{fin}: Part of a combination that lost gain, 0.10, 0.12",
  ]
}

test "a retest on today's car settles a decision, but only once it's bracketed" {
  var season = new_season()
  lucky = advance(edit season, "+lucky", 0.04)
  today = advance(edit season, "+sure", 2)
  bare = take_off(edit season, today, ["lucky"])
  log_session(edit season, today, [(today, 400), (bare, 400)])
  expect listed(season) == ["{lucky}: Adopted on a result within scatter, 0.16, 0.20"]
  measure(edit season, today, bare, 0.05)
  expect listed(season).is_empty()

  // The retest is the best evidence from now on, and it says that the part costs 0.05.
  advance(edit season, "+next", 2)
  expect listed(season) == ["{lucky}: Adopted on a result within scatter, 0.25, 0.31"]
}

test "a change adopted on trust is named at once" {
  var season = new_season()
  today = advance(edit season, "+sure", 2)
  hasty = fit(edit season, today, ["hasty"])
  log_session(edit season, today, [(today, 400), (hasty, 401)])
  blind = fit(edit season, hasty, ["blind"])
  season.adopt(blind)
  expect listed(season) == [
    "{hasty}: Adopted on a provisional run, 1.20, 1.50",
    "{blind}: Adopted without being measured, 0.20, 0.20",
  ]
}

test "a part that has since been replaced isn't worth retesting" {
  var season = new_season()
  lucky = advance(edit season, "+lucky", 0.04)
  swap = Change { removed: Set.of(["lucky"]), fitted: Set.of(["better"]) }
  better = season.add_config("Better", lucky, swap, :floor)
  measure(edit season, lucky, better, 2)
  season.adopt(better)
  expect listed(season).is_empty()
}

test "a combination that wasn't adopted casts no suspicion" {
  var season = new_season()
  fin = try_out(edit season, baseline, ["fin"], 1)
  try_out(edit season, baseline, ["fence"], -1)
  try_out(edit season, baseline, ["fence", "fin"], -3)
  season.adopt(fin)
  advance(edit season, "+sure", 2)
  expect listed(season).is_empty()
}

test "a real loss that was adopted, and a gain that only just beat the scatter, are named" {
  var season = new_season()
  costly = advance(edit season, "+costly", -0.5)
  thin = advance(edit season, "+thin", 0.15)
  advance(edit season, "+sure", 2)
  expect listed(season) == [
    "{costly}: Adopted at a real loss, 0.70, 1.05",
    "{thin}: Adopted on a thin margin, 0.05, 0.06",
  ]
}

test "a result that can't be trusted is at stake in full, whatever its sign" {
  var season = new_season()
  once = fit(edit season, baseline, ["once"])
  log_session(edit season, baseline, [(baseline, 400), (once, 401), (baseline, 400)])
  hasty = fit(edit season, once, ["hasty"])
  log_session(edit season, once, [(once, 400), (hasty, 399.4)])
  season.adopt(hasty)
  expect listed(season) == [
    "{once}: Adopted with no repeats to judge by, 1.00, 1.25",
    "{hasty}: Adopted on a provisional run, 0.60, 0.60",
  ]
}

// The season's scatter is 0.71, and the part's own is 1.00.
test "a part whose own repeats disagree has twice their scatter at stake" {
  var season = new_season()
  shaky = fit(edit season, baseline, ["shaky"])
  log_session(edit season, baseline, [(baseline, 400), (shaky, 400), (shaky, 401), (baseline, 400)])
  season.adopt(shaky)
  advance(edit season, "+sure", 4)
  expect listed(season) == ["{shaky}: Adopted on a result within scatter, 1.50, 1.88"]
}

test "parts that were cheap to take off together cast no suspicion once one is back on" {
  var season = new_season()
  advance(edit season, "+fin", 1)
  fence = advance(edit season, "+fence", 1)
  bare = take_off(edit season, fence, ["fin", "fence"])
  measure(edit season, fence, bare, -0.5)
  refitted = fit(edit season, bare, ["fin"])
  season.adopt(refitted)
  advance(edit season, "+sure", 2)
  expect not listed(season).any(line => line.contains("combination"))
  expect analyze(season, Lens {}).combinations.map(found => found.outcome()) == [:vanished]
}

test "a new version of a part that's tried on today's car is no old decision" {
  var season = new_season()
  today = advance(edit season, "+Mk1", 2)
  swap = Change { removed: Set.of(["Mk1"]), fitted: Set.of(["Mk2"]) }
  newer = season.add_config("Mk2", today, swap, :floor)
  measure(edit season, today, newer, 0)
  expect listed(season).is_empty()
  advance(edit season, "+sure", 2)
  expect listed(season) == ["{newer}: Left off on a result within scatter, 0.20, 0.25"]
}

test "a retest on today's car settles a part that was adopted with others" {
  var season = new_season()
  lucky = try_out(edit season, baseline, ["lucky"], 0.04)
  today = try_out(edit season, baseline, ["lucky", "sure"], 2)
  season.adopt(today)
  expect listed(season) == ["{lucky}: Adopted on a result within scatter, 0.16, 0.20"]
  bare = take_off(edit season, today, ["lucky"])
  measure(edit season, today, bare, 0)
  expect listed(season).is_empty()
}

test "a retest counts even if it fits a part that today's car has replaced" {
  var season = new_season()
  old_car = advance(edit season, "+Mk1", 2)
  bare = take_off(edit season, old_car, ["Mk1"])
  measure(edit season, old_car, bare, 0)
  swap = Change { removed: Set.of(["Mk1"]), fitted: Set.of(["Mk2"]) }
  today = season.add_config("Mk2", old_car, swap, :floor)
  measure(edit season, old_car, today, 2)
  season.adopt(today)
  expect listed(season) == ["{bare}: Adopted on a result within scatter, 0.20, 0.25"]
  try_out(edit season, today, ["Mk1"], 0)
  expect listed(season).is_empty()
}

test "a member is still suspected if it was tried again before it went into the combination" {
  var season = new_season()
  fin = try_out(edit season, baseline, ["fin"], 1)
  today = advance(edit season, "+sure", 2)
  try_out(edit season, today, ["fin"], 1)
  fence = try_out(edit season, today, ["fence"], 1)
  both = try_out(edit season, today, ["fence", "fin"], 0.2)
  season.adopt(both)
  expect listed(season) == [
    "{fin}: Part of a combination that lost gain, 1.00, 1.25",
    "{fence}: Part of a combination that lost gain, 1.00, 1.25",
  ]
}

type Depth = Int where 0 <= it <= 3

// Each part gains 1.00 by itself on whichever of four adopted cars it's tried.
test "the members of a failed combination are suspected until they're tried in it" (
  fin_depths: [Depth; 3],
  fence_depths: [Depth; 2],
) {
  var season = new_season()
  for part in ["a", "b", "c"] { advance(edit season, "+{part}", 5) }
  cars = season.family.lineage(season.current)
  for depth in Set.of(fin_depths) { try_out(edit season, cars[depth], ["fin"], 1) }
  for depth in Set.of(fence_depths) { try_out(edit season, cars[depth], ["fence"], 1) }
  both = try_out(edit season, season.current, ["fence", "fin"], 0.2)
  season.adopt(both)
  expect suspects(season) == ["fence: 1.00", "fin: 1.00"]

  bare = take_off(edit season, both, ["fin"])
  measure(edit season, both, bare, -1)
  advance(edit season, "+later", 5)
  expect suspects(season) == ["fence: 1.00"]
}

fn suspects(season: Season) -> List<Text> {
  analyze(season, Lens {}).retests
    .map(retest => "{retest.reversal.removed.keys().join("+")}: {retest.stake}")
    .sorted()
}

// The package adds up from its swaps, and then loses 1.80 when a vane joins it.
test "a member that's a combination itself is suspected through its own members" {
  var season = three_wings()
  build(edit season, "Vane", "Base", "+Vane", gain: 1)
  build(edit season, "Pack", "Base", "-W1 +W3 +Fin", gain: 3)
  build(edit season, "All", "Base", "-W1 +W3 +Fin +Vane", gain: 2.2)
  adopt_named(edit season, "All")
  expect suspects(season) == ["Fin: 1.00", "Vane: 1.00", "W3: 1.00"]
}

// How the package fared on one of the adopted cars. An untried one is logged, and never run.
type Fate = absent | untried | won | tied | lost | won_and_taken_off

// A fin and a fence are tried as a package on any of four adopted cars, with a vane on top of each.
fn retests_around_package(fates: [Fate], is_tried_alone: Bool) -> List<Retest> {
  var season = new_season()
  for part in ["a", "b", "c"] { advance(edit season, "+{part}", 0.05, area: :floor) }
  members = [fit(edit season, baseline, ["fin"]), fit(edit season, baseline, ["fence"])]
  for depth, car in season.family.lineage(season.current) {
    if fates[depth] == :absent { continue }
    package = fit(edit season, car, ["fence", "fin"], area: :floor)
    try_out(edit season, package, ["vane {depth}"], 0)
    match fates[depth] {
      :absent | :untried => {}
      :won | :won_and_taken_off => measure(edit season, car, package, 3)
      :tied => measure(edit season, car, package, 0)
      :lost => measure(edit season, car, package, -3)
    }

    if fates[depth] == :won_and_taken_off {
      bare = take_off(edit season, package, ["fence", "fin"])
      measure(edit season, package, bare, -2)
    }
  }

  if is_tried_alone {
    for member in members { measure(edit season, baseline, member, 1) }
  }

  analyze(season, Lens {}).retests
}

fn is_of_package(retest: Retest) -> Bool { retest.reversal.size() == 2 }

// The package may be tried on the cars in any mix of ways, so long as it wins on one.
test "a winning package is listed as if its parts had never been tried alone" (
  fates: [Fate; 4],
  winner: Depth,
) {
  var all = fates
  if all[winner] != :won_and_taken_off { all[winner] = :won }
  expect retests_around_package(all, true).filter(is_of_package)
    == retests_around_package(all, false).filter(is_of_package)
}

test "whether a package won or lost changes no other decision's figures" (fates: [Fate; 4]) {
  wins = fates.map(fate => if fate == :won_and_taken_off { Fate.won } else { fate })
  losses = wins.map(fate => if fate == :won { Fate.lost } else { fate })
  expect retests_around_package(wins, true).filter(retest => not is_of_package(retest))
    == retests_around_package(losses, true).filter(retest => not is_of_package(retest))
}

test "a package isn't named by itself unless it won, and could go on today's car" {
  var season = new_season()
  fin = try_out(edit season, baseline, ["fin"], -1)
  try_out(edit season, baseline, ["fence"], -1)
  package = try_out(edit season, baseline, ["fence", "fin"], each(0.1, 0.11))
  season.adopt(each(baseline, fin, package))
  is_available = season.current == baseline
  advance(edit season, "+sure", 2)
  found = analyze(season, Lens {})
  has_won = found.trials.finding(package)?.gain == 0.11
  expect found.retests.any(retest => retest.config == package) == (has_won and is_available)
}

test "taking several parts off is a winning package too, if that was a real gain" {
  var season = new_season()
  advance(edit season, "+fin", 1)
  both = advance(edit season, "+fence", 1)
  bare = take_off(edit season, both, ["fin", "fence"])
  measure(edit season, both, bare, 3)
  advance(edit season, "+sure", 2)
  expect listed(season) == ["{bare}: Left off despite a real gain, 3.20, 4.00"]
}
