// The search for members, with its chains and their cover, as find_combinations shows it.
import ./combinations { described, find_combinations }
import ./family { baseline }
import ./fixtures { build, measure, new_season, three_wings, trials_of, try_out, wing_season }
import ./parts { Parts, change_between }
import ./runs { Amount }
import ./season { Season }

test "the members have to account for every part, once" {
  var season = new_season()
  try_out(edit season, baseline, ["a"], 1)
  pair = try_out(edit season, baseline, ["a", "b"], 2)
  all = try_out(edit season, baseline, ["a", "b", "c"], 3)
  expect described(season).is_empty()
  last = try_out(edit season, baseline, ["c"], 1)
  expect described(season) == ["{all} is {pair}+{last}: 3.00 then 3.00, adds_up"]
}

test "a season's packages are put together on the starting car without a long search" {
  var season = new_season()
  var all = List<Text>()
  for week in 0..30 {
    package: List<Text> = ["floor fence {week}", "rear flap {week}"]
    try_out(edit season, baseline, package[..1], 1)
    try_out(edit season, baseline, package, 2)
    all.extend(package)
  }

  try_out(edit season, baseline, all, 50)
  expect find_combinations(season.family, trials_of(season)).map(found => found.promised().gain)
    == [60]
}

// Each bit stands for one of a week's four parts.
type Package = Int where 1 <= it <= 15

fn can_fill(wanted: Int, packages: [Package]) -> Bool {
  wanted == 0
    or packages.any(package => (package & ~wanted) == 0 and can_fill(wanted - package, packages))
}

fn parts_in(package: Package, week: Int) -> List<Text> {
  var parts = List<Text>()
  for bit in 0..4 {
    if (package >> bit) % 2 == 1 { parts.push("part {bit} of week {week}") }
  }

  parts
}

// Tries these parts on the starting car, where each is worth 1.00 in any company.
fn try_parts(edit season: Season, parts: [Text]) -> ignorable ConfigId {
  name = "Car {season.family.configs.size}"
  config = season.add_config(name, baseline, Change { fitted: Set.of(parts) }, :several)
  measure(edit season, baseline, config, Amount.units(100 * parts.size))
  config
}

fn promise_of(season: Season, config: ConfigId) -> Amount? {
  find_combinations(season.family, trials_of(season))
    .first_where(found => found.config == config)
    ?.promised().gain
}

// Every week tries the same packages of its own parts, and every fifth has tried all the parts
// before.
test "however a season's packages overlap, they're found if they make up the whole" (
  packages: [Package; 4],
  has_roundups: Bool,
) {
  var season = new_season()
  var all = List<Text>()
  for week in 0..20 {
    if has_roundups and week % 5 == 4 { try_parts(edit season, all) }
    for package in packages { try_parts(edit season, parts_in(package, week)) }
    all.extend(parts_in(15, week))
  }

  whole = try_parts(edit season, all)
  expect promise_of(season, whole)
    == if can_fill(15, packages) { some(Amount.units(8000)) } else { none }
}

test "the search ends even when every part has been paired with every other" {
  count = each(40, 41)
  var season = new_season()
  all = List.filled_by(count, i => "part {i}")
  for i in 0..count {
    for earlier in 0..i { try_parts(edit season, [all[earlier], all[i]]) }
  }

  whole = try_parts(edit season, all)
  expect promise_of(season, whole) == if count == 40 { some(Amount.units(4000)) } else { none }
}

// The names of a configuration's members, in order.
fn members_named(season: Season, name: Str) -> List<Text> {
  find_combinations(season.family, trials_of(season))
    .filter(found => season.family.name(found.config) == name)
    .flat_map(found => found.members.map(member => Text(season.family.name(member.config))))
}

test "any number of swaps in a row make up one swap on a later car, whenever that was added" {
  var season = wing_season()
  build(edit season, "Fin", "Base", "+Fin", gain: 1)
  build(edit season, "Late", "Fin", "-W1 +W40", gain: 1)
  build(edit season, "W2", "Base", "-W1 +W2", gain: 1)
  for mark in 3..=40 {
    build(edit season, "W{mark}", "W{mark - 1}", "-W{mark - 1} +W{mark}", gain: 1)
  }

  expect members_named(season, "Late") == List.filled_by(39, i => "W{i + 2}")
}

test "a package's swaps are all found, though each of its parts has had many versions and rivals" {
  var season = wing_season()
  places: List<Text> = ["A", "B", "C", "D", "E"]
  build(edit season, "E0", "Base", places.map(place => "+{place}0").join(" "), gain: 1)
  var today = "E0"
  for mark in 1..=6 {
    for place in places {
      for name in ["{place}{mark}x", "{place}{mark}y", "{place}{mark}"] {
        build(edit season, name, today, "-{place}{mark - 1} +{name}", gain: 1)
      }

      today = "{place}{mark}"
    }
  }

  build(edit season, "Fin", "Base", "+Fin", gain: 1)
  build(edit season, "All", "Fin", places.map(place => "+{place}6").join(" "), gain: 1)
  expect members_named(season, "All").size == 31
}

test "two swaps that were tried in the other order are listed as they'd be applied" {
  var season = wing_season()
  build(edit season, "Rig", "Base", "-W1 +W2 +Rig")
  build(edit season, "W3", "Rig", "-W2 +W3", gain: 1)
  build(edit season, "W2", "Base", "-W1 +W2", gain: 1)
  build(edit season, "Fin", "Base", "+Fin", gain: 1)
  build(edit season, "Pack", "Base", "-W1 +W3 +Fin", gain: 1)
  expect members_named(season, "Pack") == ["W2", "W3", "Fin"]
}

test "swapping straight back from the third version shows what both swaps are still worth" {
  var season = three_wings()
  build(edit season, "Vane", "W3", "+Vane", gain: 1)
  build(edit season, "Repeat", "W3", "-W3 +W1", gain: -2)
  build(edit season, "Back", "Vane", "-W3 +W1", gain: -0.5)
  expect members_named(season, "Repeat").is_empty()
  season.remove_session(season.sessions[4].id)
  expect described(season).map(line => Text(line.cut(':').1 else ""))
    == [" 2.00 then 0.50, vanished"]
}

test "a part's first trial isn't explained by a rival and a later swap between the two" {
  var season = wing_season()
  build(edit season, "W2", "Base", "-W1 +W2", gain: 1)
  build(edit season, "W3", "Base", "-W1 +W3", gain: 1)
  build(edit season, "Fin", "W2", "+Fin", gain: 1)
  build(edit season, "Head to head", "Fin", "-W2 +W3", gain: 1)
  expect described(season).is_empty()
}

test "a part doesn't drop out by just coming off, or if the car has it all along" {
  var season = three_wings()
  build(edit season, "No wing", "W2", "-W2", gain: 1)
  build(edit season, "Wingless", "Base", "-W1 +Fin", gain: 1)
  build(edit season, "Biplane", "Base", "+W2")
  build(edit season, "Pack", "Biplane", "-W1 +W3 +Fin", gain: 1)
  expect described(season).is_empty()
}

test "two rows of swaps may pass through the same part" {
  var season = wing_season()
  build(edit season, "Wing M", "Base", "-W1 +M", gain: 1)
  build(edit season, "Nose M", "Base", "-Nose +M", gain: 1)
  build(edit season, "A", "Wing M", "-M +A", gain: 1)
  build(edit season, "B", "Nose M", "-M +B", gain: 1)
  build(edit season, "Pack", "Base", "-W1 -Nose +A +B", gain: 1)
  expect members_named(season, "Pack").sorted() == ["A", "B", "Nose M", "Wing M"]
}

test "one row of swaps may pass through a part twice" {
  var season = wing_season()
  build(edit season, "M", "Base", "-W1 +M", gain: 1)
  build(edit season, "A", "M", "-M +A", gain: 1)
  build(edit season, "N", "M", "-M +N", gain: 1)
  build(edit season, "B", "N", "-N +M +B", gain: 1)
  build(edit season, "Fin", "Base", "+Fin", gain: 1)
  build(edit season, "Pack", "Base", "-W1 +A +B +Fin", gain: 1)
  expect members_named(season, "Pack") == ["M", "N", "B", "A", "Fin"]
}

test "two rows of swaps that begin alike each get a trial of their own" {
  var season = wing_season()
  build(edit season, "M", "Base", "+M", gain: 1)
  build(edit season, "A", "M", "-M +A", gain: 1)
  build(edit season, "M again", "A", "+M", gain: 1)
  build(edit season, "B", "M again", "-M +B", gain: 1)
  build(edit season, "Pack", "Base", "+A +B", gain: 1)
  expect members_named(season, "Pack").sorted() == ["A", "B", "M", "M again"]
}

test "two parts that go on together and come off together may be swapped apart in between" {
  var season = wing_season()
  build(edit season, "Both", "Base", "-W1 +W2 +F1", gain: 1)
  build(edit season, "F2", "Both", "-F1 +F2", gain: 1)
  build(edit season, "W3", "F2", each("-W2 -F2 +W3", "-F2 -W2 +W3"), gain: 1)
  build(edit season, "Fin", "Base", "+Fin", gain: 1)
  build(edit season, "Pack", "Base", "-W1 +W3 +Fin", gain: 1)
  expect members_named(season, "Pack") == ["Both", "F2", "W3", "Fin"]
}

test "one swap can't serve two rows of swaps" {
  var season = wing_season()
  build(edit season, "Wing M", "Base", "-W1 +M", gain: 1)
  build(edit season, "Nose M", "Base", "-Nose +M", gain: 1)
  build(edit season, "N", "Wing M", "-M +N", gain: 1)
  build(edit season, "A", "N", "-N +A", gain: 1)
  build(edit season, "B", "N", "-N +B", gain: 1)
  build(edit season, "Pack", "Base", "-W1 -Nose +A +B", gain: 1)
  expect described(season).is_empty()
}

test "putting a part back on a package isn't trying it alone, but fitting it to a bare car is" {
  var season = wing_season()
  build(edit season, "Vane", "Base", "+Vane", gain: 1)
  build(edit season, "Pack", "Base", "+Fin +Vane", gain: 1)
  build(edit season, "No fin", "Pack", "-Fin", gain: -1)
  build(edit season, "Fin again", "No fin", "+Fin", gain: 1)
  expect members_named(season, "Pack").is_empty()
  build(edit season, "Bare", "Fin again", "-Fin -Vane")
  build(edit season, "Fin", "Bare", "+Fin", gain: 1)
  expect members_named(season, "Pack") == ["Vane", "Fin"]
}

// A car has one version of the wing and one of the flap, and 0 stands for none. Base has W1 alone.
type Wing = Int where 0 <= it <= 4
type Flap = Int where 0 <= it <= 2
data Build { wing: Wing, flap: Flap }

fn Build.parts(self) -> Parts {
  versions: List<Text> = ["Nose", "W{@wing}", "F{@flap}"]
  Parts.of(versions.filter(part => not part.ends_with("0")))
}

// Each is a trial on the car before, except that a jump is built on Base and is never measured.
type Swap = wing(Wing) | flap(Flap) | both(Build) | jump(Build)
type Swaps = List<Swap> where it.size <= 8

fn add_car(edit season: Season, parent: ConfigId, parts: Parts) -> ConfigId {
  change = change_between(season.family.config(parent).parts, parts)
  if change.size() == 0 { return parent }
  season.add_config("Car {season.family.configs.size}", parent, change, :several)
}

// Returns the season, and each car that it passed through.
fn season_of_swaps(swaps: [Swap]) -> (Season, List<Build>) {
  var season = wing_season(), last = Build { wing: 1, flap: 0 }, config = baseline
  var builds = List<Build>()
  for swap in swaps {
    last = match swap {
      :wing(wing) => Build { ..last, wing }
      :flap(flap) => Build { ..last, flap }
      :both(next) | :jump(next) => next
    }

    is_jump = swap is :jump(_)
    parent = if is_jump { baseline } else { config }
    config = add_car(edit season, parent, last.parts())
    if config != parent and not is_jump { measure(edit season, parent, config, 1) }
    builds.push(last)
  }

  (season, builds)
}

// Tries every order, and uses each change at most once. Only a part that neither car has may come
// and go, and it goes only in a swap. None that's been `seen` goes on again, unless that's none.
fn can_reach(goal: Parts, parts: Parts, start: Parts, seen: Parts?, changes: [Change]) -> Bool {
  if parts.same_as(goal) { return true }
  for at, change in changes {
    if not parts.has_all(change.removed) or parts.has_any(change.fitted) { continue }
    if goal.has_any(change.removed) or start.has_any(change.fitted) { continue }
    if change.fitted.is_empty() and not start.has_all(change.removed) { continue }
    if seen?.has_any(change.fitted) == true { continue }
    next = parts.difference(change.removed).union(change.fitted)
    rest = changes[..at] + changes[at + 1..]
    if can_reach(goal, next, start, seen.map(it => it.union(change.fitted)), rest) { return true }
  }

  false
}

// The search may miss an order in which the same part has to go on twice.
test "a package is a combination if trials in some order lead to it, and only then" (swaps: Swaps) {
  (drawn, builds) = season_of_swaps(swaps)
  start = drawn.family.config(baseline).parts
  trials = trials_of(drawn)
  changes = drawn.family.entries()
    .filter(entry => trials.settled(entry.id) is not none)
    .map(entry => entry.change)

  for (wing, flap) in Set.of(builds.flat_map(one => builds.map(other => (one.wing, other.flap)))) {
    goal = Build { wing, flap }.parts()
    if goal.same_as(start) { continue }
    var season = copy drawn
    build(edit season, "Fin", "Base", "+Fin", gain: 1)
    pack = add_car(edit season, baseline, goal.union(Parts.of(["Fin"])))
    measure(edit season, baseline, pack, 1)
    if promise_of(season, pack) is none {
      expect not can_reach(goal, start, start, start, changes)
    } else {
      expect can_reach(goal, start, start, none, changes)
    }
  }
}

test "a pair of swaps that only undo each other doesn't hide the row that leads to a package" {
  var season = season_of_swaps([
    :flap(1), :flap(2), :both(Build { wing: 2, flap: 1 }), :both(Build { wing: 0, flap: 2 }),
    :both(Build { wing: 2, flap: 0 }), :wing(3),
  ]).0
  build(edit season, "Fin", "Base", "+Fin", gain: 1)
  build(edit season, "Pack", "Base", "-W1 +W3 +Fin", gain: 1)
  expect members_named(season, "Pack").size == 7
}

// Tries every order, and uses each change once.
fn can_all_lead_to(goal: Parts, parts: Parts, changes: [Change]) -> Bool {
  if changes.is_empty() { return parts.same_as(goal) }
  for at, change in changes {
    if not parts.has_all(change.removed) or parts.has_any(change.fitted) { continue }
    next = parts.difference(change.removed).union(change.fitted)
    if can_all_lead_to(goal, next, changes[..at] + changes[at + 1..]) { return true }
  }

  false
}

test "a combination's members, in some order, make exactly its change or the one that it undoes" (
  swaps: Swaps,
) {
  season = season_of_swaps(swaps).0
  family = season.family
  for found in find_combinations(family, trials_of(season)) {
    own = family.config(found.config).parts
    parents = family.config(family.entry(found.config).parent else baseline).parts
    changes = found.members.map(member => family.entry(member.config).change)
    expect if found.is_undoing {
      can_all_lead_to(parents, own, changes)
    } else {
      can_all_lead_to(own, parents, changes)
    }

    configs = found.members.map(member => member.config)
    expect Set.of(configs + [found.config]).size == configs.size + 1
  }
}

type Pick = Int where 0 <= it <= 9

// A trial takes off some parts, or goes to an earlier wing, or adds a part of its own.
type Dismantling = no_fin | no_vane | neither | second_wing | first_wing | add_part
type Dismantlings = List<(Pick, Dismantling)> where it.size <= 8

// The trials are on the package, its twin, a car that has it and more, or anything built on those.
test "however a package is taken apart, that doesn't make it a combination" (steps: Dismantlings) {
  var season = wing_season()
  change = each("+Fin +Vane", "+Fin -W1 +W3", "-W1 +W3")
  build(edit season, "Pack", "Base", change, gain: 1)
  build(edit season, "Twin", "Base", change)
  build(edit season, "Larger", "Base", "{change} +Flap", gain: 1)
  cars = season.family.entries()[1..].map(entry => entry.id)
  var parents = copy cars
  for (pick, step) in steps {
    parent = parents[pick % parents.size]
    var parts = copy season.family.config(parent).parts
    match step {
      :no_fin => parts.remove_all(Parts.of(["Fin"]))
      :no_vane => parts.remove_all(Parts.of(["Vane"]))
      :neither => parts.remove_all(Parts.of(["Fin", "Vane"]))
      :second_wing => if parts.swap_remove("W3") { parts.add("W2") }
      :first_wing => if parts.swap_remove("W3") or parts.swap_remove("W2") { parts.add("W1") }
      :add_part => parts.add("Part {parents.size}")
    }

    config = add_car(edit season, parent, parts)
    if config == parent { continue }
    measure(edit season, parent, config, -0.1)
    parents.push(config)
  }

  for found in find_combinations(season.family, trials_of(season)) {
    expect not cars.has(found.config)
  }
}
