import ./family { baseline }
import ./fixtures { adopt_named, advance, build, log_session, three_wings, wing_season }
import ./ledger { ledger_of, promised_in }
import ./season { Season }

type Part = fin | vane | flap | tab

// A step fits those of its parts that are off the car, or else takes off those that are on it.
data Move { is_fitting: Bool, parts: [Part; 3], gain: i8 }
type Moves = List<Move> where it.size <= 8

// The move's change to today's car, which is blank if there's nothing to do.
fn Move.change_on(self, season: Season) -> Text {
  today = season.family.config(season.current).parts
  Set.of(@parts)
    .filter(part => today.has(part.name) != @is_fitting)
    .map(part => "{if @is_fitting { "+" } else { "-" }}{part.name}")
    .join(" ")
}

fn Move.make(self, edit season: Season) {
  change = @change_on(season)
  if not change.is_empty() { advance(edit season, change, Amount.units(@gain)) }
}

fn promised_total(season: Season) -> Amount { promised_in(ledger_of(season).steps) }

fn first_gain(part: Part) -> Amount { Amount.units(Int(10).pow(Int(part))) }

test "however parts come and go, a car is promised what its parts gained when they were first tried" (
  moves: Moves,
) {
  var season = wing_season()
  for part in Part.all {
    build(edit season, part.name, "Base", "+{part.name}", gain: first_gain(part))
  }

  advance(edit season, "+Floor", 0)
  for move in moves {
    move.make(edit season)
    today = season.family.config(season.current).parts
    expect promised_total(season) == Part.all.filter(part => today.has(part.name)).sum(first_gain)
  }
}

test "trying and adopting a removal and then its return leaves the promised total as it was" (
  tried_alone: [Part; 2],
  packages: [Move; 2],
  removal: Move,
  has_step_between: Bool,
) {
  var season = wing_season()
  for part in Set.of(tried_alone) {
    build(edit season, part.name, "Base", "+{part.name}", gain: first_gain(part))
  }

  for package in packages { Move { ..package, is_fitting: true }.make(edit season) }
  change = Move { ..removal, is_fitting: false }.change_on(season)
  if change.is_empty() { return }
  before = promised_total(season)
  advance(edit season, change, Amount.units(removal.gain))
  if has_step_between { advance(edit season, "+Floor", 0) }
  advance(edit season, change.replace("-", "+"), 7)
  expect promised_total(season) == before
}

// Adopts each change in turn. They gain 1.00, 2.00, 4.00 and so on, so a promise shows whose it is.
fn promises_of(take season: Season, changes: [Text]) -> List<Int> {
  for at, change in changes { advance(edit season, change, Amount.units(100 << at)) }
  ledger_of(season).steps.map(step => step.promised().units / 100)
}

fn promises(changes: [Text]) -> List<Int> { promises_of(wing_season(), changes) }

test "one step takes back several promises, and their returns restore each" {
  expect promises(["+A", "+B", "+C", "-A -B", "+B", "+A -C"]) == [1, 2, 4, -3, 2, -3]
}

test "swaps in a row are taken back together, or one at a time" {
  expect promises(["-W1 +W2", "-W2 +W3", "-W3 +W1", "-W1 +W3"]) == [1, 2, -3, 3]
  expect promises(["-W1 +W2", "-W2 +W3", "-W3 +W2", "-W2 +W1"]) == [1, 2, -2, -1]
  expect promises(["+A", "-A +B", "-B", "+B"]) == [1, 2, -3, 3]
}

test "a member that's one of a row of swaps is taken back by itself" {
  var season = three_wings()
  build(edit season, "Pack", "Base", "-W1 +W3 +Fin", gain: 1.2)
  adopt_named(edit season, "Pack")
  expect promises_of(season, ["-W3 +W2", "-Fin", "-W2 +W1"]) == [3, -1, -1, -1]
}

test "a package is taken back whole, even after one of its parts has been off and on" {
  expect promises(["+A +B", "-A", "+A", "-A -B"]) == [1, 2, -2, -1]
}

test "a step keeps its own promise unless all that it does is undo changes that had theirs" {
  expect promises(["+A", "-A +B"]) == [1, 2]
  expect promises(["+A +B", "-A", "-B"]) == [1, 2, 4]
  expect promises(["+A", "-A -Nose"]) == [1, 2]
}

// The last step is the second's change on a later car, so it promises what that gained.
test "a promise is taken back only once" {
  expect promises(["+A", "-A", "+A +B", "-A"]) == [1, -1, 4, 2]
}

test "a step that isn't booked has no promise to take back" {
  var season = wing_season()
  build(edit season, "Hasty", "Base", "+A")
  adopt_named(edit season, "Hasty")
  log_session(edit season, baseline, [(baseline, 400), (season.current, 409)])
  expect promises_of(season, ["+B", "-A"]) == [0, 1, 2]
}

test "a long row of swaps is taken back one at a time without a long search" {
  var season = wing_season()
  for mark in 2..=40 { advance(edit season, "-W{mark - 1} +W{mark}", 1) }
  for mark in reverse 2..=40 { advance(edit season, "-W{mark} +W{mark - 1}", 0) }
  expect promised_total(season) == 0
}
