// Puts generated seasons through every rule, and checks the brief's three promises from outside.
import json
import ./family { ConfigId, Entry, baseline }
import ./fixtures { log_session, new_season }
import ./ledger { booked_in }
import ./lens { Measure }
import ./parts { Change }
import ./runs { Amount, Reading, Run, Session }
import ./verdict { Finding }

// There are few of everything, so that changes overlap and runs repeat.
type Pick = Int where 0 <= it <= 7
type Part = fin | fence | vane

type Deed =
  | build(parent: Pick, toggled: Part, also: Part)
  | correct(config: Pick, toggled: Part)
  | delete(config: Pick)
  | adopt(config: Pick)
  | start_session(reference: Pick)
  | run(config: Pick, downforce: i8, drag: i8)
  | run_reference(downforce: i8)
  | strike_out(run: Pick)

fn picked(season: Season, pick: Pick) -> Entry {
  entries = season.family.entries()
  entries[pick % entries.size]
}

fn toggling(season: Season, parent: ConfigId, parts: [Part]) -> Change {
  names = Set.of(parts.map(part => Text(part.name)))
  before = season.family.config(parent).parts
  Change { removed: names.intersection(before), fitted: names.difference(before) }
}

fn perform(edit season: Season, deed: Deed, name: Str) {
  session = copy season.sessions[season.sessions.size - 1]
  match deed {
    :build(pick, part, also) => {
      parent = picked(season, pick).id
      _ = season.add_config(name, parent, toggling(season, parent, [part, also]), :floor)
    }
    :correct(pick, part) => {
      entry = picked(season, pick)
      season.amend_config(entry, Entry {
        ..entry,
        change: toggling(season, entry.parent else return, [part]),
      })
    }
    :delete(pick) => season.remove_config(picked(season, pick).id)
    :adopt(pick) => season.adopt(picked(season, pick).id)
    :start_session(pick) => log_session(edit season, picked(season, pick).id, [])
    :run(pick, downforce, drag) => {
      _ = season.log_run(
        session.id,
        picked(season, pick).id,
        Amount.units(downforce),
        Amount.units(drag),
      )
    }
    :run_reference(downforce) => {
      _ = season.log_run(session.id, session.reference, Amount.units(downforce / 8), 0)
    }
    :strike_out(pick) => {
      run = session.runs.get(pick) else return
      season.amend_run(run, Run { ..run, is_struck_out: true })
    }
  }
}

fn season_after(deeds: [Deed]) -> Season {
  var season = new_season()
  log_session(edit season, baseline, [(baseline, 0)])
  opening: List<Deed> = [
    Deed.build(0, :fin, :fin), :build(0, :fence, :fence), :build(0, :fin, :fence),
  ]
  for i, deed in opening + deeds {
    // A deed that's refused must leave the season as it was.
    before = copy season
    perform(edit season, deed, "Car {i}") catch _ { expect season == before }
  }

  season
}

fn replayed_parts(season: Season, id: ConfigId) -> List<Text> {
  entry = season.family.entry(id)
  inherited = if entry.parent is some(parent) { replayed_parts(season, parent) } else { [] }
  (
    inherited.filter(part => not entry.change.removed.has(part)) + entry.change.fitted.keys()
  ).sorted()
}

test "every parts list is its parent's with the changes made, and survives saving" (
  deeds: List<Deed>,
) {
  season = season_after(deeds)
  for id, config in season.family.configs {
    expect config.parts.keys().sorted() == replayed_parts(season, id)
  }

  expect json.try_decode<Season>(json.encode(season)) == season
}

// The same season, with each run before a session's first reference or after its last struck out.
fn without_loose_ends(take season: Season) -> Season {
  for session in copy season.sessions {
    is_reference =
      session.runs.map(run => run.config == session.reference and not run.is_struck_out)
    for place, run in session.runs {
      if not is_reference[..place + 1].has(true) or not is_reference[place..].has(true) {
        season.amend_run(run, Run { ..run, is_struck_out: true })
      }
    }
  }

  season
}

test "unbracketed runs change no scatter, settled gain, total or check" (
  deeds: List<Deed>,
  measure: Measure,
) {
  season = season_after(deeds)
  all = analyze(season, Lens { measure })
  bracketed = analyze(without_loose_ends(season), Lens { measure })
  expect all.evidence.scatter == bracketed.evidence.scatter
  expect booked_in(all.ledger.steps) == booked_in(bracketed.ledger.steps)
  for id, _ in season.family.configs {
    expect all.trials.settled(id) == bracketed.trials.finding(id)
  }

  if all.ledger.check is some(check) and not check.whole_car.finding.is_provisional {
    expect bracketed.ledger.check?.whole_car == check.whole_car
  }
}

// Works the scatter out again in floating point, with nothing rounded.
fn plain_scatter(sessions: [Session]) -> F64? {
  var squares = List<F64>(), latest = Map<(ConfigId, ConfigId), F64>()
  for session in sessions {
    for place, run in session.runs {
      if run.is_struck_out { continue }
      gain = plain_gain(session, place) else continue
      pair = (run.config, session.reference)
      previous = if run.config == session.reference { some(0.0) } else { latest.get(pair) }
      if previous is some(other) { squares.push((gain - other) * (gain - other)) }
      latest[pair] = gain
    }
  }

  if squares.is_empty() { none } else { (squares.sum() / F64(squares.size)).sqrt() }
}

fn plain_gain(session: Session, place: Int) -> F64? {
  places = List.filled_by(session.runs.size, i => Int(i))
  references = places.filter(
    i => session.runs[i].config == session.reference and not session.runs[i].is_struck_out
  )
  before = try references.last_where(i => i < place)
  after = try references.first_where(i => i > place)
  readings = session.runs.map(run => F64(run.downforce.units))
  share = F64(place - before) / F64(after - before)
  readings[place] - (readings[before] * (1.0 - share) + readings[after] * share)
}

// Each corrected gain is rounded by up to half a hundredth, so a gap may be out by a whole one. The
// scatter is then rounded up by less than another.
test "the scatter matches a plain model, and no smaller gain is real" (deeds: List<Deed>) {
  season = season_after(deeds)
  found = analyze(season, Lens {})
  expect (found.evidence.scatter is none) == (plain_scatter(season.sessions) is none)
  if found.evidence.scatter is some(scatter) and plain_scatter(season.sessions) is some(plain) {
    expect -1.0 <= F64(scatter.units) - plain <= 2.0
  }

  for _, trial in found.trials.by_config {
    if trial.finding.verdict.is_real() {
      expect plain_scatter(season.sessions) is some(plain)
        and F64(trial.finding.gain.abs().units) >= plain
    }
  }
}

test "every suggested retest can be built on today's car" (deeds: List<Deed>, measure: Measure) {
  season = season_after(deeds)
  for retest in analyze(season, Lens { measure }).retests {
    expect retest.reversal.fits(season.family.config(season.current).parts)
  }
}

test "running a suggested retest takes it off the list" (
  builds: List<(Pick, Part, Part)>,
  adopted: Pick,
  gain: i8,
) {
  var season = season_after(builds.map(((parent, part, also)) => Deed.build(parent, part, also)))
  for entry in season.family.entries() {
    fixtures.measure(edit season, entry.parent else continue, entry.id, Amount.units(gain))
  }

  today = picked(season, adopted).id
  season.adopt(today)
  for retest in analyze(season, Lens {}).retests {
    var after = copy season
    config = after.add_config("Retest", today, retest.reversal, :floor)
    fixtures.measure(edit after, today, config, 0)
    expect not analyze(after, Lens {}).retests.any(left => left.reversal.same_as(retest.reversal))
  }
}

// An invented tunnel, in which each part has a true worth whatever it's fitted with.
data Worths { fin: i8, fence: i8, vane: i8 }

// A session that opens and closes with its reference car, and drifts steadily from `offset`.
data Visit { reference: Pick, cars: List<Pick>, offset: i16, slope: i8 }

fn Worths.of(self, season: Season, config: ConfigId) -> Amount {
  parts = season.family.config(config).parts
  worths = [("fin", @fin), ("fence", @fence), ("vane", @vane)]
  Amount.units(worths.sum(((part, worth)) => if parts.has(part) { Int(worth) } else { 0 }))
}

// The adopted branch fits the fence, then the vane and the fin, and then takes the fence off again.
// The first visit runs every car, so that there's always something to check.
fn season_in_steady_tunnel(worths: Worths, visits: [Visit]) -> Season {
  var season = season_after([
    :build(0, :vane, :vane), :build(2, :fin, :vane), :build(5, :fence, :fence), :adopt(6),
  ])
  opening = Visit { reference: 4, cars: [0, 1, 2, 3, 4, 5, 6], offset: 0, slope: 7 }
  for visit in [opening] + visits {
    var runs = List<(ConfigId, Reading)>()
    for place, pick in [visit.reference] + visit.cars + [visit.reference] {
      car = picked(season, pick).id
      drift = Amount.units(Int(visit.offset) + Int(visit.slope) * place)
      runs.push((car, worths.of(season, car) + drift))
    }

    log_session(edit season, picked(season, visit.reference).id, runs)
  }

  season
}

test "a tunnel that only drifts gives each change its true worth, and loses no gain" (
  worths: Worths,
  visits: List<Visit>,
) {
  season = season_in_steady_tunnel(worths, visits)
  found = analyze(season, Lens {})
  for entry in season.family.entries() {
    worth = worths.of(season, entry.id) - worths.of(season, entry.parent else continue)
    expect found.trials.settled(entry.id) == Finding(worth, 0, false)
  }

  whole = worths.of(season, season.current)
  expect booked_in(found.ledger.steps) == whole
    and found.ledger.check?.whole_car.finding.gain == whole
  expect found.ledger.answer() == if whole > 0 { :adds_up } else { :no_real_gain }
  expect found.combinations.map(combination => combination.outcome())
    == [:adds_up, :adds_up, :adds_up]
}

test "a combination's members make its change exactly, with no part counted twice" (
  builds: List<(Pick, Part, Part)>,
) {
  var season = season_after(builds.map(((parent, part, also)) => Deed.build(parent, part, also)))
  for entry in season.family.entries() {
    fixtures.measure(edit season, entry.parent else continue, entry.id, 1)
  }

  combinations = analyze(season, Lens {}).combinations
  expect not combinations.is_empty()
  for combination in combinations {
    logged = season.family.entry(combination.config).change
    whole = if combination.is_undoing { logged.reversed() } else { logged }
    changes = combination.members.map(member => season.family.entry(member.config).change)
    swapped_out = Set.of(
      changes
        .filter(change => not change.fitted.is_empty())
        .flat_map(change => change.removed.keys())
    )
    passing = swapped_out.difference(whole.removed).keys()
    expect changes.flat_map(change => change.fitted.keys()).sorted()
      == (whole.fitted.keys() + passing).sorted()
    expect changes.flat_map(change => change.removed.keys()).sorted()
      == (whole.removed.keys() + passing).sorted()
    expect combination.members.all(member => member.config != combination.config)
  }
}

test "the largest readings overflow nothing" {
  var season = season_after([])
  fin = picked(season, 1).id
  season.adopt(fin)
  session = season.sessions[0].id
  for i in 0..200 {
    extreme = if i % 3 == 0 { Amount.units(-10_000_000) } else { Amount.units(10_000_000) }
    _ = season.log_run(session, if i % 2 == 0 { fin } else { baseline }, extreme, -extreme)
  }

  expect analyze(season, Lens { measure: :net, drag_cost: 10 }).ledger.answer() == :no_real_gain
}
