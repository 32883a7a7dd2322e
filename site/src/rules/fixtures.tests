// Shorthand for building small seasons in tests. There are two ways to add a car.
//
// - By id, with fit, take_off and try_out, when a test logs its own sessions or checks answers that
//   hold ids. Each returns the new car's id, and makes up its name.
// - By name, with build and adopt_named, when a test swaps parts or reads names off the page. One
//   line is then one row of a table of trials. These start from wing_season or three_wings.
//
// A test that only needs a row of adopted steps can use advance, on any season.
import time
import ./family { Area, ConfigId, Entry }
import ./parts { Change, Parts }
import ./evidence { gather }
import ./lens { Lens }
import ./runs { Amount, Reading, SessionId }
import ./trials { Trials, run_trials }
import ./season { Season, Settings }

// For any season

// Logs a session from each run's configuration and downforce. Every run's drag is 100.
pub fn log_session(
  edit season: Season,
  reference: ConfigId,
  runs: [(ConfigId, Reading)],
) -> ignorable SessionId {
  date = time.Date.of(2027, 1, 4) else panic("that's a date")
  session = season.add_session("Session", date, reference)
  for (config, downforce) in runs { _ = season.log_run(session, config, downforce, 100) }
  session
}

// Logs a session in which `config` scores `gain` over `reference`, twice and 0.10 apart. If every
// session is one of these, the scatter is 0.10 too.
pub fn measure(edit season: Season, reference: ConfigId, config: ConfigId, gain: Amount) {
  log_session(edit season, reference, [
    (reference, 400),
    (config, 399.95 + gain),
    (config, 400.05 + gain),
    (reference, 400),
  ])
}

// Splits at the run with this label, so (2, 6) is run 2.06.
pub fn split_at(edit season: Season, session: Int, run: Int) {
  _ = season.split_session(copy season.sessions[session - 1].runs[run - 1].id)
}

pub fn rename_session(edit season: Season, index: Size, title: Str) {
  was = copy season.sessions[index]
  season.amend_session(was, title, was.date, was.reference)
}

// Puts every configuration in one area, which doubles the weight that each adds to a retest.
pub fn set_every_area(edit season: Season, area: Area) {
  for entry in season.family.entries() { season.amend_config(entry, Entry { ..entry, area }) }
}

// Tries a change such as "-W1 +W2" on today's car, and adopts it.
pub fn advance(
  edit season: Season,
  change: Str,
  gain: Amount,
  area: Area = :several,
) -> ignorable ConfigId {
  (today, name) = (season.current, "Car {season.family.configs.size}")
  config = season.add_config(name, today, change_of(change), area)
  measure(edit season, today, config, gain)
  season.adopt(config)
  config
}

fn change_of(written: Str) -> Change {
  words = written.words().list()
  Change {
    removed: Parts.of(words.filter_map(word => Text(try word.strip_prefix("-")))),
    fitted: Parts.of(words.filter_map(word => Text(try word.strip_prefix("+")))),
  }
}

pub fn trials_of(season: Season) -> Trials { run_trials(season.family, gather(season, Lens {})) }

// By id

pub fn new_season() -> Season {
  Season(Settings { title: "Test season" }, "Launch", Parts.of(["old wing", "floor"]))
}

// Adds a child of `parent` that has these parts fitted too, and is named after them.
pub fn fit(
  edit season: Season,
  parent: ConfigId,
  parts: [Text],
  area: Area = :several,
) -> ConfigId {
  name = "{parts.join("+")} on {season.family.name(parent)}"
  season.add_config(name, parent, Change { fitted: Set.of(parts) }, area)
}

pub fn take_off(edit season: Season, parent: ConfigId, parts: [Text]) -> ConfigId {
  name = "{parts.join("+")} off {season.family.name(parent)}"
  season.add_config(name, parent, Change { removed: Set.of(parts) }, :several)
}

// Adds a configuration that makes the same change to the same parent.
pub fn twin_of(edit season: Season, config: ConfigId) -> ConfigId {
  entry = copy season.family.entry(config)
  parent = entry.parent else panic("the baseline has no change to copy")
  season.add_config("Twin {season.family.configs.size}", parent, entry.change, entry.area)
}

// Fits these parts to `parent`, and measures them against it.
pub fn try_out(
  edit season: Season,
  parent: ConfigId,
  parts: [Text],
  gain: Amount,
  area: Area = :several,
) -> ignorable ConfigId {
  config = fit(edit season, parent, parts, area)
  measure(edit season, parent, config, gain)
  config
}

// By name

// A season whose starting car is Base, with a nose and the first of several wings.
pub fn wing_season() -> Season {
  Season(Settings { title: "Test season" }, "Base", Parts.of(["Nose", "W1"]))
}

pub fn car(season: Season, name: Str) -> ConfigId {
  season.config_named(name) else panic("no configuration has this name")
}

// Adds a configuration whose change is written as in "-W1 +W2". If it's given a gain, it's tried on
// its parent.
pub fn build(edit season: Season, name: Str, parent: Str, change: Str, gain: Amount? = none) {
  base = car(season, parent)
  config = season.add_config(name, base, change_of(change), :several)
  if gain is some(amount) { measure(edit season, base, config, amount) }
}

// Adopts a car, and tries it on Base if it's given a gain.
pub fn adopt_named(edit season: Season, name: Str, whole_gain: Amount? = none) {
  config = car(season, name)
  season.adopt(config)
  if whole_gain is some(gain) { measure(edit season, car(season, "Base"), config, gain) }
}

// W2 beats W1 by 1.00, W3 beats W2 by 1.00, and a fin gives 1.00.
pub fn three_wings() -> Season {
  var season = wing_season()
  build(edit season, "W2", "Base", "-W1 +W2", gain: 1)
  build(edit season, "W3", "W2", "-W2 +W3", gain: 1)
  build(edit season, "Fin", "Base", "+Fin", gain: 1)
  season
}
