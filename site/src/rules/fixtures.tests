// Shorthand for building small seasons in tests.
import time
import ./family { Area, ConfigId }
import ./parts { Change, Parts }
import ./evidence { gather }
import ./lens { Lens }
import ./runs { Amount, Reading, SessionId }
import ./trials { Trials, run_trials }
import ./season { Season, Settings }

pub fn new_season() -> Season {
  Season(Settings { title: "Test season" }, "Launch", Parts.of(["old wing", "floor"]))
}

// Adds a child of `parent` that has these parts fitted too, and is named after them.
pub fn fit(
  edit season: Season,
  parent: ConfigId,
  parts: [Text],
  area: Area = :several,
) -> ConfigId {
  name = "{parts.join("+")} on {season.family.name(parent)}"
  season.add_config(name, parent, Change { fitted: Set.of(parts) }, area)
}

pub fn take_off(edit season: Season, parent: ConfigId, parts: [Text]) -> ConfigId {
  name = "{parts.join("+")} off {season.family.name(parent)}"
  season.add_config(name, parent, Change { removed: Set.of(parts) }, :several)
}

// Adds a configuration that makes the same change to the same parent.
pub fn twin_of(edit season: Season, config: ConfigId) -> ConfigId {
  entry = copy season.family.entry(config)
  parent = entry.parent else panic("the baseline has no change to copy")
  season.add_config("Twin {season.family.configs.size}", parent, entry.change, entry.area)
}

// Logs a session from each run's configuration and downforce. Every run's drag is 100.
pub fn log_session(
  edit season: Season,
  reference: ConfigId,
  runs: [(ConfigId, Reading)],
) -> ignorable SessionId {
  date = time.Date.of(2027, 1, 4) else panic("that's a date")
  session = season.add_session("Session", date, reference)
  for (config, downforce) in runs { _ = season.log_run(session, config, downforce, 100) }
  session
}

// Splits at the run with this label, so (2, 6) is run 2.06.
pub fn split_at(edit season: Season, session: Int, run: Int) {
  _ = season.split_session(copy season.sessions[session - 1].runs[run - 1].id)
}

// Logs a session in which `config` scores `gain` over `reference`, twice and 0.10 apart. If every
// session is one of these, the scatter is 0.10 too.
pub fn measure(edit season: Season, reference: ConfigId, config: ConfigId, gain: Amount) {
  log_session(edit season, reference, [
    (reference, 400),
    (config, 399.95 + gain),
    (config, 400.05 + gain),
    (reference, 400),
  ])
}

// Fits these parts to `parent`, and measures them against it.
pub fn try_out(
  edit season: Season,
  parent: ConfigId,
  parts: [Text],
  gain: Amount,
  area: Area = :several,
) -> ignorable ConfigId {
  config = fit(edit season, parent, parts, area)
  measure(edit season, parent, config, gain)
  config
}

pub fn trials_of(season: Season) -> Trials { run_trials(season.family, gather(season, Lens {})) }
