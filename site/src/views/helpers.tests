// Shared by the page tests.
import json
import test_tabs { BrowserTab, css, open_blank_tab }
import ../rules/family { ConfigId, Entry, baseline }
import ../rules/fixtures { fit, log_session, measure, new_season, try_out }
import ../rules/parts { Change }
import ../rules/runs { Amount, Reading }
import ../rules/season { Season }

pub fn open_with(season: Season, screen: Str = "ledger") -> BrowserTab {
  tab = open_blank_tab()
  tab.visit("/")
  tab.store(:local, "season", json.encode(season))
  tab.visit("/?view={screen}")
  tab
}

// The Ledger's answer, and its promised, booked and measured totals.
pub fn answer_and_totals(season: Season) -> List<Text> {
  open_with(season).texts(css("h1, .totals .figure"))
}

// A season that's small enough to work out by hand, in which the scatter is 0.10 throughout.
//
//   Launch ─ fence+fin 1.10 ─ vane 0.05 ─ flap 0.60, which is adopted, and 1.50 up on Launch
//          ├ fin 1.00
//          └ fence 0.80
pub fn worked_season() -> Season {
  var season = new_season()
  try_out(edit season, baseline, ["fin"], 1, area: :floor)
  try_out(edit season, baseline, ["fence"], 0.8, area: :floor)
  both = try_out(edit season, baseline, ["fence", "fin"], 1.1, area: :floor)
  vane = try_out(edit season, both, ["vane"], 0.05, area: :bodywork)
  flap = try_out(edit season, vane, ["flap"], 0.6, area: :floor)
  season.adopt(flap)
  measure(edit season, flap, baseline, -1.5)
  for entry in season.family.entries()[1..] {
    season.amend_config(entry, Entry { ..entry, name: entry.change.fitted.keys().join("+") })
  }

  season
}

// One session, in which downforce drifts up by 1.00 a run and drag by 0.10.
pub fn drifting_season() -> Season {
  var season = new_season()
  fin = season.add_config("Fin", baseline, Change { fitted: Set.of(["fin"]) }, :floor)
  session = log_session(edit season, baseline, [])
  _ = season.log_run(session, baseline, 400, 100)
  _ = season.log_run(session, fin, 402, 100.3)
  _ = season.log_run(session, baseline, 402, 100.2)
  _ = season.log_run(session, fin, 404, 100.5)
  season
}

// Two steps of 1.00 are each run once, and so is the whole car, which gains `whole_gain`.
pub fn season_without_repeats(whole_gain: Amount) -> Season {
  var season = new_season()
  for part in ["fin", "fence"] {
    parent = season.current
    config = fit(edit season, parent, [part])
    log_session(edit season, parent, [(parent, 400), (config, 401), (parent, 400)])
    season.adopt(config)
  }

  today = season.current
  log_session(edit season, baseline, [(baseline, 400), (today, 400 + whole_gain), (baseline, 400)])
  season
}

pub fn log_run(tab: BrowserTab, config: Str, downforce: Str) {
  tab.type("Configuration", config)
  tab.type("Downforce (pts)", downforce)
  tab.type("Drag (pts)", "100")
  tab.click("Log run")
}

pub fn fit_part(tab: BrowserTab, part: Str) {
  tab.type("Fit", part)
  tab.press("enter")
}

// Each week tries seven parts and a package of two of them, which is adopted for a gain of 0.70.
pub fn long_season(weeks: Int) -> Season {
  var season = new_season()
  for week in 0..weeks {
    car = season.current
    var runs: List<(ConfigId, Reading)> = [(car, 400)]
    for i in 0..8 {
      parts: List<Text> = if i < 7 {
        ["part {week}.{i}"]
      } else {
        ["part {week}.0", "part {week}.1"]
      }

      config = season.add_config(parts.join("+"), car, Change { fitted: Set.of(parts) }, :floor)
      gain: Amount = if i < 7 { 0.5 } else { 0.7 }
      runs.extend([(config, 399.95 + gain), (config, 400.05 + gain), (car, 400)])
      if i == 7 { season.adopt(config) }
    }

    log_session(edit season, car, runs)
  }

  season
}
