import ./analysis { analyze }
import ./family { baseline }
import ./fixtures { fit, log_session, new_season, trials_of }
import ./lens { Lens }
import ./parts { Change }
import ./sheet_fixtures { after_day_1, bare_season, day_1, day_2, imported, sheet_text }
import ./drift

// Each configuration from `first` on, with its parent, its change and its gain.
fn tree(season: Season, first: Int = 0) -> List<Text> {
  trials = trials_of(season)
  season.family.entries()[first..].map(entry => {
    parent = if entry.parent is some(id) { season.family.name(id) } else { "nothing" }
    parts = entry.change.removed.map(part => "-{part}") + entry.change.fitted.map(part => "+{part}")
    gain = trials.finding(entry.id).map(found => " = {found.gain}") else ""
    "{entry.name}: {parent} {parts.join(" ")}{gain}"
  })
}

// The last session's reference, and then each run's car and standing.
fn last_session(season: Season) -> List<Text> {
  session = season.sessions[season.sessions.size - 1]
  standings = drift.standings(session, Lens {})
  [Text(season.family.name(session.reference))] + List.filled_by(session.runs.size, place => {
    "{season.family.name(session.runs[place].config)}: {standings[place].label()}"
  })
}

fn faults(season: Season, text: Str, day: Int = 2) -> List<Text> {
  _ = imported(season, text, day: day) catch Refused(refused) {
    return refused.bad_rows.map(bad => "{bad.number} {bad.reason}")
  }

  []
}

test "a day's sheet grows the tree of a new season" {
  season = after_day_1()
  expect tree(season) == [
    "Launch car: nothing +Nose +Wing 1",
    "Fin: Launch car +Fin = 1.00",
    "Vane: Launch car +Vane = 0.80",
    "Fin on Vane: Vane +Fin = 0.30",
    "Wing 2: Launch car -Wing 1 +Wing 2 = 0.30",
    "Wing 3: Launch car -Wing 1 +Wing 3 = -0.50",
  ]
  analysis = analyze(season, Lens {})
  expect analysis.trials.by_config.all((_, trial) => trial.finding.scatter == some(0.10))
  expect analysis.combinations.map(
    it => "{season.family.name(it.config)} {it.outcome().name} {it.surplus().gain}"
  ) == ["Fin on Vane vanished -0.70"]
  expect season.current == baseline
  expect imported(bare_season(), day_1.replace(",", "\t")) == season
}

test "a reference may be new, and be named by a later row" {
  season = imported(after_day_1(), day_2, day: 2)
  expect tree(season, first: 6) == [
    "Race: Launch car -Wing 1 +Wing 2 +Fin = 1.20",
    "Flap: Race +Flap = 0.50",
    "Tab: Race +Flap +Tab = 0.90",
  ]
  expect season.family.entries()[6..].map(entry => entry.area) == [:several, :rear_wing, :several]
  expect last_session(season) == [
    "Race", "Launch car: Provisional", "Race: Reference", "Flap: Corrected", "Tab: Corrected",
    "Launch car: Corrected", "Race: Reference",
  ]
  expect tree(imported(after_day_1(), day_2.replace("Tab,Race", "Tab,"), day: 2), first: 8)
    == ["Tab: Flap +Tab = 0.40"]
}

test "every bad row is listed with its reason, and no sound one" {
  text = sheet_text("Configuration,Parent,Area,Parts,Downforce", [
    ",,,Nose; Wing 1,400.00",
    "Fin,,,Nose; Wing 1; Vane,400.00",
    "Mystery,,,,400.00",
    "Slot,,,Nose; Slot,n/a",
    "Tab,Nobody,,Nose; Tab,400.00",
    ",,Roof,Nose; Tab,400.00",
    "Slot,,,,400.00",
    ",Tab,,Nose; Tab; Flap,400.00",
    ",,,,400.00",
  ])
  expect faults(after_day_1(), text) == [
    "3 is named Fin, but its parts list adds Vane and lacks Fin",
    "4 has no parts, and “Mystery” isn't a configuration yet",
    "5 has “n/a”, which isn't a reading of up to 100000 with at most two decimals",
    "6 has the parent “Nobody”, which isn't a configuration or an earlier row's name",
    "7 has the area “Roof”, which isn't one of Front wing, Front corner, Floor, Bodywork, Diffuser, Rear wing, Other or several",
    "10 has no parts",
  ]
}

test "a reference car that nothing in its session names is bad" {
  text = sheet_text("Session,Reference car,Configuration,Parts,Downforce", [
    "A,Race,,Nose,400", "A,Race,,Nose,400", "B,,Race,Tab,400",
  ])
  expect faults(after_day_1(), text) == [
    "2 has the reference car “Race”, which isn't a configuration or the name of a row in its session",
  ]
}

test "rows with a twin's parts are runs of the reference" {
  var season = after_day_1()
  _ = season.add_config("Twin", baseline, Change { fitted: Set.of(["Fin"]) }, :several)
  rows: List<Text> = ["Nose; Wing 1; Fin,401.00", "Nose; Wing 1,400.00", "Nose; Wing 1; Fin,401.00"]
  named = imported(
    season,
    sheet_text("Reference car,Parts,Downforce", rows.map(row => "Twin,{row}")),
    day: 2,
  )
  expect last_session(named)
    == ["Twin", "Twin: Reference", "Launch car: Corrected", "Twin: Reference"]
  expect drift.standings(named.sessions[1], Lens {})[1] == :corrected(-1)
  expect last_session(imported(season, sheet_text("Parts,Downforce", rows), day: 2))
    == ["Fin", "Fin: Reference", "Launch car: Corrected", "Fin: Reference"]
}

test "a new reference is built on the previous session's, or else on today's car" {
  var season = new_season()
  (fin, vane) = (fit(edit season, baseline, ["fin"]), fit(edit season, baseline, ["vane"]))
  season.adopt(fin)
  text = sheet_text("Session,Parts,Downforce", [
    "A,old wing; floor; tab,400",
    "B,old wing; floor; slot,400",
  ])
  expect tree(imported(season, text), first: 3)
    == ["tab: fin on Launch -fin +tab", "slot: tab -tab +slot"]
  log_session(edit season, vane, [])
  expect tree(imported(season, text), first: 3)[0] == "tab: vane on Launch -vane +tab"
}

test "a new reference's Parent may be a new row above it" {
  text = sheet_text("Reference car,Configuration,Parent,Parts,Downforce", [
    "Race,,,Nose; Wing 1; Fin,401",
    ",,,Nose; Wing 1; Fin; A; B; C; D,405",
    ",A,,Nose; Wing 1; Fin; A,402",
    ",B,A,Nose; Wing 1; Fin; A; B,403",
    ",Race,B,Nose; Wing 1; Fin; A; B; C,404",
  ])
  expect tree(imported(after_day_1(), text, day: 2), first: 6)
    == ["A: Fin +A = 1.00", "B: A +B = 1.00", "Race: B +C = 1.00", "D: Race +D = 1.00"]
}

test "the first reference becomes the starting car only if there's no run and no other car" {
  text = sheet_text("Reference car,Configuration,Parts,Downforce", [
    "Race,Fin,Nose; Fin,401",
    "Race,Race,Nose,400",
  ])
  var season = new_season()
  log_session(edit season, baseline, [])
  expect tree(imported(season, text)) == ["Race: nothing +Nose", "Fin: Race +Fin = 1.00"]
  if each(true, false) {
    log_session(edit season, baseline, [(baseline, 400)])
  } else {
    _ = fit(edit season, baseline, ["tab"])
  }

  expect tree(imported(season, text))[0] == "Launch: nothing +old wing +floor"
}

test "a row's note is kept, and a struck-out row is struck out" {
  text = sheet_text("Note,Standing,Parts,Downforce", [
    ",,Nose,400",
    "\"Wet, cold\",Struck out,Nose,-4.5",
  ])
  expect imported(bare_season(), text).sessions[0].runs
      .map(run => "{run.downforce} {run.is_struck_out} {run.note}")
    == ["400.00 false ", "-4.50 true Wet, cold"]
}
