import ../example { example_season }
import ./analysis { analyze }
import ./family { baseline }
import ./fixtures { fit, log_session, new_season, trials_of }
import ./lens { Lens }
import ./parts { Change }
import ./runs { Run }
import ./csv_export { log_as_csv }
import ./sheet_fixtures {
  after_day_1, bare_season, day_1, day_1_rows, day_2, faults, first_rows, imported, sheet_text,
}
import ./drift

// Each configuration from `first` on, with its parent, its change and its gain.
fn tree(season: Season, first: Int = 0) -> List<Text> {
  trials = trials_of(season)
  season.family.entries()[first..].map(entry => {
    parent = if entry.parent is some(id) { season.family.name(id) } else { "nothing" }
    parts = entry.change.removed.map(part => "-{part}") + entry.change.fitted.map(part => "+{part}")
    gain = trials.finding(entry.id).map(found => " = {found.gain}") else ""
    "{entry.name}: {parent} {parts.join(" ")}{gain}"
  })
}

// The last session's reference, and then each run's car and standing.
fn last_session(season: Season) -> List<Text> {
  session = season.sessions[season.sessions.size - 1]
  standings = drift.standings(session, Lens {})
  [Text(season.family.name(session.reference))] + List.filled_by(session.runs.size, place => {
    "{season.family.name(session.runs[place].config)}: {standings[place].label()}"
  })
}

test "a day's sheet grows the tree of a new season" {
  season = after_day_1()
  expect tree(season) == [
    "Launch car: nothing +Nose +Wing 1",
    "Fin: Launch car +Fin = 1.00",
    "Vane: Launch car +Vane = 0.80",
    "Fin on Vane: Vane +Fin = 0.30",
    "Wing 2: Launch car -Wing 1 +Wing 2 = 0.30",
    "Wing 3: Launch car -Wing 1 +Wing 3 = -0.50",
  ]
  analysis = analyze(season, Lens {})
  expect analysis.trials.by_config.all((_, trial) => trial.finding.scatter == some(0.10))
  expect analysis.combinations.map(
    it => "{season.family.name(it.config)} {it.outcome().name} {it.surplus().gain}"
  ) == ["Fin on Vane vanished -0.70"]
  expect season.current == baseline
  expect imported(bare_season(), day_1.replace(",", "\t")) == season
}

test "a reference may be new, and be named by a later row" {
  season = imported(after_day_1(), day_2, day: 2)
  expect tree(season, first: 6) == [
    "Race: Launch car -Wing 1 +Wing 2 +Fin = 1.20",
    "Flap: Race +Flap = 0.50",
    "Tab: Race +Flap +Tab = 0.90",
  ]
  expect season.family.entries()[6..].map(entry => entry.area) == [:several, :rear_wing, :several]
  expect last_session(season) == [
    "Race", "Launch car: Provisional", "Race: Reference", "Flap: Corrected", "Tab: Corrected",
    "Launch car: Corrected", "Race: Reference",
  ]
  expect tree(imported(after_day_1(), day_2.replace("Tab,Race", "Tab,"), day: 2), first: 8)
    == ["Tab: Flap +Tab = 0.40"]
}

test "every bad row is listed with its reason, and no sound one" {
  text = sheet_text("Configuration,Parent,Area,Parts,Downforce", [
    ",,,Nose; Wing 1,400.00",
    "Fin,,,Nose; Wing 1; Vane,400.00",
    "Mystery,,,,400.00",
    "Slot,,,Nose; Slot,n/a",
    "Tab,Nobody,,Nose; Tab,400.00",
    ",,Roof,Nose; Tab,400.00",
    "Slot,,,,400.00",
    ",Tab,,Nose; Tab; Flap,400.00",
    ",,,,400.00",
  ])
  expect faults(after_day_1(), text) == [
    "3 is named Fin, but its parts list adds Vane and lacks Fin",
    "4 has no parts, and “Mystery” isn't a configuration yet",
    "5 has “n/a”, which isn't a reading of up to 100000 with at most two decimals",
    "6 has the parent “Nobody”, which isn't a configuration or an earlier row's name",
    "7 has the area “Roof”, which isn't one of Front wing, Front corner, Floor, Bodywork, Diffuser, Rear wing, Other or several",
    "10 has no parts",
  ]
}

test "a reference car that nothing in its session names is bad" {
  text = sheet_text("Session,Reference car,Configuration,Parts,Downforce", [
    "A,Race,,Nose,400", "A,Race,,Nose,400", "B,,Race,Tab,400",
  ])
  expect faults(after_day_1(), text) == [
    "2 has the reference car “Race”, which isn't a configuration or the name of a row in its session",
  ]
}

test "rows with a twin's parts are runs of the reference" {
  var season = after_day_1()
  _ = season.add_config("Twin", baseline, Change { fitted: Set.of(["Fin"]) }, :several)
  rows: List<Text> = ["Nose; Wing 1; Fin,401.00", "Nose; Wing 1,400.00", "Nose; Wing 1; Fin,401.00"]
  named = imported(
    season,
    sheet_text("Reference car,Parts,Downforce", rows.map(row => "Twin,{row}")),
    day: 2,
  )
  expect last_session(named)
    == ["Twin", "Twin: Reference", "Launch car: Corrected", "Twin: Reference"]
  expect drift.standings(named.sessions[1], Lens {})[1] == :corrected(-1)
  expect last_session(imported(season, sheet_text("Parts,Downforce", rows), day: 2))
    == ["Fin", "Fin: Reference", "Launch car: Corrected", "Fin: Reference"]
}

test "a new reference is built on the previous session's, or else on today's car" {
  var season = new_season()
  (fin, vane) = (fit(edit season, baseline, ["fin"]), fit(edit season, baseline, ["vane"]))
  season.adopt(fin)
  text = sheet_text("Session,Parts,Downforce", [
    "A,old wing; floor; tab,400",
    "B,old wing; floor; slot,400",
  ])
  expect tree(imported(season, text), first: 3)
    == ["tab: fin on Launch -fin +tab", "slot: tab -tab +slot"]
  log_session(edit season, vane, [])
  expect tree(imported(season, text), first: 3)[0] == "tab: vane on Launch -vane +tab"
}

test "a new reference's Parent may be a new row above it" {
  text = sheet_text("Reference car,Configuration,Parent,Parts,Downforce", [
    "Race,,,Nose; Wing 1; Fin,401",
    ",,,Nose; Wing 1; Fin; A; B; C; D,405",
    ",A,,Nose; Wing 1; Fin; A,402",
    ",B,A,Nose; Wing 1; Fin; A; B,403",
    ",Race,B,Nose; Wing 1; Fin; A; B; C,404",
  ])
  expect tree(imported(after_day_1(), text, day: 2), first: 6)
    == ["A: Fin +A = 1.00", "B: A +B = 1.00", "Race: B +C = 1.00", "D: Race +D = 1.00"]
}

test "the first reference becomes the starting car only if there's no run and no other car" {
  text = sheet_text("Reference car,Configuration,Parts,Downforce", [
    "Race,Fin,Nose; Fin,401",
    "Race,Race,Nose,400",
  ])
  var season = new_season()
  log_session(edit season, baseline, [])
  expect tree(imported(season, text)) == ["Race: nothing +Nose", "Fin: Race +Fin = 1.00"]
  if each(true, false) {
    log_session(edit season, baseline, [(baseline, 400)])
  } else {
    _ = fit(edit season, baseline, ["tab"])
  }

  expect tree(imported(season, text))[0] == "Launch: nothing +old wing +floor"
}

test "a row's note is kept, and a struck-out row is struck out" {
  text = sheet_text("Note,Standing,Parts,Downforce", [
    ",,Nose,400",
    "\"Wet, cold\",Struck out,Nose,-4.5",
  ])
  expect imported(bare_season(), text).sessions[0].runs
      .map(run => "{run.downforce} {run.is_struck_out} {run.note}")
    == ["400.00 false ", "-4.50 true Wet, cold"]
}

test "a sheet that has grown adds only its further rows, and a run that was struck out stays so" {
  var season = imported(bare_season(), first_rows(7))
  expect last_session(season).count(run => run.ends_with("Provisional")) == 6
  run = copy season.sessions[0].runs[2]
  season.amend_run(run, Run { ..run, is_struck_out: true })

  grown = imported(season, day_1)
  expect grown.sessions.size == 1 and grown.sessions[0].runs[..7] == season.sessions[0].runs
  expect last_session(grown)[3..] == [
    "Fin: Struck out", "Vane: Corrected", "Fin on Vane: Corrected", "Wing 2: Corrected",
    "Wing 3: Corrected", "Launch car: Reference",
  ]
  expect tree(grown)[1] == "Fin: Launch car +Fin = 0.95"
  expect trials_of(grown).finding(run.config)?.verdict == :unrepeated
  expect imported(grown, day_1) == grown and imported(grown, first_rows(4)) == grown
}

test "a row that differs from its logged run in car, downforce or drag is bad" {
  changed =
    each("Fin,401.06,100.00", "Fin,401.05,100.01", "Vane,401.05,100.00", "Tab,401.05,100.00")
  expect faults(after_day_1(), day_1.replace("Fin,401.05,100.00", changed), day: 1)
    == ["3 differs from run 1.02, which is logged as Fin with downforce 401.05 and drag 100.00"]
}

test "a logged session keeps its place, its reference and its runs' notes, and lends its cars as parents" {
  season = imported(after_day_1(), day_2, day: 2)
  rows = (day_1_rows + ["Nose; Wing 3; Slot,401"]).map(row => "day 1,Fin,Struck out,Wet,{row}")
  grown = imported(season, sheet_text("Session,Reference car,Standing,Note,Parts,Downforce", rows))
  expect grown.sessions.map(it => "{it.title} {it.runs.size}") == ["Day 1 9", "Day 2 6"]
  expect grown.sessions[0].reference == baseline
    and grown.sessions[0].runs[..8] == season.sessions[0].runs
  expect tree(grown).last() == "Slot: Wing 3 +Slot"
}

test "rows that match two logged sessions are bad" {
  var season = after_day_1()
  _ = season.add_session("DAY 1", season.sessions[0].date, baseline)
  expect faults(season, first_rows(2), day: 1)
    == [2, 3].map(row => "{row} matches more than one logged session called Day 1 on 2027-01-04")
}

test "an unnamed row still matches its run once a twin is adopted, but one that names the twin doesn't" {
  var season = after_day_1()
  twin = season.add_config("Twin", baseline, Change { fitted: Set.of(["Fin"]) }, :several)
  season.adopt(twin)
  expect imported(season, day_1) == season
  named = sheet_text("Configuration,Parts,Downforce", [",{day_1_rows[0]}", "Twin,{day_1_rows[1]}"])
  expect faults(season, named, day: 1).map(fault => fault[..23]) == ["3 differs from run 1.02"]
}

test "a row still matches its run after a later row gave its name to a new car" {
  text = sheet_text("Session,Configuration,Parts,Downforce", [
    "A,Baseline,Nose; Wing 1,400",
    "B,Baseline,Nose; Wing 4,401",
  ])
  season = imported(after_day_1(), text)
  expect tree(season).last() == "Baseline: Launch car -Wing 1 +Wing 4"
  expect imported(season, text) == season
  expect faults(season, text.replace("B,Baseline", "B,Fin"), day: 1)
    == ["3 is named Fin, but its parts list adds Wing 4 and lacks Wing 1; Fin"]
}

// Each configuration's name, parent, area and parts, in no particular order.
fn outline(season: Season) -> List<Text> {
  season.family.configs
    .map((_, config) => {
      parent = config.entry.parent.map(id => Text(season.family.name(id))) else ""
      "{config.entry.name}|{parent}|{config.entry.area.label}|{config.parts.keys().sorted().join(";")}"
    })
    .sorted()
}

test "the example's export adds nothing to the example, and rebuilds it in a new season" {
  (example, text) = (example_season(), log_as_csv(example_season()))
  expect imported(example, text) == example
  rebuilt = imported(bare_season(), text)
  expect rebuilt.sessions.size == 6 and rebuilt.sessions.sum(it => it.runs.size) == 52
  expect outline(rebuilt).size == 18 and outline(rebuilt) == outline(example)
  expect log_as_csv(rebuilt) == text
}
