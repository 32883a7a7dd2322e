import test_tabs { BrowserTab, css, in_row }
import ../rules/family { baseline }
import ../rules/fixtures {
  adopt_named, build, fit, log_session, measure, new_season, try_out, wing_season,
}
import ../rules/runs { Amount }
import ../rules/parts { Change }
import ../rules/season { Season }
import ./helpers { answer_and_totals, log_run, open_with, season_without_repeats, worked_season }

with test_tabs

test "the answer sets the promises against the whole car" {
  tab = open_with(worked_season())
  expect tab.texts(css("h1")) == ["The gains don't add up."]
  expect tab.texts(css(".totals .figure")) == ["+2.45", "+1.75", "+1.50 ± 0.10"]
  expect tab.texts(css(".explanation")) == [
    "0.95 pts of what the parts promised is missing from the whole car. Scatter could explain only 0.23.",
  ]
  expect tab.attribute(css(".totals > :nth-child(2) .solid"), "style") == "left: 0%; width: 71.4%;"
  expect tab.attribute(css(".totals > :nth-child(3) .solid"), "style") == "left: 0%; width: 61.2%;"
  expect tab.attribute(css(".totals .lost"), "style") == "left: 61.2%; width: 38.8%;"
}

test "steps adopted since the check are kept out of its totals" {
  var season = worked_season()
  scoop = try_out(edit season, season.current, ["scoop"], 2)
  season.adopt(scoop)
  tab = open_with(season)
  expect tab.texts(css(".totals .figure")) == ["+2.45", "+1.75", "+1.50 ± 0.10"]
  expect tab.texts(css(".later"))
    == ["This covers the car up to flap. Not yet checked: 1 later step, booked at +2.00."]
}

test "a season with no check, or nothing adopted, says what to do next" {
  var season = worked_season()
  season.remove_session(season.sessions[5].id)
  tab = open_with(season)
  expect tab.texts(css("h1")) == ["The whole car hasn't been checked."]
  expect tab.texts(css(".totals .figure")) == ["+2.45", "+1.75", "Not yet"]
  expect open_with(new_season()).texts(css("h1")) == ["Nothing has been adopted yet."]
}

test "a check that's waiting on a run says which" {
  var season = worked_season()
  season.remove_run(season.sessions[5].runs[3].id)
  tab = open_with(season)
  expect tab.texts(css("h1")) == ["It's too early to say."]
  expect tab.texts(css(".explanation"))
    == ["The check of the whole car needs a reference run on both sides."]
  expect tab.is_visible("Measured on the whole car (provisional)")
  expect tab.count(css(".waiting")) == 0
  season.remove_run(season.sessions[3].runs[3].id)
  expect open_with(season).texts(css(".explanation"))
    == ["vane still has to be measured against its parent, between two reference runs."]
}

test "with no scatter to judge by, it's too early, however the whole car came out" {
  for whole_gain in [-5, 2, 9] {
    tab = open_with(season_without_repeats(Amount.units(whole_gain * 100)))
    expect tab.texts(css("h1")) == ["It's too early to say."]
    expect tab.texts(css(".explanation"))
      == ["Nothing has been repeated, so there's no scatter to judge by."]
    expect tab.is_visible("Measured on the whole car (scatter unknown)")
    expect tab.count(css(".totals .lost")) == 0
  }
}

fn answer_when_whole_car_gains(gain: Amount) -> List<Text> {
  var season = worked_season()
  season.remove_session(season.sessions[5].id)
  measure(edit season, baseline, season.current, gain)
  tab = open_with(season)
  expect tab.count(css(".totals .lost")) == 0
  tab.texts(css("h1, .explanation"))
}

test "a whole car that matches its promise adds up, and one that beats it says so" {
  expect answer_when_whole_car_gains(2.3) == [
    "The gains add up.",
    "The whole car is 0.15 pts from what its parts promised, and scatter could explain 0.23.",
  ]
  expect answer_when_whole_car_gains(3) == [
    "The car beats the sum of its parts.",
    "The whole car has 0.55 pts more than its parts promised. Scatter could explain only 0.23.",
  ]
}

test "judging by drag finds no gain in a season whose drag never moved" {
  tab = open_with(worked_season())
  tab.click("Drag saved")
  expect tab.texts(css("h1")) == ["The whole car shows no real gain."]
  expect tab.is_visible("Measured on the whole car (within scatter)")
}

test "each step shows its verdict, its gain and the running total" {
  tab = open_with(worked_season())
  expect tab.texts(css(".steps a")) == ["fence+fin", "vane", "flap"]
  expect tab.texts(css(".steps .verdict")) == ["Real gain", "Within scatter", "Real gain"]
  expect tab.texts(css(".steps .figure")) == ["+1.10", "+1.10", "+0.05", "+1.15", "+0.60", "+1.75"]

  // The scale runs to 1.80, which is what the first step promised.
  expect tab.attribute(css(".steps .outline"), "style") == "left: 0%; width: 100%;"
  expect tab.attribute(in_row("flap", css(".solid")), "style") == "left: 63.9%; width: 33.3%;"
}

test "a provisional step is shown, but isn't added to any total" {
  var season = worked_season()
  scoop = fit(edit season, season.current, ["scoop"], area: :floor)
  log_session(edit season, season.current, [(season.current, 400), (scoop, 402)])
  season.adopt(scoop)
  tab = open_with(season)
  expect tab.texts(css(".steps .verdict")).last() == "Provisional"
  expect tab.texts(css(".steps .figure"))[6..] == ["+2.00", "+1.75"]
  expect tab.texts(css(".later"))
    == ["This covers the car up to flap. Not yet checked: 1 later step, booked at 0.00."]
  expect tab.texts(css(".zone text")) == [
    "Bodywork", "+0.05", "Front wing", "–", "Front corner", "–",
    "Floor", "+1.70", "Diffuser", "–", "Rear wing", "–",
  ]
}

test "a combined step has the verdict and the scatter of what it gained, and not of its promise" {
  var season = new_season()
  try_out(edit season, baseline, ["fin"], 1)
  try_out(edit season, baseline, ["fence"], 1)
  both = try_out(edit season, baseline, ["fence", "fin"], 0.05)
  season.adopt(both)
  tab = open_with(season)
  expect tab.texts(css(".steps .verdict, .steps .scatter")) == ["Within scatter", "± 0.10"]
  expect tab.attribute(css(".steps .solid"), "data-verdict") == "noise"
  expect tab.texts(css(".car figcaption")) == ["Booked in each area, with +0.05 more elsewhere"]
}

// A and B each gain 1.00, but only 1.00 together. C is adopted on top of them, and isn't measured.
fn season_short_at_b() -> Season {
  var season = new_season()
  for name in ["A", "B", "C"] {
    parent = season.current
    config = season.add_config(name, parent, Change { fitted: Set.of([Text(name)]) }, :floor)
    season.adopt(config)
    if name != "C" { measure(edit season, parent, config, 1) }
    if name == "B" { measure(edit season, config, baseline, -1) }
  }

  season
}

fn expect_short_at_b(tab: BrowserTab) {
  expect tab.texts(css("h1")) == ["The gains don't add up."]
  expect tab.texts(css(".totals .figure")) == ["+2.00", "+2.00", "+1.00 ± 0.10"]
  expect tab.has_text(css(".later"), "This covers the car up to B.")
}

test "a settled answer stays while the next check waits for its closing reference run" {
  var season = season_short_at_b()
  today = season.current
  measure(edit season, season.family.lineage(today)[2], today, 0.5)
  log_session(edit season, today, [(today, 400)])
  tab = open_with(season)
  expect_short_at_b(tab)
  expect tab.count(css(".waiting")) == 0

  tab.click("Run log")
  log_run(tab, "Launch", "397.5")
  tab.click("Ledger")
  expect_short_at_b(tab)
  expect tab.texts(css(".waiting")) == ["The check of C needs a reference run on both sides."]

  tab.click("Run log")
  log_run(tab, "C (reference)", "400")
  tab.click("Ledger")
  expect tab.texts(css("h1")) == ["The gains add up."]
  expect tab.texts(css(".totals .figure")) == ["+2.50", "+2.50", "+2.50 ± 0.10"]
  expect tab.count(css(".waiting, .later")) == 0
}

test "a settled answer stays while the next check waits for a step to be measured" {
  var season = season_short_at_b()
  today = season.current
  log_session(edit season, today, [(today, 400), (baseline, 397.5), (today, 400)])
  tab = open_with(season)
  expect_short_at_b(tab)
  expect tab.texts(css(".waiting")) == [
    "The check of C isn't settled. C still has to be measured against its parent, between two reference runs.",
  ]
}

test "of several checks that are passed over, the line names the latest and what it needs" {
  var season = season_short_at_b()
  earlier = season.current
  log_session(edit season, earlier, [(earlier, 400), (baseline, 397.5), (earlier, 400)])
  today = season.add_config("D", earlier, Change { fitted: Set.of(["D"]) }, :floor)
  season.adopt(today)
  log_session(edit season, today, [(today, 400), (baseline, 397)])
  tab = open_with(season)
  expect_short_at_b(tab)
  expect tab.texts(css(".waiting")) == [
    "The check of D needs a reference run on both sides. C still has to be measured against its parent, between two reference runs.",
  ]
}

test "a part that comes off and goes back on is promised once" {
  var season = wing_season()
  build(edit season, "Fin", "Base", "+Fin", gain: 1)
  build(edit season, "Vane", "Fin", "+Vane", gain: 1)
  build(edit season, "No fin", "Vane", "-Fin", gain: -0.2)
  build(edit season, "Fin again", "No fin", "+Fin", gain: 0.2)
  adopt_named(edit season, "Vane", whole_gain: 2)
  adopt_named(edit season, "Fin again", whole_gain: 2)
  adopt_named(edit season, each("Vane", "Fin again"))
  expect answer_and_totals(season) == ["The gains add up.", "+2.00", "+2.00", "+2.00 ± 0.10"]
}

test "dropping a package's useless part clears the Ledger, and the package has still lost" {
  var season = wing_season()
  build(edit season, "Fin", "Base", "+Fin", gain: 1)
  build(edit season, "Vane", "Base", "+Vane", gain: 0.8)
  build(edit season, "Pack", "Base", "+Fin +Vane", gain: 1)
  build(edit season, "No vane", "Pack", "-Vane", gain: 0)
  adopt_named(edit season, "No vane", whole_gain: 1)
  expect answer_and_totals(season) == ["The gains add up.", "+1.00", "+1.00", "+1.00 ± 0.10"]
  expect open_with(season).texts(css(".vanished li:first-child > *"))
    == ["Pack Promised +1.80, gave +1.00", "−0.80"]
}

test "taking off a part that had no promise of its own promises what it gave, until it's put back" {
  var season = wing_season()
  build(edit season, "Pack", "Base", "+Fin +Vane", gain: 2)
  build(edit season, "No fin", "Pack", "-Fin", gain: 0.5)
  adopt_named(edit season, "No fin")
  expect answer_and_totals(season)[1..3] == ["+2.50", "+2.50"]
  build(edit season, "Fin again", "No fin", "+Fin", gain: -0.4)
  adopt_named(edit season, "Fin again")
  expect answer_and_totals(season)[1..3] == ["+2.00", "+2.10"]
}

// Three parts go on, and then Trim takes the first two off again.
fn trimmed_season(whole_gain: Amount?) -> Season {
  var season = wing_season()
  build(edit season, "Fin", "Base", "+Fin", gain: 1)
  build(edit season, "Vane", "Fin", "+Vane", gain: 1)
  build(edit season, "Flap", "Vane", "+Flap", gain: 0.5)
  build(edit season, "Trim", "Flap", "-Fin -Vane", gain: -1.5)
  adopt_named(edit season, "Trim", whole_gain: whole_gain)
  season
}

test "promises that are taken back still count toward the margin" {
  expect answer_and_totals(trimmed_season(none))[1..3] == ["+0.50", "+1.00"]
  expect open_with(trimmed_season(0.25)).texts(css("h1, .explanation")) == [
    "The gains add up.",
    "The whole car is 0.25 pts from what its parts promised, and scatter could explain 0.25.",
  ]
  expect open_with(trimmed_season(0.24)).texts(css("h1, .explanation")) == [
    "The gains don't add up.",
    "0.26 pts of what the parts promised is missing from the whole car. Scatter could explain only 0.25.",
  ]
}
