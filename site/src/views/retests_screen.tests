import test_tabs { BrowserTab, css, open_tab }
import ../rules/family { baseline }
import ../rules/fixtures {
  adopt_named, build, fit, log_session, new_season, set_every_area, three_wings, try_out,
}
import ../rules/runs { Amount }
import ./helpers { log_run, open_with, worked_season }

with test_tabs

// Fence has 0.20 of margin, less its 0.80, plus the 0.70 that vanished. That leaves fin with
// nothing.
test "each retest gives its reason, its stake and its age" {
  tab = open_with(worked_season(), screen: "retests")
  expect tab.texts(css(".retests h2")) == ["fence", "vane"]
  expect tab.texts(css(".reason"))
    == ["Part of a combination that lost gain: fence+fin", "Adopted on a result within scatter"]
  expect tab.texts(css(".stake strong")) == ["0.22", "0.19"]
  expect tab.texts(css(".stake small"))
    == ["0.10 pts at stake × 2.25 weight", "0.15 pts at stake × 1.25 weight"]
  expect tab.texts(css(".history")) == [
    "Measured +0.80 ± 0.10 · 3 changes to the car since, 2 in the same area",
    "Measured +0.05 ± 0.10 · 1 change to the car since",
  ]
}

test "the large figure is the one that the list is ranked by" {
  tab = open_tab("/?view=retests")
  expect tab.texts(css(".retests h2, .stake strong, .stake small"))[..9] == [
    "Edge wing", "1.68", "0.56 pts at stake × 3.00 weight",
    "Cooling louvres", "1.46", "0.73 pts at stake × 2.00 weight",
    "Tall gurney", "1.31", "0.75 pts at stake × 1.75 weight",
  ]
  figures = tab.texts(css(".stake strong"))
  expect figures == figures.sorted().reversed()
}

test "a retest is planned, run, and leaves the list once it's bracketed" {
  tab = open_with(worked_season(), screen: "retests")
  tab.click("Plan a retest of vane")
  tab.click("Add configuration")
  expect tab.texts(css(".parts .removed")) == ["− vane"]
  tab.click("Run log")
  log_run(tab, "flap without vane", "399.9")
  tab.click("Retests")
  expect tab.is_visible("See the planned retest of vane")
  tab.click("Run log")
  log_run(tab, "flap (reference)", "400")
  tab.click("Retests")
  expect tab.texts(css(".retests h2")) == ["fence"]
}

test "the ledger names the first of them, and the gains that vanished" {
  tab = open_with(worked_season())
  expect tab.texts(css(".vanished small")) == ["Promised +1.80, gave +1.10"]
  expect tab.texts(css(".vanished .figure")) == ["−0.70"]
  expect tab.texts(css(".doubtful small"))
    == ["Part of a combination that lost gain", "Adopted on a result within scatter"]
}

test "a step that was adopted on a provisional run is sent to be run again" {
  var season = worked_season()
  season.remove_run(season.sessions[3].runs[3].id)
  tab = open_with(season, screen: "retests")
  expect tab.texts(css(".reason")).first() == "Adopted on a provisional run"
  tab.click("Run vane again")
  tab.click("Log a run")
  expect tab.texts(css(".hint"))
    == ["To measure its change, run its parent fence+fin in this session too."]
}

test "a part that was carried over and adopted on trust is run again on the adopted car" {
  var season = new_season()
  first = fit(edit season, baseline, ["fin"])
  log_session(edit season, baseline, [(baseline, 400), (first, 401)])
  today = try_out(edit season, baseline, ["vane"], 2)
  carried = fit(edit season, today, ["fin"])
  season.adopt(carried)
  tab = open_with(season, screen: "retests")
  tab.click("Run fin on Launch again")
  expect tab.texts(css(".panel h2")) == ["fin on vane on Launch Today's car"]
}

test "a new season has nothing to retest" {
  expect open_with(new_season(), screen: "retests").is_visible("No decision is in doubt")
}

// Two parts are tried alone and together, and then something else is adopted.
fn open_with_package(alone: Amount, together: Amount) -> BrowserTab {
  var season = new_season()
  try_out(edit season, baseline, ["A"], alone, area: :floor)
  try_out(edit season, baseline, ["B"], alone, area: :floor)
  try_out(edit season, baseline, ["A", "B"], together, area: :floor)
  today = try_out(edit season, baseline, ["C"], 0.5, area: :floor)
  season.adopt(today)
  open_with(season, screen: "retests")
}

test "a winning package that was left off is named until it's retested, though its parts lost" {
  tab = open_with_package(-1, 3)
  expect not tab.is_visible("No decision is in doubt")
  expect tab.texts(css(".retests h2, .reason, .stake strong, .stake small"))
    == ["A+B on Launch", "Left off despite a real gain", "4.80", "3.20 pts at stake × 1.50 weight"]

  tab.click("Plan a retest of A+B on Launch")
  tab.click("Add configuration")
  expect tab.texts(css(".parts li")) == ["+ A", "+ B", "C", "floor", "old wing"]
  tab.click("Run log")
  log_run(tab, "C on Launch with A+B on Launch", "403.5")
  tab.click("Retests")
  expect tab.texts(css(".retests h2")) == ["A+B on Launch"]
  expect tab.is_visible("See the planned retest of A+B on Launch")
  tab.click("Run log")
  log_run(tab, "Launch (reference)", "400")
  tab.click("Retests")
  expect tab.is_visible("No decision is in doubt")
}

test "a winning package's members are still named for themselves" {
  tab = open_with_package(1, 2)
  expect tab.texts(css(".retests h2")) == ["A+B on Launch", "A on Launch", "B on Launch"]
  expect tab.texts(css(".stake strong")) == ["3.30", "1.80", "1.80"]
  expect tab.texts(css(".stake small"))
    == ["2.20", "1.20", "1.20"].map(stake => "{stake} pts at stake × 1.50 weight")
}

test "a winning package that's made of swaps in a row is named" {
  var season = three_wings()
  build(edit season, "Pack", "Base", "-W1 +W3 +Fin", gain: 3)
  build(edit season, "Vane", "Base", "+Vane", gain: 0.5)
  set_every_area(edit season, :floor)
  adopt_named(edit season, "Vane")
  tab = open_with(season, screen: "combinations")
  expect tab.texts(css(".combination h2, .outcome")) == ["Pack", "Adds up"]
  tab.click("Retests")
  expect tab.texts(css(".retests h2, .stake strong"))
    == ["Pack", "4.80", "W2", "1.80", "Fin", "1.80"]
  expect tab.texts(css(".reason")) == List.filled(3, "Left off despite a real gain")
}
