import test_tabs { BrowserTab, css, in_row, open_tab, wait }
import time
import ../rules/family { baseline }
import ../rules/parts { Change }
import ../rules/runs { Reading }
import ../rules/sheet_fixtures { bare_season }
import ./helpers { drifting_season, log_run, open_with }

with test_tabs

fn pick(tab: BrowserTab, run: Str, item: Str) {
  tab.click("Change run {run}")
  tab.click(item)
}

test "correcting a reference run corrects the runs that lean on it" {
  tab = open_with(drifting_season(), screen: "log")
  pick(tab, "1.01", "Edit…")
  tab.type(css("dialog .pair label:first-child input"), "401")
  tab.type(css("dialog form > label input"), "Misread")
  tab.click("Save")
  expect tab.texts(css(".runs .figure")) == ["–", "+0.50", "–", "+2.00"]
  expect tab.texts(css(".runs .note")) == ["Misread"]
}

test "an edit that's abandoned changes nothing, and isn't there the next time" {
  tab = open_with(drifting_season(), screen: "log")
  pick(tab, "1.01", "Edit…")
  tab.type(css("dialog .pair label:first-child input"), "401")
  tab.press("escape")
  expect tab.is_disabled("Undo")
  pick(tab, "1.01", "Edit…")
  expect tab.value(css("dialog .pair label:first-child input")) == "400.00"
}

test "striking out a reference run makes its neighbors provisional again" {
  tab = open_with(drifting_season(), screen: "log")
  pick(tab, "1.03", "Strike out")
  expect tab.texts(css(".runs .status"))
    == ["Reference", "Provisional", "Struck out", "Provisional"]
  expect tab.count(css(".point")) == 3
  pick(tab, "1.03", "Restore")
  expect tab.texts(css(".runs .status"))[1] == "Corrected"
}

test "runs can be put in order, and deleted" {
  tab = open_with(drifting_season(), screen: "log")
  pick(tab, "1.04", "Move earlier")
  expect tab.texts(css(".runs .figure")) == ["–", "+1.33", "+2.67", "–"]
  pick(tab, "1.02", "Delete")
  expect tab.texts(css(".runs .figure")) == ["–", "+3.00", "–"]
}

const split_here = "Split session here"

// Day 1 has these runs. Fin, Vane and Flap are each built on Launch car, and fit one part.
fn open_day_1(runs: [(Text, Reading)]) -> BrowserTab {
  var season = bare_season()
  for name in ["Fin", "Vane", "Flap"] {
    _ = season.add_config(name, baseline, Change { fitted: Set.of([Text(name)]) }, :floor)
  }

  date = time.Date.of(2027, 1, 4) else panic("that's a date")
  session = season.add_session("Day 1", date, baseline)
  for (name, downforce) in runs {
    _ = season.log_run(session, season.config_named(name) else panic("no such car"), downforce, 100)
  }

  open_with(season, screen: "log")
}

// The balance was re-zeroed before the fifth run.
const jump_at_reference: List<(Text, Reading)> = [
  ("Launch car", 400), ("Fin", 400.55), ("Fin", 400.75), ("Launch car", 400.30),
  ("Launch car", 402.30), ("Vane", 402.90), ("Launch car", 402.50),
]

// Each session in the log's order, with its runs and any provisional ones.
fn sessions(tab: BrowserTab) -> List<Text> {
  List.filled_by(tab.count(css(".sessions a")), i => {
    link = ".sessions a:nth-last-of-type({i + 1})"
    tab.texts(css("{link} > *")).join(", ").replace("Jan 4 · ", "")
  })
}

// A configuration's gain in downforce, as the Family tree gives it.
fn finding(tab: BrowserTab, name: Str) -> Text {
  tab.click("Family tree")
  tab.click(css(".node text", text: name))
  shown = tab.texts(css(".gains > :first-child dd")).join(", ")
  tab.back()
  tab.back()
  shown
}

test "a split takes a jump out of the scatter, and one Undo takes it back" {
  tab = open_day_1(jump_at_reference)
  expect tab.has_text(css(".season-bar p"), "7 runs · scatter 1.11")
  expect ["Fin", "Vane"].all(name => finding(tab, name) == "+0.50 ± 1.36, Within scatter")

  pick(tab, "1.05", split_here)
  expect tab.is_visible("Moved 3 runs to Day 1 (2).")
  expect tab.texts(css("h1, text.run")) == ["Day 1 (2)", "2.01", "2.02", "2.03"]
  expect sessions(tab) == ["1. Day 1, 4 runs", "2. Day 1 (2), 3 runs"]
  expect tab.has_text(css(".season-bar p"), "7 runs · scatter 0.10")
  expect ["Fin", "Vane"].all(name => finding(tab, name) == "+0.50 ± 0.10, Real gain")

  tab.click("Undo")
  expect sessions(tab) == ["1. Day 1, 7 runs"] and tab.is_disabled("Undo")
  expect tab.has_text(css(".season-bar p"), "7 runs · scatter 1.11")
  expect finding(tab, "Vane") == "+0.50 ± 1.36, Within scatter"

  tab.click("Redo")
  expect sessions(tab) == ["1. Day 1, 4 runs", "2. Day 1 (2), 3 runs"]
  expect tab.has_text(css(".season-bar p"), "7 runs · scatter 0.10")
}

test "no run is corrected across a split, and the first half can be given its closing run" {
  tab = open_day_1(
    jump_at_reference[..4] + [("Vane", 400.40), ("Flap", 402.50), ("Launch car", 402.40)]
  )
  expect tab.texts(css(".runs .figure"))[4..6] == ["−0.60", "+0.80"]
  pick(tab, "1.06", split_here)
  expect ["Vane", "Flap"].all(name => finding(tab, name) == "+0.10 ± 0.10, Provisional")
  expect finding(tab, "Fin") == "+0.50 ± 0.10, Real gain"

  tab.click(css("strong", text: "1. Day 1"))
  log_run(tab, "Launch car (reference)", "400.50")
  expect tab.texts(css(".runs .figure"))[4] == "0.00"
  expect tab.texts(css(".runs .status"))[4] == "Corrected"

  // Run 1.04 is now a repeat that's right on its line, so the scatter is smaller.
  expect finding(tab, "Flap") == "+0.10 ± 0.08, Provisional"
}

test "each half can be split again, but not at its first run" {
  tab = open_day_1(jump_at_reference)
  pick(tab, "1.05", split_here)
  pick(tab, "2.03", split_here)
  expect tab.is_visible("Moved 1 run to Day 1 (3).")
  expect sessions(tab)
    == ["1. Day 1, 4 runs", "2. Day 1 (2), 2 runs, 1 provisional", "3. Day 1 (3), 1 run"]
  expect finding(tab, "Vane") == "+0.60 ± 0.10, Provisional"

  // The messages lie over the table's last rows until they fade.
  wait(30s)
  for number in reverse 1..=3 {
    tab.click(css(".sessions a:nth-last-of-type({number})"))
    tab.click("Change run {number}.01")
    expect tab.is_disabled(split_here)
    tab.press("escape")
  }

  pick(tab, "1.04", split_here)
  expect tab.texts(css("h1")) == ["Day 1 (4)"]
  expect tab.texts(css(".sessions strong")).reversed()
    == ["1. Day 1", "2. Day 1 (4)", "3. Day 1 (2)", "4. Day 1 (3)"]
}

test "a moved run stays struck out and keeps its note, after a reload too" {
  tab = open_day_1(jump_at_reference)
  pick(tab, "1.06", "Strike out")
  pick(tab, "1.06", "Edit…")
  tab.type(css("dialog form > label input"), "Tape lifted")
  tab.click("Save")
  pick(tab, "1.05", split_here)
  tab.reload()
  expect sessions(tab) == ["1. Day 1, 4 runs", "2. Day 1 (2), 3 runs"]
  expect tab.texts(css(".runs .status")) == ["Reference", "Struck out", "Reference"]
  expect tab.texts(in_row("2.02", css(".note"))) == ["Tape lifted"]
}

test "a split in mid-season renumbers the later sessions, and Undo shows the rejoined one" {
  tab = open_tab("/?view=log")
  tab.click(css("strong", text: "2. Floor"))
  pick(tab, "2.06", split_here)
  expect tab.texts(css("h1")) == ["Floor (2)"]
  listed = sessions(tab)
  expect listed[1..3]
    == ["2. Floor, Sep 29 · 5 runs", "3. Floor (2), Sep 29 · 6 runs, 2 provisional"]
  expect listed.size == 7 and listed[6].starts_with("7. Whole-car check")
  expect tab.texts(css(".season-bar p")) == ["Kestrel K7 · 52 runs · scatter 0.12 pts"]
  tab.click("Ledger")
  expect tab.texts(css(".totals .figure")) == ["+7.44", "+6.02", "+5.62 ± 0.20"]
  tab.back()
  tab.click("Undo")
  expect tab.texts(css("h1")) == ["Floor"]
}

test "a split in the whole-car check changes what was measured" {
  tab = open_tab("/?view=log")
  pick(tab, "6.04", split_here)
  expect sessions(tab).last() == "7. Whole-car check (2), Dec 15 · 3 runs, 2 provisional"
  tab.click("Ledger")
  expect tab.texts(css(".totals .figure")) == ["+7.49", "+6.05", "+5.59 ± 0.13"]
  expect tab.texts(css("h1")) == ["The gains don't add up."]
}

test "a menu that's open while another tab splits its session splits what's left" {
  tab = open_day_1(jump_at_reference)
  other = open_tab("/?view=log")
  other.click(css(".sessions a"))
  other.click("Change run 1.03")
  pick(tab, "1.05", split_here)
  other.click(split_here)
  expect other.is_visible("Moved 2 runs to Day 1 (3).")
  expect tab.texts(css(".sessions strong")).reversed()
    == ["1. Day 1", "2. Day 1 (3)", "3. Day 1 (2)"]
  expect tab.has_text(css(".season-bar p"), "7 runs") and tab.is_disabled("Undo")
}
