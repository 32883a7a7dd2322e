import test_tabs { BrowserTab, css, open_tab, role }
import ../rules/fixtures { new_season }
import ./helpers { drifting_season, log_run, open_with, worked_season }

with test_tabs

test "a closing reference run turns a provisional run into a corrected one" {
  tab = open_with(drifting_season(), screen: "log")
  expect tab.has_text(css(".advice"), "1 run is waiting for a closing reference run.")
  tab.click("Choose the reference car")
  expect tab.is_focused("Downforce (pts)")
  tab.type("Downforce (pts)", "404")
  tab.type("Drag (pts)", "100.4")
  tab.click("Log run")
  expect tab.texts(css(".runs .figure")) == ["–", "+1.00", "–", "+1.00", "–"]
  expect tab.count(css(".advice")) == 0
  tab.reload()
  expect tab.texts(css(".runs .status"))[3] == "Corrected"
}

test "a half-filled form logs nothing, and keeps what was typed" {
  tab = open_with(drifting_season(), screen: "log")
  tab.type("Downforce (pts)", "404")
  tab.click("Log run")
  expect tab.texts(role(:alert)) == ["Choose the configuration that was run."]
  tab.type("Configuration", "Fin")
  tab.click("Log run")
  expect tab.texts(role(:alert)) == ["Enter both the downforce and the drag."]
  tab.type("Drag (pts)", "lots")
  tab.click("Log run")
  expect tab.count(css(".runs .status")) == 4 and tab.value("Downforce (pts)") == "404"
}

test "a reading that's been typed outlasts a look at the family tree" {
  tab = open_with(drifting_season(), screen: "log")
  tab.type("Downforce (pts)", "404.25")
  tab.click("Family tree")
  tab.click("Run log")
  expect tab.value("Downforce (pts)") == "404.25"
}

test "a half-entered run is kept wherever one goes, until it's logged" {
  set_time_limit(120s)
  tab = open_with(worked_season(), screen: "log")
  entered = [
    ("Configuration", "1"), ("Downforce (pts)", "404.25"), ("Drag (pts)", "99.75"), ("Note", "Wet"),
  ]
  for (field, text) in entered { tab.type(field, text) }
  tab.click(each("Ledger", "Family tree", "Combinations", "Retests", css(".sessions a:last-child")))
  tab.click("Run log")
  for (field, text) in entered { expect tab.value(field) == text }
  tab.click("Log run")
  for (field, _) in entered { expect tab.value(field) == "" }
}

test "pressing Log run twice logs one run" {
  tab = open_with(drifting_season(), screen: "log")
  log_run(tab, "Fin", "405")
  tab.click("Log run")
  expect tab.count(css(".runs .status")) == 5
}

test "a logged run can be undone and redone" {
  tab = open_with(drifting_season(), screen: "log")
  expect tab.is_disabled("Undo")
  log_run(tab, "Fin", "405")
  tab.click("Undo")
  expect tab.count(css(".runs .status")) == 4 and tab.is_visible("Undid logging run 1.05.")
  tab.press_in("Redo", "control+shift+z")
  expect tab.count(css(".runs .status")) == 5
}

test "two tabs that log in turn keep both runs, and neither can undo the other's" {
  one = open_with(drifting_season(), screen: "log")
  other = open_tab("/?view=log")
  one.type("Downforce (pts)", "407")
  log_run(other, "Fin", "405")
  one.type("Configuration", "Fin")
  one.type("Drag (pts)", "100")
  one.click("Log run")
  expect other.texts(css(".runs .figure"))[4..] == ["+3.00", "+5.00"]
  expect other.is_disabled("Undo")
}

test "a run's dialog doesn't put back a reading that another tab has corrected" {
  one = open_with(drifting_season(), screen: "log")
  other = open_tab("/?view=log")
  for tab in [one, other] {
    tab.click("Change run 1.02")
    tab.click("Edit…")
  }

  other.type(css("dialog .pair label:first-child input"), "402.5")
  other.click("Save")
  one.type(css("dialog form > label input"), "Wet")
  one.click("Save")
  expect other.texts(css(".runs .reading"))[2] == "402.50"
}

test "a session is started, renamed, deleted and brought back" {
  tab = open_with(new_season(), screen: "log")
  tab.click("New session")
  tab.type("Title", "Shakedown")
  tab.click("Start session")
  expect tab.has_text(css(".advice"), "Open with the reference car.")
  tab.click("Edit session")
  tab.type("Title", "Baseline day")
  tab.type("Date", "")
  tab.click("Save")
  expect tab.texts(role(:alert)) == ["Enter the session's date."]
  tab.type("Date", "2027-02-03")
  tab.click("Save")
  expect tab.texts(css("h1 + p")) == ["Feb 3, 2027 · The reference car is Launch"]
  tab.click("Edit session")
  tab.click("Delete session")
  expect tab.texts(css("h1")) == ["No sessions yet"]
  tab.click("Undo")
  expect tab.texts(css("h1")) == ["Baseline day"]
}

test "the form lists the parts that should be on the model" {
  tab = open_with(worked_season(), screen: "log")
  tab.type("Configuration", "fin")
  expect tab.texts(css(".parts li")) == ["− fence", "− vane", "− flap", "fin", "floor", "old wing"]
}

test "a reference run between two others shows how far off their line it is" {
  tab = open_with(drifting_season(), screen: "log")
  log_run(tab, "Launch (reference)", "404.5")
  expect tab.texts(css(".runs .status small")) == ["off by 0.25"]
  expect tab.texts(css(".season-bar p")) == ["Test season · 5 runs · scatter 0.25 pts"]
}
