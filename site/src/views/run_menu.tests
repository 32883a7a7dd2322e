import test_tabs { BrowserTab, css }
import ./helpers { drifting_season, open_with }

with test_tabs

fn pick(tab: BrowserTab, run: Str, item: Str) {
  tab.click("Change run {run}")
  tab.click(item)
}

test "correcting a reference run corrects the runs that lean on it" {
  tab = open_with(drifting_season(), screen: "log")
  pick(tab, "1.01", "Edit…")
  tab.type(css("dialog .pair label:first-child input"), "401")
  tab.type(css("dialog form > label input"), "Misread")
  tab.click("Save")
  expect tab.texts(css(".runs .figure")) == ["–", "+0.50", "–", "+2.00"]
  expect tab.texts(css(".runs .note")) == ["Misread"]
}

test "an edit that's abandoned changes nothing, and isn't there the next time" {
  tab = open_with(drifting_season(), screen: "log")
  pick(tab, "1.01", "Edit…")
  tab.type(css("dialog .pair label:first-child input"), "401")
  tab.press("escape")
  expect tab.is_disabled("Undo")
  pick(tab, "1.01", "Edit…")
  expect tab.value(css("dialog .pair label:first-child input")) == "400.00"
}

test "striking out a reference run makes its neighbors provisional again" {
  tab = open_with(drifting_season(), screen: "log")
  pick(tab, "1.03", "Strike out")
  expect tab.texts(css(".runs .status"))
    == ["Reference", "Provisional", "Struck out", "Provisional"]
  expect tab.count(css(".point")) == 3
  pick(tab, "1.03", "Restore")
  expect tab.texts(css(".runs .status"))[1] == "Corrected"
}

test "runs can be put in order, and deleted" {
  tab = open_with(drifting_season(), screen: "log")
  pick(tab, "1.04", "Move earlier")
  expect tab.texts(css(".runs .figure")) == ["–", "+1.33", "+2.67", "–"]
  pick(tab, "1.02", "Delete")
  expect tab.texts(css(".runs .figure")) == ["–", "+3.00", "–"]
}
