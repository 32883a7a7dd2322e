import test_tabs { css, role }
import ./helpers { drifting_season, open_with }

with test_tabs

test "pasted runs are logged all together or not at all, and undone as one" {
  tab = open_with(drifting_season(), screen: "log")
  tab.click("Paste runs")
  tab.type(css("textarea"), "Fin\t405\t100\nLunch\t405\t100")
  tab.click("Log these runs")
  expect tab.texts(role(:alert))
    == ["Row 2 names “Lunch”, which isn't a configuration yet. Nothing was logged."]
  tab.type(css("textarea"), "Fin\t405\t100\nLaunch\t405\t100")
  tab.click("Log these runs")
  expect tab.texts(css(".runs .figure")) == ["–", "+1.00", "–", "+1.00", "+1.00", "–"]
  tab.click("Undo")
  expect tab.count(css(".runs .figure")) == 4
}

test "a paste whose ditto marks swallow a run logs nothing" {
  tab = open_with(drifting_season(), screen: "log")
  tab.click("Paste runs")
  tab.type(css("textarea"), "Launch\t400\t100\tNew tape\nFin\t400.5\t100\t\"\nFin\t399.5\t100\t\"")
  tab.click("Log these runs")
  expect tab.texts(role(:alert))
    == ["Row 2 has a quotation mark or a line break out of place. Nothing was logged."]
  expect tab.count(css(".runs .figure")) == 4
}
