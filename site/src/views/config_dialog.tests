import test_tabs { BrowserTab, css, role }
import ./helpers { fit_part, open_with, worked_season }

with test_tabs

fn open_dialog(parent: Str) -> BrowserTab {
  tab = open_with(worked_season(), screen: "log")
  tab.click("New configuration")
  tab.type("Built on", parent)
  tab
}

test "a swap is previewed, named after its part, and chosen for the next run" {
  tab = open_dialog("fin")
  tab.type("Take off", "old")
  tab.click(role(:option, "old wing"))
  fit_part(tab, "New wing")
  expect tab.texts(css(".parts li")) == ["+ New wing", "− old wing", "fin", "floor"]
  tab.click("Add configuration")
  tab.type("Downforce (pts)", "400")
  tab.type("Drag (pts)", "100")
  tab.click("Log run")
  expect tab.texts(css(".runs a")).last() == "New wing"
}

test "parts are combined by borrowing their changes" {
  tab = open_dialog("Launch")
  tab.type("Borrow a change", "fin")
  expect tab.value("Area of the car") == "floor"
  tab.type("Borrow a change", "vane")
  expect tab.texts(css(".parts li")) == ["+ fin", "+ vane", "floor", "old wing"]
  expect tab.value("Area of the car") == "several" and tab.value("Borrow a change") == ""
}

test "a change that's empty, impossible or misnamed is refused" {
  tab = open_dialog("fin")
  tab.click("Add configuration")
  expect tab.texts(role(:alert)) == ["Take off or fit at least one part."]
  fit_part(tab, "FIN")
  tab.click("Add configuration")
  expect tab.texts(role(:alert)) == ["fin is already on that car."]
  tab.type("Built on", "Launch")
  expect tab.texts(css(".preview .warning")) == [
    "fin has the same parts, so the two are twins. Each keeps its own gain, but a difference between them counts as scatter for both. It leaves the season's scatter alone, and only a session's reference configuration brackets a run.",
  ]
  tab.click("Add configuration")
  expect tab.texts(role(:alert)) == ["Another configuration already has that name."]
  tab.click("Cancel")
  expect tab.is_disabled("Undo")
}

test "a part that's typed but not entered is still fitted" {
  tab = open_dialog("Launch")
  tab.type("Fit", "scoop")
  tab.click("Add configuration")
  expect tab.count(css("#next-config option", text: "scoop")) == 1
}

test "a part to take off that's misspelled isn't silently left on" {
  tab = open_dialog("Launch")
  tab.type("Take off", "old wnig")
  tab.click("Add configuration")
  expect tab.texts(role(:alert)) == ["old wnig can't be taken off, since it isn't on that car."]
}
