import test_tabs { BrowserTab, css, role }
import ./helpers { fit_part, open_with, worked_season }

with test_tabs

fn open_on(name: Str) -> BrowserTab {
  season = worked_season()
  open_with(
    season,
    screen: "tree&config={season.config_named(name) else panic("it's in the season")}",
  )
}

fn edit_config(tab: BrowserTab, name: Str) {
  tab.click("More for {name}")
  tab.click("Edit…")
}

test "adopting a side branch says what it drops, and moves the ledger" {
  tab = open_on("fin")
  expect tab.texts(css(".drops")) == ["Adopting this takes 3 steps off the adopted branch."]
  tab.click("Adopt")
  tab.click("Ledger")
  expect tab.texts(css(".steps a")) == ["fin"]
  tab.click("Undo")
  expect tab.texts(css(".steps a")) == ["fence+fin", "vane", "flap"]
}

test "a change that isn't on today's car can be tried there" {
  tab = open_on("fin")
  tab.click("Adopt")
  tab.click(css(".node text", text: "vane"))
  tab.click("Try it on today's car instead")
  tab.click("Add configuration")
  expect tab.texts(css(".panel h2")) == ["vane on fin"]
  expect tab.texts(css(".parts li")) == ["+ vane", "fin", "floor", "old wing"]
  tab.click("Log a run")
  expect tab.value("Configuration") == "{worked_season().stand_in().next_id}"
}

test "correcting the baseline's parts corrects every descendant's" {
  set_time_limit(120s)
  tab = open_on("Launch")
  edit_config(tab, "Launch")
  fit_part(tab, "mirror")
  tab.click("Save")
  tab.click(css(".node text", text: "vane"))
  expect tab.texts(css(".parts li")) == ["+ vane", "fence", "fin", "floor", "mirror", "old wing"]
}

test "a correction that would make a descendant impossible is refused" {
  tab = open_on("vane")
  edit_config(tab, "vane")
  fit_part(tab, "flap")
  tab.click("Save")
  expect tab.texts(role(:alert))
    == ["“flap” would then take off a part that isn't there, or fit one that already is."]
}

test "only a configuration that nothing depends on can be deleted" {
  tab = open_on("fin")
  tab.click("More for fin")
  expect tab.is_disabled("Delete (it's in use)")
  tab.press("escape")
  tab.click("Build on it")
  fit_part(tab, "scoop")
  tab.click("Add configuration")
  tab.click("More for scoop")
  tab.click("Delete")
  expect tab.count(css(".node")) == 6 and tab.texts(css(".panel h2")) == ["flap Today's car"]
}
