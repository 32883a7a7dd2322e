import json
import test_tabs { css, open_tab, role }
import ./rules/family { Entry }
import ./rules/runs { Run }
import ./rules/season { Season }
import ./views/helpers { drifting_season, log_run, long_season, open_with, worked_season }

with test_tabs

test "the first visit opens on the example, whose gains don't add up" {
  tab = open_tab("/")
  expect tab.texts(css("h1")) == ["The gains don't add up."]
  expect tab.texts(css(".season-bar p")) == ["Kestrel K7 · 52 runs · scatter 0.11 pts"]
}

test "README.md's example works as it's shown" {
  set_time_limit(120s)
  tab = open_tab("/")
  tab.click("Start your own")
  tab.type("Title", "My season")
  tab.click("Start season")
  tab.click("Import a sheet")
  tab.type(css("textarea"), """
    Session,Date,Configuration,Parts,Downforce,Drag
    Day 1,2027-01-04,Base,Nose,400.00,100.00
    Day 1,2027-01-04,Fin,Nose; Fin,401.05,100.00
    Day 1,2027-01-04,Fin,Nose; Fin,401.25,100.00
    Day 1,2027-01-04,Vane,Nose; Vane,401.10,100.00
    Day 1,2027-01-04,Both,Nose; Vane; Fin,401.60,100.00
    Day 1,2027-01-04,Base,Nose,400.50,100.00
    """)
  tab.click("Import")
  expect tab.texts(css(".runs .figure")) == ["–", "+0.95", "+1.05", "+0.80", "+1.20", "–"]
  expect tab.has_text(css(".season-bar p"), "scatter 0.10 pts")
  tab.click("Family tree")
  tab.click(css(".node text", text: "Both"))
  tab.click("Adopt")
  tab.click("Ledger")
  expect tab.texts(css("h1, .explanation")) == [
    "The gains don't add up.",
    "0.60 pts of what the parts promised is missing from the whole car. Scatter could explain only 0.18.",
  ]
  expect tab.texts(css(".totals dt, .totals .figure")) == [
    "Promised by the parts", "+1.80",
    "Booked step by step", "+1.20",
    "Measured on the whole car", "+1.20 ± 0.10",
  ]
  tab.click("Combinations")
  expect tab.texts(css(".bars dt, .bars .figure")) == ["Fin alone", "+1.00", "On Vane", "+0.40"]
}

test "the method is explained from any screen" {
  tab = open_tab("/?view=retests")
  tab.click("How it works")
  expect tab.count(css("dialog h3")) == 5
  expect tab.has_text(css("dialog"), "own scatter is at least the largest difference")
  tab.click("Close")
  expect tab.count(css("dialog h3")) == 0
}

test "every screen fits a phone" {
  tab = open_tab("/")
  tab.resize(360, 740)
  for screen in place.Screen.all {
    tab.click(screen.label)
    expect not tab.overflows_horizontally(css("html"))
  }
}

test "a season of a thousand runs is totalled, and takes another" {
  set_time_limit(120s)
  tab = open_with(long_season(40))
  expect tab.texts(css(".totals .figure")) == ["+40.00", "+28.00", "Not yet"]
  tab.click("Run log")
  log_run(tab, "part 39.0", "400")
  expect tab.has_text(css(".season-bar p"), "1,001 runs")
}

// Each thing that has a dialog to edit it, with the screen and the clicks that open that.
table Editable  | screen: Str     | clicks: List<Text> {
  run           | "log"           | ["Change run 1.02", "Edit…"]
  session       | "log"           | ["Edit session"]
  configuration | "tree&config=1" | ["More for Fin", "Edit…"]
  settings      | "ledger"        | ["Season", "Settings…"]
}

fn season_with_edited(edited: Editable) -> Season {
  var season = drifting_season()
  (session, fin) = (copy season.sessions[0], copy season.family.entry(1))
  match edited {
    :run => season.amend_run(session.runs[1], Run { ..session.runs[1], downforce: 402.5 })
    :session => season.amend_session(session, session.title, session.date, fin.id)
    :configuration => season.amend_config(fin, Entry { ..fin, area: :diffuser })
    :settings => season.settings.drag_cost = 2
  }

  season
}

test "no dialog erases what another tab saved meanwhile, or is held up by other work" {
  set_time_limit(120s)
  (opened, edited) = (each(Editable.all), each(Editable.all))
  tab = open_with(drifting_season(), screen: opened.screen)
  for label in opened.clicks { tab.click(label) }
  tab.store(:local, "season", json.encode(season_with_edited(edited)))
  tab.click("Save")
  expect json.try_decode<Season>(tab.stored(:local, "season") else "") == season_with_edited(edited)
  expect tab.count(role(:alert)) == if opened == edited { 1 } else { 0 }
}

fn use_at_random(screen: place.Screen) {
  open_with(worked_season(), screen: screen.name).run_random_steps(40)
}

test "random use from the ledger breaks nothing" {
  set_time_limit(120s)
  use_at_random(:ledger)
}

test "random use from the run log breaks nothing" {
  set_time_limit(120s)
  use_at_random(:log)
}

test "random use from the family tree breaks nothing" {
  set_time_limit(120s)
  use_at_random(:tree)
}

test "random use from the combinations breaks nothing" {
  set_time_limit(120s)
  use_at_random(:combinations)
}

test "random use from the retests breaks nothing" {
  set_time_limit(120s)
  use_at_random(:retests)
}
