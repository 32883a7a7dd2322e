import test_tabs { BrowserTab, css }
import ../rules/family { baseline }
import ../rules/fixtures { new_season }
import ../rules/runs { Run }
import ./helpers { drifting_season, open_with, worked_season }

with test_tabs

test "each run shows its gain on the reference, with the drift taken out" {
  tab = open_with(drifting_season(), screen: "log")
  expect tab.texts(css(".runs .figure")) == ["–", "+1.00", "–", "+2.00"]
  expect tab.texts(css(".runs .status")) == ["Reference", "Corrected", "Reference", "Provisional"]
  tab.click("Drag saved")
  expect tab.texts(css(".runs .figure")) == ["–", "−0.20", "–", "−0.30"]
  tab.click("Net")
  expect tab.texts(css(".runs .figure")) == ["–", "+0.40", "–", "+1.10"]
}

fn of_points(tab: BrowserTab, part: Str, attribute: Str) -> List<Text> {
  List.filled_by(
    4,
    i => tab.attribute(css("g.point:nth-of-type({i + 1}) {part}"), attribute) else "",
  )
}

// The axis runs from 24 pixels down to 236, so on the first plot each unit is 53 pixels.
test "the chart plots the readings, and then the gains" {
  tab = open_with(drifting_season(), screen: "log")
  expect tab.texts(css(".tick")) == ["400.00", "401.00", "402.00", "403.00", "404.00"]
  expect of_points(tab, "circle", "cy") == ["236", "130", "130", "24"]
  expect of_points(tab, ".stem", "y1") == ["236", "183", "130", "130"]
  expect tab.texts(css(".point.provisional text")) == ["+2.00"]
  expect ["x1", "y1", "x2", "y2"].map(end => tab.attribute(css(".trend"), end) else "")
    == ["12.5%", "236", "62.5%", "130"]
  tab.click("Drift removed")
  expect of_points(tab, "circle", "cy") == ["236", "130", "236", "24"]
}

test "drag is plotted as the balance read it" {
  tab = open_with(drifting_season(), screen: "log")
  tab.click("Drag saved")
  expect tab.texts(css(".tick")).first() == "100.00" and tab.texts(css(".tick")).last() == "100.50"
  expect of_points(tab, ".stem", "y1") == ["236", "194", "151", "151"]
}

test "the log opens on the latest session, and Back returns to it" {
  tab = open_with(worked_season(), screen: "log")
  expect tab.texts(css("text.run")) == ["6.01", "6.02", "6.03", "6.04"]
  tab.click(css("strong", text: "2. Session"))
  expect tab.texts(css(".runs a")) == ["Launch", "fence", "fence", "Launch"]
  tab.back()
  expect tab.texts(css(".runs a")) == ["flap", "Launch", "Launch", "flap"]
}

test "the log shows the readings as they were entered, and counts the provisional runs" {
  var season = drifting_season()
  _ = season.log_run(season.sessions[0].id, 1, 405, 100.6)
  tab = open_with(season, screen: "log")
  expect tab.texts(css(".reading"))[..4] == ["400.00", "100.00", "402.00", "100.30"]
  expect tab.texts(css(".sessions small")) == ["Jan 4 · 5 runs", "2 provisional"]
}

test "an empty log says what a session is" {
  expect open_with(new_season(), screen: "log").texts(css("h1")) == ["No sessions yet"]
}

test "a provisional run is marked in the table and the chart, even with no reference run at all" {
  var season = drifting_season()
  tab = open_with(season, screen: "log")
  expect tab.texts(css(".runs .warning")) == ["+2.00", "Provisional"]

  for run in copy season.sessions[0].runs {
    if run.config == baseline { season.amend_run(run, Run { ..run, is_struck_out: true }) }
  }

  bare = open_with(season, screen: "log")
  expect bare.texts(css(".runs .warning")) == ["–", "Provisional", "–", "Provisional"]
  expect bare.count(css(".point.provisional")) == 2
  expect bare.texts(css(".sessions .warning")) == ["2 provisional"]
  expect bare.has_text(css(".advice"), "Open with the reference car.")
}
