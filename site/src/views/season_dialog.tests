import json
import test_tabs { css, open_tab, role }
import ../example { example_season }
import ../rules/family { baseline }
import ../rules/fixtures { fit, log_session }
import ./helpers { drifting_season, fit_part, log_run, open_with }

with test_tabs

test "a newcomer goes from the example to a real gain of their own" {
  set_time_limit(120s)
  tab = open_tab("/")
  tab.click("Start your own")
  tab.click("Start season")
  expect tab.texts(role(:alert)) == ["Give the season a title."]
  tab.type("Title", "Club racer")
  tab.click("Start season")
  tab.click("New session")
  tab.click("Start session")
  log_run(tab, "Launch car (reference)", "200")
  tab.click("New configuration")
  fit_part(tab, "Splitter")
  tab.click("Add configuration")
  log_run(tab, "Splitter", "203.1")
  log_run(tab, "Splitter", "203.9")
  log_run(tab, "Launch car (reference)", "203")
  tab.click("Family tree")
  tab.click(css(".node text", text: "Splitter"))
  tab.click("Adopt")
  tab.click("Ledger")
  tab.reload()
  expect tab.texts(css("h1")) == ["The gains add up."]
  expect tab.texts(css(".totals .figure")) == ["+2.00", "+2.00", "+2.00 ± 0.20"]
  expect tab.texts(css(".season-bar p")) == ["Club racer · 4 runs · scatter 0.20 pts"]
  expect not tab.is_visible("Start your own")
}

test "the cost of drag changes the net gain" {
  tab = open_with(drifting_season(), screen: "log")
  tab.click("Net")
  tab.click("Season")
  tab.click("Settings…")
  tab.type(css("dialog input[inputmode=decimal]"), "6")
  tab.click("Save")
  expect tab.texts(css(".runs .figure"))[1] == "−0.20"
}

// The fin gains 1.00 of downforce for 0.20 of drag, which would be +0.40 at the default cost.
test "every screen works out the net gain at the season's own cost of drag" {
  var season = drifting_season()
  season.settings.drag_cost = 7.5
  season.adopt(1)
  tab = open_with(season, screen: "tree")
  for measure in ["Downforce", "Drag saved", "Net"] {
    tab.click(role(:button, measure))
    expect tab.texts(css(".gains .figure")) == ["+1.00", "−0.20", "−0.50"]
  }

  expect tab.texts(css(".samples li")) == ["Run 1.02 −0.50"]
  expect tab.attribute(role(:button, "Net"), "data-tip") == "Downforce, less 7.50 × drag"
  tab.click("Ledger")
  expect tab.texts(css(".totals .figure")) == ["−0.50", "−0.50", "−0.50"]
  tab.click("Run log")
  expect tab.texts(css(".point text")) == ["−0.50", "−0.25"]
  tab.click("Retests")
  expect tab.texts(css(".history .figure")) == ["−0.50"]
}

test "a person's own season is replaced only if they agree, and Undo brings it back" {
  tab = open_with(drifting_season())
  for answer in ["Cancel", "Replace"] {
    expect tab.texts(css(".season-bar strong")) == ["Test season"]
    tab.click("Season")
    tab.click("Open the example")
    tab.click(answer)
  }

  expect tab.texts(css(".season-bar strong")) == ["Kestrel K7"]
  tab.click("Undo")
  expect tab.texts(css(".season-bar strong")) == ["Test season"]
}

test "runs that were logged in the example aren't thrown away unasked" {
  tab = open_tab("/?view=log")
  log_run(tab, "Nose cape", "342")
  tab.click("Season")
  tab.click("Open the example")
  expect tab.has_text(css(".season-bar p"), "53 runs")
  tab.click("Replace")
  expect tab.has_text(css(".season-bar p"), "52 runs")
}

type Work = nothing | run | deletion | session | configuration | adoption | setting

fn example_after(work: Work) -> Season {
  var season = example_season()
  first = copy season.sessions[0]
  match work {
    :nothing => {}
    :run => _ = season.log_run(first.id, baseline, 341, 98)
    :deletion => season.remove_run(first.runs[1].id)
    :session => log_session(edit season, baseline, [])
    :configuration => _ = fit(edit season, baseline, ["fin"])
    :adoption => season.adopt(baseline)
    :setting => season.settings.drag_cost = 2
  }

  season
}

test "every way of replacing the season warns first, unless it's the example as it came" {
  set_time_limit(120s)
  work = each(Work.all)
  tab = open_with(example_after(work))
  tab.click("Season")
  way = each("New season…", "Open the example", "Download or open…")
  tab.click(way)
  if way == "Download or open…" {
    tab.add_file("other.json", "application/json", json.encode(drifting_season()))
    tab.type("Choose a file", "other.json")
  }

  expect tab.has_text(css("body"), "To keep that, download it first.") == (work != :nothing)
}
