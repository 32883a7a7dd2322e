import test_tabs { BrowserTab, css, role, wait }
import ../rules/family { baseline }
import ../rules/fixtures { log_session, measure, new_season, try_out, twin_of }
import ../rules/parts { Change }
import ../rules/runs { Amount }
import ../rules/season { Season }
import ./helpers { drifting_season, fit_part, open_with, worked_season }

with test_tabs

// The axis runs from 2.00 at 24 pixels to 0 at 376, so each unit is 176 pixels.
test "each configuration stands as high as the gains that lead to it" {
  tab = open_with(worked_season(), screen: "tree")
  expect tab.texts(css(".node.adopted text")) == ["Launch", "fence+fin", "vane", "flap"]
  heights =
    List.filled_by(6, i => tab.attribute(css(".node:nth-of-type({i + 1}) .dot"), "cy") else "")
  expect heights == ["376", "200", "235", "182", "174", "68"]

  // The last edge is flap's, which rises from the level of vane.
  expect tab.attribute(css(".edge:last-of-type .rise"), "y1") == "174"
  expect tab.count(css(".edge.adopted")) == 3 and tab.count(css(".edge")) == 5
}

// Each of 250 adopted steps gains 0.10, and 49 more trials on today's car lose that much.
fn season_of_300_configurations() -> Season {
  var season = new_season()
  for step in 1..300 {
    parent = season.current
    change = Change {
      removed: Set.of(if step == 1 { ["old wing"] } else { [season.family.name(parent)] }),
      fitted: Set.of(["wing {step}"]),
    }

    config = season.add_config("wing {step}", parent, change, :rear_wing)
    gain: Amount = if step <= 250 { 0.1 } else { -0.1 }
    log_session(edit season, parent, [(parent, 400), (config, 400 + gain), (parent, 400)])
    if step <= 250 { season.adopt(config) }
  }

  season
}

fn ends_of_axis(tab: BrowserTab) -> List<Text> {
  wait(1s)
  ticks = tab.texts(css(".tick"))
  [ticks[0], ticks[ticks.size - 1]]
}

// About 45 columns are in view at first, and 16 on a phone.
test "the axis fits the configurations in view, as the tree is scrolled or resized" {
  set_time_limit(120s)
  tab = open_with(season_of_300_configurations(), screen: "tree")
  tab.resize(1200, 800)
  expect ends_of_axis(tab) == ["24.00", "25.00"]
  tab.scroll_by(css("#tree-plot"), -540.0, 0.0)
  expect ends_of_axis(tab) == ["20.00", "25.00"]
  tab.scroll_by(css("#tree-plot"), -5000.0, 0.0)
  expect ends_of_axis(tab) == ["0.00", "5.00"]
  expect tab.attribute(css(".node:nth-of-type(26) .dot"), "cy") == "200"
  tab.resize(390, 800)
  expect ends_of_axis(tab) == ["0.00", "2.00"]
}

test "picking a configuration shows its parts and the runs behind its gain" {
  tab = open_with(worked_season(), screen: "tree")
  expect tab.texts(css(".panel h2")) == ["flap Today's car"]
  tab.click(css(".node text", text: "vane"))
  expect tab.texts(css(".parts li")) == ["+ vane", "fence", "fin", "floor", "old wing"]
  expect tab.texts(css(".samples li")) == ["Run 4.02 0.00", "Run 4.03 +0.10"]
  tab.click("Run 4.03")
  expect tab.texts(css(".runs a")) == ["fence+fin", "vane", "vane", "fence+fin"]
}

test "the panel gives downforce, drag and net together" {
  tab = open_with(drifting_season(), screen: "tree&config=1")
  expect tab.texts(css(".gains .figure")) == ["+1.00", "−0.20", "+0.40"]
  expect tab.count(css(".gains .verdict", text: "Scatter unknown")) == 3
}

test "the list hangs the other trials from the adopted branch" {
  tab = open_with(worked_season(), screen: "tree")
  tab.click(role(:tab, "List"))
  expect tab.texts(css(".outline .name.adopted")) == ["Launch", "fence+fin", "vane", "flap"]
  expect tab.texts(css(".outline .figure")) == ["+1.00", "+0.80", "+1.10", "+0.05", "+0.60"]
  tab.click(css(".outline .name", text: "fence"))
  expect tab.texts(css(".panel h2")) == ["fence"]
}

test "a link to a configuration that has gone shows today's car" {
  expect open_with(worked_season(), screen: "tree&config=999").texts(css(".panel h2"))
    == ["flap Today's car"]
}

test "a new configuration is built on today's car, whichever one is picked" {
  tab = open_with(worked_season(), screen: "tree&config=1")
  tab.click("New configuration")
  fit_part(tab, "scoop")
  tab.click("Add configuration")
  expect tab.texts(css(".panel hgroup a")) == ["flap"]
}

test "the panel gives each measure its own scatter and verdict" {
  tab = open_with(worked_season(), screen: "tree")
  expect tab.texts(css(".gains dd"))
    == ["+0.60 ± 0.10", "Real gain", "0.00 ± 0.00", "Within scatter", "+0.60 ± 0.10", "Real gain"]
}

test "the starting car's parts aren't shown as changes" {
  tab = open_with(worked_season(), screen: "tree&config=0")
  expect tab.texts(css(".parts li")) == ["floor", "old wing"]
}

// The axis runs from 2.00 at 24 pixels to 0 at 376.
test "a provisional step stands as high as its rough gain" {
  var season = drifting_season()
  season.remove_run(season.sessions[0].runs[1].id)
  expect open_with(season, screen: "tree").attribute(css("[data-verdict=provisional] .dot"), "cy")
    == "24"
}

// What the panel says of a configuration's downforce.
fn downforce_of(season: Season, config: Int) -> List<Text> {
  tab = open_with(season, screen: "tree&config={config}")
  expect tab.has_text(css(".season-bar p"), "scatter 0.10 pts")
  tab.texts(css(".gains > :first-child dd"))
}

// One car gains 1.00, and then its twin gains `gain`.
fn twins_when_second_gains(gain: Amount) -> List<Text> {
  var season = new_season()
  first = try_out(edit season, baseline, ["fin"], 1)
  twin = twin_of(edit season, first)
  measure(edit season, baseline, twin, gain)
  downforce_of(season, first) + downforce_of(season, twin)
}

test "twins keep their own gains, and each has to beat the difference between them" {
  expect twins_when_second_gains(-1)
    == ["+1.00 ± 2.00", "Within scatter", "−1.00 ± 2.00", "Within scatter"]
  expect twins_when_second_gains(0.7) == ["+1.00 ± 0.30", "Real gain", "+0.70 ± 0.30", "Real gain"]
}

test "a twin's provisional run widens no scatter" {
  var season = new_season()
  first = try_out(edit season, baseline, ["fin"], 1)
  twin = twin_of(edit season, first)
  log_session(edit season, baseline, [(baseline, 400), (twin, 399)])
  expect downforce_of(season, first) == ["+1.00 ± 0.10", "Real gain"]
  expect downforce_of(season, twin) == ["−1.00 ± 0.10", "Provisional"]
}
