import json
import test_tabs { BrowserTab, css, open_tab, role, wait }
import ../example { example_season }
import ../rules/family { baseline }
import ../rules/fixtures { fit, log_session }
import ./helpers { drifting_season, fit_part, log_run, open_with }

with test_tabs

test "a newcomer goes from the example to a real gain of their own" {
  set_time_limit(120s)
  tab = open_tab("/")
  tab.click("Start your own")
  tab.click("Start season")
  expect tab.texts(role(:alert)) == ["Give the season a title."]
  tab.type("Title", "Club racer")
  tab.click("Start season")
  tab.click("New session")
  tab.click("Start session")
  log_run(tab, "Launch car (reference)", "200")
  tab.click("New configuration")
  fit_part(tab, "Splitter")
  tab.click("Add configuration")
  log_run(tab, "Splitter", "203.1")
  log_run(tab, "Splitter", "203.9")
  log_run(tab, "Launch car (reference)", "203")
  tab.click("Family tree")
  tab.click(css(".node text", text: "Splitter"))
  tab.click("Adopt")
  tab.click("Ledger")
  tab.reload()
  expect tab.texts(css("h1")) == ["The gains add up."]
  expect tab.texts(css(".totals .figure")) == ["+2.00", "+2.00", "+2.00 ± 0.20"]
  expect tab.texts(css(".season-bar p")) == ["Club racer · 4 runs · scatter 0.20 pts"]
  expect not tab.is_visible("Start your own")
}

test "the cost of drag changes the net gain" {
  tab = open_with(drifting_season(), screen: "log")
  tab.click("Net")
  tab.click("Season")
  tab.click("Settings…")
  tab.type(css("dialog input[inputmode=decimal]"), "6")
  tab.click("Save")
  expect tab.texts(css(".runs .figure"))[1] == "−0.20"
}

// The fin gains 1.00 of downforce for 0.20 of drag, which would be +0.40 at the default cost.
test "every screen works out the net gain at the season's own cost of drag" {
  var season = drifting_season()
  season.settings.drag_cost = 7.5
  season.adopt(1)
  tab = open_with(season, screen: "tree")
  for measure in ["Downforce", "Drag saved", "Net"] {
    tab.click(role(:button, measure))
    expect tab.texts(css(".gains .figure")) == ["+1.00", "−0.20", "−0.50"]
  }

  expect tab.texts(css(".samples li")) == ["Run 1.02 −0.50"]
  expect tab.attribute(role(:button, "Net"), "data-tip") == "Downforce, less 7.50 × drag"
  tab.click("Ledger")
  expect tab.texts(css(".totals .figure")) == ["−0.50", "−0.50", "−0.50"]
  tab.click("Run log")
  expect tab.texts(css(".point text")) == ["−0.50", "−0.25"]
  tab.click("Retests")
  expect tab.texts(css(".history .figure")) == ["−0.50"]
}

test "a person's own season is replaced only if they agree, and Undo brings it back" {
  tab = open_with(drifting_season())
  for answer in ["Cancel", "Replace"] {
    expect tab.texts(css(".season-bar strong")) == ["Test season"]
    tab.click("Season")
    tab.click("Open the example")
    tab.click(answer)
  }

  expect tab.texts(css(".season-bar strong")) == ["Kestrel K7"]
  tab.click("Undo")
  expect tab.texts(css(".season-bar strong")) == ["Test season"]
}

test "runs that were logged in the example aren't thrown away unasked" {
  tab = open_tab("/?view=log")
  log_run(tab, "Nose cape", "342")
  tab.click("Season")
  tab.click("Open the example")
  expect tab.has_text(css(".season-bar p"), "53 runs")
  tab.click("Replace")
  expect tab.has_text(css(".season-bar p"), "52 runs")
}

type Work = nothing | run | deletion | session | configuration | adoption | setting

fn example_after(work: Work) -> Season {
  var season = example_season()
  first = copy season.sessions[0]
  match work {
    :nothing => {}
    :run => _ = season.log_run(first.id, baseline, 341, 98)
    :deletion => season.remove_run(first.runs[1].id)
    :session => log_session(edit season, baseline, [])
    :configuration => _ = fit(edit season, baseline, ["fin"])
    :adoption => season.adopt(baseline)
    :setting => season.settings.drag_cost = 2
  }

  season
}

test "every way of replacing the season warns first, unless it's the example as it came" {
  set_time_limit(120s)
  work = each(Work.all)
  tab = open_with(example_after(work))
  tab.click("Season")
  way = each("New season…", "Open the example", "Download or open…")
  tab.click(way)
  if way == "Download or open…" {
    tab.add_file("other.json", "application/json", json.encode(drifting_season()))
    tab.type("Choose a file", "other.json")
  }

  expect tab.has_text(css("body"), "To keep that, download it first.") == (work != :nothing)
}

test "a saved season that can't be read is reported" {
  tab = open_tab("/")
  expect tab.count(role(:alert)) == 0
  tab.store(:local, "season", "[1, 2")
  tab.reload()
  expect tab.has_text(role(:alert), "couldn't be read")
}

fn start_season(tab: BrowserTab, title: Str) {
  tab.click("Season")
  tab.click("New season…")
  tab.type("Title", title)
  tab.click("Start season")
}

// Takes each download of an unreadable season that the Season menu offers.
fn rescued_by_menu(tab: BrowserTab) -> List<Text> {
  before = tab.downloads().size
  tab.click("Season")
  labels = tab.texts(role(:menuitem)).filter(label => label.contains("unreadable"))
  tab.press("escape")
  for label in labels {
    tab.click("Season")
    tab.click(role(:menuitem, label))
    wait(1s)
  }

  tab.downloads()[before..].map(file => file.text())
}

test "a saved season that can't be read can be downloaded, even after a new one is started" {
  tab = open_tab("/")
  tab.store(:local, "season", `{"settings": oops`)
  tab.reload()
  tab.click("Download the unreadable text")
  expect tab.downloads().map(file => file.text()) == [`{"settings": oops`]
  start_season(tab, "Fresh")
  tab.reload()
  expect not tab.is_visible("Download the unreadable text")
  expect rescued_by_menu(tab) == [`{"settings": oops`]
}

test "a browser that never had an unreadable season offers none" {
  tab = open_tab("/")
  expect not tab.is_visible("Download the unreadable text") and rescued_by_menu(tab).is_empty()
  start_season(tab, "Fresh")
  tab.reload()
  expect not tab.is_visible("Download the unreadable text") and rescued_by_menu(tab).is_empty()
}

table Damage | text: Str {
  cut_short  | `{"settings": {"title": "K7`
  empty      | ""
  odd_bytes  | "\u{feff} Größe −1\r\n\n"
  wrong_type | "[1, 2]"
}

// The damage is another tab's write, so the page hears of it without a reload.
type Mishap = spoil(Damage) | save | reload

fn expect_rescue_after_each(mishaps: [Mishap]) {
  tab = open_tab("/?view=log")
  var held = Set<Text>(), unreadable: Text? = none
  for mishap in mishaps {
    match mishap {
      :spoil(damage) => {
        tab.store(:local, "season", damage.text)
        unreadable = Text(damage.text)
      }
      :save => {
        log_run(tab, "Nose cape", "342")
        if unreadable.take() is some(text) { held.add(text) }
      }
      :reload => tab.reload()
    }

    expect tab.is_visible("Download the unreadable text") == (unreadable is not none)
    var all = copy held
    if unreadable is some(text) {
      tab.click("Download the unreadable text")
      expect tab.downloads().last()?.text() == text
      all.add(text)
    }

    expect rescued_by_menu(tab).sorted() == all.keys().sorted()
  }
}

test "every unreadable text that the browser holds is offered unchanged, whatever has followed" {
  set_time_limit(120s)
  var mishaps: List<Mishap> = [:spoil(:odd_bytes)]
  for damage in [Damage.empty, :cut_short, :odd_bytes] {
    mishaps.push(each(Mishap.spoil(damage), :save, :reload))
  }

  expect_rescue_after_each(mishaps)
}

test "a season that's spoiled after saves, time and again, can be rescued each time" {
  set_time_limit(120s)
  expect_rescue_after_each([
    :save, :save, :spoil(:wrong_type), :save, :spoil(:empty), :save, :spoil(:cut_short), :reload,
  ])
}
