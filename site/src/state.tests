// What the page does with a saved season that it can't read.
import test_tabs { BrowserTab, open_tab, role, wait }
import ./views/helpers { log_run }

with test_tabs

test "a saved season that can't be read is reported" {
  tab = open_tab("/")
  expect tab.count(role(:alert)) == 0
  tab.store(:local, "season", "[1, 2")
  tab.reload()
  expect tab.has_text(role(:alert), "couldn't be read")
}

fn start_season(tab: BrowserTab, title: Str) {
  tab.click("Season")
  tab.click("New season…")
  tab.type("Title", title)
  tab.click("Start season")
}

// Takes each download of an unreadable season that the Season menu offers.
fn rescued_by_menu(tab: BrowserTab) -> List<Text> {
  before = tab.downloads().size
  tab.click("Season")
  labels = tab.texts(role(:menuitem)).filter(label => label.contains("unreadable"))
  tab.press("escape")
  for label in labels {
    tab.click("Season")
    tab.click(role(:menuitem, label))
    wait(1s)
  }

  tab.downloads()[before..].map(file => file.text())
}

test "a saved season that can't be read can be downloaded, even after a new one is started" {
  tab = open_tab("/")
  tab.store(:local, "season", `{"settings": oops`)
  tab.reload()
  tab.click("Download the unreadable text")
  expect tab.downloads().map(file => file.text()) == [`{"settings": oops`]
  start_season(tab, "Fresh")
  tab.reload()
  expect not tab.is_visible("Download the unreadable text")
  expect rescued_by_menu(tab) == [`{"settings": oops`]
}

test "a browser that never had an unreadable season offers none" {
  tab = open_tab("/")
  expect not tab.is_visible("Download the unreadable text") and rescued_by_menu(tab).is_empty()
  start_season(tab, "Fresh")
  tab.reload()
  expect not tab.is_visible("Download the unreadable text") and rescued_by_menu(tab).is_empty()
}

table Damage | text: Str {
  cut_short  | `{"settings": {"title": "K7`
  empty      | ""
  odd_bytes  | "\u{feff} Größe −1\r\n\n"
  wrong_type | "[1, 2]"
}

// The damage is another tab's write, so the page hears of it without a reload.
type Mishap = spoil(Damage) | save | reload

fn expect_rescue_after_each(mishaps: [Mishap]) {
  tab = open_tab("/?view=log")
  var held = Set<Text>(), unreadable: Text? = none
  for mishap in mishaps {
    match mishap {
      :spoil(damage) => {
        tab.store(:local, "season", damage.text)
        unreadable = Text(damage.text)
      }
      :save => {
        log_run(tab, "Nose cape", "342")
        if unreadable.take() is some(text) { held.add(text) }
      }
      :reload => tab.reload()
    }

    expect tab.is_visible("Download the unreadable text") == (unreadable is not none)
    var all = copy held
    if unreadable is some(text) {
      tab.click("Download the unreadable text")
      expect tab.downloads().last()?.text() == text
      all.add(text)
    }

    expect rescued_by_menu(tab).sorted() == all.keys().sorted()
  }
}

test "every unreadable text that the browser holds is offered unchanged, whatever has followed" {
  set_time_limit(120s)
  var mishaps: List<Mishap> = [:spoil(:odd_bytes)]
  for damage in [Damage.empty, :cut_short, :odd_bytes] {
    mishaps.push(each(Mishap.spoil(damage), :save, :reload))
  }

  expect_rescue_after_each(mishaps)
}

test "a season that's spoiled after saves, time and again, can be rescued each time" {
  set_time_limit(120s)
  expect_rescue_after_each([
    :save, :save, :spoil(:wrong_type), :save, :spoil(:empty), :save, :spoil(:cut_short), :reload,
  ])
}
