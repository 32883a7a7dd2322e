import test_tabs { css, open_tab }
import ./views/helpers { log_run, long_season, open_with, worked_season }

with test_tabs

test "the first visit opens on the example, whose gains don't add up" {
  tab = open_tab("/")
  expect tab.texts(css("h1")) == ["The gains don't add up."]
  expect tab.texts(css(".season-bar p")) == ["Kestrel K7 · 52 runs · scatter 0.11 pts"]
}

test "the method is explained from any screen" {
  tab = open_tab("/?view=retests")
  tab.click("How it works")
  expect tab.count(css("dialog h3")) == 5
  tab.click("Close")
  expect tab.count(css("dialog h3")) == 0
}

test "every screen fits a phone" {
  tab = open_tab("/")
  tab.resize(360, 740)
  for screen in place.Screen.all {
    tab.click(screen.label)
    expect not tab.overflows_horizontally(css("html"))
  }
}

test "a season of a thousand runs is totalled, and takes another" {
  set_time_limit(120s)
  tab = open_with(long_season(40))
  expect tab.texts(css(".totals .figure")) == ["+40.00", "+28.00", "Not yet"]
  tab.click("Run log")
  log_run(tab, "part 39.0", "400")
  expect tab.has_text(css(".season-bar p"), "1,001 runs")
}

fn use_at_random(screen: place.Screen) {
  open_with(worked_season(), screen: screen.name).run_random_steps(40)
}

test "random use from the ledger breaks nothing" {
  set_time_limit(120s)
  use_at_random(:ledger)
}

test "random use from the run log breaks nothing" {
  set_time_limit(120s)
  use_at_random(:log)
}

test "random use from the family tree breaks nothing" {
  set_time_limit(120s)
  use_at_random(:tree)
}

test "random use from the combinations breaks nothing" {
  set_time_limit(120s)
  use_at_random(:combinations)
}

test "random use from the retests breaks nothing" {
  set_time_limit(120s)
  use_at_random(:retests)
}
