import test_tabs { css }
import ../rules/fixtures { measure, new_season, take_off }
import ./helpers { open_with, worked_season }

with test_tabs

test "a combination shows each member's gain, and how much went missing" {
  tab = open_with(worked_season(), screen: "combinations")
  expect tab.texts(css(".outcome")) == ["Lost in combination"]
  expect tab.texts(css(".bars dt")) == ["fin alone", "fence alone", "Together"]
  expect tab.texts(css(".bars .figure")) == ["+1.00", "+0.80", "+1.10"]
  expect tab.texts(css(".summary"))
    == ["0.70 pts went missing, and scatter could explain only 0.19."]
  expect tab.attribute(css(".bars > :nth-child(2) .outline"), "style")
    == "left: 55.6%; width: 44.4%;"
  expect tab.attribute(css(".lost"), "style") == "left: 61.1%; width: 38.9%;"
}

test "a part that's taken off again shows what it was still worth" {
  var season = worked_season()
  today = season.current
  bare = take_off(edit season, today, ["fin"])
  measure(edit season, today, bare, -0.95)
  tab = open_with(season, screen: "combinations")
  expect tab.texts(css(".outcome")) == ["Lost in combination", "Adds up"]
  expect tab.texts(css(".bars dt"))[3..] == ["fin alone", "Still worth, on flap"]
  expect tab.texts(css(".bars .figure"))[3..] == ["+1.00", "+0.95"]
}

test "with nothing combined, the screen says how to" {
  expect open_with(new_season(), screen: "combinations").is_visible("Nothing has been combined yet")
}
