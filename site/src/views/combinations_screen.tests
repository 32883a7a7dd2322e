import test_tabs { css }
import ../rules/family { baseline }
import ../rules/fixtures {
  adopt_named, build, fit, log_session, measure, new_season, set_every_area, take_off, three_wings,
  wing_season,
}
import ../rules/season { Season }
import ./helpers { answer_and_totals, open_with, worked_season }

with test_tabs

test "a combination shows each member's gain, and how much went missing" {
  tab = open_with(worked_season(), screen: "combinations")
  expect tab.texts(css(".outcome")) == ["Lost in combination"]
  expect tab.texts(css(".bars dt")) == ["fin alone", "fence alone", "Together"]
  expect tab.texts(css(".bars .figure")) == ["+1.00", "+0.80", "+1.10"]
  expect tab.texts(css(".summary"))
    == ["0.70 pts went missing, and scatter could explain only 0.19."]
  expect tab.attribute(css(".bars > :nth-child(2) .outline"), "style")
    == "left: 55.6%; width: 44.4%;"
  expect tab.attribute(css(".lost"), "style") == "left: 61.1%; width: 38.9%;"
}

test "a part that's taken off again shows what it was still worth" {
  var season = worked_season()
  today = season.current
  bare = take_off(edit season, today, ["fin"])
  measure(edit season, today, bare, -0.95)
  tab = open_with(season, screen: "combinations")
  expect tab.texts(css(".outcome")) == ["Lost in combination", "Adds up"]
  expect tab.texts(css(".bars dt"))[3..] == ["fin alone", "Still worth, on flap"]
  expect tab.texts(css(".bars .figure"))[3..] == ["+1.00", "+0.95"]
}

test "with nothing combined, the screen says how to" {
  expect open_with(new_season(), screen: "combinations").is_visible("Nothing has been combined yet")
}

test "a shortfall that's unrepeated, provisional or within scatter is never said to have vanished" {
  var season = new_season()
  fin = fit(edit season, baseline, ["fin"])
  fence = fit(edit season, baseline, ["fence"])
  both = fit(edit season, baseline, ["fence", "fin"])
  session = log_session(edit season, baseline, [
    (baseline, 400),
    (fin, 401),
    (fence, 401),
    (baseline, 400),
    (both, 401.9),
  ])
  expect summary_with_nothing_vanished(season)
    == "It hasn't been measured between two reference runs."

  season.move_run(season.sessions[0].runs[4].id, true)
  expect summary_with_nothing_vanished(season)
    == "Nothing has been repeated, so there's no scatter to judge by."

  // The fin's own scatter is now 0.10 and the season's is 0.08, so the promise's is 0.13.
  _ = season.log_run(session, fin, 401.1, 100)
  _ = season.log_run(session, baseline, 400, 100)
  expect summary_with_nothing_vanished(season)
    == "It's 0.15 pts from its promise, and scatter could explain 0.16."
}

fn summary_with_nothing_vanished(season: Season) -> Text {
  tab = open_with(season)
  expect tab.texts(css(".vanished p, .vanished li"))
    == ["No combination has fallen short of its parts by more than scatter."]
  tab.click("Combinations")
  expect tab.count(css(".lost")) == 0
  tab.texts(css(".summary")).join(" ")
}

// Each card's name and outcome, and then its bars.
fn cards_of(season: Season) -> List<Text> {
  open_with(season, screen: "combinations")
    .texts(css(".combination h2, .outcome, .bars dt, .bars .figure"))
}

test "a package with a part's third version is promised the gain of both swaps" {
  var season = three_wings()
  build(edit season, "Pack", "Base", "-W1 +W3 +Fin", gain: 1.2)
  adopt_named(edit season, "Pack")
  expect answer_and_totals(season) == ["The gains don't add up.", "+3.00", "+1.20", "+1.20 ± 0.10"]
  expect cards_of(season) == [
    "Pack", "Lost in combination",
    "W2 alone", "+1.00", "W3 alone", "+1.00", "Fin alone", "+1.00", "Together", "+1.20",
  ]
  tab = open_with(season)
  expect tab.has_text(css(".explanation"), "1.80 pts of what the parts promised is missing")
  tab.click("Retests")
  expect tab.texts(css(".retests h2, .reason, .stake small")) == [
    "W3",
    "Part of a combination that lost gain: Pack",
    "1.00 pts at stake × 1.25 weight",
    "Fin",
    "Part of a combination that lost gain: Pack",
    "1.00 pts at stake × 1.25 weight",
  ]
}

test "a package with a part's fourth version is promised all three swaps" {
  var season = three_wings()
  build(edit season, "W4", "W3", "-W3 +W4", gain: 0.5)
  build(edit season, "Pack", "Base", "-W1 +W4 +Fin", gain: 1.2)
  adopt_named(edit season, "Pack")
  expect answer_and_totals(season) == ["The gains don't add up.", "+3.50", "+1.20", "+1.20 ± 0.10"]
}

test "a swap straight to the third version, on a later car, is promised both swaps" {
  var season = three_wings()
  build(edit season, "Late", "Fin", "-W1 +W3", gain: 0.2)
  adopt_named(edit season, "Late", whole_gain: 1.2)
  expect answer_and_totals(season) == ["The gains don't add up.", "+3.00", "+1.20", "+1.20 ± 0.10"]
}

test "a trial of the very swap that a package makes comes before swaps in a row" {
  var season = three_wings()
  build(edit season, "Pack", "Base", "-W1 +W3 +Fin", gain: 1.2)
  build(edit season, "Direct", "Base", "-W1 +W3", gain: 1.8)
  adopt_named(edit season, "Pack")
  expect answer_and_totals(season) == ["The gains don't add up.", "+2.80", "+1.20", "+1.20 ± 0.10"]
  expect cards_of(season) == [
    "Pack", "Lost in combination",
    "Fin alone", "+1.00", "Direct alone", "+1.80", "Together", "+1.20",
  ]
}

test "of two rows of swaps, the shorter is used" {
  var season = three_wings()
  build(edit season, "Direct", "Base", "-W1 +W3", gain: 1.8)
  build(edit season, "W4", "W3", "-W3 +W4", gain: 0.5)
  build(edit season, "Pack", "Base", "-W1 +W4 +Fin", gain: 1.2)
  set_every_area(edit season, :floor)
  adopt_named(edit season, "Pack")
  expect answer_and_totals(season) == ["The gains don't add up.", "+3.30", "+1.20", "+1.20 ± 0.10"]
  expect cards_of(season) == [
    "Pack", "Lost in combination",
    "Fin alone", "+1.00", "Direct alone", "+1.80", "W4 alone", "+0.50", "Together", "+1.20",
  ]
  tab = open_with(season)
  expect tab.has_text(css(".explanation"), "2.10 pts of what the parts promised is missing")
  tab.click("Retests")
  expect tab.texts(css(".retests h2, .stake strong")) == ["W4", "2.70", "Fin", "1.95"]
}

// Pack fits a fin and makes one other change, and each is then tried back off it.
fn pack_taken_apart(other: Str, other_back: Str) -> Season {
  var season = wing_season()
  build(edit season, "Pack", "Base", "+Fin {other}", gain: 1)
  build(edit season, "No fin", "Pack", "-Fin", gain: -0.1)
  build(edit season, "Other back", "Pack", other_back, gain: -0.1)
  adopt_named(edit season, "Pack")
  season
}

test "taking each of a package's changes back off doesn't make it a combination" {
  (other, other_back) = each(("+Vane", "-Vane"), ("-W1 +W2", "-W2 +W1"))
  season = pack_taken_apart(other, other_back)
  expect cards_of(season).is_empty()
  expect answer_and_totals(season) == ["The gains add up.", "+1.00", "+1.00", "+1.00 ± 0.10"]
  expect open_with(season).count(css(".vanished li")) == 0
}

test "a package that's been taken apart is still set against its parts' trials alone" {
  var season = pack_taken_apart("+Vane", "-Vane")
  build(edit season, "Fin", "Base", "+Fin", gain: 0.8)
  build(edit season, "Vane", "Base", "+Vane", gain: 0.8)
  expect open_with(season).texts(css(".vanished li > div")).has("Pack Promised +1.60, gave +1.00")
}
