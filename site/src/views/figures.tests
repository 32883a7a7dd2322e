// A color calls a gain real as loudly as a word does, so these read the verdict that each figure is
// drawn in. Every season here has gains whose sign and verdict disagree.
import test_tabs { BrowserTab, css, role, wait }
import ../rules/family { baseline }
import ../rules/fixtures { fit, log_session, measure, new_season, try_out }
import ../rules/season { Season }
import ../rules/verdict { Verdict }
import ./helpers { open_with, season_without_repeats }

with test_tabs

// The scatter is 0.10, and every step is adopted.
fn season_of_every_verdict() -> Season {
  var season = new_season()
  up = try_out(edit season, baseline, ["up"], 1, area: :floor)
  down = try_out(edit season, up, ["down"], -0.5, area: :diffuser)
  tie = try_out(edit season, down, ["tie"], 0.1, area: :bodywork)
  dip = try_out(edit season, tie, ["dip"], -0.05, area: :front_wing)
  hasty = fit(edit season, dip, ["hasty"], area: :rear_wing)
  log_session(edit season, dip, [(dip, 400), (hasty, 402)])
  rash = fit(edit season, hasty, ["rash"], area: :rear_wing)
  log_session(edit season, hasty, [(rash, 397), (hasty, 400)])
  blind = fit(edit season, rash, ["blind"], area: :rear_wing)
  season.adopt(blind)
  season
}

// For test/verdict_colors.py. It saves a picture, and returns the edges of each selector's matches
// in that picture's pixels.
pub fn photograph(name: Str, screen: Str, selectors: [Str], is_dark: Bool) -> Text {
  tab = open_with(season_of_every_verdict(), screen: screen)
  tab.set_dark_mode(is_dark)

  // At twice the size, the strokes of small letters have pixels of their own pure color.
  tab.resize(1280, 700, pixel_ratio: 2.0)
  if screen == "ledger" { tab.scroll_by(css("h1"), 0.0, 2000.0) }
  wait(1s)
  tab.screenshot(name)
  selectors
    .map(selector => {
      tab.bounding_boxes(css(selector))
        .map(
          box => [box.x, box.y, box.x + box.width, box.y + box.height]
            .map(edge => "{2.0 * edge}")
            .join(" ")
        )
        .join(";")
    })
    .join("|")
}

// The text of each `part` of the matches that are drawn in a verdict's color, after that verdict.
fn by_color(tab: BrowserTab, selector: Str, part: Str = "") -> List<Text> {
  Verdict.all.flat_map(verdict => {
    tab.texts(css("{selector}[data-verdict={verdict.name}] {part}"))
      .map(text => "{verdict.name}: {text}")
  })
}

fn color_of(tab: BrowserTab, selector: Str) -> Text {
  tab.attribute(css(selector), "data-verdict") else "no color"
}

const gains_by_color: List<Text> = [
  "gain: +1.00", "loss: −0.50", "noise: +0.10", "noise: −0.05", "noise: –",
  "provisional: +2.00", "provisional: −3.00",
]

const badges_by_color: List<Text> = [
  "gain: Real gain", "loss: Real loss", "noise: Within scatter", "noise: Within scatter",
  "noise: Not measured", "provisional: Provisional", "provisional: Provisional",
]

test "a dot in the family tree has the color that the legend gives its verdict" {
  tab = open_with(season_of_every_verdict(), screen: "tree")
  expect by_color(tab, ".legend li") == [
    "gain: Real gain",
    "loss: Real loss",
    "noise: Not shown to be real",
    "provisional: Provisional",
  ]
  expect List.filled_by(8, i => color_of(tab, ".node:nth-of-type({i + 1})"))
    == ["noise", "gain", "loss", "noise", "noise", "provisional", "provisional", "noise"]
  expect [2, 4, 6].map(n => tab.name_of(css(".node:nth-of-type({n}) a"))) == [
    "up on Launch: +1.00, real gain",
    "tie on down on up on Launch: +0.10, within scatter",
    "hasty on dip on tie on down on up on Launch: +2.00, provisional",
  ]

  // The edges to the two provisional steps, and to the one that's unmeasured, are dashed.
  expect tab.count(css(".edge.unsure")) == 3
  expect tab.count(css(".edge.unsure:nth-last-of-type(-n + 3)")) == 3
}

test "the tree's list and its panel color each gain by its verdict" {
  season = season_of_every_verdict()
  tab = open_with(season, screen: "tree")
  tab.click(role(:tab, "List"))
  expect by_color(tab, ".outline .figure") == gains_by_color
  expect by_color(tab, ".outline .verdict") == badges_by_color

  var in_panel = List<Text>()
  for entry in season.family.entries()[1..] {
    tab.click(css(".outline .name", text: entry.name))
    in_panel += by_color(tab, ".gains > :first-child .figure")
  }

  expect in_panel.sorted() == gains_by_color.sorted()
}

test "the ledger colors each step, and each area of the car, by its verdict" {
  tab = open_with(season_of_every_verdict())
  expect by_color(tab, ".steps .figure") == gains_by_color
  expect by_color(tab, ".steps .verdict") == badges_by_color
  expect List.filled_by(4, i => color_of(tab, ".steps tr:nth-child({i + 1}) .solid"))
    == ["gain", "loss", "noise", "noise"]
  expect tab.count(css(".steps .solid")) == 4
  expect by_color(tab, ".zone", part: ".gain")
    == ["gain: +1.00", "loss: −0.50", "noise: +0.10", "noise: −0.05", "noise: –", "noise: –"]
}

test "a retest colors its measurement by its verdict" {
  tab = open_with(season_of_every_verdict(), screen: "retests")
  expect by_color(tab, ".history .figure").sorted()
    == ["loss: −0.50", "noise: +0.10", "noise: −0.05", "provisional: +2.00", "provisional: −3.00"]
}

test "with no repeats, even a large gain is never drawn as real" {
  tab = open_with(season_without_repeats(2))
  expect by_color(tab, ".steps .figure") == ["unrepeated: +1.00", "unrepeated: +1.00"]
  for screen in ["Ledger", "Run log", "Family tree", "Retests"] {
    tab.click(screen)
    expect tab.count(css("[data-verdict=gain]:not(.legend li)")) == 0
  }

  tab.click("Family tree")
  expect color_of(tab, ".node.selected") == "unrepeated"
}

fn whole_car_colors(season: Season) -> List<Text> {
  tab = open_with(season)
  [color_of(tab, ".totals > :last-child"), color_of(tab, ".totals > :last-child .solid")]
}

test "the whole car's gain is colored by its verdict" {
  var season = new_season()
  lucky = try_out(edit season, baseline, ["lucky"], 0.05)
  season.adopt(lucky)
  expect whole_car_colors(season) == ["noise", "noise"]

  hasty = fit(edit season, lucky, ["hasty"])
  season.adopt(hasty)
  log_session(edit season, baseline, [(baseline, 400), (hasty, 402)])
  expect whole_car_colors(season) == ["provisional", "provisional"]

  measure(edit season, baseline, hasty, 2)
  expect whole_car_colors(season) == ["gain", "gain"]
}

test "a combination's outcome and its own gain are each colored by their verdict" {
  var season = new_season()
  for part in ["a", "b", "c", "d"] { try_out(edit season, baseline, [part], 1) }
  try_out(edit season, baseline, ["a", "b"], 0.05)
  try_out(edit season, baseline, ["a", "c"], 2.1)
  try_out(edit season, baseline, ["a", "d"], 3)
  hasty = fit(edit season, baseline, ["b", "c"])
  log_session(edit season, baseline, [(baseline, 400), (hasty, 405)])

  tab = open_with(season, screen: "combinations")
  expect by_color(tab, ".outcome") == [
    "gain: Better together",
    "loss: Lost in combination",
    "noise: Adds up",
    "provisional: Too early to say",
  ]
  expect by_color(tab, ".together .figure")
    == ["gain: +2.10", "gain: +3.00", "noise: +0.05", "provisional: +5.00"]
  expect List.filled_by(4, i => color_of(tab, ".combination:nth-child({i + 1}) .solid"))
    == ["noise", "gain", "gain", "provisional"]
  expect tab.count(css(".lost")) == 1

  tab.click("Ledger")
  expect by_color(tab, ".vanished .figure") == ["loss: −1.95"]
}
