import json
import test_tabs { BrowserTab, css, open_tab, role }
import ../place
import ../rules/family { baseline }
import ../rules/fixtures { rename_session, split_at }
import ../rules/season { Season }
import ../rules/sheet_fixtures {
  after_day_1, bare_season, day_1, day_1_rows, day_2, imported, sheet_text, vane_day,
}
import ./helpers { open_with }

with test_tabs

// A sheet with no Session or Date needs a day. Day 1 is 2027-01-04, Day 2 the day after, and so on.
fn preview(tab: BrowserTab, text: Str, day: Int? = none) {
  tab.click("Import a sheet")
  tab.type(css("textarea"), text)
  number = day else return
  tab.type("Session", "Day {number}")
  tab.type("Date", "2027-01-0{3 + number}")
}

fn saved(tab: BrowserTab) -> Season? { json.try_decode<Season>(try tab.stored(:local, "season")) }

test "a sheet is previewed before anything changes, and one Undo takes it all back" {
  tab = open_with(bare_season(), screen: "log")
  preview(tab, day_1, day: 1)
  expect tab.texts(css(".summary"))
    == ["8 new runs, 0 already logged, 0 provisional, and 5 new configurations."]
  expect tab.texts(css(".starting-car summary, .starting-car li"))
    == ["The starting car becomes Launch car, with 2 parts", "Nose", "Wing 1"]
  expect tab.texts(css(".new-parts li")) == ["Fin", "Nose", "Vane", "Wing 1", "Wing 2", "Wing 3"]
  expect saved(tab) == bare_season()

  tab.click("Import")
  expect saved(tab) == after_day_1()
  expect tab.texts(css(".runs .figure"))
    == ["–", "+0.95", "+1.05", "+0.80", "+1.10", "+0.30", "−0.50", "–"]
  tab.click("Undo")
  expect saved(tab) == bare_season()
}

test "the preview gives each session's reference, and each new configuration's parent and change" {
  tab = open_with(after_day_1(), screen: "log")
  preview(tab, day_2, day: 2)
  expect tab.texts(css(".sheet-sessions tbody tr > *"))
    == ["Day 2 · Jan 5, 2027", "Race", "6", "0", "1"]
  expect tab.texts(css(".new-configs tbody tr > :not(:last-child), .new-configs li")) == [
    "Race", "Launch car", "+ Wing 2", "+ Fin", "− Wing 1",
    "Flap", "Race", "+ Flap",
    "Tab", "Race", "+ Flap", "+ Tab",
  ]
  expect tab.texts(css(".new-parts li")) == ["Flap", "Tab"]
  expect tab.count(css(".starting-car")) == 0
}

test "a sheet that has grown shows what's new, and then has nothing to import" {
  tab = open_with(bare_season(), screen: "log")
  preview(tab, sheet_text("parts,downforce", day_1_rows[..7]), day: 1)
  expect tab.texts(css(".sheet-sessions tbody tr > *"))[2..] == ["7", "0", "6"]
  tab.click("Import")
  preview(tab, day_1, day: 1)
  expect tab.texts(css(".summary"))
    == ["1 new run, 7 already logged, 0 provisional, and 0 new configurations."]
  expect tab.texts(css(".sheet-sessions tbody tr > *"))[2..] == ["1", "7", "0"]
  tab.click("Import")
  preview(tab, sheet_text("parts,downforce", day_1_rows[..4]), day: 1)
  expect tab.texts(css(".summary")) == ["There's nothing new: 4 runs are already logged."]
  expect tab.is_disabled("Import")
}

test "after a split, the sheet's rows are shown in the halves that have them" {
  tab = open_with(after_day_1(), screen: "log")
  tab.click("Change run 1.06")
  tab.click("Split session here")
  tab.reload()
  preview(tab, day_1, day: 1)
  expect tab.texts(css(".summary")) == ["There's nothing new: 8 runs are already logged."]
  expect tab.is_disabled("Import")
  tab.type(css("textarea"), day_1 + "Nose; Wing 1,400.80,100")
  expect tab.texts(css(".sheet-sessions tbody tr > *")) == [
    "Day 1 · Jan 4, 2027", "Launch car", "0", "5", "4",
    "Day 1 (2) · Jan 4, 2027", "Launch car", "1", "3", "2",
  ]
  tab.click("Import")
  expect tab.texts(css("h1, text.run")) == ["Day 1 (2)", "2.01", "2.02", "2.03", "2.04"]
}

test "the preview warns of a new session that repeats a logged one's runs" {
  tab = open_with(after_day_1(), screen: "log")
  preview(tab, day_1 + "Nose,400,100", day: 2)
  expect tab.texts(css(".preview .warning")) == [
    "Day 2 would be a new session, but it repeats runs of Day 1 on 2027-01-04. If they're the same runs, give the two the same title and date.",
  ]
  tab.type(css("textarea"), day_1.replace("400.70", "400.71"))
  expect tab.count(css(".preview .warning")) == 0
  tab.click("Cancel")
  preview(tab, day_1, day: 1)
  expect tab.count(css(".preview .warning")) == 0
}

fn run_count(tab: BrowserTab) -> Int? { saved(tab)?.sessions.sum(session => session.runs.size) }

test "retitled rows look logged, and are imported only once they're said to be new" {
  season = imported(bare_season(), vane_day())
  tab = open_with(season, screen: "log")
  preview(tab, vane_day(first_retitled: 6))
  expect tab.is_disabled("Import")
  expect tab.texts(css(".looks-logged li")) == ["Rows 6, 7 and 8 look logged in Day 1."]
  tab.click("Cancel")
  expect run_count(tab) == 7

  preview(tab, vane_day(first_retitled: 6))
  tab.click("These are new runs")
  tab.click("Import")
  expect run_count(tab) == 10
}

test "rows that would go on the end of a logged session look logged too" {
  tab = open_with(imported(bare_season(), vane_day(first_retitled: 6)), screen: "log")
  preview(tab, vane_day())
  expect tab.is_disabled("Import")
  expect tab.texts(css(".looks-logged li")) == ["Rows 6, 7 and 8 look logged in Day 1 (2)."]
}

test "a renamed session's rows look logged, except for one whose run was deleted" {
  var season = imported(bare_season(), vane_day())
  season.remove_run(season.sessions[0].runs[2].id)
  rename_session(edit season, 0, "Monday")
  tab = open_with(season, screen: "log")
  preview(tab, vane_day())
  expect tab.is_disabled("Import")
  expect tab.texts(css(".looks-logged li")) == ["Rows 2, 3, 5, 6, 7 and 8 look logged in Monday."]
}

test "a later half's rows look logged once its first half has been replaced by an empty session" {
  var season = imported(bare_season(), vane_day())
  split_at(edit season, 1, 5)
  first = copy season.sessions[0]
  season.remove_session(first.id)
  _ = season.add_session(first.title, first.date, baseline)
  tab = open_with(season, screen: "log")
  preview(tab, vane_day())
  expect tab.is_disabled("Import")
  expect tab.texts(css(".looks-logged li")) == ["Rows 2, 5, 6, 7 and 8 look logged in Day 1 (2)."]
}

test "a new row doesn't look logged in a run that an earlier row accounts for" {
  tab = open_with(imported(bare_season(), vane_day(count: 4)), screen: "log")
  preview(tab, vane_day())
  expect tab.texts(css(".summary"))
    == ["3 new runs, 4 already logged, 0 provisional, and 1 new configuration."]
  expect not tab.is_visible("These are new runs")
  tab.click("Import")
  expect run_count(tab) == 7
}

test "the tick is cleared by a change to the sheet, its title or its date, or by another file" {
  var season = after_day_1()
  rename_session(edit season, 0, "Monday")
  tab = open_with(season, screen: "log")
  preview(tab, day_1, day: 1)
  expect tab.count(css(".preview .warning")) == 2
  tab.press_in("Session", "enter")
  expect saved(tab) == season
  tab.click("These are new runs")
  expect not tab.is_disabled("Import")
  match each("sheet", "title", "date", "file", "tick") {
    "sheet" => tab.type(css("textarea"), day_1 + "\n")
    "title" => tab.type("Session", "Morning")
    "date" => {
      tab.type("Date", "2027-01-05")
      tab.type("Date", "2027-01-04")
    }
    "file" => {
      tab.add_file("runs.csv", "text/csv", day_1)
      tab.drop_files(css(".drop-zone"), ["runs.csv"])
    }
    else => tab.click("These are new runs")
  }

  expect not tab.is_checked("These are new runs") and tab.is_disabled("Import")
}

test "the tick doesn't cover a row that comes to look logged when another tab saves" {
  tab = open_with(imported(bare_season(), vane_day(count: 2)), screen: "log")
  preview(tab, vane_day(first_retitled: 2))
  tab.click("These are new runs")
  tab.store(:local, "season", json.encode(imported(bare_season(), vane_day())), is_heard: true)
  expect not tab.is_checked("These are new runs") and tab.is_disabled("Import")
}

fn dated_sheet(rows: [Text]) -> Text { sheet_text("Session,Date,Parts,Downforce", rows) }

const fin_day: List<Text> = [
  "Day 1,2027-01-04,Nose,400",
  "Day 1,2027-01-04,Nose; Fin,401",
  "Day 1,2027-01-04,Nose,400.2",
]

const late_vane = dated_sheet(["Late,2027-01-04,Nose; Vane,402"])

test "a tick for one session's rows doesn't cover another's" {
  season = imported(bare_season(), dated_sheet(fin_day))
  tab = open_with(season, screen: "log")
  preview(tab, dated_sheet([
    "Again,2027-01-04,Nose,399",
    "Again,2027-01-04,Nose; Fin,401",
    "Again,2027-01-04,Nose; Vane,402",
  ]))
  expect tab.texts(css(".looks-logged li")) == ["Row 3 looks logged in Day 1."]
  tab.click("These are new runs")
  expect not tab.is_disabled("Import")
  tab.store(:local, "season", json.encode(imported(season, late_vane)), is_heard: true)
  expect tab.texts(css(".looks-logged li"))
    == ["Row 3 looks logged in Day 1.", "Row 4 looks logged in Late."]
  expect not tab.is_checked("These are new runs") and tab.is_disabled("Import")
}

test "a row looks logged by its own date, and not by that of the half that it would join" {
  var season = imported(bare_season(), dated_sheet(fin_day))
  split_at(edit season, 1, 3)
  half = copy season.sessions[1]
  next_day = half.date.plus_days(1) else panic("that's a date")
  season.amend_session(half, half.title, next_day, half.reference)
  grown = dated_sheet(fin_day + ["Day 1,2027-01-04,Nose; Vane,402"])
  tab = open_with(imported(season, late_vane), screen: "log")
  preview(tab, grown)
  expect tab.texts(css(".summary"))
    == ["1 new run, 3 already logged, 2 provisional, and 0 new configurations."]
  expect tab.texts(css(".sheet-sessions tbody tr:last-child > *"))[..4]
    == ["Day 1 (2) · Jan 5, 2027", "Launch car", "1", "1"]
  expect tab.texts(css(".looks-logged li")) == ["Row 5 looks logged in Late."]
  expect tab.is_disabled("Import")
}

test "the preview and the Run log count provisional runs alike" {
  rows = fin_day[..2].map(row => "{row},") + ["{fin_day[2]},Struck out"]
  tab = open_with(bare_season(), screen: "log")
  preview(tab, sheet_text("Session,Date,Parts,Downforce,Standing", rows))
  expect tab.texts(css(".summary"))
    == ["3 new runs, 0 already logged, 1 provisional, and 1 new configuration."]
  tab.click("Import")
  expect tab.texts(css(".sessions .warning")) == ["1 provisional"]
  expect tab.texts(css(".runs .figure"))[1] == "+1.00"
  expect tab.has_text(css(".runs tbody tr:nth-child(2)"), "Provisional")
}

test "a sheet with semicolons and decimal commas is read in full" {
  tab = open_with(bare_season(), screen: "log")
  preview(tab, """
    Session;Date;Parts;Downforce;Drag;Note
    D;2027-01-04;Nose;400;100;
    D;2027-01-04;"Nose; Fin";400,5;100,25;"Wet
    day"
    D;2027-01-04;Nose;400,2;100;
    """)
  tab.click("Import")
  expect tab.texts(css(".runs .figure")) == ["–", "+0.40", "–"]
  season = saved(tab) else panic("it was imported")
  run = season.sessions[0].runs[1]
  expect "{season.family.name(run.config)} {run.downforce} {run.drag} {run.note}"
    == "Fin 400.50 100.25 Wet\nday"
}

type Place = Int where 0 <= it <= 5

// What can come between a sheet and its log. Each names a run, or that run's session.
type Mishap = rename(Place) | split(Place) | delete_run(Place) | empty_session(Place)
type Mishaps = List<Mishap> where it.size <= 4

fn suffer(edit season: Season, mishap: Mishap) {
  :rename(place) | :split(place) | :delete_run(place) | :empty_session(place) = mishap
  run = copy (season.sessions.flat_map(session => session.runs).get(place) else return)
  was = copy (season.sessions.first_where(session => session.runs.has(run)) else return)
  match mishap {
    :rename(_) => season.amend_session(was, "Renamed {place}", was.date, was.reference)
    :split(_) => if was.runs[0] != run { _ = season.split_session(run.id) }
    :delete_run(_) => season.remove_run(run.id)
    :empty_session(_) => {
      season.remove_session(was.id)
      _ = season.add_session(was.title, was.date, was.reference)
    }
  }
}

// Six runs that all differ in downforce. The rows from `cut` on have a second title.
fn six_runs(cut: Int) -> Text {
  dated_sheet(List.filled_by(6, i => {
    "Day 1{if i >= cut { " (2)" } else { "" }},2027-01-04,Nose,40{i}"
  }))
}

test "whatever has become of a sheet or its sessions, importing it again logs no run twice unasked" (
  mishaps: Mishaps,
  first_cut: Place,
  second_cut: Place,
) {
  set_time_limit(120s)
  var season = imported(bare_season(), six_runs(first_cut + 1))
  for mishap in mishaps { suffer(edit season, mishap) }
  tab = open_with(season, screen: "log")
  preview(tab, six_runs(second_cut + 1))
  if not tab.is_disabled("Import") { tab.click("Import") }
  readings = saved(tab)?.sessions.flat_map(session => session.runs.map(run => run.downforce.units))
  expect readings is some(all) and Set.of(all).size == all.size
}

test "bad rows are all listed, and refuse the sheet" {
  tab = open_with(after_day_1(), screen: "log")
  preview(tab, day_1.replace("401.05", "401.06") + ",400,100", day: 1)
  expect tab.texts(role(:alert)) == ["The sheet has 2 bad rows, so none of it can be imported."]
  expect tab.texts(css(".bad-rows li")) == [
    "Row 3 differs from run 1.02, which is logged as Fin with downforce 401.05 and drag 100.00.",
    "Row 10 has no parts.",
  ]
  expect tab.is_disabled("Import")
  tab.press_in("Session", "enter")
  tab.type(css("textarea"), "parts,downforce\nNose,400")
  expect tab.texts(role(:alert)) == ["The first row names no Drag column."]
  expect tab.is_disabled("Import") and saved(tab) == after_day_1()
}

// Six runs, of which the last three have these notes.
fn noted_sheet(notes: [Str; 3], is_note_first: Bool = false) -> Text {
  rows: List<(Text, Text)> = [
    ("Parts\tDownforce\tDrag", "Note"),
    ("Nose\t400\t100", ""),
    ("Nose; Fin\t400.3\t100", ""),
    ("Nose\t400\t100", "New tape"),
    ("Nose; Fin\t400.5\t100", notes[0]),
    ("Nose; Fin\t399.5\t100", notes[1]),
    ("Nose\t400\t100", notes[2]),
  ]
  rows
    .map(((run, note)) => if is_note_first { "{note}\t{run}" } else { "{run}\t{note}" })
    .join("\n")
}

test "a row whose quotation marks swallow another run is bad" {
  notes = each([`"`, `"`, ""], [`"new tape`, "", `gurney 1/2"`])
  tab = open_with(bare_season(), screen: "log")
  preview(tab, noted_sheet(notes, is_note_first: each(false, true)), day: 1)
  expect tab.texts(css(".bad-rows li"))
    == ["Row 5 has a quotation mark or a line break out of place."]
  expect tab.is_disabled("Import")
}

test "the word ditto, or a note on two lines, loses no run" {
  tab = open_with(bare_season(), screen: "log")
  notes = each(["ditto", "ditto", ""], ["\"Wet\nday\"", "", ""])
  preview(tab, noted_sheet(notes, is_note_first: each(false, true)), day: 1)
  tab.click("Import")
  expect run_count(tab) == 6
  tab.visit("/{place.of_config(saved(tab)?.config_named("Fin") else baseline)}")
  expect tab.texts(css(".gains > :first-child dd")) == ["+0.10 ± 0.73", "Within scatter"]
}

test "the dialog asks for just the Session or Date that the sheet lacks" {
  tab = open_with(bare_season(), screen: "log")
  preview(tab, sheet_text("session,parts,downforce", ["Day 1,Nose,400"]))
  expect tab.texts(css("dialog .pair label, .hint"))
    == ["Date", "Give the session's date to see a preview."]
  tab.type(css("textarea"), sheet_text("date,parts,downforce", ["2027-01-04,Nose,400"]))
  expect tab.texts(css("dialog .pair label, .hint"))
    == ["Session", "Give the session's title to see a preview."]
  expect tab.is_disabled("Import")
}

fn drop(tab: BrowserTab, bytes: [u8]) {
  tab.click("Import a sheet")
  tab.add_file("runs.csv", "text/csv", bytes)
  tab.drop_files(css(".drop-zone"), ["runs.csv"])
}

test "the example's exported file is all logged there, and gives a new season the same ledger" {
  set_time_limit(120s)
  tab = open_tab("/?view=log")
  tab.click("Season")
  tab.click("Download or open…")
  tab.click("Export runs as CSV")
  tab.click("Close")
  file = tab.downloads()[0].body
  drop(tab, file)
  expect tab.texts(css(".summary")) == ["There's nothing new: 52 runs are already logged."]
  tab.close()

  other = open_with(bare_season(), screen: "log")
  drop(other, file)
  other.click("Import")
  expect other.texts(css(".season-bar p")) == ["Test season · 52 runs · scatter 0.11 pts"]
  other.click(css("hgroup a", text: "Spoon rear wing"))
  other.click("Adopt")
  other.click("Ledger")
  expect other.texts(css(".totals .figure")) == ["+7.49", "+6.05", "+5.62 ± 0.20"]
}

test "a file that isn't text is refused" {
  tab = open_with(bare_season(), screen: "log")
  drop(tab, [0xff, 0xfe, 0x41])
  expect tab.texts(role(:alert)) == ["runs.csv couldn't be read. Save it as a CSV file in UTF-8."]
}

test "a sheet that another tab imports meanwhile isn't logged twice, even if this tab hasn't heard" {
  is_heard = each(true, false)
  tab = open_with(bare_season(), screen: "log")
  preview(tab, day_1, day: 1)
  var theirs = after_day_1()
  theirs.adopt(theirs.sessions[0].runs[1].config)
  tab.store(:local, "season", json.encode(theirs), is_heard: is_heard)
  if not is_heard {
    tab.click("Import")
    expect tab.texts(role(:alert)) == ["Another tab has changed this. Cancel, and open it again."]
  }

  expect tab.texts(css(".summary")) == ["There's nothing new: 8 runs are already logged."]
  expect saved(tab) == theirs
}

// Each of 50 sessions has 20 runs, and tries six new parts. The last goes on the next one's
// reference.
fn long_sheet() -> Text {
  var car = List.filled_by(30, i => "Starting part {i}"), rows = List<Text>()
  for week in 1..=50 {
    for place in 0..20 {
      is_reference = place % 3 == 0 or place == 19
      tried: List<Text> = if is_reference { [] } else { ["Front wing endplate {week}.{place / 3}"] }
      downforce = if is_reference { "400.00" } else { "400.{44 + 4 * (place % 3)}" }
      rows.push("Week {week},2027-01-04,{(car + tried).join("; ")},{downforce}")
    }

    car.push("Front wing endplate {week}.5")
  }

  dated_sheet(rows)
}

test "a thousand runs are previewed on a phone, and imported" {
  set_time_limit(120s)
  tab = open_with(bare_season(), screen: "log")
  tab.resize(360, 740)
  drop(tab, long_sheet())
  expect tab.texts(css(".summary"))
    == ["1,000 new runs, 0 already logged, 0 provisional, and 300 new configurations."]
  sections: List<Text> = ["50 sessions", "300 new configurations", "330 parts never seen before"]
  expect tab.texts(css("dialog summary"))[1..] == sections
  expect tab.count(css("details[open]")) == 0
  for section in sections { tab.click(css("summary", text: section)) }
  expect tab.count(css(".new-parts[open] li")) == 330
  tab.click(css(".sheet-sessions + * button", text: "2"))
  expect tab.texts(css(".sheet-sessions tbody tr:last-child > :first-child"))
    == ["Week 50 · Jan 4, 2027"]
  expect not tab.overflows_horizontally(css("dialog"))
  button = tab.bounding_box("Import")
  expect button.y + button.height <= 740.0 and button.x + button.width <= 360.0
  tab.click("Import")
  expect tab.has_text(css(".season-bar p"), "· 1,000 runs ·")
  expect tab.count(css(".sessions a")) == 50
}

test "a thousand retitled rows all look logged, and the tick is in reach on a phone" {
  set_time_limit(120s)
  tab = open_with(imported(bare_season(), long_sheet()), screen: "log")
  tab.resize(360, 740)
  drop(tab, long_sheet().replace("Week", "Visit"))
  expect tab.count(css(".looks-logged li")) == 50 and tab.is_disabled("Import")
  expect not tab.overflows_horizontally(css("dialog"))
  tick = tab.bounding_box("These are new runs")
  expect tick.y + tick.height <= 740.0
}

test "a thousand runs are all found again once every session has been split" {
  set_time_limit(120s)
  var season = imported(bare_season(), long_sheet())
  for number in reverse 2..=50 { split_at(edit season, number, 11) }
  tab = open_with(season, screen: "log")
  tab.click(css("strong", text: "1. Week 1"))
  tab.click("Change run 1.11")
  tab.click("Split session here")
  expect tab.count(css(".sessions a")) == 100
  drop(tab, long_sheet())
  expect tab.texts(css(".summary")) == ["There's nothing new: 1,000 runs are already logged."]
}
