// Drawn sheets, taken from their text to their preview, and judged by the words of the rules.
import json
import ./config_draft { known_parts }
import ./family { baseline }
import ./runs { Run }
import ./sheet_cells { read_cells }
import ./sheet_fixtures { after_day_1_with_twin, bare_season, sheet_text }
import ./sheet_import { Refused }
import ./sheet_rows { read_sheet }

// Few names and parts, so that rows often share them. Some are those of Day 1's cars.
table Name | text: Str {
  blank    | ""
  launch   | "Launch car"
  fin      | "Fin"
  tab      | "Tab"
  race     | "Race"
  twin     | "Twin"
}

type Part = fin | vane | tab

data Drawn {
  starts_session: Bool,
  reference: Name?,
  name: Name?,
  parent: Name?,
  parts: List<Part>,
  is_loud: Bool,
  downforce: u8,
}

type DrawnRows = List<Drawn> where it.size <= 12

fn Drawn.listed(self) -> List<Text> {
  Set.of(["nose", "wing 1"] + @parts.map(part => Text(part.name))).keys().sorted()
}

// Each row's session, counting from 0.
fn sessions_of(rows: [Drawn]) -> List<Int> {
  List.filled_by(rows.size, i => rows[1..i + 1].count(row => row.starts_session))
}

fn preview(season: Season, rows: [Drawn]) -> Preview {
  sessions = sessions_of(rows)
  text = sheet_text(
    "Session,Reference car,Configuration,Parent,Parts,Downforce",
    List.filled_by(rows.size, i => {
      row = rows[i]
      names = [row.reference, row.name, row.parent].map(name => Text(name?.text else "")).join(",")
      parts = if row.is_loud {
        row.listed().reversed().join(" ; ").upper_ascii()
      } else {
        row.listed().join(";")
      }

      "Drawn {sessions[i]},{names},{parts},{row.downforce}"
    }),
  )
  preview_of(
    season,
    read_sheet(read_cells(text), "", time.Date.of(2027, 2, 1), known_parts(season.family)),
  )
}

// Mends the sheet as a person might, by blanking the names in its first bad row until none is left.
fn mended(season: Season, drawn: [Drawn]) -> List<Drawn> {
  var rows: List<Drawn> = drawn
  loop {
    _ = preview(season, rows) catch Refused(refused) {
      at = refused.bad_rows[0].number - 2
      plain = Drawn { ..rows[at], reference: none, name: none, parent: none }
      expect rows[at] != plain
      rows[at] = plain
      continue
    }

    return rows
  }
}

fn season_to_import_into(is_new: Bool) -> Season {
  if is_new { bare_season() } else { after_day_1_with_twin() }
}

fn parts_of(season: Season, car: ConfigId) -> List<Text> {
  season.family.config(car).parts.map(part => part.lower_ascii()).sorted()
}

fn new_runs(before: Season, after: Season) -> List<Run> {
  after.sessions[before.sessions.size..].flat_map(session => session.runs)
}

test "each row is logged once with its parts and readings, and the sheet can be imported again" (
  drawn: DrawnRows,
  is_new: Bool,
) {
  before = season_to_import_into(is_new)
  rows = mended(before, drawn)
  first = preview(before, rows)
  after = first.after
  expect new_runs(before, after)
      .map(run => (parts_of(after, run.config), "{run.downforce} {run.drag}"))
    == rows.map(row => (row.listed(), "{row.downforce}.00 100.00"))
  expect first.new_runs() == rows.size
  expect json.try_decode<Season>(json.encode(after)) == after

  // No new configuration is a twin, and each was run.
  for entry in first.new_configs {
    expect after.family.entries().count(it => parts_of(after, it.id) == parts_of(after, entry.id))
      == 1
    expect new_runs(before, after).any(run => run.config == entry.id)
  }

  var later = copy after
  later.adopt(later.config_named("Twin") else baseline)
  again = preview(later, rows)
  expect again.after == later and again.sessions.sum(it => it.logged_runs) == rows.size
}

test "a sheet that's imported as it grows gives the season that it would all at once" (
  drawn: DrawnRows,
  is_new: Bool,
  cut: u8,
) {
  before = season_to_import_into(is_new)

  // A Reference car could name a row that's past the cut.
  rows = mended(before, drawn.map(row => Drawn { ..row, reference: none }))
  partly = preview(before, rows[..Int(cut) % (rows.size + 1)]).after
  expect preview(partly, rows).after == preview(before, rows).after
}

test "however its sessions are split as a sheet grows, each row is logged once and in order" (
  drawn: DrawnRows,
  cut: u8,
  picks: List<u8>,
) {
  rows = mended(bare_season(), drawn.map(row => Drawn { ..row, reference: none }))
  var season = preview(bare_season(), rows[..Int(cut) % (rows.size + 1)]).after
  for pick in picks {
    splittable = season.sessions.flat_map(session => session.runs[1..].map(run => run.id))
    if splittable.is_empty() { break }
    _ = season.split_session(splittable[Int(pick) % splittable.size])
  }

  growth = preview(season, rows)
  expect growth.lookalikes.is_empty()
  grown = growth.after
  expect new_runs(bare_season(), grown).map(run => (parts_of(grown, run.config), "{run.downforce}"))
    == rows.map(row => (row.listed(), "{row.downforce}.00"))
  again = preview(grown, rows)
  expect again.after == grown and again.sessions.sum(it => it.logged_runs) == rows.size
}

test "with no Parent, a new car is built on the nearest in its session, and a new reference on the last" (
  drawn: DrawnRows,
) {
  before = season_to_import_into(false)
  after = preview(before, mended(before, drawn.map(row => Drawn { ..row, parent: none }))).after
  var seen = Set.of(before.family.entries().map(entry => entry.id))
  for index in 1..after.sessions.size {
    session = after.sessions[index]
    if seen.add(session.reference) {
      expect after.family.entry(session.reference).parent == after.sessions[index - 1].reference
    }

    for place, run in session.runs {
      if not seen.add(run.config) { continue }
      var nearest = session.reference
      for earlier in session.runs[..place] {
        (new, best) =
          (distance(after, earlier.config, run.config), distance(after, nearest, run.config))
        if new < best or (new == best and nearest != session.reference) { nearest = earlier.config }
      }

      expect after.family.entry(run.config).parent == nearest
    }
  }
}

fn distance(season: Season, from: ConfigId, to: ConfigId) -> Int {
  (a, b) = (parts_of(season, from), parts_of(season, to))
  (a + b).count(part => a.has(part) != b.has(part))
}
