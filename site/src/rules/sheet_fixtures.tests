// Run sheets for tests, and shorthand for importing them.
import time
import ./config_draft { known_parts }
import ./family { baseline }
import ./parts { Change }
import ./season { Season, Settings }
import ./sheet_cells { read_cells }
import ./sheet_import { Refused }
import ./sheet_preview { preview_of }
import ./sheet_rows { read_sheet }

// A season with only its starting car, which has no parts.
pub fn bare_season() -> Season {
  Season(Settings { title: "Test season" }, "Launch car", Set())
}

// Adds a Drag column, which is 100.00 in every row.
pub fn sheet_text(header: Str, rows: [Text]) -> Text {
  "{header},drag\n" + rows.map(row => "{row},100.00\n").join("")
}

// The reference drifts up by 0.10 a run.
pub const day_1_rows: List<Text> = [
  "Nose; Wing 1,400.00",
  "Nose; Wing 1; Fin,401.05",
  "fin; wing 1; NOSE,401.25",
  "Nose; Wing 1; Vane,401.10",
  "Nose; Wing 1; Fin; Vane,401.50",
  "Nose; Wing 2,400.80",
  "Nose; Wing 3,400.10",
  "Nose; Wing 1,400.70",
]

pub const day_1 = sheet_text("parts,downforce", day_1_rows)

pub fn first_rows(count: Size) -> Text { sheet_text("parts,downforce", day_1_rows[..count]) }

// Its reference is new, and isn't its first row.
pub const day_2 = sheet_text("Reference car,Configuration,Parent,Area,Parts,Downforce", [
  "Race,Old car,,,Nose; Wing 1,408.70",
  "Race,Race,,,Nose; Wing 2; Fin,410.00",
  "Race,Flap,,Rear wing,Nose; Wing 2; Fin; Flap,410.50",
  "Race,Tab,Race,,Nose; Wing 2; Fin; Flap; Tab,410.90",
  "Race,Launch car,,,,408.80",
  "Race,Baseline repeat,,,Nose; Wing 2; Fin,410.00",
])

// Where the sheet doesn't say, Day 1 is 2027-01-04, Day 2 is the day after, and so on.
pub fn imported(season: Season, text: Str, day: Int = 1) -> Season {
  date = time.Date.of(2027, 1, 3 + day)
  sheet = read_sheet(read_cells(text), "Day {day}", date, known_parts(season.family))
  preview_of(season, sheet).after
}

// Each bad row's number and reason.
pub fn faults(season: Season, text: Str, day: Int = 2) -> List<Text> {
  _ = imported(season, text, day: day) catch Refused(refused) {
    return refused.bad_rows.map(bad => "{bad.number} {bad.reason}")
  }

  []
}

pub fn after_day_1() -> Season { imported(bare_season(), day_1) }

// Day 1, with a twin of Fin that hasn't been run.
pub fn after_day_1_with_twin() -> Season {
  var season = after_day_1()
  _ = season.add_config("Twin", baseline, Change { fitted: Set.of(["Fin"]) }, :several)
  season
}

// Seven runs on 2027-01-04, in which the vane is run once. The rows from `first_retitled` on are
// listed as "Day 1 (2)", where the first is row 2.
pub fn vane_day(count: Int = 7, first_retitled: Int = 9) -> Text {
  rows: List<Text> = [
    "Nose,400.00", "Nose; Fin,400.40", "Nose; Fin,400.80", "Nose,400.00", "Nose,400.00",
    "Nose; Vane,400.23", "Nose,400.00",
  ]
  sheet_text("Session,Date,Parts,Downforce", List.filled_by(count, i => {
    "Day 1{if i + 2 >= first_retitled { " (2)" } else { "" }},2027-01-04,{rows[i]}"
  }))
}

// What someone might type in a Note column. The sound ones are well-formed CSV by themselves.
pub table Note | text: Str          | is_sound: Bool {
  blank        | ""                 | true
  plain        | "New tape"         | true
  two_lines    | "\"Wet\nday\""     | true
  with_numbers | "\"Wet,\n25; 30\"" | true
  ditto        | `"`                | false
  unclosed     | `"new tape`        | false
  inches       | `gurney 1/2"`      | false
}
