import ./config_draft { known_parts }
import ./season { Season }
import ./sheet_cells { read_cells }
import ./sheet_fixtures { after_day_1, after_day_1_with_twin }
import ./sheet_preview { preview_of }
import ./sheet_rows { read_sheet }

// Each session that rows look logged in, and those rows.
fn lookalikes(season: Season, rows: [Text]) -> List<Text> {
  text = "Session,Date,Configuration,Parts,Downforce,Drag\n{rows.join("\n")}"
  preview_of(season, read_sheet(read_cells(text), "", none, known_parts(season.family))).lookalikes
    .map(found => "{found.title}: {found.rows.map(row => "{row}").join(" ")}")
}

test "a row looks logged by its date, parts and both readings, whichever twin it names" {
  var season = after_day_1_with_twin()
  run = copy season.sessions[0].runs[1]
  season.amend_run(run, Run { ..run, is_struck_out: each(true, false) })
  expect lookalikes(season, [
    "Again,2027-01-04,,fin; WING 1; Nose,401.05,100",
    "Again,2027-01-04,Twin,,401.05,100",
    "Again,2027-01-04,Vane,,401.05,100",
    "Again,2027-01-04,Fin,,401.06,100",
    "Again,2027-01-04,Fin,,401.05,100.01",
    "Again,2027-01-05,Fin,,401.05,100",
  ]) == ["Day 1: 2 3"]
}

test "the runs past the end of a shorter sheet aren't ones that it counts as logged" {
  expect lookalikes(after_day_1(), [
    "Day 1,2027-01-04,Launch car,,400,100",
    "Again,2027-01-04,Launch car,,400,100",
    "Again,2027-01-04,Fin,,401.05,100",
  ]) == ["Day 1: 4"]
}
