import ./sheet_cells { read_cells }

fn sheet_of(text: Str) -> Sheet {
  read_sheet(read_cells(text), " Given ", time.Date.of(2027, 2, 1), Parts.of(["Edge wing"]))
}

// Each session with its rows' numbers, and then each bad row. A row is just a session and a date.
fn outline(rows: [Text]) -> List<Text> {
  sheet =
    sheet_of("session,date,parts,downforce,drag\n" + rows.map(row => "{row},a,1,2\n").join(""))
  sheet.sessions.map(it => "{it.title} {it.date}: {it.rows.map(row => "{row.number}").join(" ")}")
    + sheet.bad_rows.map(bad => "{bad.number} {bad.reason}")
}

test "parts are split at semicolons, and take the spelling that's known or that came first" {
  rows =
    sheet_of("parts,downforce,drag\n edge WING;Fin;; fin ,1,2\nFIN,1,2\n ; ,1,2").sessions[0].rows
  expect rows.map(row => row.parts.keys().join("|")) == ["Edge wing|Fin", "Fin", ""]
}

test "only a Standing of Struck out strikes a run out" {
  sheet = sheet_of(
    "parts,downforce,drag,standing\na,1,2,Struck out\na,1,2,STRUCK OUT\na,1,2,Provisional\na,1,2"
  )
  expect sheet.sessions[0].rows.map(row => row.is_struck_out) == [true, true, false, false]
}

test "what the dialog gives stands in for an absent column, and for no other" {
  titled = sheet_of("parts,downforce,drag,session\na,1,2,Day 1").sessions[0]
  dated = sheet_of("parts,downforce,drag,date\na,1,2,2027-01-04").sessions[0]
  expect "{titled.title} {titled.date}, {dated.title} {dated.date}"
    == "Day 1 2027-02-01, Given 2027-01-04"
  expect outline([",2027-01-04", "Day 1,"]) == ["2 has no session", "3 has no date"]
}

test "rows are one session if they have the same title and date" {
  expect outline(["Day 1,2027-01-04", "DAY 1,2027-01-04", "Day 1,2027-01-05", "Day 2,2027-01-05"])
    == ["Day 1 2027-01-04: 2 3", "Day 1 2027-01-05: 4", "Day 2 2027-01-05: 5"]
}

test "a row that goes back to an earlier session is bad" {
  expect outline(["Day 2,2027-01-05", "Day 3,2027-01-06", "Day 2,2027-01-05", "Day 3,2027-01-06"])
    == [
      "Day 2 2027-01-05: 2",
      "Day 3 2027-01-06: 3 5",
      "4 goes back to Day 2, but a session's rows must be together",
    ]
}

test "a row whose date can't be read is bad, and keeps its place" {
  expect outline([
    "Day 1,2027-01-04", "Day 2,5/1/27", "Day 2,2027-01-05", "Day 2,2027-02-30", "Day 2,2027-01-05",
  ])
    == [
      "Day 1 2027-01-04: 2",
      "Day 2 2027-01-05: 3 4 5 6",
      "3 has the date “5/1/27”, which isn't a day written as 2027-01-04",
      "5 has the date “2027-02-30”, which isn't a day written as 2027-01-04",
    ]
}
