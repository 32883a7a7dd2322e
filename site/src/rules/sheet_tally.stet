// Tells the rows that an import logged as new runs from those that were logged already.
import ./runs { Run }
import ./season { Season }
import ./sheet_rows { Row, Sheet }

pub data NewRun { row: read Row, run: read Run }

// What became of one session's rows. `index` is its place in the log. Its first `logged` rows had
// runs there already, and each of the rest has become one.
pub data Tally { index: Size, logged: Size, new_runs: List<NewRun> }

// `after` is `before` with the sheet imported.
pub fn tally_rows(sheet: Sheet, before: Season, after: Season) -> List<Tally> {
  sheet.sessions.map(listed => {
    index = listed.index_in(after.sessions) else panic("each of the sheet's sessions is logged")
    logged = min(listed.rows.size, before.sessions.get(index)?.runs.size else 0)
    var new_runs = List<NewRun>()
    for place in logged..listed.rows.size {
      new_runs.push(NewRun { row: listed.rows[place], run: after.sessions[index].runs[place] })
    }

    Tally { index, logged, new_runs }
  })
}
