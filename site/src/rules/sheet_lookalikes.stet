// Finds the rows that an import would add as new runs, though they look logged already.
import ./family { Family }
import ./runs { Run, SessionId }
import ./season { Season }
import ./sheet_rows { Sheet }

// A logged session, and the numbers of the rows that look logged in it.
pub data Lookalikes { key session: SessionId, title: Text, rows: List<Int> }

// `followed` is the sheet once its splits have been followed, and `after` has it imported.
pub fn find_lookalikes(
  sheet: Sheet,
  followed: Sheet,
  before: Season,
  after: Season,
) -> List<Lookalikes> {
  new_runs = runs_added(followed, before, after)
  before.sessions.filter_map(session => {
    counted = followed.sessions.first_where(
      listed => listed.is_called(session.title, session.date)
    )?.rows.size else 0
    uncounted = session.runs[min(counted, session.runs.size)..]
    rows = sheet.sessions
      .filter(listed => listed.date == session.date)
      .flat_map(listed => listed.rows.map(row => row.number))
      .filter(number => {
        new_runs.get(number) is some(run)
          and uncounted.any(other => are_alike(run, other, after.family))
      })

    if rows.is_empty() {
      none
    } else {
      Lookalikes { session: session.id, title: session.title, rows }
    }
  })
}

// Each new run, by its row's number.
fn runs_added(followed: Sheet, before: Season, after: Season) -> Map<Int, Run> {
  var added = Map<Int, Run>()
  for listed in followed.sessions {
    index = listed.index_in(after.sessions) else panic("each of the sheet's sessions is logged")
    for place in (before.sessions.get(index)?.runs.size else 0)..listed.rows.size {
      added[listed.rows[place].number] = after.sessions[index].runs[place]
    }
  }

  added
}

fn are_alike(one: Run, other: Run, family: Family) -> Bool {
  one.downforce == other.downforce
    and one.drag == other.drag
    and family.config(one.config).parts.same_as(family.config(other.config).parts)
}
