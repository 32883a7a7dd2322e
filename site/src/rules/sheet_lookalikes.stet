// The two checks for runs that an import would log a second time. One goes row by row within a
// date, and holds the import back. The other goes by whole sessions of any date, and only warns.
import ./family { Family }
import ./runs { Run, Session, SessionId }
import ./sheet_tally { Tally }

// A logged session, and the numbers of the rows that look logged in it.
pub data Lookalikes { key session: SessionId, title: Text, rows: List<Int> }

// A new row looks logged if it matches a run on its date which the sheet doesn't count as logged.
// `family` has the cars that the import adds too.
pub fn find_lookalikes(tallies: [Tally], logged: [Session], family: Family) -> List<Lookalikes> {
  new_runs = tallies.flat_map(tally => tally.new_runs)
  var found = List<Lookalikes>()
  for index, session in logged {
    uncounted = session.runs[(tallies.first_where(tally => tally.index == index)?.logged else 0)..]
    rows = new_runs
      .filter(new => {
        new.row.date == session.date
          and uncounted.any(run => has_same_parts_and_readings(new.run, run, family))
      })
      .map(new => new.row.number)
    if not rows.is_empty() {
      found.push(Lookalikes { session: session.id, title: session.title, rows })
    }
  }

  found
}

// A run of a twin matches too.
fn has_same_parts_and_readings(one: Run, other: Run, family: Family) -> Bool {
  one.downforce == other.downforce
    and one.drag == other.drag
    and family.config(one.config).parts.same_as(family.config(other.config).parts)
}

// A logged session that a new one seems to repeat, as it would if that had been renamed. They have
// the very same configurations and readings in order, for as long as the shorter one lasts.
pub fn find_repeated_session(new: Session, logged: [Session]) -> Session? {
  logged.first_where(other => {
    count = min(new.runs.size, other.runs.size)
    count > 0
      and new.runs[..count].map(run => (run.config, run.downforce, run.drag))
        == other.runs[..count].map(run => (run.config, run.downforce, run.drag))
  })
}
