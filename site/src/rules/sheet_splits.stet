// A sheet may still list a session as one after it has been split. This divides its rows as the
// runs were divided, so that those which moved aren't logged in the first half again.
import ./row_checks { BadRow }
import ./runs { Session }
import ./sheet_rows { Sheet, SheetSession }
import ./sheet_spec { covers, halves_cover, has_same_heading, is_logged_in_halves, rows_in_order }

pub fn follow_splits(sheet: Sheet, sessions: [Session]) -> Sheet {
  claim identical(rows_in_order(result.sessions), rows_in_order(sheet.sessions))
  claim if every session in sessions { session.split_from.is_empty() } { result == sheet }
  claim if is_logged_in_halves(sheet, sessions) {
    every share in result.sessions {
      any session in sessions { covers(session, share) }
    }
  }

  var followed = Sheet { sessions: [], bad_rows: sheet.bad_rows }
  for listed in sheet.sessions {
    if listed.index_in(sessions) is some(index) {
      followed.sessions.append(share_out(listed, sheet, sessions, index))
    } else {
      followed.sessions.push(listed)
      followed.bad_rows.append(orphaned_rows(listed, sheet, sessions))
    }
  }

  followed
}

fn lists(sheet: Sheet, session: Session) -> Bool {
  sheet.sessions.any(listed => listed.is_called(session.title, session.date))
}

// Each half, from the one at `first`, takes as many rows as it has runs, and the last takes the
// rest. A half that the sheet lists has rows of its own, so the sharing stops short of it.
fn share_out(
  listed: SheetSession,
  sheet: Sheet,
  sessions: [Session],
  first: Size,
) -> List<SheetSession> {
  require first < sessions.size
  claim identical(rows_in_order(result), listed.rows[..])
  claim if every session in sessions { session.split_from.is_empty() } { result == [listed] }
  claim if has_same_heading(listed, sessions[first])
      and halves_cover(sessions, first, listed.rows.size, sheet) {
    every share in result {
      any session in sessions { covers(session, share) }
    }
  }

  var shares = List<SheetSession>()
  var title = listed.title
  var date = listed.date
  var rest = listed.rows[..]
  for index in first..sessions.size - 1 {
    invariant if has_same_heading(listed, sessions[first])
        and halves_cover(sessions, first, listed.rows.size, sheet) {
      halves_cover(sessions, index, rest.size, sheet)
        and has_same_heading(SheetSession { title, date, rows: [] }, sessions[index])
        and every share in shares {
          any session in sessions { covers(session, share) }
        }
    }

    (half, next) = (sessions[index], sessions[index + 1])
    size = half.runs.size
    if rest.size <= size or not next.continues(half) or lists(sheet, next) { break }
    shares.push(SheetSession { title, date, rows: rest[..size] })
    (title, date, rest) = (next.title, next.date, rest[size..])
  }

  shares.push(SheetSession { title, date, rows: rest })
  shares
}

// The rows would start a new session, so they're bad if some of their runs may still be logged in a
// half that has outlasted its first.
fn orphaned_rows(listed: SheetSession, sheet: Sheet, sessions: [Session]) -> List<BadRow> {
  half = sessions.first_where(session => {
    session.split_from.any(origin => listed.is_called(origin.title, origin.date))
      and not lists(sheet, session)
  }) else return []

  reason =
    "is of {listed.title}, which was split, and whose later runs are still logged in {half.title}"
  listed.rows.map(row => BadRow { number: row.number, reason })
}
