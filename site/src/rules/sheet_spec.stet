// What an import has to leave alone, and what it has to log. Keep this apart from the code.
import unicode
import ./family { ConfigId, Family }
import ./runs { Session }
import ./season { Season }
import ./sheet_rows { Row, Sheet, SheetSession }
import ./split_spec { is_later_half }

pub spec fn keeps_cars(before: Family, after: Family) -> Bool {
  every id, config in before.configs { identical(after.configs.get(id), some(config)) }
}

// Whether the session is as it was, but for runs that were added at its end.
pub spec fn keeps_session(was: Session, now: Session) -> Bool {
  now.id == was.id
    and now.title == was.title
    and now.date == was.date
    and now.reference == was.reference
    and was.runs.size <= now.runs.size
    and every place, run in was.runs { now.runs[place] == run }
}

pub spec fn keeps_sessions(before: [Session], after: [Session]) -> Bool {
  before.size <= after.size and every index, was in before { keeps_session(was, after[index]) }
}

// Whether all that happened is that cars, sessions and runs were added.
pub spec fn only_adds(before: Season, after: Season) -> Bool {
  keeps_cars(before.family, after.family)
    and keeps_sessions(before.sessions, after.sessions)
    and after.current == before.current
}

// Whether each session that was added differs in title or date from all those before it.
pub spec fn starts_none_twice(before: [Session], after: [Session]) -> Bool {
  every added in before.size..after.size {
    every earlier in 0..added {
      after[added].date != after[earlier].date
        or unicode.name_key(after[added].title) != unicode.name_key(after[earlier].title)
    }
  }
}

// Whether the car has exactly the parts that the row lists, if it lists any.
pub spec fn has_listed_parts(family: Family, car: ConfigId, row: Row) -> Bool {
  family.configs.get(car) is some(config)
    and (row.parts.is_empty() or config.parts.same_as(row.parts))
}

pub spec fn has_same_heading(listed: SheetSession, session: Session) -> Bool {
  listed.date == session.date and unicode.name_key(listed.title) == unicode.name_key(session.title)
}

// Whether this is the sheet's session, and has a run at each row's place.
pub spec fn covers(session: Session, listed: SheetSession) -> Bool {
  has_same_heading(listed, session) and listed.rows.size <= session.runs.size
}

// The same, where each of those runs has its row's parts.
pub spec fn holds_rows(session: Session, listed: SheetSession, family: Family) -> Bool {
  covers(session, listed) and every place, row in listed.rows {
    has_listed_parts(family, session.runs[place].config, row)
  }
}

// Whether the session has one run for each row, and no other.
pub spec fn is_just_rows(session: Session, listed: SheetSession, family: Family) -> Bool {
  holds_rows(session, listed, family) and session.runs.size == listed.rows.size
}

pub spec fn rows_in_order(listed: [SheetSession]) -> [Row] { listed.flat_map(it => it.rows) }

// Whether the session at `index` is a later half of the one before it, and isn't in the sheet.
pub spec fn is_unlisted_half(sessions: [Session], index: Int, sheet: Sheet) -> Bool {
  0 < index < sessions.size
    and is_later_half(sessions[index], sessions[index - 1])
    and every listed in sheet.sessions { not has_same_heading(listed, sessions[index]) }
}

// Whether the session at `first` and the halves that follow it have a run for each of `count` rows.
pub spec fn halves_cover(sessions: [Session], first: Int, count: Int, sheet: Sheet) -> Bool {
  if not (0 <= first < sessions.size) { return false }
  left = count - sessions[first].runs.size
  left <= 0
    or (is_unlisted_half(sessions, first + 1, sheet)
      and halves_cover(sessions, first + 1, left, sheet))
}

// Whether each row has a run at its place, counting on from its session through any later halves.
pub spec fn is_logged_in_halves(sheet: Sheet, sessions: [Session]) -> Bool {
  every listed in sheet.sessions {
    any first, session in sessions {
      has_same_heading(listed, session)
        and (every earlier in 0..first { not has_same_heading(listed, sessions[earlier]) })
        and halves_cover(sessions, first, listed.rows.size, sheet)
    }
  }
}
