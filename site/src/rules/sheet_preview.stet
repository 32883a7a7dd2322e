// What importing a sheet would do to a season.
import time
import ./config_draft { known_parts }
import ./drift { count_provisional }
import ./family { ConfigId, Entry, baseline }
import ./parts { Parts }
import ./runs { Session, SessionId }
import ./season { Season }
import ./sheet_import { import_sheet }
import ./sheet_lookalikes { Lookalikes, find_lookalikes, find_repeated_session }
import ./sheet_rows { Sheet }
import ./sheet_spec { is_logged_in_halves }
import ./sheet_splits { follow_splits }
import ./sheet_tally { Tally, tally_rows }

// `logged_runs` counts the sheet's rows that are logged already. `provisional_runs` is of the whole
// session as it will stand, since a new reference run can settle an old run.
pub data SessionPreview {
  key id: SessionId,
  title: Text,
  date: time.Date,
  reference: ConfigId,
  new_runs: Int,
  logged_runs: Int,
  provisional_runs: Int,
  seems_to_repeat: Session?,
}

pub data Preview {
  before: Season,
  after: Season,
  sessions: List<SessionPreview>,
  lookalikes: List<Lookalikes>,
  // This is none unless the sheet changes it.
  starting_car: Entry?,
  new_configs: List<Entry>,
  new_parts: Parts,
}

pub fn preview_of(before: Season, sheet: Sheet) -> Preview {
  // A sheet that's logged already adds nothing, however its sessions have been split since.
  claim if succeeds and is_logged_in_halves(sheet, before.sessions) {
    result.after.sessions == before.sessions
  }

  followed = follow_splits(sheet, before.sessions)
  after = import_sheet(before, followed)
  tallies = tally_rows(followed, before, after)
  start = after.family.entry(baseline)
  Preview {
    before,
    after,
    sessions: tallies.map(tally => preview_session(tally, before, after)),
    lookalikes: find_lookalikes(tallies, before.sessions, after.family),
    starting_car: if start != before.family.entry(baseline) { start } else { none },
    new_configs: after.family.entries().filter(entry => not before.family.has(entry.id)),
    new_parts: known_parts(after.family).difference(known_parts(before.family)),
  }
}

fn preview_session(tally: Tally, before: Season, after: Season) -> SessionPreview {
  session = after.sessions[tally.index]
  is_new = tally.index >= before.sessions.size
  SessionPreview {
    id: session.id,
    title: session.title,
    date: session.date,
    reference: session.reference,
    new_runs: tally.new_runs.size,
    logged_runs: tally.logged,
    provisional_runs: count_provisional(session),
    seems_to_repeat: if is_new { find_repeated_session(session, before.sessions) } else { none },
  }
}

pub fn Preview.new_runs(self) -> Int { @sessions.sum(session => session.new_runs) }

// `said_new` is the lookalikes that the person was shown, and has said are new runs.
pub fn Preview.can_import(self, said_new: [Lookalikes]) -> Bool {
  @new_runs() > 0 and @lookalikes.all(found => said_new.has(found))
}
