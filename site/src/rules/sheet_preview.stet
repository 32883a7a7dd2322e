// What importing a sheet would do to a season.
import time
import ./config_draft { known_parts }
import ./drift
import ./family { ConfigId, Entry, baseline }
import ./lens { Lens }
import ./parts { Parts }
import ./runs { Session, SessionId }
import ./season { Season }
import ./sheet_import { import_sheet }
import ./sheet_lookalikes { Lookalikes, find_lookalikes }
import ./sheet_rows { Sheet }
import ./sheet_spec { is_logged_in_halves }
import ./sheet_splits { follow_splits }

// `logged_runs` counts the sheet's rows that are logged already. `provisional_runs` is of the whole
// session as it will stand, since a new reference run can settle an old run.
pub data SessionPreview {
  key id: SessionId,
  title: Text,
  date: time.Date,
  reference: ConfigId,
  new_runs: Int,
  logged_runs: Int,
  provisional_runs: Int,
  // A logged session that this new one seems to repeat, as it would if that had been renamed.
  seems_to_repeat: Session?,
}

pub data Preview {
  before: Season,
  after: Season,
  sessions: List<SessionPreview>,
  lookalikes: List<Lookalikes>,
  // This is none unless the sheet changes it.
  starting_car: Entry?,
  new_configs: List<Entry>,
  new_parts: Parts,
}

pub fn preview_of(before: Season, sheet: Sheet) -> Preview {
  // A sheet that's logged already adds nothing, however its sessions have been split since.
  claim if succeeds and is_logged_in_halves(sheet, before.sessions) {
    result.after.sessions == before.sessions
  }

  followed = follow_splits(sheet, before.sessions)
  after = import_sheet(before, followed)
  sessions = followed.sessions.map(listed => {
    index = listed.index_in(after.sessions) else panic("each of the sheet's sessions is logged")
    session = after.sessions[index]
    new_runs = session.runs.size - (before.sessions.get(index)?.runs.size else 0)
    SessionPreview {
      id: session.id,
      title: session.title,
      date: session.date,
      reference: session.reference,
      new_runs,
      logged_runs: listed.rows.size - new_runs,
      provisional_runs: drift.standings(session, Lens {}).count(it => it is :provisional(_)),
      seems_to_repeat: before.sessions.first_where(
        other => index >= before.sessions.size and begin_alike(session, other)
      ),
    }
  })

  start = after.family.entry(baseline)
  Preview {
    before,
    after,
    sessions,
    lookalikes: find_lookalikes(sheet, followed, before, after),
    starting_car: if start != before.family.entry(baseline) { start } else { none },
    new_configs: after.family.entries().filter(entry => not before.family.has(entry.id)),
    new_parts: known_parts(after.family).difference(known_parts(before.family)),
  }
}

// Whether two sessions have the same cars and readings, for as long as the shorter one lasts.
fn begin_alike(one: Session, other: Session) -> Bool {
  count = min(one.runs.size, other.runs.size)
  count > 0
    and one.runs[..count].map(run => (run.config, run.downforce, run.drag))
      == other.runs[..count].map(run => (run.config, run.downforce, run.drag))
}

pub fn Preview.new_runs(self) -> Int { @sessions.sum(session => session.new_runs) }

// `said_new` is the lookalikes that the person was shown, and has said are new runs.
pub fn Preview.can_import(self, said_new: [Lookalikes]) -> Bool {
  @new_runs() > 0 and @lookalikes.all(found => said_new.has(found))
}
