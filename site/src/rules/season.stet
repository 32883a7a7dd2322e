// All that's logged in a season, and each way of changing it.
import json { Json }
import time
import unicode
import ./family { Area, ConfigId, Entry, Family, baseline }
import ./parts { Change, Parts }
import ./runs { Amount, Origin, Reading, Run, RunId, Session, SessionId }
import ./split_spec { is_split, keeps_every_run, runs_in_order }
import ./split_title { title_after_split }

// How much downforce one unit of drag is worth.
pub type DragCost = Amount where 0 <= it <= 10, "must be from 0 to 10"

pub data Settings {
  title: Text,
  unit: Text = "pts",
  drag_cost: DragCost = 3,
  is_example: Bool = false,
}

pub Settings is Json

// Something is `missing` if another tab has just deleted it. A correction names what it was made
// from, and is `stale` if another tab has changed that since.
pub type Refusal = missing | stale | blank_name | name_taken | in_use | first_run

// The adopted branch is the lineage of `current`, which is the car as it would race today.
pub type Season {
  pub settings: Settings,
  pub readonly family: Family,
  pub readonly sessions: List<Session> = [],
  pub readonly current: ConfigId = baseline,
  next_id: Int = 1,
}
  claim is_consistent(@family, @sessions, @current)

// Whether every configuration that the log names is in the family.
fn is_consistent(family: Family, sessions: [Session], current: ConfigId) -> Bool {
  family.has(current) and sessions.all(session => {
    family.has(session.reference) and session.runs.all(run => family.has(run.config))
  })
}

pub fn Season.new(settings: Settings, car_name: Str, parts: Parts) -> Season {
  Season { settings, family: Family(car_name, parts) }
}

fn Season.take_id(edit self) -> Int {
  @next_id += 1
  @next_id - 1
}

pub fn Season.amend_settings(edit self, was: Settings, settings: Settings) {
  if @settings != was { fail Refusal.stale }
  @settings = settings
}

// Configurations

pub fn Season.config_named(self, name: Str) -> ConfigId? {
  wanted = unicode.name_key(name)
  @family.entries().first_where(entry => unicode.name_key(entry.name) == wanted)?.id
}

fn Season.check_name(self, name: Str, id: ConfigId) {
  if name.is_blank() { fail Refusal.blank_name }
  if @config_named(name) is some(other) and other != id { fail Refusal.name_taken }
}

pub fn Season.add_config(
  edit self,
  name: Str,
  parent: ConfigId,
  change: Change,
  area: Area,
) -> ConfigId {
  @check_name(name, @next_id)
  @family.add(Entry { id: @next_id, name, parent, change, area })
  @take_id()
}

pub fn Season.amend_config(edit self, was: Entry, entry: Entry) {
  if not @family.has(entry.id) { fail Refusal.missing }
  if @family.entry(entry.id) != was { fail Refusal.stale }
  @check_name(entry.name, entry.id)
  @replace_family(@family.amended(entry))
}

// Whether a run, a session, a child or the adopted branch depends on this configuration.
pub fn Season.depends_on(self, id: ConfigId) -> Bool {
  id == @current
    or @sessions.any(session => session.involves(id))
    or @family.entries().any(entry => entry.parent == id)
}

pub fn Season.remove_config(edit self, id: ConfigId) {
  if @depends_on(id) { fail Refusal.in_use }
  @replace_family(@family.without(id))
}

fn Season.replace_family(edit self, take family: Family) {
  if not is_consistent(family, @sessions, @current) { fail Refusal.in_use }
  @family = family
}

pub fn Season.adopt(edit self, id: ConfigId) {
  if not @family.has(id) { fail Refusal.missing }
  @current = id
}

// Sessions

fn Season.session_index(self, id: SessionId) -> Size {
  @sessions.find_where(session => session.id == id) else fail Refusal.missing
}

pub fn Season.add_session(
  edit self,
  title: Str,
  date: time.Date,
  reference: ConfigId,
) -> SessionId {
  if not @family.has(reference) { fail Refusal.missing }
  @sessions.push(Session { id: @next_id, title, date, reference })
  @take_id()
}

pub fn Season.amend_session(
  edit self,
  was: Session,
  title: Str,
  date: time.Date,
  reference: ConfigId,
) {
  if not @family.has(reference) { fail Refusal.missing }
  index = @session_index(was.id)
  edit session = @sessions[index]
  if session.title != was.title or session.date != was.date or session.reference != was.reference {
    fail Refusal.stale
  }

  session.title = title
  session.date = date
  session.reference = reference
}

pub fn Season.remove_session(edit self, id: SessionId) { _ = @sessions.remove(@session_index(id)) }

// Moves a run and those after it to a new session, directly after theirs.
pub fn Season.split_session(edit self, at: RunId) -> SessionId {
  spec was = old self

  // No run is lost, changed or put out of order.
  claim runs_in_order(@sessions) == runs_in_order(was.sessions)
  claim identical(@family, was.family) and @current == was.current and @settings == was.settings
  claim if succeeds {
    any index, session in was.sessions {
      any place, run in session.runs {
        run.id == at
          and is_split(was.sessions, @sessions, index, place)
          and @sessions[index + 1].id == result
      }
    }
  }

  // It's refused only at a session's first run, or at a run that isn't there.
  claim if fails {
    identical(self, was)
      and ((any session in was.sessions { session.runs.first()?.id == at })
        or every session in was.sessions {
          every run in session.runs { run.id != at }
        })
  }

  (index, place) = @locate(at)
  if place == 0 { fail Refusal.first_run }
  whole = @sessions[index]
  later = Session {
    id: @next_id,
    title: title_after_split(whole, @sessions),
    date: whole.date,
    reference: whole.reference,
    runs: whole.runs[place..],
    split_from: whole.split_from + [Origin { id: whole.id, title: whole.title, date: whole.date }],
  }

  @sessions[index].runs.truncate(place)
  @sessions.insert(index + 1, later)
  proof keeps_every_run(was.sessions, @sessions, index, place)
  @take_id()
}

// Runs

// Returns the run's session and its place there, as indexes.
fn Season.locate(self, id: RunId) -> (Size, Size) {
  for index, session in @sessions {
    if session.runs.find_where(run => run.id == id) is some(place) { return (index, place) }
  }

  fail Refusal.missing
}

pub fn Season.log_run(
  edit self,
  session: SessionId,
  config: ConfigId,
  downforce: Reading,
  drag: Reading,
  note: Str = "",
) -> RunId {
  @append_run(@session_index(session), config, downforce, drag, note)
}

// The same, for the session at an index.
pub fn Season.append_run(
  edit self,
  index: Size,
  config: ConfigId,
  downforce: Reading,
  drag: Reading,
  note: Str,
  is_struck_out: Bool = false,
) -> RunId {
  if not @family.has(config) { fail Refusal.missing }
  @sessions[index].runs.push(Run { id: @next_id, config, downforce, drag, note, is_struck_out })
  @take_id()
}

pub fn Season.amend_run(edit self, was: Run, run: Run) {
  if not @family.has(run.config) { fail Refusal.missing }
  (index, place) = @locate(run.id)
  if @sessions[index].runs[place] != was { fail Refusal.stale }
  @sessions[index].runs[place] = run
}

// Swaps a run with the one before or after it, for when runs were logged out of order.
pub fn Season.move_run(edit self, id: RunId, is_earlier: Bool) {
  (index, place) = @locate(id)
  neighbor = if is_earlier { place - 1 } else { place + 1 }
  if 0 <= neighbor < @sessions[index].runs.size { @sessions[index].runs.swap(place, neighbor) }
}

pub fn Season.remove_run(edit self, id: RunId) {
  (index, place) = @locate(id)
  _ = @sessions[index].runs.remove(place)
}

// Saving

pub data Saved {
  settings: Settings,
  family: Family,
  sessions: List<Session>,
  current: ConfigId,
  next_id: Int,
}

pub Saved is Json

// A file may have been written by hand, so its ids are checked as it's read.
fn Saved.has_sound_ids(self) -> Bool {
  ids = @family.entries().map(entry => entry.id)
    + @sessions.map(session => session.id)
    + @sessions.flat_map(session => session.runs.map(run => run.id))
  Set.of(ids).size == ids.size and ids.all(id => id < @next_id) and @next_id < 1 << 53
}

pub Season is StandIn {
  fn stand_in(self) -> Saved {
    Saved {
      settings: @settings,
      family: @family,
      sessions: @sessions,
      current: @current,
      next_id: @next_id,
    }
  }

  fn from_stand_in(take saved: Saved) -> Season? {
    if not saved.has_sound_ids() { return none }
    Saved { settings, family, sessions, current, next_id } = take saved
    if not is_consistent(family, sessions, current) { return none }
    Season { settings, family, sessions, current, next_id }
  }
}
