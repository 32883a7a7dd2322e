// Runs and sessions, as they're logged.
import json { Json }
import time
import ./family { ConfigId }

// A force or a difference of forces, in the season's unit. It's exact, so totals match their rows.
pub type Amount = Decimal(2)

pub type Reading = Amount where -100_000 <= it <= 100_000, "must be from -100,000 to 100,000"

pub type RunId = Int
pub type SessionId = Int

// A run that's struck out keeps its place in the session, but its readings are never used.
pub data Run {
  key id: RunId,
  config: ConfigId,
  downforce: Reading,
  drag: Reading,
  note: Text = "",
  is_struck_out: Bool = false,
}

pub Run is Json

// A session as it was called when it was split. It may since have been renamed or deleted.
pub data Origin { id: SessionId, title: Text, date: time.Date }

pub Origin is Json

// One unbroken spell in the tunnel. Every run of the `reference` configuration is a reference run.
pub data Session {
  key id: SessionId,
  title: Text,
  date: time.Date,
  reference: ConfigId,
  runs: List<Run> = [],
  // The session that this was split from comes last, after any that it was split from in turn. Only
  // an import reads this, and no figure depends on it.
  split_from: List<Origin> = [],
}

pub Session is Json

// Whether this was split off a session that `earlier` is part of too.
pub fn Session.continues(self, earlier: Session) -> Bool {
  @split_from.first() is some(original)
    and original.id == (earlier.split_from.first()?.id else earlier.id)
}

pub fn Session.involves(self, config: ConfigId) -> Bool {
  @reference == config or @runs.any(run => run.config == config)
}
