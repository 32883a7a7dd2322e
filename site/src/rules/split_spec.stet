// What splitting a session has to do, and to leave alone. Keep this apart from the code.
import ./drift { standing_of }
import ./lens { Lens }
import ./runs { Run, Session, SessionId }

pub spec fn runs_in_order(sessions: [Session]) -> [Run] {
  sessions.flat_map(session => session.runs)
}

// The session that this one's runs were part of before any split.
spec fn original_of(session: Session) -> SessionId {
  if session.split_from.is_empty() { session.id } else { session.split_from[0].id }
}

pub spec fn is_later_half(later: Session, earlier: Session) -> Bool {
  not later.split_from.is_empty() and original_of(later) == original_of(earlier)
}

// Whether the session at `index` was split at the run at `place`, and no other has changed.
pub spec fn is_split(before: [Session], after: [Session], index: Int, place: Int) -> Bool {
  whole = before.get(index) else return false
  earlier = after.get(index) else return false
  later = after.get(index + 1) else return false
  0 < place < whole.runs.size
    and after.size == before.size + 1
    and after[..index] == before[..index]
    and after[index + 2..] == before[index + 1..]
    and earlier.runs == whole.runs[..place]
    and later.runs == whole.runs[place..]
    and (earlier.id, earlier.date, earlier.reference) == (whole.id, whole.date, whole.reference)
    and earlier.title == whole.title
    and earlier.split_from == whole.split_from
    and (later.date, later.reference) == (whole.date, whole.reference)
    and is_later_half(later, earlier)
}

pub proof fn keeps_every_run(before: [Session], after: [Session], index: Int, place: Int) {
  require is_split(before, after, index, place)
  claim runs_in_order(after) == runs_in_order(before)

  prove before == before[..index] + [before[index]] + before[index + 1..]
  prove after == before[..index] + [after[index], after[index + 1]] + before[index + 1..]
}

spec fn has_reference_within(whole: Session, from: Int, to: Int) -> Bool {
  any place, run in whole.runs {
    from <= place < to and run.config == whole.reference and not run.is_struck_out
  }
}

// `half` has the runs of `whole` from the one at `from`. Whether drift is taken out of each only if
// two reference runs on its own side of the split bracket it.
pub spec fn corrects_within(half: Session, whole: Session, from: Int, lens: Lens) -> Bool {
  every place in 0..half.runs.size {
    if standing_of(half, place, lens) is :corrected(_) | :reference(some(_)) {
      has_reference_within(whole, from, from + place)
        and has_reference_within(whole, from + place + 1, from + half.runs.size)
    }
  }
}

// No run is corrected by a reference run on the other side of a split.
pub proof fn no_correction_crosses(
  before: [Session],
  after: [Session],
  index: Int,
  place: Int,
  lens: Lens,
) {
  require is_split(before, after, index, place)
  claim corrects_within(after[index], before[index], 0, lens)
  claim corrects_within(after[index + 1], before[index], place, lens)
}
