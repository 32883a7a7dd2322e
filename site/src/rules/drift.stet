// Takes the tunnel's drift out of a session. The reference car doesn't change, so any movement in
// its readings is the tunnel's, and is taken to be steady from one reference run to the next.
import ./lens { Lens }
import ./runs { Amount, Session }

// Each amount is how far the run scored above what the reference car would have scored just then.
pub type Standing =
  | struck_out
  // A reference run between two others has a miss, which would be zero in a perfect tunnel.
  | reference(miss: Amount?)
  | corrected(gain: Amount)
  // The rough gain is against the nearest reference run, if there is one, and still has drift in
  // it.
  | provisional(rough_gain: Amount?)

pub fn is_reference_run(session: Session, place: Int) -> Bool {
  require 0 <= place < session.runs.size

  session.runs[place].config == session.reference and not session.runs[place].is_struck_out
}

// These are spelled out again, so that the claims don't lean on the code's own helpers.
pub spec fn has_reference_on_both_sides(session: Session, place: Int) -> Bool {
  (any before, run in session.runs {
    before < place and run.config == session.reference and not run.is_struck_out
  })
    and (any after, run in session.runs {
      after > place and run.config == session.reference and not run.is_struck_out
    })
}

pub spec fn has_reference(session: Session) -> Bool {
  any run in session.runs { run.config == session.reference and not run.is_struck_out }
}

// Whether the run at `other` is a reference run, with no other between it and the run at `place`.
spec fn is_nearest_reference(session: Session, place: Int, other: Int) -> Bool {
  session.runs.get(other) is some(found)
    and found.config == session.reference
    and not found.is_struck_out
    and every between, run in session.runs {
      if place < between < other or other < between < place {
        run.config != session.reference or run.is_struck_out
      }
    }
}

// Whether `height` is how far the run at `place` scored above the straight line from the nearest
// reference run before it to the nearest one after, to the nearest hundredth.
pub spec fn is_height_above_drift(
  session: Session,
  place: Int,
  lens: Lens,
  height: Amount,
) -> Bool {
  logged = session.runs.get(place) else return false
  every before in 0..place {
    every after in place + 1..session.runs.size {
      if is_nearest_reference(session, place, before)
          and is_nearest_reference(session, place, after) {
        spec from = lens.score(session.runs[before]).units
        spec to = lens.score(session.runs[after]).units
        spec on_line = lens.score(logged).units - height.units
        2 * ((on_line - from) * (after - before) - (to - from) * (place - before)).abs()
          <= after - before
      }
    }
  }
}

// Whether `gain` is how far the run at `place` scored above its nearest reference run.
pub spec fn is_rough_gain(session: Session, place: Int, lens: Lens, gain: Amount) -> Bool {
  logged = session.runs.get(place) else return false
  every other, run in session.runs {
    if is_nearest_reference(session, place, other) {
      gain.units == lens.score(logged).units - lens.score(run).units
    }
  }
}

fn reference_before(session: Session, place: Size) -> Size? {
  require place < session.runs.size
  claim if result is some(found) { found < place and is_reference_run(session, found) }
  claim every between in (result else -1) + 1..place { not is_reference_run(session, between) }

  for earlier in reverse 0..place {
    if is_reference_run(session, earlier) { return earlier }
  }

  none
}

fn reference_after(session: Session, place: Size) -> Size? {
  require place < session.runs.size
  claim if result is some(found) {
    place < found < session.runs.size and is_reference_run(session, found)
  }

  claim every between in place + 1..(result else session.runs.size) {
    not is_reference_run(session, between)
  }

  for later in place + 1..session.runs.size {
    if is_reference_run(session, later) { return later }
  }

  none
}

// The point that's `step` of `steps` along a straight line, to the nearest hundredth.
pub fn interpolate(from: Amount, to: Amount, step: Int, steps: Int) -> Amount {
  require 0 < step < steps
  claim min(from, to) <= result <= max(from, to)
  claim 2 * ((result.units - from.units) * steps - (to.units - from.units) * step).abs() <= steps

  from + Amount.units((2 * (to - from).units * step + steps).floor_div(2 * steps))
}

pub fn standing_of(session: Session, place: Size, lens: Lens) -> Standing {
  require place < session.runs.size
  spec logged = session.runs[place]
  spec is_test = logged.config != session.reference and not logged.is_struck_out
  claim (result is :corrected(_)) == (is_test and has_reference_on_both_sides(session, place))
  claim (result is :provisional(_)) == (is_test and not has_reference_on_both_sides(session, place))
  claim (result is :struck_out) == logged.is_struck_out
  claim if result is :reference(miss) {
    (miss is not none) == has_reference_on_both_sides(session, place)
  }

  // A corrected gain, and a reference run's miss, have the drift taken out.
  claim if result is :corrected(height) | :reference(some(height)) {
    is_height_above_drift(session, place, lens, height)
  }

  // A provisional run has a rough gain, unless the session has no reference run at all.
  claim if result is :provisional(rough_gain) { (rough_gain is not none) == has_reference(session) }
  claim if result is :provisional(some(gain)) { is_rough_gain(session, place, lens, gain) }

  if session.runs[place].is_struck_out { return :struck_out }
  score = lens.score(session.runs[place])
  before = reference_before(session, place)
  after = reference_after(session, place)
  is_reference = is_reference_run(session, place)

  if before is some(first) and after is some(last) {
    (from, to) = (lens.score(session.runs[first]), lens.score(session.runs[last]))
    gain = score - interpolate(from, to, place - first, last - first)
    return if is_reference { :reference(gain) } else { :corrected(gain) }
  }

  if is_reference { return :reference(none) }
  nearest = before else after else return :provisional(none)
  :provisional(score - lens.score(session.runs[nearest]))
}

pub fn standings(session: Session, lens: Lens) -> List<Standing> {
  claim result.size == session.runs.size
  claim every place, standing in result { standing == standing_of(session, place, lens) }

  List.filled_by(session.runs.size, place => standing_of(session, place, lens))
}

// Whether a run is provisional depends only on the order of the runs, so any lens will do.
pub fn count_provisional(session: Session) -> Int {
  standings(session, Lens {}).count(standing => standing is :provisional(_))
}

// A test run's gain over the reference car, whether it's corrected or only rough.
pub fn Standing.gain(self) -> Amount? {
  match self {
    :corrected(gain) => gain
    :provisional(rough_gain) => rough_gain
    :reference(_) | :struck_out => none
  }
}

pub fn last_reference(session: Session) -> Size? {
  session.runs.find_last_where(run => run.config == session.reference and not run.is_struck_out)
}

pub fn Standing.label(self) -> Str {
  match self {
    :struck_out => "Struck out"
    :reference(_) => "Reference"
    :corrected(_) => "Corrected"
    :provisional(_) => "Provisional"
  }
}
