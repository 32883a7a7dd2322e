// Takes the tunnel's drift out of a session. The reference car doesn't change, so any movement in
// its readings is the tunnel's, and is taken to be steady from one reference run to the next.
import ./lens { Lens }
import ./runs { Amount, Session }

// Each amount is how far the run scored above what the reference car would have scored just then.
pub type Standing =
  | struck_out
  // A reference run between two others has a miss, which would be zero in a perfect tunnel.
  | reference(miss: Amount?)
  | corrected(gain: Amount)
  // The rough gain is against the nearest reference run, if there is one, and still has drift in
  // it.
  | provisional(rough_gain: Amount?)

pub fn is_reference_run(session: Session, place: Int) -> Bool {
  require 0 <= place < session.runs.size

  session.runs[place].config == session.reference and not session.runs[place].is_struck_out
}

// This is spelled out again, so that the claims don't lean on the code's own helpers.
pub spec fn has_reference_on_both_sides(session: Session, place: Int) -> Bool {
  (any before, run in session.runs {
    before < place and run.config == session.reference and not run.is_struck_out
  })
    and (any after, run in session.runs {
      after > place and run.config == session.reference and not run.is_struck_out
    })
}

fn reference_before(session: Session, place: Size) -> Size? {
  require place < session.runs.size
  claim if result is some(found) { found < place and is_reference_run(session, found) }
  claim every between in (result else -1) + 1..place { not is_reference_run(session, between) }

  for earlier in reverse 0..place {
    if is_reference_run(session, earlier) { return earlier }
  }

  none
}

fn reference_after(session: Session, place: Size) -> Size? {
  require place < session.runs.size
  claim if result is some(found) {
    place < found < session.runs.size and is_reference_run(session, found)
  }

  claim every between in place + 1..(result else session.runs.size) {
    not is_reference_run(session, between)
  }

  for later in place + 1..session.runs.size {
    if is_reference_run(session, later) { return later }
  }

  none
}

// The point that's `step` of `steps` along a straight line, to the nearest hundredth.
pub fn interpolate(from: Amount, to: Amount, step: Int, steps: Int) -> Amount {
  require 0 < step < steps
  claim min(from, to) <= result <= max(from, to)
  claim 2 * ((result.units - from.units) * steps - (to.units - from.units) * step).abs() <= steps

  from + Amount.units((2 * (to - from).units * step + steps).floor_div(2 * steps))
}

pub fn standing_of(session: Session, place: Size, lens: Lens) -> Standing {
  require place < session.runs.size
  spec logged = session.runs[place]
  spec is_test = logged.config != session.reference and not logged.is_struck_out
  claim (result is :corrected(_)) == (is_test and has_reference_on_both_sides(session, place))
  claim (result is :provisional(_)) == (is_test and not has_reference_on_both_sides(session, place))
  claim if result is :reference(some(_)) { has_reference_on_both_sides(session, place) }

  if session.runs[place].is_struck_out { return :struck_out }
  score = lens.score(session.runs[place])
  before = reference_before(session, place)
  after = reference_after(session, place)
  is_reference = is_reference_run(session, place)

  if before is some(first) and after is some(last) {
    (from, to) = (lens.score(session.runs[first]), lens.score(session.runs[last]))
    gain = score - interpolate(from, to, place - first, last - first)
    return if is_reference { :reference(gain) } else { :corrected(gain) }
  }

  if is_reference { return :reference(none) }
  nearest = before else after else return :provisional(none)
  :provisional(score - lens.score(session.runs[nearest]))
}

pub fn standings(session: Session, lens: Lens) -> List<Standing> {
  List.filled_by(session.runs.size, place => standing_of(session, place, lens))
}

// A test run's gain over the reference car, whether it's corrected or only rough.
pub fn Standing.gain(self) -> Amount? {
  match self {
    :corrected(gain) => gain
    :provisional(rough_gain) => rough_gain
    :reference(_) | :struck_out => none
  }
}

pub fn last_reference(session: Session) -> Size? {
  session.runs.find_last_where(run => run.config == session.reference and not run.is_struck_out)
}

pub fn Standing.label(self) -> Str {
  match self {
    :struck_out => "Struck out"
    :reference(_) => "Reference"
    :corrected(_) => "Corrected"
    :provisional(_) => "Provisional"
  }
}
