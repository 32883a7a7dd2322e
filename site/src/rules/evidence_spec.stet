// What the evidence has to hold, said from the log alone. Only claims use these.
import ./comparison { can_be_compared, compare, gain_between }
import ./drift { has_reference, has_reference_on_both_sides, is_height_above_drift, is_rough_gain }
import ./evidence { Evidence, Gap, Mark, Spot }
import ./family { ConfigId, Family }
import ./lens { Lens }
import ./runs { Amount, Session }
import ./twins { TwinGap }

pub spec fn is_bracketed(sessions: [Session], spot: Spot) -> Bool {
  session = sessions.get(spot.session) else return false
  run = session.runs.get(spot.place) else return false
  not run.is_struck_out and has_reference_on_both_sides(session, spot.place)
}

// Which of the evidence's lists a run belongs in.
pub type Role = corrected | provisional | miss | unused

pub spec fn role_of(session: Session, place: Int) -> Role {
  run = session.runs.get(place) else return :unused
  if run.is_struck_out or not has_reference(session) { return :unused }
  if has_reference_on_both_sides(session, place) {
    if run.config == session.reference { :miss } else { :corrected }
  } else {
    if run.config == session.reference { :unused } else { :provisional }
  }
}

// Whether the mark is of a run that has this role, and carries that run's cars and its gain.
pub spec fn is_true_mark(mark: Mark, role: Role, sessions: [Session], lens: Lens) -> Bool {
  session = sessions.get(mark.spot.session) else return false
  run = session.runs.get(mark.spot.place) else return false
  role_of(session, mark.spot.place) == role
    and mark.config == run.config
    and mark.reference == session.reference
    and if role == :provisional {
      is_rough_gain(session, mark.spot.place, lens, mark.gain)
    } else {
      is_height_above_drift(session, mark.spot.place, lens, mark.gain)
    }
}

spec fn comes_before(spot: Spot, session: Int, place: Int) -> Bool {
  spot.session < session or (spot.session == session and spot.place < place)
}

// Whether there's a true mark for each run that has this role, once each and in the log's order.
pub spec fn are_all_marks(marks: [Mark], role: Role, sessions: [Session], lens: Lens) -> Bool {
  are_marks_until(marks, role, sessions, lens, sessions.size, 0)
}

// The same for the runs before a place in the log.
pub spec fn are_marks_until(
  marks: [Mark],
  role: Role,
  sessions: [Session],
  lens: Lens,
  end_session: Int,
  end_place: Int,
) -> Bool {
  (every mark in marks {
    is_true_mark(mark, role, sessions, lens) and comes_before(mark.spot, end_session, end_place)
  })
    and (every i in 1..marks.size {
      comes_before(marks[i - 1].spot, marks[i].spot.session, marks[i].spot.place)
    })
    and (every index, session in sessions {
      every place in 0..session.runs.size {
        if comes_before(Spot { session: index, place }, end_session, end_place)
            and role_of(session, place) == role {
          any mark in marks { mark.spot.session == index and mark.spot.place == place }
        }
      }
    })
}

// Two runs are repeats if they're of the same configuration, against the same reference car. This
// is each repeat's car, and its gap in hundredths from the latest such run before it.
pub spec fn gaps_of_repeats(marks: [Mark]) -> [(ConfigId, Int)] {
  mark = marks.last() else return []
  earlier = marks[..marks.size - 1]
  before = latest_gain(earlier, mark.config, mark.reference) else return gaps_of_repeats(earlier)
  gaps_of_repeats(earlier) + [(mark.config, mark.gain.units - before.units)]
}

pub spec fn latest_gain(marks: [Mark], config: ConfigId, reference: ConfigId) -> Amount? {
  mark = marks.last() else return none
  if mark.config == config and mark.reference == reference { return mark.gain }
  latest_gain(marks[..marks.size - 1], config, reference)
}

// Whether the gaps are just the reference runs' misses and the corrected runs' repeats, each booked
// to the car that ran.
pub spec fn are_all_gaps(gaps: [Gap], misses: [Mark], corrected: [Mark]) -> Bool {
  in_hundredths(gaps)
    == misses.map(miss => (miss.config, miss.gain.units)) + gaps_of_repeats(corrected)
}

pub spec fn in_hundredths(gaps: [Gap]) -> [(ConfigId, Int)] {
  gaps.map(gap => (gap.config, gap.size.units))
}

// Whether the two have exactly the same parts, and the first was added first.
pub spec fn are_twins(family: Family, earlier: ConfigId, later: ConfigId) -> Bool {
  earlier < later
    and family.configs.get(earlier) is some(one)
    and family.configs.get(later) is some(other)
    and one.parts.same_as(other.parts)
}

// Whether the gaps are just the sizes of the gains that these marks show between twins.
pub spec fn are_all_twin_gaps(gaps: [TwinGap], family: Family, marks: [Mark]) -> Bool {
  (every gap in gaps {
    are_twins(family, gap.earlier, gap.later)
      and gain_between(marks, gap.earlier, gap.later) is some(gain)
      and gap.size == gain.abs()
  })
    and every later, _ in family.configs {
      every earlier, _ in family.configs {
        if are_twins(family, earlier, later) and can_be_compared(marks, earlier, later) {
          any gap in gaps { gap.earlier == earlier and gap.later == later }
        }
      }
    }
}

// Whether the gain is larger than each settled difference between this car and a twin of it.
pub spec fn beats_twins(gain: Amount, car: ConfigId, family: Family, evidence: Evidence) -> Bool {
  every earlier: ConfigId {
    every later: ConfigId {
      if (car == earlier or car == later)
          and are_twins(family, earlier, later)
          and compare(evidence, earlier, later) is some(between)
          and not between.finding.is_provisional {
        gain.abs() > between.finding.gain.abs()
      }
    }
  }
}

pub spec fn beats_gaps(gain: Amount, car: ConfigId, gaps: [TwinGap]) -> Bool {
  every gap in gaps {
    if gap.earlier == car or gap.later == car { gain.abs() > gap.size }
  }
}

// No twin is missing from the gaps, so to beat those is to beat every twin.
pub proof fn gaps_cover_twins(gain: Amount, car: ConfigId, family: Family, evidence: Evidence) {
  require are_all_twin_gaps(evidence.twin_gaps, family, evidence.corrected)
  claim if beats_gaps(gain, car, evidence.twin_gaps) { beats_twins(gain, car, family, evidence) }
}

// Whether one of the marks from this session is of the car, or against it.
pub spec fn has_car(marks: [Mark], session: Size, car: ConfigId) -> Bool {
  any mark in marks {
    mark.spot.session == session and (mark.config == car or mark.reference == car)
  }
}

pub spec fn has_both(marks: [Mark], session: Size, one: ConfigId, other: ConfigId) -> Bool {
  has_car(marks, session, one) and has_car(marks, session, other)
}

// Whether the session has both cars, but only by counting its provisional runs.
pub spec fn is_unsettled(
  evidence: Evidence,
  session: Size,
  one: ConfigId,
  other: ConfigId,
) -> Bool {
  has_both(evidence.corrected + evidence.provisional, session, one, other)
    and not has_both(evidence.corrected, session, one, other)
}

// Whether the session has a run between reference runs that's of this car, or against it.
pub spec fn has_measured(session: Session, car: ConfigId) -> Bool {
  any place, run in session.runs {
    role_of(session, place) == :corrected and (run.config == car or session.reference == car)
  }
}

// What the corrected marks say of a session is true of its runs.
pub proof fn marks_show_the_log(marks: [Mark], sessions: [Session], lens: Lens) {
  require are_all_marks(marks, :corrected, sessions, lens)
  claim every mark in marks {
    mark.spot.session < sessions.size and every car: ConfigId {
      if has_car(marks, mark.spot.session, car) { has_measured(sessions[mark.spot.session], car) }
    }
  }
}
