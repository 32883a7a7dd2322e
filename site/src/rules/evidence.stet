// What a season's runs show once the drift is out, ready for any two configurations to be compared.
import ./comparison { can_be_compared, gain_between }
import ./drift
import ./evidence_spec {
  are_all_gaps, are_all_marks, are_all_twin_gaps, are_marks_until, gaps_of_repeats, has_both,
  has_car, in_hundredths, is_bracketed, is_unsettled, latest_gain,
}
import ./family { ConfigId }
import ./lens { Lens }
import ./runs { Amount }
import ./scatter { is_root_mean, scatter_of }
import ./season { Season }
import ./twins { TwinGap, find_twin_gaps }

// Where a run is in the log, as the index of its session and its index there.
pub data Spot { session: Size, place: Size }

// The third run of the second session is "2.03".
pub fn Spot.label(self) -> Text { "{@session + 1}.{(@place + 1).zero_pad(2)}" }

// One run's gain over its session's reference car.
pub data Mark { spot: Spot, config: ConfigId, reference: ConfigId, gain: Amount }

// How far apart two runs of one configuration landed.
pub data Gap { config: ConfigId, size: Amount }

pub type Evidence {
  pub readonly corrected: List<Mark>,
  pub readonly provisional: List<Mark>,
  // How far each reference run is off the line between its neighbors.
  pub readonly misses: List<Mark>,
  pub readonly gaps: List<Gap>,
  // These count toward the twins' own scatters, and not toward the season's.
  pub readonly twin_gaps: List<TwinGap>,
  // The whole season's scatter, which is none until something has been repeated.
  pub readonly scatter: Amount?,
}
  claim (@scatter is none) == @gaps.is_empty()
  claim if @scatter is some(scatter) {
    is_root_mean(scatter, @gaps.sum(gap => gap.size.units * gap.size.units), @gaps.size)
  }

pub fn gather(season: Season, lens: Lens) -> Evidence {
  claim every mark in result.corrected { is_bracketed(season.sessions, mark.spot) }

  // No run is left out, counted twice, or booked to another car.
  claim are_all_marks(result.corrected, :corrected, season.sessions, lens)
  claim are_all_marks(result.provisional, :provisional, season.sessions, lens)
  claim are_all_marks(result.misses, :miss, season.sessions, lens)

  // The scatter is made of the misses and the corrected repeats, so no provisional run touches it.
  claim are_all_gaps(result.gaps, result.misses, result.corrected)
  claim are_all_twin_gaps(result.twin_gaps, season.family, result.corrected)

  var corrected = List<Mark>(), provisional = List<Mark>(), misses = List<Mark>()
  for index, session in season.sessions {
    for place, run in session.runs {
      invariant are_marks_until(corrected, :corrected, season.sessions, lens, index, place)
      invariant are_marks_until(provisional, :provisional, season.sessions, lens, index, place)
      invariant are_marks_until(misses, :miss, season.sessions, lens, index, place)

      spot = Spot { session: index, place }
      (config, reference) = (run.config, session.reference)
      match drift.standing_of(session, place, lens) {
        :corrected(gain) => corrected.push(Mark { spot, config, reference, gain })
        :provisional(some(gain)) => provisional.push(Mark { spot, config, reference, gain })
        :reference(some(gain)) => misses.push(Mark { spot, config, reference, gain })
        else => {}
      }
    }
  }

  gaps = misses.map(miss => Gap { config: miss.config, size: miss.gain }) + repeat_gaps(corrected)
  twin_gaps = find_twin_gaps(season.family, corrected)
  scatter = scatter_of(gaps.map(gap => gap.size))
  Evidence { corrected, provisional, misses, gaps, twin_gaps, scatter }
}

fn repeat_gaps(marks: [Mark]) -> List<Gap> {
  claim in_hundredths(result) == gaps_of_repeats(marks)

  var latest = Map<(ConfigId, ConfigId), Amount>(), gaps = List<Gap>()
  for at, mark in marks {
    invariant every cars: (ConfigId, ConfigId) {
      latest.get(cars) == latest_gain(marks[..at], cars.0, cars.1)
    }

    pair = (mark.config, mark.reference)
    if latest.get(pair) is some(before) {
      gaps.push(Gap { config: mark.config, size: mark.gain - before })
    }

    latest[pair] = mark.gain
  }

  gaps
}

// The scatter between one configuration's repeats, or its widest gap from a twin if that's larger.
pub fn Evidence.own_scatter(self, config: ConfigId) -> Amount? {
  spec repeats = @repeat_scatter(config)
  claim if repeats is some(least) { result is some(scatter) and scatter >= least }
  claim every gap in @twin_gaps {
    if gap.earlier == config or gap.later == config {
      result is some(scatter) and scatter >= gap.size
    }
  }

  // No other car's twins count against it.
  claim result == repeats or any gap in @twin_gaps {
    (gap.earlier == config or gap.later == config) and result == gap.size
  }

  var largest = @repeat_scatter(config)
  for gap in @twin_gaps {
    if gap.earlier == config or gap.later == config {
      largest = max(largest else gap.size, gap.size)
    }
  }

  largest
}

fn Evidence.repeat_scatter(self, config: ConfigId) -> Amount? {
  spec count = @gaps.count(gap => gap.config == config)
  spec squares =
    @gaps.sum(gap => if gap.config == config { gap.size.units * gap.size.units } else { 0 })
  claim (result is none) == (count == 0)
  claim if result is some(scatter) { is_root_mean(scatter, squares, count) }

  scatter_of(@gaps.filter(gap => gap.config == config).map(gap => gap.size))
}

// The scatter between one session's reference runs.
pub fn Evidence.session_scatter(self, session: Size) -> Amount? {
  spec count = @misses.count(miss => miss.spot.session == session)
  spec squares = @misses.sum(miss => if miss.spot.session == session {
    miss.gain.units * miss.gain.units
  } else {
    0
  })

  claim (result is none) == (count == 0)
  claim if result is some(scatter) { is_root_mean(scatter, squares, count) }

  scatter_of(@misses.filter(miss => miss.spot.session == session).map(miss => miss.gain))
}

// Keeps only the marks from sessions that measured both cars. If a session has only provisional
// runs of one, all of its marks are provisional here. The scatter is still the season's. If
// `other` is a later twin of `one`, what these sessions show between them is one more gap.
pub fn Evidence.back_to_back(self, one: ConfigId, other: ConfigId) -> Evidence {
  claim result.scatter == @scatter and result.gaps == @gaps
  claim if @has_twin_gap(one, other) and gain_between(result.corrected, one, other) is some(gain) {
    result.twin_gaps == @twin_gaps + [TwinGap { earlier: one, later: other, size: gain.abs() }]
  } else {
    result.twin_gaps == @twin_gaps
  }

  claim result.corrected
    == @corrected.filter(mark => has_both(@corrected, mark.spot.session, one, other))
  claim result.provisional
    == (@corrected + @provisional).filter(mark => is_unsettled(self, mark.spot.session, one, other))

  // Two cars that can be compared back to back can be compared by the whole season.
  claim if can_be_compared(result.corrected, one, other) { can_be_compared(@corrected, one, other) }

  marks = @corrected + @provisional
  settled = sessions_with(@corrected, one).intersection(sessions_with(@corrected, other))
  unsettled =
    sessions_with(marks, one).intersection(sessions_with(marks, other)).difference(settled)
  prove every session: Size {
    unsettled.has(session) == is_unsettled(self, session, one, other)
  }

  prove every session: Size {
    settled.has(session) == has_both(@corrected, session, one, other)
  }

  corrected = @corrected.filter(mark => settled.has(mark.spot.session))
  var twin_gaps = @twin_gaps
  if @has_twin_gap(one, other) and gain_between(corrected, one, other) is some(gain) {
    twin_gaps.push(TwinGap { earlier: one, later: other, size: gain.abs() })
  }

  Evidence {
    ..self,
    corrected,
    provisional: marks.filter(mark => unsettled.has(mark.spot.session)),
    twin_gaps,
  }
}

pub fn Evidence.has_twin_gap(self, earlier: ConfigId, later: ConfigId) -> Bool {
  @twin_gaps.any(gap => gap.earlier == earlier and gap.later == later)
}

fn sessions_with(marks: [Mark], car: ConfigId) -> Set<Size> {
  claim every session: Size { result.has(session) == has_car(marks, session, car) }

  var sessions = Set<Size>()
  for mark in marks {
    if mark.config == car or mark.reference == car { sessions.add(mark.spot.session) }
  }

  sessions
}
