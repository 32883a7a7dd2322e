// What a season's runs show once the drift is out, ready for any two configurations to be compared.
import ./drift { has_reference_on_both_sides }
import ./family { ConfigId }
import ./lens { Lens }
import ./runs { Amount, Session }
import ./scatter { gaps_between, scatter_of }

// Where a run is in the log, as the index of its session and its index there.
pub data Spot { session: Size, place: Size }

// The third run of the second session is "2.03".
pub fn Spot.label(self) -> Text { "{@session + 1}.{(@place + 1).zero_pad(2)}" }

// One run's gain over its session's reference car.
pub data Mark { spot: Spot, config: ConfigId, reference: ConfigId, gain: Amount }

// How far apart two runs of one configuration landed.
pub data Gap { config: ConfigId, size: Amount }

pub type Evidence {
  pub readonly corrected: List<Mark>,
  pub readonly provisional: List<Mark>,
  pub readonly gaps: List<Gap>,
  // The whole season's scatter, which is none until something has been repeated.
  pub readonly scatter: Amount?,
}
  claim @scatter == scatter_of(@gaps.map(gap => gap.size))

pub spec fn is_bracketed(sessions: [Session], spot: Spot) -> Bool {
  session = sessions.get(spot.session) else return false
  run = session.runs.get(spot.place) else return false
  not run.is_struck_out and has_reference_on_both_sides(session, spot.place)
}

pub fn gather(sessions: [Session], lens: Lens) -> Evidence {
  claim every mark in result.corrected { is_bracketed(sessions, mark.spot) }

  var corrected = List<Mark>(), provisional = List<Mark>(), misses = List<Gap>()
  for index, session in sessions {
    for place, run in session.runs {
      spot = Spot { session: index, place }
      (config, reference) = (run.config, session.reference)
      match drift.standing_of(session, place, lens) {
        :corrected(gain) => corrected.push(Mark { spot, config, reference, gain })
        :provisional(some(gain)) => provisional.push(Mark { spot, config, reference, gain })
        :reference(some(miss)) => misses.push(Gap { config, size: miss })
        else => {}
      }
    }
  }

  gaps = misses + repeat_gaps(corrected)
  Evidence { corrected, provisional, gaps, scatter: scatter_of(gaps.map(gap => gap.size)) }
}

// Two runs are repeats if they're of the same configuration, against the same reference car.
fn repeat_gaps(marks: [Mark]) -> List<Gap> {
  var repeats = Map<(ConfigId, ConfigId), List<Amount>>()
  for mark in marks {
    repeats.get_or_insert((mark.config, mark.reference), []).push(mark.gain)
  }

  var gaps = List<Gap>()
  for pair, gains in repeats {
    for size in gaps_between(gains) { gaps.push(Gap { config: pair.0, size }) }
  }

  gaps
}

// The scatter between one configuration's own repeats.
pub fn Evidence.own_scatter(self, config: ConfigId) -> Amount? {
  scatter_of(@gaps.filter(gap => gap.config == config).map(gap => gap.size))
}

// Keeps only the marks from sessions in which both cars ran. The scatter is still the season's.
pub fn Evidence.back_to_back(
  self,
  sessions: [Session],
  one: ConfigId,
  other: ConfigId,
) -> Evidence {
  claim result.scatter == @scatter and every mark in result.corrected { @corrected.has(mark) }

  has_both = sessions.map(session => session.involves(one) and session.involves(other))
  Evidence {
    ..self,
    corrected: @corrected.filter(mark => has_both[mark.spot.session]),
    provisional: @provisional.filter(mark => has_both[mark.spot.session]),
  }
}
