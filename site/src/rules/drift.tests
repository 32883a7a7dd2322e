import ./family { baseline }
import ./fixtures { fit, log_session, new_season }
import ./runs { Reading }

const fin = 1

fn session_of(runs: [(Int, Reading)]) -> Session {
  var season = new_season()
  _ = fit(edit season, baseline, ["fin"])
  log_session(edit season, baseline, runs)
  season.sessions[0]
}

test "drift is shared out by each run's place between its two references" {
  session = session_of([(baseline, 400), (fin, 402), (fin, 403), (baseline, 403)])
  expect standings(session, Lens {})
    == [:reference(none), :corrected(1), :corrected(1), :reference(none)]
}

test "only the nearest references count, and one between two others has a miss" {
  session = session_of([(baseline, 400), (fin, 402), (baseline, 402), (fin, 402), (baseline, 401)])
  expect standings(session, Lens {})[1..4] == [:corrected(1), :reference(1.5), :corrected(0.5)]
}

test "a run with a reference on one side or neither is provisional" {
  expect standings(session_of([(fin, 402), (baseline, 400), (fin, 401)]), Lens {})
    == [:provisional(2), :reference(none), :provisional(1)]
  expect standings(session_of([(fin, 402)]), Lens {}) == [:provisional(none)]
}

test "a reference run that's struck out closes nothing" {
  var session = session_of([(baseline, 400), (fin, 402), (baseline, 402)])
  session.runs[2].is_struck_out = true
  expect standings(session, Lens {})[1..] == [:provisional(2), :struck_out]
}

test "a steady drift is removed exactly" (start: i16, slope: i8, gain: i8, is_fin: List<Bool>) {
  var runs = List<(Int, Reading)>()
  for place, has_fin in [false] + is_fin + [false] {
    hundredths = Int(start) + Int(slope) * place + if has_fin { Int(gain) } else { 0 }
    runs.push((if has_fin { fin } else { baseline }, Amount.units(hundredths)))
  }

  for place, standing in standings(session_of(runs), Lens {}) {
    if runs[place].0 == fin { expect standing == :corrected(Amount.units(gain)) }
  }
}
