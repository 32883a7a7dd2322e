import ./evidence { gather }
import ./family { baseline }
import ./fixtures { fit, log_session, new_season, take_off, twin_of }
import ./lens { Lens }
import ./runs { Reading }
import ./season { Season }

const fin = 1
const fence = 2

fn season_of(sessions: [(ConfigId, List<(ConfigId, Reading)>)]) -> Season {
  var season = new_season()
  _ = fit(edit season, baseline, ["fin"])
  _ = fit(edit season, fin, ["fence"])
  for (reference, runs) in sessions { log_session(edit season, reference, runs) }
  season
}

fn finding(season: Season, from: ConfigId, to: ConfigId) -> Finding? {
  compare(gather(season, Lens {}), from, to)?.finding
}

test "a gain is the mean of its repeats, and their gap is the scatter" {
  season = season_of([(0, [(0, 400), (fin, 402), (fin, 403.2), (0, 403)])])
  expect finding(season, 0, fin) == Finding(1.1, 0.2, false)
  expect finding(season, fin, 0) == Finding(-1.1, 0.2, false)
  expect finding(season, fin, fence) is none
}

test "one run has no scatter to be judged by" {
  season = season_of([(0, [(0, 400), (fin, 409), (0, 400)])])
  expect finding(season, 0, fin)?.verdict == :unrepeated
}

test "two cars are compared through a shared reference, even on different days" {
  season =
    season_of([(0, [(0, 400), (fin, 401), (0, 400)]), (0, [(0, 420), (fence, 423), (0, 420)])])
  expect finding(season, fin, fence) == Finding(2, none, false)
}

test "a reference run in the next session doesn't close this one" {
  season = season_of([(0, [(0, 400), (fin, 405)]), (0, [(0, 400), (0, 400.1), (0, 400)])])
  expect finding(season, 0, fin) == Finding(5, 0.1, true)
}

test "a provisional run moves neither a settled gain nor the scatter" {
  season = season_of([(0, [(0, 400), (fin, 401), (fin, 401.2), (0, 400), (fin, 450)])])
  expect finding(season, 0, fin) == Finding(1.1, 0.2, false)
}

test "a gain over a parent whose only run is provisional is provisional" {
  season = season_of([(0, [(0, 400), (fence, 403), (0, 400), (fin, 401)])])
  expect finding(season, fin, fence) == Finding(2, none, true)
}

// A session whose many perfect repeats would hide one gap of 1.00 in a scatter of 0.19.
fn quiet(car: ConfigId) -> (ConfigId, List<(ConfigId, Reading)>) {
  runs: List<(ConfigId, Reading)> = List.filled(30, (car, Amount.units(40_000)))
  (car, runs)
}

test "a quiet season doesn't excuse a part whose own repeats disagree" {
  season = season_of([quiet(0), (0, [(0, 400), (fin, 400.1), (fin, 401.1), (0, 400)])])
  expect gather(season, Lens {}).scatter == 0.19
  expect finding(season, 0, fin) == Finding(0.6, 1, false)
}

test "a quiet season doesn't excuse the reference car that two others were compared through" {
  season = season_of([
    quiet(fin),
    (0, [(0, 400), (0, 401), (0, 400)]),
    (0, [(0, 400), (fin, 401), (fence, 401.6), (0, 400)]),
  ])
  expect finding(season, fin, fence) == Finding(0.6, 1, false)
}

test "a parent's quiet past doesn't excuse its repeats in the comparison" {
  season =
    season_of([quiet(fin), (0, [(0, 400), (fin, 400), (fin, 401), (fence, 401.1), (0, 400)])])
  expect finding(season, fin, fence) == Finding(0.6, 1, false)
}

test "a reference car's quiet past doesn't excuse the session in which it jumped" {
  season = season_of([quiet(0), (0, [(0, 400), (fin, 401.1), (0, 401), (0, 400)])])
  expect finding(season, 0, fin) == Finding(0.6, 1, false)
}

test "a comparison that's repeated the other way round has to agree too" {
  season = season_of([
    (0, [(0, 400), (0, 400), (fin, 402), (0, 400)]),
    (fin, [(fin, 400), (0, 400), (fin, 400)]),
  ])
  expect finding(season, 0, fin) == Finding(1, 2, false)
}

type Car = Int where 0 <= it <= 2

test "drift and day-to-day offsets change no settled gain" (
  logged: List<(Car, List<(Car, i8)>, i16, i8)>,
) {
  var still = season_of([]), drifting = season_of([])
  for (reference, runs, offset, slope) in logged {
    var plain = List<(ConfigId, Reading)>(), drifted = List<(ConfigId, Reading)>()
    for place, (car, hundredths) in runs {
      plain.push((car, Amount.units(hundredths)))
      drifted.push((car, Amount.units(Int(hundredths) + offset + Int(slope) * place)))
    }

    log_session(edit still, reference, plain)
    log_session(edit drifting, reference, drifted)
  }

  for (from, to) in [(0, fin), (fin, fence), (0, fence)] {
    if finding(still, from, to) is some(found) and not found.is_provisional {
      expect finding(drifting, from, to) == found
    }
  }
}

test "gains over two different references are never subtracted" {
  var season = season_of([(0, [(0, 400), (fence, 403), (0, 400)])])
  other = fit(edit season, baseline, ["vane"])
  log_session(edit season, other, [(other, 400), (fin, 401), (other, 400)])
  expect finding(season, fin, fence) is none
}

test "a gain has to beat its parent's difference from a twin, however the twin was built" {
  var season = season_of([quiet(0), (fin, [(fin, 400), (fence, 400.6), (fin, 400)])])
  twin = take_off(edit season, fence, ["fence"])
  expect finding(season, fin, fence) == Finding(0.6, 0, false)
  log_session(edit season, fin, [(fin, 400), (twin, 399.4), (fin, 400)])
  expect finding(season, fin, fence) == Finding(0.6, 0.6, false)
}

test "a gain has to beat the difference between its reference car and a twin of that" {
  var season = season_of([quiet(0), (0, [(0, 400), (fin, 401), (fence, 401.6), (0, 400)])])
  twin = take_off(edit season, fin, ["fin"])
  log_session(edit season, twin, [(twin, 400), (0, 401), (twin, 400)])
  expect finding(season, fin, fence) == Finding(0.6, 1, false)
}

test "each of three twins has its own largest difference, or its repeats' scatter if that's more" {
  var season = season_of([])
  (second, third) = (twin_of(edit season, fin), twin_of(edit season, fin))
  log_session(edit season, 0, [(0, 400), (fin, 401), (second, 401.2), (third, 401.5), (0, 400)])
  cars = [0, fin, second, third]
  evidence = gather(season, Lens {})
  expect cars.map(car => evidence.own_scatter(car) else 0) == [0, 0.5, 0.3, 0.5]

  // Twins aren't repeats, so there's still no scatter to judge by.
  expect finding(season, 0, fin) == Finding(1, none, false)
  log_session(edit season, 0, [(0, 400), (second, 400.2), (second, 402.2), (0, 400)])
  expect gather(season, Lens {}).own_scatter(second) == 1.59
}

// The earlier twin's two references would count 2 to 1, and the later one's count equally.
test "the difference between twins is the later one's gain over the earlier" {
  var season = season_of([])
  twin = twin_of(edit season, fin)
  log_session(edit season, 0, [(0, 400), (fin, 401), (fin, 401), (twin, 401), (0, 400)])
  log_session(edit season, fence, [(fence, 400), (fin, 399), (twin, 399.6), (fence, 400)])
  expect finding(season, twin, fin)?.gain == -0.2
  expect gather(season, Lens {}).own_scatter(fin) == 0.3
}

test "a twin of the reference car brackets no run" {
  var season = season_of([])
  twin = take_off(edit season, fin, ["fin"])
  log_session(edit season, 0, [(0, 400), (fin, 401), (twin, 400)])
  expect finding(season, 0, fin)?.verdict == :provisional
}
