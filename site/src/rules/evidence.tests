import ./comparison { compare }
import ./family { baseline }
import ./fixtures { fit, log_session, new_season }
import ./runs { Reading }
import ./verdict { Finding }

test "a later reference car's misses are its own, and a gain over it has to beat them" {
  var season = new_season()
  fin = fit(edit season, baseline, ["fin"])
  fence = fit(edit season, fin, ["fence"])
  quiet: List<(ConfigId, Reading)> = List.filled(30, (baseline, Amount.units(40_000)))
  log_session(edit season, baseline, quiet)
  log_session(edit season, fin, [(fin, 400), (fin, 401), (fence, 401.1), (fin, 400)])

  evidence = gather(season, Lens {})
  expect evidence.scatter == 0.19
  expect evidence.own_scatter(baseline) == 0
  expect evidence.own_scatter(fin) == 1
  expect evidence.own_scatter(fence) is none
  expect compare(evidence, fin, fence)?.finding == Finding(0.6, 1, false)
}

test "a repeat is set against the latest corrected run of that car, over the same reference" {
  var season = new_season()
  fin = fit(edit season, baseline, ["fin"])
  vane = fit(edit season, baseline, ["vane"])
  log_session(edit season, baseline, [
    (baseline, 400),
    (fin, 401),
    (vane, 407),
    (fin, 401.3),
    (baseline, 400),
    (fin, 450),
  ])
  log_session(edit season, vane, [(vane, 400), (fin, 394), (vane, 400)])
  log_session(edit season, baseline, [(baseline, 410), (fin, 410.9), (baseline, 410)])
  expect gather(season, Lens {}).gaps
    == [Gap { config: fin, size: 0.3 }, Gap { config: fin, size: -0.4 }]
}
