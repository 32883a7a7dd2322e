// An invented season, which the first visit opens with. It has one of everything: a package whose
// gains vanished, a lucky adoption, a session that was cut short, and a check of the whole car.
import time
import ./rules/family { Area, ConfigId, baseline }
import ./rules/parts { Change, Parts }
import ./rules/runs { Reading }
import ./rules/season { Season, Settings }

pub fn example_season() -> Season {
  build() catch _ { panic("the example breaks a rule") }
}

fn build() -> Season {
  parts = Parts.of([
    "Front wing Mk1", "Nose", "Brake ducts", "Floor", "Wide sidepod", "Engine cover",
    "Diffuser Mk1", "Flat rear wing",
  ])
  var car = Season(Settings { title: "Kestrel K7", is_example: true }, "Launch car", parts)

  wing = add(edit car, "Front wing Mk2", baseline, :front_wing, removed: ["Front wing Mk1"])
  cape = add(edit car, "Nose cape", baseline, :front_wing)
  winglet = add(edit car, "Brake duct winglet", baseline, :front_corner)
  fences = add(edit car, "Floor fences", wing, :floor)
  edge = add(edit car, "Edge wing", wing, :floor)
  keel = add(edit car, "Keel slot", wing, :floor)
  floor = add(edit car, "Floor package", wing, :floor, fitted: ["Floor fences", "Edge wing"])
  undercut = add(edit car, "Undercut sidepod", floor, :bodywork, removed: ["Wide sidepod"])
  mirror = add(edit car, "Mirror vane", undercut, :bodywork)
  louvres = add(edit car, "Cooling louvres", mirror, :bodywork)
  diffuser = add(edit car, "Diffuser Mk2", mirror, :diffuser, removed: ["Diffuser Mk1"])
  flick = add(edit car, "Diffuser flick", mirror, :diffuser)
  rear = add(
    edit car,
    "Diffuser package",
    mirror,
    :diffuser,
    fitted: ["Diffuser Mk2", "Diffuser flick"],
    removed: ["Diffuser Mk1"],
  )
  gurney = add(edit car, "Tall gurney", rear, :rear_wing)
  carried =
    add(edit car, "Winglet carried over", rear, :front_corner, fitted: ["Brake duct winglet"])
  spoon = add(edit car, "Spoon rear wing", carried, :rear_wing, removed: ["Flat rear wing"])
  strakes = add(edit car, "Diffuser strakes", spoon, :diffuser)
  car.adopt(spoon)

  log(edit car, "Front end", "2026-09-08", [
    (baseline, 339.95, 98.03), (wing, 341.34, 98.14), (cape, 340.31, 98.18),
    (baseline, 340.45, 98.15), (winglet, 341.50, 98.28), (wing, 342.20, 98.31),
    (baseline, 340.90, 98.26), (cape, 341.10, 98.30), (winglet, 341.82, 98.34),
    (baseline, 341.20, 98.33),
  ])
  log(edit car, "Floor", "2026-09-29", [
    (wing, 341.38, 97.80), (fences, 342.41, 97.79), (edge, 341.91, 97.78),
    (keel, 340.25, 97.67), (wing, 340.67, 97.65), (floor, 341.51, 97.69),
    (fences, 341.59, 97.58), (wing, 340.08, 97.47), (edge, 340.65, 97.49),
    (floor, 340.54, 97.47), (wing, 339.32, 97.31),
  ])
  log(edit car, "Bodywork", "2026-10-20", [
    (floor, 343.26, 98.05), (undercut, 344.19, 97.79), (mirror, 344.46, 97.84),
    (floor, 343.76, 98.18), (undercut, 344.70, 97.90), (mirror, 344.79, 97.93),
    (floor, 344.04, 98.26), (louvres, 345.41, 97.98),
  ])
  log(edit car, "Diffuser", "2026-11-10", [
    (mirror, 342.28, 97.69), (diffuser, 343.50, 97.76), (flick, 343.35, 97.85),
    (mirror, 343.09, 97.89), (rear, 344.92, 98.00), (gurney, 345.63, 98.41),
    (mirror, 343.60, 97.99), (rear, 345.43, 98.07), (diffuser, 344.78, 98.10),
    (mirror, 344.04, 98.09),
  ])
  log(edit car, "Corners and rear wing", "2026-12-01", [
    (rear, 345.78, 98.03), (carried, 345.82, 98.05), (spoon, 346.60, 97.82),
    (rear, 345.33, 97.94), (spoon, 346.39, 97.79), (carried, 345.27, 97.94),
    (rear, 344.75, 97.83),
  ])
  log(edit car, "Whole-car check", "2026-12-15", [
    (spoon, 346.91, 97.76), (baseline, 341.66, 98.05), (spoon, 347.58, 97.86),
    (baseline, 342.07, 98.15), (spoon, 347.85, 97.92), (strakes, 348.49, 98.05),
  ])
  car
}

// Unless `fitted` says otherwise, the configuration fits the one part that it's named after.
fn add(
  edit season: Season,
  name: Str,
  parent: ConfigId,
  area: Area,
  fitted: [Text] = [],
  removed: [Text] = [],
) -> ConfigId {
  parts = if fitted.is_empty() { Parts.of([name]) } else { Parts.of(fitted) }
  season.add_config(name, parent, Change { removed: Parts.of(removed), fitted: parts }, area)
}

// Each of these sessions opens with a run of its reference car.
fn log(edit season: Season, title: Str, day: Str, runs: [(ConfigId, Reading, Reading)]) {
  date = time.Date.parse(day) else panic("that's a date")
  session = season.add_session(title, date, runs[0].0)
  for (config, downforce, drag) in runs { _ = season.log_run(session, config, downforce, drag) }
}
