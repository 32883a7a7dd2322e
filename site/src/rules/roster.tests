import ./family { baseline }
import ./fixtures { fit, new_season, twin_of }

// A row with these parts on top of the starting car's.
fn row_with(parts: [Text], name: Str = "", parent: Str = "", area: Str = "") -> Row {
  Row {
    number: 2,
    date: none,
    name,
    parts: Set.of(parts + ["old wing", "floor"]),
    downforce: "400",
    drag: "100",
    reference: "",
    parent,
    area,
    is_struck_out: false,
    note: "",
  }
}

test "a known name is its configuration, if the parts match or are blank" {
  var season = new_season()
  fin = fit(edit season, baseline, ["fin"])
  twin = twin_of(edit season, fin)
  roster = Roster(season.family)
  expect roster.find(season, row_with(["fin"], name: "TWIN 2"), fin) == twin
  expect roster.find(season, Row { ..row_with([], name: "Twin 2"), parts: Set() }, fin) == twin
  expect roster.find(season, row_with([], name: "Twin 2"), fin) fails BadRow { .. }
  expect roster.find(
    season,
    Row { ..row_with([], name: "Other"), parts: Set() },
    fin,
  ) fails BadRow { .. }
}

test "known parts go to the session's reference, then today's car, then the first twin" {
  var season = new_season()
  first = fit(edit season, baseline, ["fin"])
  (today, reference) = (twin_of(edit season, first), twin_of(edit season, first))
  (roster, row) = (Roster(season.family), row_with(["fin"], name: "Whatever"))
  expect roster.find(season, row, baseline) == first
  season.adopt(today)
  expect roster.find(season, row, baseline) == today
  expect roster.find(season, row, reference) == reference
  expect roster.find(season, row_with(["vane"]), reference) is none
}

test "a new car is named after its change, then its parent too, and then with a number" {
  var season = new_season()
  for i, name in ["FIN", "vane", "vane on Launch", "vane on Launch 2"] {
    _ = season.add_config(name, baseline, Change { fitted: Set.of(["{i}"]) }, :floor)
  }

  var roster = Roster(season.family), names = List<Text>()
  bare = Row { ..row_with([]), parts: Set.of(["floor"]) }
  for row in [row_with(["tab", "flap"]), bare, row_with(["fin"]), row_with(["vane"])] {
    car = roster.add(edit season, row, [baseline])
    names.push(season.family.name(car))
  }

  expect names == ["tab + flap", "Without old wing", "fin on Launch", "vane on Launch 3"]
}

test "a new car is built on its Parent, or else on the first of the nearest" {
  var season = new_season()
  (fin, vane) = (fit(edit season, baseline, ["fin"]), fit(edit season, baseline, ["vane"]))
  var roster = Roster(season.family)
  roster.note(row_with([], name: "Old car"), baseline)
  near = roster.add(edit season, row_with(["fin", "vane"]), [baseline, vane, fin])
  far = roster.add(edit season, row_with(["fin", "tab"], parent: "old CAR", area: "rear WING"), [
    fin,
  ])
  expect season.family.entry(near).parent == vane and season.family.entry(near).area == :several
  expect season.family.entry(far).parent == baseline and season.family.entry(far).area == :rear_wing
  expect roster.bad_rows.is_empty()
}

test "Parent and Area matter only for a car that the sheet adds, which can't be its own parent" {
  var season = new_season()
  var roster = Roster(season.family)
  roster.note(row_with([], parent: "Nobody", area: "Roof"), baseline)
  expect roster.bad_rows.is_empty()
  car = roster.add(edit season, row_with(["fin"], name: "Fin", parent: "Fin"), [baseline])
  roster.note(Row { ..row_with(["fin"], area: "Roof"), number: 3 }, car)
  expect roster.bad_rows.map(bad => bad.number) == [2, 3]
}
