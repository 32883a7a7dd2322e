fn child(id: ConfigId, parent: ConfigId, removed: [Text], fitted: [Text]) -> Entry {
  change = Change { removed: Set.of(removed), fitted: Set.of(fitted) }
  Entry { id, name: "Car {id}", parent, change }
}

fn small_family() -> Family {
  var family = Family("Launch", Parts.of(["wing A", "floor"]))
  family.add(child(1, baseline, ["wing A"], ["wing B"]))
  family.add(child(2, 1, [], ["gurney"]))
  family.add(child(3, baseline, [], ["fence"]))
  family
}

fn parts_of(family: Family, id: ConfigId) -> List<Text> { family.config(id).parts.keys().sorted() }

test "a configuration has its parent's parts, with its change applied" {
  family = small_family()
  expect parts_of(family, 2) == ["floor", "gurney", "wing B"]
  expect parts_of(family, 3) == ["fence", "floor", "wing A"]
  expect family.lineage(2) == [0, 1, 2]
  expect family.lineage(baseline) == [0]
}

test "a change that couldn't have been made is refused" {
  var family = small_family()
  expect family.add(child(4, 1, ["wing A"], [])) fails :misfit("Car 4")
  expect family.add(child(4, 1, [], ["wing B"])) fails :misfit("Car 4")
  expect family.add(child(4, 1, [], [])) fails :no_change
  expect family.add(child(4, 9, [], ["fin"])) fails :no_parent
  expect family.add(child(3, 1, [], ["fin"])) fails :id_taken
}

test "a correction reaches every descendant, and no one else" {
  family = small_family().amended(child(1, baseline, ["wing A"], ["wing C"]))
  expect parts_of(family, 2) == ["floor", "gurney", "wing C"]
  expect parts_of(family, 3) == ["fence", "floor", "wing A"]
}

test "a correction that a descendant's change wouldn't fit is refused" {
  expect small_family().amended(child(1, baseline, [], ["gurney"])) fails :misfit("Car 2")
}

test "only a configuration with no children can be removed" {
  family = small_family()
  expect family.without(2).entries().map(entry => entry.id) == [0, 1, 3]
  expect family.without(1) fails :no_parent
  expect family.without(baseline) fails :no_parent
}

test "a saved family reads back, unless its log is impossible" {
  saved = json.encode(small_family())
  expect json.try_decode<Family>(saved) == small_family()
  expect json.try_decode<Family>(saved.replace("gurney", "floor")) is none
}
