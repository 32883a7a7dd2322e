// Works out which car each of a sheet's rows is, and adds the cars that are new.
import unicode { name_key }
import ./config_draft { ConfigDraft }
import ./family { Area, ConfigId, Family }
import ./parts { Change, change_between }
import ./row_checks { BadRow }
import ./runs { Run }
import ./season { Season }
import ./sheet_rows { Row }
import ./sheet_spec { has_listed_parts, keeps_cars }

pub type Roster {
  // These are by name_key. A row may call a car something other than its configuration's name.
  by_name: Map<Text, ConfigId>,
  by_row_name: Map<Text, ConfigId> = Map(),
  added: Set<ConfigId> = Set(),
  // The rows with a bad Parent or Area. Their cars are added anyway, to a season that won't be
  // kept, so that the sound rows which name them aren't reported too.
  pub readonly bad_rows: List<BadRow> = [],
}

pub fn Roster.new(family: Family) -> Roster {
  Roster { by_name: Map.of(family.entries().reversed(), entry => (name_key(entry.name), entry.id)) }
}

pub fn Roster.named(self, name: Str) -> ConfigId? {
  if name.is_empty() { none } else { @by_name.get(name_key(name)) }
}

// Returns the row's car, or none if that's new. Among twins, `preferred` comes first.
pub fn Roster.find(self, season: Season, row: Row, preferred: ConfigId?) -> ConfigId? {
  claim if succeeds and result is some(car) and season.family.has(car) {
    has_listed_parts(season.family, car, row)
  }

  family = season.family
  if @named(row.name) is some(car) {
    if row.parts.is_empty() or has_parts_of(family, car, row) { return car }
    fail BadRow {
      number: row.number,
      reason: "is named {family.name(car)}, but {mismatch(family, car, row)}",
    }
  }

  if row.parts.is_empty() {
    reason: Text = if row.name.is_empty() {
      "has no parts"
    } else {
      "has no parts, and “{row.name}” isn't a configuration yet"
    }

    fail BadRow { number: row.number, reason }
  }

  if preferred is some(car) and has_parts_of(family, car, row) { return car }
  if has_parts_of(family, season.current, row) { return season.current }
  for car, config in family.configs {
    if config.parts.same_as(row.parts) { return car }
  }

  none
}

// Whether the row is of this logged run's car. What was added or adopted since doesn't count
// against it, or a sheet that was imported once might be refused the next time.
pub fn Roster.is_car_of(self, season: Season, row: Row, run: Run) -> Bool {
  // A name may have gone to another car since, even by a later row of the same sheet. Runs and
  // configurations take their ids from one counter, so the ids say which came first.
  if @named(row.name) is some(car)
      and car > run.id
      and not row.parts.is_empty()
      and not has_parts_of(season.family, car, row) {
    return has_parts_of(season.family, run.config, row)
  }

  @find(season, row, run.config) == run.config
}

fn has_parts_of(family: Family, car: ConfigId, row: Row) -> Bool {
  family.config(car).parts.same_as(row.parts)
}

// How the row's parts differ from the car's, as in "it lists Vane and lacks Fin".
fn mismatch(family: Family, car: ConfigId, row: Row) -> Text {
  change = change_between(family.config(car).parts, row.parts)
  var faults = List<Text>()
  if not change.fitted.is_empty() { faults.push("adds {change.fitted.keys().join("; ")}") }
  if not change.removed.is_empty() { faults.push("lacks {change.removed.keys().join("; ")}") }
  "its parts list {faults.join(" and ")}"
}

// Adds the car of a row that `find` says is new. Unless the row names a parent, it's built on the
// nearest of `candidates`, and the first of them wins a tie.
pub fn Roster.add(edit self, edit season: Season, row: Row, candidates: [ConfigId]) -> ConfigId {
  claim has_listed_parts(season.family, result, row)
  claim keeps_cars(old season.family, season.family)
  claim season.sessions == old season.sessions and season.current == old season.current

  @check_parent_and_area(row)
  parent = @parent_of(row)
    else Set.of(candidates)
      .keys()
      .min_by(car => change_between(season.family.config(car).parts, row.parts).size())
    else panic("a reference is always a candidate")
  change = change_between(season.family.config(parent).parts, row.parts)
  name = if row.name.is_empty() { @name_for(change, season.family.name(parent)) } else { row.name }
  car = season.add_config(name, parent, change, area_of(row) else :several) catch _ {
    panic("the name is free, and the parts are new")
  }

  @by_name[name_key(name)] = car
  @added.add(car)
  car
}

// Notes that this is the row's car, so that a later row's Parent can use the row's name.
pub fn Roster.note(edit self, row: Row, car: ConfigId) {
  if @added.has(car) { @check_parent_and_area(row) }
  if not row.name.is_empty() { @by_row_name[name_key(row.name)] = car }
}

fn Roster.parent_of(self, row: Row) -> ConfigId? {
  if @named(row.parent) is some(car) { car } else { @by_row_name.get(name_key(row.parent)) }
}

fn area_of(row: Row) -> Area? {
  Area.all.first_where(area => name_key(area.label) == name_key(row.area))
}

fn Roster.check_parent_and_area(edit self, row: Row) {
  if not row.parent.is_empty() and @parent_of(row) is none {
    reason = "has the parent “{row.parent}”, which isn't a configuration or an earlier row's name"
    @bad_rows.push(BadRow { number: row.number, reason })
  } else if not row.area.is_empty() and area_of(row) is none {
    areas = Area.all.map(area => Text(area.label)).join(", ")
    @bad_rows.push(BadRow {
      number: row.number,
      reason: "has the area “{row.area}”, which isn't one of {areas}",
    })
  }
}

fn Roster.name_for(self, change: Change, parent_name: Str) -> Text {
  plain = ConfigDraft {
    parent: none,
    removed: change.removed.keys(),
    fitted: change.fitted.keys(),
  }.final_name()

  if @named(plain) is none { return plain }
  var name = "{plain} on {parent_name}", number = 1
  while @named(name) is not none {
    number += 1
    name = "{plain} on {parent_name} {number}"
  }

  name
}
