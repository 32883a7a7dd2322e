// A configuration that's being typed in, which may not make sense yet.
import unicode
import ./family { Area, ConfigId, Entry, Family }
import ./parts { Change, Parts }

// A new configuration has no id, and the baseline has no parent.
pub data ConfigDraft {
  id: ConfigId? = none,
  name: Text = "",
  parent: ConfigId?,
  area: Area = :several,
  removed: List<Text> = [],
  fitted: List<Text> = [],
}

pub fn draft_of(entry: Entry) -> ConfigDraft {
  (removed, fitted) = (entry.change.removed.keys(), entry.change.fitted.keys())
  ConfigDraft {
    id: entry.id,
    name: entry.name,
    parent: entry.parent,
    area: entry.area,
    removed,
    fitted,
  }
}

pub fn ConfigDraft.change(self) -> Change {
  Change { removed: Parts.of(@removed), fitted: Parts.of(@fitted) }
}

pub fn ConfigDraft.parent_parts(self, family: Family) -> Parts {
  if @parent is some(id) and family.has(id) { family.config(id).parts } else { Parts() }
}

// A configuration that isn't given a name is named after its change.
pub fn ConfigDraft.final_name(self) -> Text {
  if not @name.is_blank() { return unicode.trim(@name) }
  if not @fitted.is_empty() { return @fitted.join(" + ") }
  if @removed.is_empty() { "" } else { "Without {@removed.join(" or ")}" }
}

// Adds another configuration's change to this one, which is how parts are combined.
pub fn ConfigDraft.borrow(edit self, other: Entry) {
  @area = if @change().size() == 0 or @area == other.area { other.area } else { :several }
  both = @change().plus(other.change)
  @removed = both.removed.keys()
  @fitted = both.fitted.keys()
}

// Says why the change couldn't be made to its parent, if it couldn't.
pub fn ConfigDraft.misfit(self, family: Family) -> Text? {
  before = @parent_parts(family)
  if @removed.first_where(part => not before.has(part)) is some(part) {
    return "{part} can't be taken off, since it isn't on that car."
  }

  part = try @fitted.first_where(part => before.has(part))
  "{part} is already on that car."
}

// Another configuration that would have just the same parts.
pub fn ConfigDraft.twin(self, family: Family) -> ConfigId? {
  if @change().size() == 0 { return none }
  after = @change().applied_to(@parent_parts(family))
  for id, config in family.configs {
    if id != @id and config.parts.same_as(after) { return id }
  }

  none
}

// Every part that any configuration has had.
pub fn known_parts(family: Family) -> Parts {
  Parts.of(family.entries().flat_map(entry => entry.change.fitted.keys()))
}

// How each part is spelled. One that's new keeps the spelling that it's first typed in.
pub type Spellings { by_key: Map<Text, Text> }

pub fn Spellings.new(known: Parts) -> Spellings {
  Spellings { by_key: Map.of(known.keys(), part => (unicode.name_key(part), Text(part))) }
}

pub fn Spellings.respell(edit self, typed: [Text]) -> Parts {
  var parts = Parts()
  for part in typed {
    if unicode.trim(part).is_empty() { continue }
    parts.add(@by_key.get_or_insert(unicode.name_key(part), unicode.trim(part)))
  }

  parts
}

// Spells each typed part as it's already known, so that "edge WING" isn't taken for a new one.
pub fn respell(typed: [Text], known: Parts) -> List<Text> {
  var spellings = Spellings(known)
  spellings.respell(typed).keys()
}

test "typed parts take their known spelling, once each" {
  expect respell([" edge WING", "Fin", "fin", " "], Parts.of(["Edge wing"])) == ["Edge wing", "Fin"]
}

test "borrowing two swaps in a row goes straight to the last part" {
  var draft = ConfigDraft { parent: 0, area: :floor, removed: ["Mk1"], fitted: ["Mk2"] }
  change = Change { removed: Parts.of(["Mk2"]), fitted: Parts.of(["Mk3"]) }
  draft.borrow(Entry { id: 2, name: "Mk3", parent: 1, change, area: :floor })
  expect draft == ConfigDraft { parent: 0, area: :floor, removed: ["Mk1"], fitted: ["Mk3"] }
}
