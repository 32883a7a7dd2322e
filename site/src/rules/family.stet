// The family tree of configurations. Only the changes are logged, and every parts list is derived.
import json { Json }
import ./parts { Change, Parts, is_applied }

pub type ConfigId = Int

// The car that the season began with. It's the only configuration that has no parent.
pub const baseline = 0

pub table Area | label: Str {
  front_wing   | "Front wing"
  front_corner | "Front corner"
  floor        | "Floor"
  bodywork     | "Bodywork"
  diffuser     | "Diffuser"
  rear_wing    | "Rear wing"
  several      | "Other or several"
}

// What's logged about a configuration. The baseline's change fits its parts to an empty car.
pub data Entry {
  key id: ConfigId,
  name: Text,
  parent: ConfigId?,
  change: Change,
  area: Area = :several,
}

pub Entry is Json

pub data Config { entry: Entry, parts: Parts }

// A change that removes a part that isn't there, or fits one that is, is a misfit.
pub type Refusal = misfit(name: Text) | no_change | no_parent | id_taken

// Other modules can't write `configs`, so no code anywhere can make a family that breaks these.
pub type Family { pub readonly configs: Map<ConfigId, Config> }
  claim @configs.has(baseline)
  claim every id, config in @configs { config.entry.id == id and is_descended(@configs, config) }

// A parent has a lower id than its child, so nothing can be its own ancestor.
spec fn is_descended(configs: Map<ConfigId, Config>, config: Config) -> Bool {
  entry = config.entry
  parent_id = entry.parent
    else return entry.id == baseline and is_applied(Parts(), entry.change, config.parts)
  parent = configs.get(parent_id) else return false
  baseline <= parent_id < entry.id
    and entry.change.fits(parent.parts)
    and is_applied(parent.parts, entry.change, config.parts)
}

pub fn Family.new(name: Str, parts: Parts) -> Family {
  entry = Entry { id: baseline, name, parent: none, change: Change { fitted: parts } }
  var configs = Map<ConfigId, Config>()
  configs[baseline] = Config { entry, parts }
  Family { configs }
}

pub fn Family.has(self, id: ConfigId) -> Bool { @configs.has(id) }

pub fn Family.config(self, id: ConfigId) -> read Config {
  @configs.get(id) else panic("no configuration has this id")
}

pub fn Family.entry(self, id: ConfigId) -> read Entry { @config(id).entry }

pub fn Family.name(self, id: ConfigId) -> Str { @config(id).entry.name }

// Every configuration's entry, with parents before their children.
pub fn Family.entries(self) -> List<Entry> { @configs.map((_, config) => config.entry) }

pub fn Family.add(edit self, entry: Entry) {
  spec is_sound = entry.parent is some(id)
    and id < entry.id
    and (old self).has(id)
    and entry.change.fits((old self).config(id).parts)
  claim succeeds == (is_sound and entry.change.size() > 0 and not (old self).has(entry.id))
  claim if fails { identical(self, old self) } else { identical(@entry(entry.id), entry) }
  claim every id, config in old @configs { identical(@configs.get(id), some(config)) }
  claim if succeeds { @configs.size == (old @configs).size + 1 }

  if @has(entry.id) { fail Refusal.id_taken }
  parent_id = entry.parent else fail Refusal.no_parent
  if parent_id >= entry.id { fail Refusal.no_parent }
  parent = @configs.get(parent_id) else fail Refusal.no_parent
  if entry.change.size() == 0 { fail Refusal.no_change }
  if not entry.change.fits(parent.parts) { fail Refusal.misfit(entry.name) }
  @configs[entry.id] = Config { entry, parts: entry.change.applied_to(parent.parts) }
}

// Grows a family by replaying its log, which begins with the baseline.
pub fn grow(entries: [Entry]) -> Family {
  // It keeps each change as it was logged, and invents none.
  claim if succeeds {
    result.configs.size == entries.size and every entry in entries {
      result.configs.get(entry.id) is some(config)
        and config.entry.parent == entry.parent
        and config.entry.change == entry.change
    }
  }

  first = entries.first() else fail Refusal.no_parent
  if first.id != baseline or first.parent is not none { fail Refusal.no_parent }
  if not first.change.removed.is_empty() { fail Refusal.misfit(first.name) }

  var family = Family(first.name, first.change.fitted)
  for entry in entries[1..] { family.add(entry) }
  family
}

// Corrects an entry, and carries the correction down to its descendants' parts lists. It's refused
// if one of their changes would no longer fit.
pub fn Family.amended(self, amended: Entry) -> Family {
  grow(@entries().map(entry => if entry.id == amended.id { amended } else { entry }))
}

// This is refused for the baseline, and for a configuration that has children.
pub fn Family.without(self, id: ConfigId) -> Family {
  grow(@entries().filter(entry => entry.id != id))
}

// The configurations that lead from the baseline to `id`, including both.
pub fn Family.lineage(self, id: ConfigId) -> List<ConfigId> {
  require @has(id)
  claim result.first() == baseline and result.last() == id
  claim every step in result { @has(step) }
  claim every i in 1..result.size { @entry(result[i]).parent == result[i - 1] }

  var line: List<ConfigId> = [id]
  while @entry(line[0]).parent is some(parent) { line.insert(0, parent) }
  line
}

// Only the log is saved, so a file can't hold a parts list that disagrees with it.
pub Family is StandIn {
  fn stand_in(self) -> List<Entry> { @entries() }

  fn from_stand_in(take entries: List<Entry>) -> Family? {
    some(grow(entries)) catch _ { none }
  }
}
