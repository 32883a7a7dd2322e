// Each configuration is a trial of its change, measured against its parent.
import ./comparison { Comparison, compare }
import ./evidence { Evidence }
import ./family { ConfigId, Family }
import ./runs { Amount }
import ./verdict { Finding }

// A configuration has no entry here until it can be compared with its parent.
pub data Trials { by_config: Map<ConfigId, Comparison> }

pub fn run_trials(family: Family, evidence: Evidence) -> Trials {
  claim every id, trial in result.by_config {
    family.configs.get(id) is some(config)
      and config.entry.parent is some(parent)
      and compare(evidence, parent, id) == trial
  }

  claim every _, trial in result.by_config {
    (trial.finding.scatter is none) == (evidence.scatter is none)
  }

  // None is left out.
  claim every id, config in family.configs {
    if config.entry.parent is some(parent) and not result.by_config.has(id) {
      compare(evidence, parent, id) is none
    }
  }

  var by_config = Map<ConfigId, Comparison>()
  for id, config in family.configs {
    parent = config.entry.parent else continue
    by_config[id] = compare(evidence, parent, id) else continue
  }

  Trials { by_config }
}

pub fn Trials.finding(self, id: ConfigId) -> Finding? { @by_config.get(id)?.finding }

// The trial's finding, unless it's provisional.
pub fn Trials.settled(self, id: ConfigId) -> Finding? {
  claim if result is some(found) {
    not found.is_provisional and @by_config.get(id)?.finding == found
  }

  found = try @finding(id)
  if found.is_provisional { none } else { found }
}

// How far each configuration is above the baseline, going by the steps that lead to it. It includes
// provisional steps, so it's for drawing and not for totals.
pub fn Trials.levels(self, family: Family) -> Map<ConfigId, Amount> {
  var levels = Map<ConfigId, Amount>()
  for id, config in family.configs {
    below = if config.entry.parent is some(parent) { levels[parent] } else { 0 }
    levels[id] = below + (@finding(id)?.gain else 0)
  }

  levels
}
