// Where a combination's figures have to come from, and what its members have to make between them.
// Only claims use these.
import ./combinations { Combination }
import ./family { ConfigId, Family }
import ./members { Member }
import ./parts { Parts }
import ./trials { Trials }
import ./verdict { Finding }

// Whether a combination's figures are its own trial's, and its members' settled ones.
pub spec fn is_from_trials(combination: Combination, trials: Trials) -> Bool {
  trial = trials.by_config.get(combination.config) else return false
  is_finding_of(combination.delivered, trial.finding, combination.is_undoing)
    and every member in combination.members {
      is_settled_trial(member.config, member.finding, trials)
    }
}

pub spec fn is_settled_trial(config: ConfigId, finding: Finding, trials: Trials) -> Bool {
  trials.by_config.get(config)?.finding == finding and not finding.is_provisional
}

// Whether `seen` is `measured`, from the other car's side if `is_reversed`.
spec fn is_finding_of(seen: Finding, measured: Finding, is_reversed: Bool) -> Bool {
  seen.gain.units == (if is_reversed { -measured.gain.units } else { measured.gain.units })
    and seen.scatter == measured.scatter
    and seen.is_provisional == measured.is_provisional
}

// Whether the members lead from the combination's parent to its own car, or else the other way if
// it undoes them.
pub spec fn is_made_by_members(combination: Combination, family: Family) -> Bool {
  own = family.configs.get(combination.config) else return false
  parent_id = own.entry.parent else return false
  parent = family.configs.get(parent_id) else return false
  if combination.is_undoing {
    lead_to(family, combination.members, own.parts, parent.parts)
  } else {
    lead_to(family, combination.members, parent.parts, own.parts)
  }
}

// Whether the members' changes can be made in turn to one car, and leave exactly the other.
pub spec fn lead_to(family: Family, members: [Member], before: Parts, after: Parts) -> Bool {
  every part: Text {
    follow(family, members, part, before.has(part)) == some(after.has(part))
  }
}

// Whether the part ends up on the car. It's none if a member fits it when it's on, or takes it off
// when it isn't.
spec fn follow(family: Family, members: [Member], part: Text, was_on: Bool) -> Bool? {
  last = members.last() else return was_on
  is_on = try follow(family, members[..members.size - 1], part, was_on)
  change = (try family.configs.get(last.config)).entry.change
  if (change.fitted.has(part) and is_on) or (change.removed.has(part) and not is_on) { return none }
  change.fitted.has(part) or (is_on and not change.removed.has(part))
}
