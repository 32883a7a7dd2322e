// What a combination's members have to make between them. Only claims use these.
import ./combinations { Combination, Member }
import ./family { Family }
import ./parts { Parts }

// Whether the members lead from the combination's parent to its own car, or else the other way if
// it undoes them.
pub spec fn is_made_by_members(combination: Combination, family: Family) -> Bool {
  own = family.configs.get(combination.config) else return false
  parent_id = own.entry.parent else return false
  parent = family.configs.get(parent_id) else return false
  if combination.is_undoing {
    lead_to(family, combination.members, own.parts, parent.parts)
  } else {
    lead_to(family, combination.members, parent.parts, own.parts)
  }
}

// Whether the members' changes can be made in turn to one car, and leave exactly the other.
pub spec fn lead_to(family: Family, members: [Member], before: Parts, after: Parts) -> Bool {
  every part: Text {
    follow(family, members, part, before.has(part)) == some(after.has(part))
  }
}

// Whether the part ends up on the car. It's none if a member fits it when it's on, or takes it off
// when it isn't.
spec fn follow(family: Family, members: [Member], part: Text, was_on: Bool) -> Bool? {
  last = members.last() else return was_on
  is_on = try follow(family, members[..members.size - 1], part, was_on)
  change = (try family.configs.get(last.config)).entry.change
  if (change.fitted.has(part) and is_on) or (change.removed.has(part) and not is_on) { return none }
  change.fitted.has(part) or (is_on and not change.removed.has(part))
}
