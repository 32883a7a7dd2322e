// A decision is a change that's either on today's car or could go on it, with all its trials.
import ./combinations { Combination }
import ./family { ConfigId, Entry, Family }
import ./parts { Change, Parts }

// A trial `is_undoing` if it made the decision's change backwards.
pub data Trial { config: ConfigId, is_undoing: Bool }

// `first` is where the change was first logged.
pub data Decision { first: Entry, trials: List<Trial>, is_adopted: Bool }

// A change that a later one has replaced is no longer a decision, and a combination of several is
// left to its members.
pub fn list_decisions(
  family: Family,
  current: ConfigId,
  combinations: [Combination],
) -> List<Decision> {
  today = family.config(current).parts
  adopted = family.lineage(current).map(id => family.entry(id).change)
  bundles = Set.of(combinations.filter(found => found.members.size > 1).map(found => found.config))
  var decisions = List<Decision>()
  for entry in family.entries() {
    if entry.parent is none { continue }

    // Any later trial of a decision counts, even one that wouldn't be a decision by itself.
    if decisions.find_where(known => known.is_about(entry.change)) is some(index) {
      is_undoing = not entry.change.same_as(decisions[index].first.change)
      decisions[index].trials.push(Trial { config: entry.id, is_undoing })
      continue
    }

    is_adopted = entry.change.is_made_on(today)
    is_available =
      entry.change.fits(today) and not adopted.any(step => replaces(step, entry.change))
    if (is_adopted or is_available) and not bundles.has(entry.id) {
      trials: List<Trial> = [Trial { config: entry.id, is_undoing: false }]
      decisions.push(Decision { first: entry, trials, is_adopted })
    }
  }

  decisions
}

// Whether `later` swapped a part that `earlier` fitted for some new one.
fn replaces(later: Change, earlier: Change) -> Bool {
  later.removed.has_any(earlier.fitted) and not earlier.removed.has_all(later.fitted)
}

fn Decision.is_about(self, change: Change) -> Bool {
  own = @first.change
  (own.removed.same_as(change.removed) and own.fitted.same_as(change.fitted))
    or (own.removed.same_as(change.fitted) and own.fitted.same_as(change.removed))
}

// What to do to today's car to try the decision the other way.
pub fn Decision.reversal(self) -> Change {
  if @is_adopted { @first.change.reversed() } else { @first.change }
}

// Whether a car that had these parts differed from today's in this decision.
pub fn Decision.was_different_on(self, parts: Parts) -> Bool {
  @first.change.is_made_on(parts) != @is_adopted
}
