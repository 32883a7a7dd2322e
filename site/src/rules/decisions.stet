// A decision is a change that's either on today's car or could go on it, with all its trials.
import ./combinations { Combination }
import ./family { ConfigId, Entry, Family }
import ./parts { Change, Parts }
import ./trials { Trials }

// A trial `is_undoing` if it made the decision's change backwards.
pub data Trial { config: ConfigId, is_undoing: Bool }

// `first` is where the change was first logged.
pub data Decision { first: Entry, trials: List<Trial>, is_adopted: Bool }

// A change that a later one has replaced is no longer a decision, and a combination of several is
// left to its members.
pub fn list_decisions(
  family: Family,
  current: ConfigId,
  combinations: [Combination],
) -> List<Decision> {
  today = family.config(current).parts
  adopted = family.lineage(current).map(id => family.entry(id).change)
  bundles = Set.of(combinations.filter(found => found.members.size > 1).map(found => found.config))
  var decisions = List<Decision>()
  for entry in family.entries() {
    if entry.parent is none { continue }

    // Any later trial of a decision counts, even one that wouldn't be a decision by itself.
    if decisions.find_where(known => known.is_about(entry.change)) is some(index) {
      is_undoing = not entry.change.same_as(decisions[index].first.change)
      decisions[index].trials.push(Trial { config: entry.id, is_undoing })
      continue
    }

    is_adopted = entry.change.is_made_on(today)
    is_available =
      entry.change.fits(today) and not adopted.any(step => replaces(step, entry.change))
    if (is_adopted or is_available) and not bundles.has(entry.id) {
      trials: List<Trial> = [Trial { config: entry.id, is_undoing: false }]
      decisions.push(Decision { first: entry, trials, is_adopted })
    }
  }

  decisions
}

// A combination is a decision by itself too if its own trial is a real gain, and it could go on
// today's car. It's the decision that it would be if its parts had never been tried alone, so it
// takes the place of any that's about the same change.
pub fn with_winning_packages(
  take decisions: List<Decision>,
  family: Family,
  current: ConfigId,
  combinations: [Combination],
  trials: Trials,
) -> List<Decision> {
  winners = combinations
    .filter(found => {
      found.members.size > 1
        and trials.finding(found.config)?.verdict == :gain
        and family.entry(found.config).change.fits(family.config(current).parts)
    })
    .map(found => found.config)
  if winners.is_empty() { return decisions }

  packages = list_decisions(family, current, [])
    .filter(decision => decision.trials.any(trial => winners.has(trial.config)))
  decisions.retain(other => not packages.any(package => package.is_about(other.first.change)))
  (decisions + packages).sorted_by(decision => decision.first.id)
}

// Whether `later` swapped a part that `earlier` fitted for some new one.
fn replaces(later: Change, earlier: Change) -> Bool {
  later.removed.has_any(earlier.fitted) and not earlier.removed.has_all(later.fitted)
}

fn Decision.is_about(self, change: Change) -> Bool {
  own = @first.change
  (own.removed.same_as(change.removed) and own.fitted.same_as(change.fitted))
    or (own.removed.same_as(change.fitted) and own.fitted.same_as(change.removed))
}

// What to do to today's car to try the decision the other way.
pub fn Decision.reversal(self) -> Change {
  if @is_adopted { @first.change.reversed() } else { @first.change }
}

// Whether a car that had these parts differed from today's in this decision.
pub fn Decision.was_different_on(self, parts: Parts) -> Bool {
  @first.change.is_made_on(parts) != @is_adopted
}
