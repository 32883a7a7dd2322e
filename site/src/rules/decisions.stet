// A decision is a change that's either on today's car or could go on it, with all its trials.
import ./combinations { Combination }
import ./family { Area, ConfigId, Entry, Family }
import ./parts { Change, Parts }
import ./trials { Trials }

// A trial `is_undoing` if it made the decision's change backwards.
pub data Trial { config: ConfigId, is_undoing: Bool }

// `first` is where the change was first logged.
pub data Decision {
  first: Entry,
  is_adopted: Bool,
  trials: List<Trial> = [],
  // How it counts toward other decisions' ages, going by the first of its trials that's no package.
  // A package doesn't count, since its members already do.
  counted_as: Counted? = none,
}

pub data Counted { change: Change, area: Area, is_adopted: Bool }

// A change that a later one has replaced is no longer a decision. A package, which is a combination
// of several members, is left to them unless it has won. It's then the decision that it would be if
// its parts had never been tried alone.
pub fn list_decisions(
  family: Family,
  current: ConfigId,
  combinations: [Combination],
  trials: Trials,
) -> List<Decision> {
  today = family.config(current).parts
  adopted = family.lineage(current).map(id => family.entry(id).change)
  packages = Set.of(combinations.filter(found => found.members.size > 1).map(found => found.config))
  winners = packages.filter(id => has_won(family.entry(id), today, trials))
  entries = family.entries()[1..]
  var decisions = List<Decision>()
  for at, entry in entries {
    is_package = packages.has(entry.id)
    is_adopted = entry.change.is_made_on(today)
    is_open = is_adopted or could_go_on(entry.change, today, adopted)

    // Any later trial of a decision counts, even one that wouldn't be a decision by itself.
    index = decisions.find_where(known => are_one_decision(known.first.change, entry.change)) else {
      if not is_open or (is_package and not wins_among(entries[at..], entry.change, winners)) {
        continue
      }

      decisions.push(Decision { first: entry, is_adopted })
      decisions.size - 1
    }

    edit decision = decisions[index]
    decision.trials.push(Trial {
      config: entry.id,
      is_undoing: entry.change.undoes(decision.first.change),
    })

    if is_open and not is_package and decision.counted_as is none {
      decision.counted_as = Counted { change: entry.change, area: entry.area, is_adopted }
    }
  }

  // The order decides ties in Retests. Sorting changes it only if a file was reordered by hand.
  if not winners.is_empty() { decisions.sort_by(decision => decision.first.id) }
  decisions
}

// A package has won if its own trial is a real gain, and its change fits today's car.
fn has_won(package: Entry, today: Parts, trials: Trials) -> Bool {
  trials.finding(package.id)?.verdict == :gain and package.change.fits(today)
}

// Whether any of these entries is a winning package that makes the change, or undoes it.
fn wins_among(entries: [Entry], change: Change, winners: Set<ConfigId>) -> Bool {
  entries.any(entry => winners.has(entry.id) and are_one_decision(entry.change, change))
}

fn are_one_decision(one: Change, other: Change) -> Bool { one.same_as(other) or one.undoes(other) }

fn could_go_on(change: Change, today: Parts, adopted: [Change]) -> Bool {
  change.fits(today) and not adopted.any(step => replaces(step, change))
}

// Whether `later` swapped a part that `earlier` fitted for some new one.
fn replaces(later: Change, earlier: Change) -> Bool {
  later.removed.has_any(earlier.fitted) and not earlier.removed.has_all(later.fitted)
}

// What to do to today's car to try the decision the other way.
pub fn Decision.reversal(self) -> Change {
  if @is_adopted { @first.change.reversed() } else { @first.change }
}

// The area of each decision in which a car with these parts differed from today's.
pub fn areas_that_differ(decisions: [Decision], parts: Parts) -> List<Area> {
  decisions.filter_map(decision => {
    counted = try decision.counted_as
    if counted.change.is_made_on(parts) != counted.is_adopted { counted.area } else { none }
  })
}
