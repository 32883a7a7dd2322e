// Finds swaps in a row. A part that one trial fits and a later one swaps for another drops out, so
// a chain of them can stand for one trial of what's left.
import ./cover { most_tries }
import ./parts { Change, Parts }

// `trials` has each trial's place among the candidates, and `change` is what they make between
// them. One trial by itself is a chain too.
pub data Chain { trials: List<Size>, change: Change }

// The candidates' changes, and the places of those that fit each part or take it off.
pub type Links { changes: List<Change>, by_part: Map<Text, List<Size>> }

pub fn Links.new(take changes: List<Change>) -> Links {
  claim identical(result.changes, changes)

  var by_part = Map<Text, List<Size>>()
  for at, change in changes {
    for part in change.parts() { by_part.get_or_insert(part, []).push(at) }
  }

  Links { changes, by_part }
}

// The chains of several trials that make some or all of a change, with the shortest first. They use
// only the trials that `may_join`.
pub fn Links.chains_within(self, whole: Change, may_join: fn(Size) -> Bool) -> List<Chain> {
  usable = @leading_to(whole, may_join)

  // Usually there's no trial for a chain to begin with.
  can_begin = usable.any(at => {
    whole.removed.has_all(@changes[at].removed) and not @changes[at].is_within(whole)
  })

  if not can_begin { return [] }

  // Every chain ends in a swap for parts that stay on, so each is grown from there.
  var growing = Deque<Chain>()
  for at in usable.keys().sorted() {
    last = @changes[at]
    if whole.fitted.has_all(last.fitted) and not last.is_within(whole) {
      growing.push_back(Chain { trials: [at], change: last })
    }
  }

  var finished = List<Chain>(), seen = Set<(List<Text>, List<Text>)>()
  while seen.size < most_tries and growing.pop_front() is some(chain) {
    // Some part has yet to drop out, by being fitted before the chain or swapped after it. Taking
    // the newest follows one part's versions to their end before it starts on another's.
    lacking = chain.change.removed.difference(whole.removed).keys()
    part = lacking.last()
      else chain.change.fitted.difference(whole.fitted).keys().last()
      else panic("the chain would be finished")
    for at in @by_part[part] {
      link = @changes[at]

      // No part goes on twice in a chain, or comes off twice.
      if not usable.has(at) or chain.trials.any(other => @changes[other].overlaps(link)) {
        continue
      }

      change = chain.change.plus(link)
      trials = if lacking.is_empty() { chain.trials + [at] } else { [at] + chain.trials }
      if change.is_within(whole) {
        finished.push(Chain { trials, change })
      } else if seen.add((change.removed.keys().sorted(), change.fitted.keys().sorted())) {
        growing.push_back(Chain { trials, change })
      }
    }
  }

  finished
}

// The trials that fit only parts which the change fits, or which further swaps can turn into those.
// Without this, a search would follow every version of every part that a package ever had.
fn Links.leading_to(self, whole: Change, may_join: fn(Size) -> Bool) -> Set<Size> {
  var wanted = copy whole.fitted, usable = Set<Size>(), done = 0
  while done < wanted.size {
    part = copy wanted.key_at(done)
    done += 1
    for at in @by_part.get(part) else continue {
      link = @changes[at]
      if link.fitted.has(part) and wanted.has_all(link.fitted) and may_join(at) {
        usable.add(at)
        wanted.add_all(link.removed.difference(whole.removed))
      }
    }
  }

  usable
}

// Only a part that neither car has can drop out, and only by being swapped for another.
pub fn is_on_the_way(change: Change, before: Parts, after: Parts) -> Bool {
  not before.has_any(change.fitted)
    and not after.has_any(change.removed)
    and (not change.fitted.is_empty() or before.has_all(change.removed))
}
