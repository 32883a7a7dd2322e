// Finds swaps in a row. A part that one trial fits and a later one swaps for another drops out, so
// a chain of them can stand for one trial of what's left.
import ./parts { Change, Parts }

// Swaps can be put in a row in very many ways, so the search gives up after this many.
const most_unfinished = 2_000

// `trials` has each trial's place among the candidates, in order, and `change` is what they make
// between them. One trial by itself is a chain too.
pub data Chain { trials: List<Size>, change: Change }

// The candidates' changes, and the places of those that fit each part or take it off.
pub type Links { changes: List<Change>, by_part: Map<Text, List<Size>> }

pub fn Links.new(take changes: List<Change>) -> Links {
  claim identical(result.changes, changes)

  var by_part = Map<Text, List<Size>>()
  for at, change in changes {
    for part in change.parts() { by_part.get_or_insert(part, []).push(at) }
  }

  Links { changes, by_part }
}

// The chains of several trials that make some or all of a change, with the shortest first. They use
// only the trials that `may_join`.
pub fn Links.chains_within(self, whole: Change, may_join: fn(Size) -> Bool) -> List<Chain> {
  usable = @leading_to(whole, may_join)

  // Usually there's no trial for a chain to begin with.
  can_begin = usable.any(at => {
    whole.removed.has_all(@changes[at].removed) and not @changes[at].is_within(whole)
  })

  if not can_begin { return [] }

  // Every chain ends in a swap for parts that stay on, so each is grown from there.
  var growing = Deque<Chain>()
  for at in usable.keys().sorted() {
    last = @changes[at]
    if whole.fitted.has_all(last.fitted) and not last.is_within(whole) {
      growing.push_back(Chain { trials: [at], change: last })
    }
  }

  var finished = List<Chain>(), seen = Set<(List<Text>, List<Text>)>()
  while seen.size < most_unfinished and growing.pop_front() is some(chain) {
    for trials in @longer_than(chain, whole, usable) {
      change = @made_by(trials) else continue
      if change.is_within(whole) {
        finished.push(Chain { trials, change })
      } else if seen.add((change.removed.keys().sorted(), change.fitted.keys().sorted())) {
        growing.push_back(Chain { trials, change })
      }
    }
  }

  finished
}

// Each way of adding a trial that makes another part drop out. One that fits a part which the chain
// takes off goes first. Once there's no such part, one that swaps a part which is left over goes
// last.
fn Links.longer_than(self, chain: Chain, whole: Change, usable: Set<Size>) -> List<List<Size>> {
  lacking = chain.change.removed.difference(whole.removed)
  if not lacking.is_empty() {
    return Set.of(lacking.keys().flat_map(part => @by_part[part]))
      .filter(
        at => usable.has(at) and not chain.trials.has(at) and lacking.has_any(@changes[at].fitted)
      )
      .map(at => [at] + chain.trials)
  }

  // Taking the newest follows one part's versions to their end before it starts on another's.
  part = chain.change.fitted.difference(whole.fitted).keys().last()
    else panic("the chain would be finished")
  @by_part[part]
    .filter(at => usable.has(at) and not chain.trials.has(at) and @changes[at].removed.has(part))
    .map(at => chain.trials + [at])
}

// What the trials need to find on a car, and what they leave fitted, if they can be made in this
// order. A part that comes off and goes back on is in both, so it doesn't drop out.
fn Links.made_by(self, trials: [Size]) -> Change? {
  var made = Change {}, taken_off = Parts()
  for at in trials {
    link = @changes[at]
    if made.fitted.has_any(link.fitted) or taken_off.has_any(link.removed) { return none }
    made.removed.add_all(link.removed.difference(made.fitted))
    made.fitted.remove_all(link.removed)
    made.fitted.add_all(link.fitted)
    taken_off.remove_all(link.fitted)
    taken_off.add_all(link.removed)
  }

  made
}

// The trials that fit only parts which the change fits, or which further swaps can turn into those.
// Without this, a search would follow every version of every part that a package ever had.
fn Links.leading_to(self, whole: Change, may_join: fn(Size) -> Bool) -> Set<Size> {
  var wanted = copy whole.fitted, usable = Set<Size>(), done = 0
  while done < wanted.size {
    part = copy wanted.key_at(done)
    done += 1
    for at in @by_part.get(part) else continue {
      link = @changes[at]
      if link.fitted.has(part) and wanted.has_all(link.fitted) and may_join(at) {
        usable.add(at)
        wanted.add_all(link.removed.difference(whole.removed))
      }
    }
  }

  usable
}

// Only a part that neither car has can drop out, and only by being swapped for another.
pub fn is_on_the_way(change: Change, before: Parts, after: Parts) -> Bool {
  not before.has_any(change.fitted)
    and not after.has_any(change.removed)
    and (not change.fitted.is_empty() or before.has_all(change.removed))
}
