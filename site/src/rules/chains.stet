// Finds the chains of trials that make some or all of a change. A part that one trial fits and a
// later one swaps for another drops out, so swaps in a row can stand for one trial of what's left.
import ./parts { Change, Parts }

// Swaps can be put in a row in very many ways, so the search gives up after this many.
const most_unfinished = 2_000

// `trials` has each trial's place among the candidates, in order, and `change` is what they make
// between them.
pub data Chain { trials: List<Size>, change: Change }

pub type ChainKind = single_trial | swaps_in_a_row

// The candidates' changes, and the places of those that fit each part or take it off.
pub type Links { changes: List<Change>, by_part: Map<Text, List<Size>> }

pub fn Links.new(take changes: List<Change>) -> Links {
  claim identical(result.changes, changes)

  var by_part = Map<Text, List<Size>>()
  for at, change in changes {
    for part in change.parts() { by_part.get_or_insert(part, []).push(at) }
  }

  Links { changes, by_part }
}

// The chains of one kind that make some or all of a change, from just the trials that `may_join`.
// The shortest come first, and single trials are in the candidates' order.
pub fn Links.chains_within(
  self,
  whole: Change,
  kind: ChainKind,
  may_join: fn(Size) -> Bool,
) -> List<Chain> {
  match kind {
    :single_trial => @touching(whole.parts())
      .sorted()
      .filter(at => @changes[at].is_within(whole) and may_join(at))
      .map(at => Chain { trials: [at], change: @changes[at] })
    :swaps_in_a_row => @rows_within(whole, @leading_to(whole, may_join))
  }
}

// Each trial that fits one of these parts or takes it off.
fn Links.touching(self, parts: Parts) -> List<Size> {
  var found = Set<Size>()
  for part in parts {
    for at in @by_part.get(part) else continue { found.add(at) }
  }

  found.keys()
}

// The trials that fit only parts which the change fits, or which further swaps can turn into those.
// Without this, a search would follow every version of every part that a package ever had.
fn Links.leading_to(self, whole: Change, may_join: fn(Size) -> Bool) -> Set<Size> {
  var wanted = copy whole.fitted, usable = Set<Size>(), done = 0
  while done < wanted.size {
    part = copy wanted.key_at(done)
    done += 1
    for at in @by_part.get(part) else continue {
      link = @changes[at]
      if link.fitted.has(part) and wanted.has_all(link.fitted) and may_join(at) {
        usable.add(at)
        wanted.add_all(link.removed.difference(whole.removed))
      }
    }
  }

  usable
}

// Trials in a row, with the parts that they need to find on a car and those that they leave fitted.
// It isn't a change yet, since a part that comes off and goes back on is in both.
data Draft { trials: List<Size>, needs: Parts, leaves: Parts }

// This is none if the trials can't be made in this order.
fn Links.draft_of(self, take trials: List<Size>) -> Draft? {
  var needs = Parts(), leaves = Parts(), taken_off = Parts()
  for at in trials {
    link = @changes[at]
    if leaves.has_any(link.fitted) or taken_off.has_any(link.removed) { return none }
    needs.add_all(link.removed.difference(leaves))
    leaves.remove_all(link.removed)
    leaves.add_all(link.fitted)
    taken_off.remove_all(link.fitted)
    taken_off.add_all(link.removed)
  }

  Draft { trials, needs, leaves }
}

fn Links.rows_within(self, whole: Change, usable: Set<Size>) -> List<Chain> {
  // Usually there's no trial for a row to begin with.
  can_begin = usable.any(at => {
    whole.removed.has_all(@changes[at].removed) and not @changes[at].is_within(whole)
  })

  if not can_begin { return [] }

  // Every row ends in a swap for parts that stay on, so each is grown from there.
  var growing = Deque<Draft>()
  for at in usable.keys().sorted() {
    last = @changes[at]
    if whole.fitted.has_all(last.fitted) and not last.is_within(whole) {
      growing.push_back(Draft { trials: [at], needs: last.removed, leaves: last.fitted })
    }
  }

  var finished = List<Chain>(), seen = Set<(List<Text>, List<Text>)>()
  while seen.size < most_unfinished and growing.pop_front() is some(shorter) {
    for trials in take @longer_than(shorter, whole, usable) {
      draft = @draft_of(trials) else continue
      if whole.removed.has_all(draft.needs) and whole.fitted.has_all(draft.leaves) {
        change = Change { removed: draft.needs, fitted: draft.leaves }
        finished.push(Chain { trials: draft.trials, change })
      } else if seen.add((draft.needs.keys().sorted(), draft.leaves.keys().sorted())) {
        growing.push_back(draft)
      }
    }
  }

  finished
}

// Each way of adding a trial that makes another part drop out. One that fits a part which the draft
// needs goes first. Once there's no such part, one that swaps a part which is left over goes last.
fn Links.longer_than(self, draft: Draft, whole: Change, usable: Set<Size>) -> List<List<Size>> {
  lacking = draft.needs.difference(whole.removed)
  if not lacking.is_empty() {
    return @touching(lacking)
      .filter(
        at => usable.has(at) and not draft.trials.has(at) and lacking.has_any(@changes[at].fitted)
      )
      .map(at => [at] + draft.trials)
  }

  // Taking the newest follows one part's versions to their end before it starts on another's.
  part =
    draft.leaves.difference(whole.fitted).keys().last() else panic("the draft would be finished")
  @by_part[part]
    .filter(at => usable.has(at) and not draft.trials.has(at) and @changes[at].removed.has(part))
    .map(at => draft.trials + [at])
}
