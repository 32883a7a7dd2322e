// Finds swaps in a row. A part that one trial fits and a later one swaps for another drops out, so
// a chain of them can stand for one trial of what's left.
import ./combinations { Candidate }
import ./cover { most_tries }
import ./parts { Change, Parts, change_between }

// `change` is what the trials make between them. One trial by itself is a chain too.
pub data Chain { trials: List<Candidate>, change: Change }

pub fn Chain.new(trial: Candidate) -> Chain {
  Chain { trials: [trial], change: trial.entry.change }
}

// The chains of several trials that make some or all of the change from one car to another, with
// the shortest first. They use only the candidates that `may_join`.
pub fn chains_between(
  before: Parts,
  after: Parts,
  candidates: [Candidate],
  may_join: fn(Candidate) -> Bool,
) -> List<Chain> {
  whole = change_between(before, after)

  // Every chain ends in a swap for parts that stay on, so each is grown from there.
  var growing = candidates
    .filter(trial => {
      change = trial.entry.change
      change.is_swap()
        and whole.fitted.has_all(change.fitted)
        and not change.is_within(whole)
        and is_on_the_way(change, before, after)
        and may_join(trial)
    })
    .map(trial => Chain(trial))

  var finished = List<Chain>(), seen = Set<(List<Text>, List<Text>)>()
  for at in 0..most_tries {
    chain = copy (growing.get(at) else break)
    for longer in chain.extended(whole, candidates, trial => {
      is_on_the_way(trial.entry.change, before, after) and may_join(trial)
    }) {
      change = longer.change
      if change.is_within(whole) {
        finished.push(longer)
      } else if seen.add((change.removed.keys().sorted(), change.fitted.keys().sorted())) {
        growing.push(longer)
      }
    }
  }

  finished
}

// Only a part that neither car has can drop out, and only by being swapped for another.
pub fn is_on_the_way(change: Change, before: Parts, after: Parts) -> Bool {
  not before.has_any(change.fitted)
    and not after.has_any(change.removed)
    and (change.is_swap() or before.has_all(change.removed))
}

// Each way of making one more part drop out, of those that the whole change doesn't have.
fn Chain.extended(
  self,
  whole: Change,
  candidates: [Candidate],
  may_join: fn(Candidate) -> Bool,
) -> List<Chain> {
  if @change.removed.difference(whole.removed).keys().first() is some(part) {
    return candidates
      .filter(trial => trial.entry.change.fitted.has(part) and @has_room(trial) and may_join(trial))
      .map(trial => Chain { trials: [trial] + @trials, change: trial.entry.change.plus(@change) })
  }

  part = @change.fitted.difference(whole.fitted).keys()[0]
  candidates
    .filter(trial => trial.entry.change.removed.has(part) and @has_room(trial) and may_join(trial))
    .map(trial => Chain { trials: @trials + [trial], change: @change.plus(trial.entry.change) })
}

// No part goes on twice in a chain, or comes off twice.
fn Chain.has_room(self, trial: Candidate) -> Bool {
  not @trials.any(other => other.entry.change.overlaps(trial.entry.change))
}
