// The adopted steps, and what each one promises.
import ./combinations { Combination }
import ./family { ConfigId, Family }
import ./ledger_spec {
  are_members_firm, are_shares_firm, has_its_promise, have_scatters, is_promise_firm, is_settled,
  is_step_firm, promises_its_gains, returns_cancel,
}
import ./parts { Change }
import ./routes { Route, route_to }
import ./runs { Amount }
import ./scatter { total_of }
import ./trials { Trials }
import ./verdict { Finding }

// One adopted configuration. `finding` is its gain over its parent, and `promise` is what its
// changes gained when they were first tried. They differ only for a combination, or for a step that
// `is_taking_back` what earlier ones promised.
pub data Step {
  key config: ConfigId,
  change: Change,
  finding: Finding?,
  promise: Finding?,
  // The change in the pieces that a later step can take back, in an order that they can be applied.
  shares: List<Share>,
  is_taking_back: Bool = false,
}

// Some or all of a step's change, and what the promised total holds for it. That's none until the
// step is booked.
pub data Share { change: Change, promise: Finding? }

// A step counts for nothing until it has been measured between references.
pub fn Step.is_booked(self) -> Bool { @finding is some(found) and not found.is_provisional }

pub fn Step.booked(self) -> Amount {
  if @finding is some(found) and not found.is_provisional { found.gain } else { 0 }
}

pub fn Step.promised(self) -> Amount {
  if @is_booked() { @promise?.gain else 0 } else { 0 }
}

pub fn steps_along(
  branch: [ConfigId],
  family: Family,
  trials: Trials,
  combinations: [Combination],
) -> List<Step> {
  claim result.map(step => step.config) == branch
  claim every step in result { step.finding == trials.finding(step.config) }
  claim every at in 0..result.size { has_its_promise(result, at, family, combinations) }
  claim returns_cancel(result, family)
  spec is_firm = are_members_firm(combinations) and have_scatters(trials)
  claim if is_firm {
    every step in result { is_promise_firm(step) }
  }

  var steps = List<Step>()
  for config in branch {
    invariant every step in steps {
      family.configs.get(step.config) is some(made)
        and identical(step.change, made.entry.change)
        and if is_settled(step) { step.promise is not none }
    }

    invariant every at in 0..steps.size { has_its_promise(steps, at, family, combinations) }
    invariant if is_firm {
      every step in steps { is_step_firm(step) }
    }

    steps.push(step_after(steps, config, family, trials.finding(config), combinations))
  }

  steps
}

// A step takes back the promises of the changes that it undoes. Failing that, a combination
// promises what its members gained apart, and any other step what it gained itself.
fn step_after(
  earlier: [Step],
  config: ConfigId,
  family: Family,
  finding: Finding?,
  combinations: [Combination],
) -> Step {
  claim if not result.is_taking_back { promises_its_gains(result, combinations) }

  route = route_to(family, config)
  change = route.change
  own = Step {
    config,
    change,
    finding,
    promise: finding,
    shares: [Share { change, promise: finding }],
  }

  step = own.taking_back(route, earlier) else own.as_combination(family, combinations) else own
  if step.is_booked() { step } else { Step { ..step, shares: [Share { change, promise: none }] } }
}

fn Step.as_combination(self, family: Family, combinations: [Combination]) -> Step? {
  found =
    combinations[try combinations.find_where(it => it.config == @config and not it.is_undoing)]
  shares = found.members.map(member => {
    Share { change: family.entry(member.config).change, promise: member.finding }
  })

  Step { ..self, promise: found.promised(), shares }
}

// This is none unless all that the step does is undo changes which each had their own promise.
fn Step.taking_back(self, route: Route, earlier: [Step]) -> Step? {
  claim if earlier.last() is some(last)
      and is_settled(last)
      and last.promise is some(promise)
      and @change.size() > 0
      and @change.undoes(last.change) {
    result?.promise?.gain == some(-promise.gain)
  }

  claim if result is some(step) and (every other in earlier { is_step_firm(other) }) {
    is_step_firm(step)
  }

  latest = try earlier.last_where(step => step.change.touches(@change))
  if @change.undoes(latest.change) {
    if not latest.is_booked() { return none }
    return @reversing(try latest.promise, latest.shares)
  }

  // The undone changes led from this step's car to its parent's, which is the step's route in
  // reverse. They have to make it up as a combination's members would.
  undone = route.reversed()
  shares = try shares_making(undone.change, earlier)
  if not shares.all(share => undone.allows(share.change)) { return none }
  @reversing(total_of(shares.filter_map(share => share.promise)), shares)
}

fn Step.reversing(self, promise: Finding, shares: [Share]) -> Step {
  Step {
    ..self,
    promise: promise.reversed(),
    shares: shares.reversed().map(share => share.reversed()),
    is_taking_back: true,
  }
}

// Works back through the shares that last touched each part, until they add up to the change. It's
// none if they don't, or if one of them has no promise.
fn shares_making(change: Change, earlier: [Step]) -> List<Share>? {
  spec is_firm = every step in earlier { is_step_firm(step) }
  claim if is_firm and result is some(shares) { are_shares_firm(shares) }

  var history = earlier.flat_map(step => step.shares)
  var left = copy change, found = List<Share>()
  while left.size() > 0 {
    invariant if is_firm { are_shares_firm(history) and are_shares_firm(found) }

    share = history.remove(try history.find_last_where(it => it.change.touches(left)))
    if share.promise is none or share.change.opposes(left) { return none }
    left = left.plus(share.change.reversed())
    if found.find_where(other => other.cancels(share)) is some(at) {
      _ = found.remove(at)
    } else {
      found.insert(0, share)
    }
  }

  found
}

fn Share.reversed(self) -> Share {
  Share { change: @change.reversed(), promise: @promise?.reversed() }
}

fn Share.cancels(self, other: Share) -> Bool {
  @change.undoes(other.change) and @promise?.gain == other.promise?.reversed().gain
}
