// Totals the gains along the adopted branch, and checks the total against the whole car.
import ./combinations { Combination, can_be_judged }
import ./comparison { Comparison, compare }
import ./evidence { Evidence }
import ./family { Area, ConfigId, Family, baseline }
import ./ledger_spec {
  are_members_firm, are_pledges_firm, have_scatters, is_pledge_firm, is_promise_firm, first_depth,
  goes_by_right_check, has_check, has_its_promise, has_settled_check, is_latest_check, is_settled,
  is_surplus, is_true_check, is_well_founded, promised_units, promises_add_up, returns_cancel,
}
import ./promises { Adoption, Pledge, Share, take_back }
import ./runs { Amount }
import ./scatter { total_of }
import ./season { Season }
import ./trials { Trials }
import ./verdict { Finding }

// One adopted configuration. `finding` is its gain over its parent, and `promise` is what its
// changes gained when they were first tried. They differ only for a combination, or for a step that
// `is_taking_back` what earlier ones promised.
pub data Step { key config: ConfigId, finding: Finding?, promise: Finding?, is_taking_back: Bool }

// A step counts for nothing until it has been measured between references.
pub fn Step.booked(self) -> Amount {
  if @finding is some(found) and not found.is_provisional { found.gain } else { 0 }
}

pub fn Step.is_booked(self) -> Bool { @finding is some(found) and not found.is_provisional }

pub fn Step.promised(self) -> Amount {
  if @is_booked() { @promise?.gain else 0 } else { 0 }
}

// A direct comparison of the baseline with the car as it stood after `depth` steps. `surplus` is
// how far that beat the promises of those steps.
pub data Check { config: ConfigId, depth: Size, whole_car: Comparison, surplus: Finding }

fn Check.is_settled(self, steps: [Step]) -> Bool {
  not @whole_car.finding.is_provisional and steps[..@depth].all(step => step.is_booked())
}

// The answer goes by `check`. `passed_over` is the latest check of all, if that isn't settled and
// an earlier one is.
pub data Ledger { steps: List<Step>, check: Check?, passed_over: Check? }

pub fn booked_in(steps: [Step]) -> Amount {
  claim result == steps.sum(step => {
    if step.finding is some(found) and found.verdict != :provisional {
      found.gain
    } else {
      Amount.units(0)
    }
  })

  steps.sum(step => step.booked())
}

pub fn promised_in(steps: [Step]) -> Amount {
  claim result.units == steps.sum(step => if is_settled(step) { promised_units(step) } else { 0 })

  steps.sum(step => step.promised())
}

pub fn draw_up(
  season: Season,
  evidence: Evidence,
  trials: Trials,
  combinations: [Combination],
) -> Ledger {
  claim result.steps.map(step => step.config) == season.family.lineage(season.current)[1..]
  claim every step in result.steps { step.finding == trials.finding(step.config) }
  claim every step in result.steps { has_its_promise(step, combinations) }
  claim returns_cancel(result.steps, season.family)
  claim if are_members_firm(combinations) and have_scatters(trials) {
    every step in result.steps { is_promise_firm(step) }
  }

  claim goes_by_right_check(result, evidence)
  claim if result.check is some(check) { is_well_founded(check, evidence) }

  branch = season.family.lineage(season.current)[1..]
  choose_check(steps_along(branch, season.family, trials, combinations), evidence)
}

fn steps_along(
  branch: [ConfigId],
  family: Family,
  trials: Trials,
  combinations: [Combination],
) -> List<Step> {
  claim result.map(step => step.config) == branch
  claim every step in result {
    step.finding == trials.finding(step.config) and has_its_promise(step, combinations)
  }

  claim returns_cancel(result, family)
  spec is_firm = are_members_firm(combinations) and have_scatters(trials)
  claim if is_firm {
    every step in result { is_promise_firm(step) }
  }

  var steps = List<Step>(), adoptions = List<Adoption>()
  for config in branch {
    invariant adoptions.size == steps.size and every i, step in steps {
      family.configs.get(step.config) is some(made)
        and identical(adoptions[i].change, made.entry.change)
        and if is_settled(step) {
          adoptions[i].pledge is some(pledge) and step.promise == pledge.promise
        }
    }

    invariant if is_firm { are_pledges_firm(adoptions) }

    (change, finding) = (family.entry(config).change, trials.finding(config))
    taken_back = take_back(change, family.config(config).parts, adoptions)
    is_taking_back = taken_back is not none
    pledge = if is_taking_back {
      taken_back
    } else {
      pledge_of(config, family, finding, combinations)
    }

    step = Step { config, finding, promise: pledge?.promise, is_taking_back }
    adoptions.push(Adoption { change, pledge: if step.is_booked() { pledge } else { none } })
    steps.push(step)
  }

  steps
}

// A combination promises what its members gained apart, and any other change what it gained itself.
fn pledge_of(
  config: ConfigId,
  family: Family,
  finding: Finding?,
  combinations: [Combination],
) -> Pledge? {
  claim match combinations.find_where(found => found.config == config and not found.is_undoing) {
    some(index) => result?.promise == combinations[index].promised()
    none => result?.promise == finding
  }

  claim if are_members_firm(combinations) and finding is some(found) and can_be_judged(found) {
    result is some(pledge) and is_pledge_firm(pledge)
  }

  for combination in combinations {
    if combination.config == config and not combination.is_undoing {
      shares = combination.members.map(member => {
        Share { change: family.entry(member.config).change, promise: member.finding }
      })

      return Pledge { promise: combination.promised(), shares }
    }
  }

  promise = try finding
  Pledge { promise, shares: [Share { change: family.entry(config).change, promise }] }
}

// The first step is always measured against the baseline, so it's no check on a longer branch.
fn choose_check(take steps: List<Step>, evidence: Evidence) -> Ledger {
  claim result.steps == steps
  claim goes_by_right_check(result, evidence)
  claim if result.check is some(check) { is_well_founded(check, evidence) }

  var unsettled: Check? = none
  least_depth = if steps.size == 1 { 1 } else { 2 }
  for depth in reverse least_depth..=steps.size {
    invariant every later in depth + 1..=steps.size {
      not has_settled_check(later, steps, evidence)
    }

    invariant if unsettled is some(latest) {
      latest.depth > depth
        and is_latest_check(latest, steps, evidence)
        and is_well_founded(latest, evidence)
    } else {
      every later in depth + 1..=steps.size { not has_check(later, steps, evidence) }
    }

    check = check_at(depth, steps, evidence) else continue
    if check.is_settled(steps) { return Ledger { steps, check, passed_over: unsettled } }
    if unsettled is none { unsettled = check }
  }

  Ledger { steps, check: unsettled, passed_over: none }
}

// Only a session that had both cars counts, since joining two sessions would be adding up steps
// again.
fn check_at(depth: Size, steps: [Step], evidence: Evidence) -> Check? {
  require 1 <= depth <= steps.size
  spec car = steps[depth - 1].config
  claim result?.whole_car == compare(evidence.back_to_back(baseline, car), baseline, car)
  claim if result is some(check) {
    check.config == car
      and check.depth == depth
      and is_surplus(check.surplus, check.whole_car.finding, steps[..depth])
  }

  claim if result is some(check) { is_well_founded(check, evidence) }
  claim (result is some(check) and check.is_settled(steps))
    == has_settled_check(depth, steps, evidence)

  config = steps[depth - 1].config
  whole_car = try compare(evidence.back_to_back(baseline, config), baseline, config)
  Check { config, depth, surplus: surplus_over(steps[..depth], whole_car.finding), whole_car }
}

fn surplus_over(steps: [Step], whole_car: Finding) -> Finding {
  claim if steps.any(step => not step.is_booked()) or whole_car.is_provisional {
    result.verdict == :provisional
  }

  claim is_surplus(result, whole_car, steps)

  promises = steps.filter_map(step => step.promise).map(promise => promise.reversed())
  proof promises_add_up(steps)
  total = total_of([whole_car] + promises)
  Finding(
    total.gain,
    total.scatter,
    total.is_provisional or steps.any(step => not step.is_booked()),
  )
}

// The answer to the season's question, which is whether its gains add up on the whole car.
pub type Answer =
  | nothing_adopted
  | unchecked
  | too_early
  | falls_short
  | no_real_gain
  | adds_up
  | exceeds

pub fn Ledger.answer(self) -> Answer {
  claim if result is :adds_up | :exceeds {
    @check is some(check) and check.whole_car.finding.verdict == :gain
  }

  // The season is never judged on a provisional check, or with no scatter to judge by.
  claim if result is not (:nothing_adopted | :unchecked | :too_early) {
    @check is some(check) and not check.surplus.is_provisional and check.surplus.scatter is not none
  }

  claim if result == :too_early { @check is some(check) and not can_be_judged(check.surplus) }
  claim (result == :nothing_adopted) == @steps.is_empty()
  claim (result == :unchecked) == (not @steps.is_empty() and @check is none)

  // Otherwise, the answer goes by how the surplus compares with its scatter.
  claim if not @steps.is_empty()
      and @check is some(check)
      and not check.surplus.is_provisional
      and check.surplus.scatter is some(scatter)
      and scatter >= 0 {
    spec surplus = check.surplus.gain
    spec has_gained = check.whole_car.finding.verdict == :gain
    (result == :falls_short) == (surplus < -scatter)
      and (result == :no_real_gain) == (surplus >= -scatter and not has_gained)
      and (result == :adds_up) == (-scatter <= surplus <= scatter and has_gained)
      and (result == :exceeds) == (surplus > scatter and has_gained)
  }

  if @steps.is_empty() { return :nothing_adopted }
  check = @check else return :unchecked
  match check.surplus.verdict {
    :provisional | :unrepeated => :too_early
    :loss => :falls_short
    _ if check.whole_car.finding.verdict != :gain => :no_real_gain
    :noise => :adds_up
    :gain => :exceeds
  }
}

// What the steps in one area have booked between them, or none if there are no such steps.
pub fn Ledger.booked_in_area(self, family: Family, area: Area) -> Finding? {
  claim if result is some(total) { not total.is_provisional }

  steps = @steps.filter(step => step.is_booked() and family.entry(step.config).area == area)
  if steps.is_empty() { none } else { total_of(steps.filter_map(step => step.finding)) }
}
