// Totals the gains along the adopted branch, and checks the total against the whole car.
import ./combinations { Combination, can_be_judged }
import ./comparison { Comparison, compare }
import ./evidence { Evidence }
import ./family { Area, ConfigId, Family, baseline }
import ./ledger_spec {
  are_members_firm, have_scatters, is_promise_firm, goes_by_right_check, has_check, has_its_promise,
  has_settled_check, is_latest_check, is_settled, is_surplus, is_well_founded, promised_units,
  promises_add_up, returns_cancel,
}
import ./promises { Step, steps_along }
import ./runs { Amount }
import ./scatter { total_of }
import ./season { Season }
import ./trials { Trials }
import ./verdict { Finding }

// A direct comparison of the baseline with the car as it stood after `depth` steps. `surplus` is
// how far that beat the promises of those steps.
pub data Check { config: ConfigId, depth: Size, whole_car: Comparison, surplus: Finding }

fn Check.is_settled(self, steps: [Step]) -> Bool {
  not @whole_car.finding.is_provisional and steps[..@depth].all(step => step.is_booked())
}

// The answer goes by `check`. `passed_over` is the latest check of all, if that isn't settled and
// an earlier one is.
pub data Ledger { steps: List<Step>, check: Check?, passed_over: Check? }

pub fn booked_in(steps: [Step]) -> Amount {
  claim result == steps.sum(step => {
    if step.finding is some(found) and found.verdict != :provisional {
      found.gain
    } else {
      Amount.units(0)
    }
  })

  steps.sum(step => step.booked())
}

pub fn promised_in(steps: [Step]) -> Amount {
  claim result.units == steps.sum(step => if is_settled(step) { promised_units(step) } else { 0 })

  steps.sum(step => step.promised())
}

pub fn draw_up(
  season: Season,
  evidence: Evidence,
  trials: Trials,
  combinations: [Combination],
) -> Ledger {
  claim result.steps.map(step => step.config) == season.family.lineage(season.current)[1..]
  claim every step in result.steps { step.finding == trials.finding(step.config) }
  claim every at in 0..result.steps.size {
    has_its_promise(result.steps, at, season.family, combinations)
  }

  claim returns_cancel(result.steps, season.family)
  claim if are_members_firm(combinations) and have_scatters(trials) {
    every step in result.steps { is_promise_firm(step) }
  }

  claim goes_by_right_check(result, evidence)
  claim if result.check is some(check) { is_well_founded(check, evidence) }

  branch = season.family.lineage(season.current)[1..]
  choose_check(steps_along(branch, season.family, trials, combinations), evidence)
}

// The first step is always measured against the baseline, so it's no check on a longer branch.
fn choose_check(take steps: List<Step>, evidence: Evidence) -> Ledger {
  claim result.steps == steps
  claim goes_by_right_check(result, evidence)
  claim if result.check is some(check) { is_well_founded(check, evidence) }

  var unsettled: Check? = none
  least_depth = if steps.size == 1 { 1 } else { 2 }
  for depth in reverse least_depth..=steps.size {
    invariant every later in depth + 1..=steps.size {
      not has_settled_check(later, steps, evidence)
    }

    invariant if unsettled is some(latest) {
      latest.depth > depth
        and is_latest_check(latest, steps, evidence)
        and is_well_founded(latest, evidence)
    } else {
      every later in depth + 1..=steps.size { not has_check(later, steps, evidence) }
    }

    check = check_at(depth, steps, evidence) else continue
    if check.is_settled(steps) { return Ledger { steps, check, passed_over: unsettled } }
    if unsettled is none { unsettled = check }
  }

  Ledger { steps, check: unsettled, passed_over: none }
}

// Only a session that had both cars counts, since joining two sessions would be adding up steps
// again.
fn check_at(depth: Size, steps: [Step], evidence: Evidence) -> Check? {
  require 1 <= depth <= steps.size
  spec car = steps[depth - 1].config
  claim result?.whole_car == compare(evidence.back_to_back(baseline, car), baseline, car)
  claim if result is some(check) {
    check.config == car
      and check.depth == depth
      and is_surplus(check.surplus, check.whole_car.finding, steps[..depth])
  }

  claim if result is some(check) { is_well_founded(check, evidence) }
  claim (result is some(check) and check.is_settled(steps))
    == has_settled_check(depth, steps, evidence)

  config = steps[depth - 1].config
  whole_car = try compare(evidence.back_to_back(baseline, config), baseline, config)
  Check { config, depth, surplus: surplus_over(steps[..depth], whole_car.finding), whole_car }
}

fn surplus_over(steps: [Step], whole_car: Finding) -> Finding {
  claim if steps.any(step => not step.is_booked()) or whole_car.is_provisional {
    result.verdict == :provisional
  }

  claim is_surplus(result, whole_car, steps)

  promises = steps.filter_map(step => step.promise).map(promise => promise.reversed())
  proof promises_add_up(steps)
  total = total_of([whole_car] + promises)
  Finding(
    total.gain,
    total.scatter,
    total.is_provisional or steps.any(step => not step.is_booked()),
  )
}

// The answer to the season's question, which is whether its gains add up on the whole car.
pub type Answer =
  | nothing_adopted
  | unchecked
  | too_early
  | falls_short
  | no_real_gain
  | adds_up
  | exceeds

pub fn Ledger.answer(self) -> Answer {
  claim if result is :adds_up | :exceeds {
    @check is some(check) and check.whole_car.finding.verdict == :gain
  }

  // The season is never judged on a provisional check, or with no scatter to judge by.
  claim if result is not (:nothing_adopted | :unchecked | :too_early) {
    @check is some(check) and not check.surplus.is_provisional and check.surplus.scatter is not none
  }

  claim if result == :too_early { @check is some(check) and not can_be_judged(check.surplus) }
  claim (result == :nothing_adopted) == @steps.is_empty()
  claim (result == :unchecked) == (not @steps.is_empty() and @check is none)

  // Otherwise, the answer goes by how the surplus compares with its scatter.
  claim if not @steps.is_empty()
      and @check is some(check)
      and not check.surplus.is_provisional
      and check.surplus.scatter is some(scatter)
      and scatter >= 0 {
    spec surplus = check.surplus.gain
    spec has_gained = check.whole_car.finding.verdict == :gain
    (result == :falls_short) == (surplus < -scatter)
      and (result == :no_real_gain) == (surplus >= -scatter and not has_gained)
      and (result == :adds_up) == (-scatter <= surplus <= scatter and has_gained)
      and (result == :exceeds) == (surplus > scatter and has_gained)
  }

  if @steps.is_empty() { return :nothing_adopted }
  check = @check else return :unchecked
  match check.surplus.verdict {
    :provisional | :unrepeated => :too_early
    :loss => :falls_short
    _ if check.whole_car.finding.verdict != :gain => :no_real_gain
    :noise => :adds_up
    :gain => :exceeds
  }
}

// What the steps in one area have booked between them, or none if there are no such steps.
pub fn Ledger.booked_in_area(self, family: Family, area: Area) -> Finding? {
  claim if result is some(total) { not total.is_provisional }

  steps = @steps.filter(step => step.is_booked() and family.entry(step.config).area == area)
  if steps.is_empty() { none } else { total_of(steps.filter_map(step => step.finding)) }
}
