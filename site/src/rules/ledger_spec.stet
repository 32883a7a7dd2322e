// What the ledger has to hold. Only claims use these.
import ./combinations { Combination, can_be_judged }
import ./comparison { can_be_compared, compare }
import ./evidence { Evidence }
import ./evidence_spec { beats_gaps, has_both }
import ./family { ConfigId, Family, baseline }
import ./ledger { Check, Ledger }
import ./promises { Share, Step }
import ./scatter { is_root_mean, squared_scatter }
import ./trials { Trials }
import ./verdict { Finding }

pub spec fn is_settled(step: Step) -> Bool {
  step.finding is some(found) and found.verdict != :provisional
}

pub spec fn promised_units(step: Step) -> Int {
  if step.promise is some(promise) { promise.gain.units } else { 0 }
}

// Whether the step at `at` promises its members' gains, or else its own. It's excused only if it's
// taking back earlier promises, and touches a part that an earlier step did.
pub spec fn has_its_promise(
  steps: [Step],
  at: Int,
  family: Family,
  combinations: [Combination],
) -> Bool {
  step = steps.get(at) else return false
  if step.is_taking_back {
    any earlier in 0..at { share_a_part(steps[earlier], step, family) }
  } else {
    promises_its_gains(step, combinations)
  }
}

pub spec fn promises_its_gains(step: Step, combinations: [Combination]) -> Bool {
  match combinations.find_where(found => found.config == step.config and not found.is_undoing) {
    some(index) => step.promise == combinations[index].promised()
    none => step.promise == step.finding
  }
}

// Whether some part is in both steps' logged changes, whichever way each moves it.
spec fn share_a_part(one: Step, other: Step, family: Family) -> Bool {
  first = family.configs.get(one.config)?.entry.change else return false
  second = family.configs.get(other.config)?.entry.change else return false
  any part: Text {
    (first.removed.has(part) or first.fitted.has(part))
      and (second.removed.has(part) or second.fitted.has(part))
  }
}

// Whether each settled step that undoes the settled step before it leaves the promised total as it
// was before both.
pub spec fn returns_cancel(steps: [Step], family: Family) -> Bool {
  every i in 1..steps.size {
    if is_settled(steps[i - 1])
        and is_settled(steps[i])
        and undoes(steps[i], steps[i - 1], family) {
      promised_units(steps[i - 1]) + promised_units(steps[i]) == 0
    }
  }
}

spec fn undoes(later: Step, earlier: Step, family: Family) -> Bool {
  one = family.configs.get(later.config) else return false
  other = family.configs.get(earlier.config) else return false
  one.entry.change.size() > 0
    and one.entry.change.removed.same_as(other.entry.change.fitted)
    and one.entry.change.fitted.same_as(other.entry.change.removed)
}

// Whether `surplus` is how far the whole car beat the steps' promises, and is as doubtful as they
// all are together.
pub spec fn is_surplus(surplus: Finding, whole_car: Finding, steps: [Step]) -> Bool {
  surplus.gain.units == whole_car.gain.units - steps.sum(promised_units)
    and surplus.is_provisional
      == (whole_car.is_provisional
        or any step in steps { not is_settled(step) or step.promise?.is_provisional == true })
    and (surplus.scatter is none)
      == (whole_car.scatter is none
        or any step in steps { step.promise is some(promise) and promise.scatter is none })
    and if surplus.scatter is some(scatter) {
      is_root_mean(
        scatter,
        squared_scatter(whole_car) + steps.sum(step => squared_scatter(step.promise)),
        1,
      )
    }
}

// The first step is no check on a longer branch.
pub spec fn first_depth(steps: [Step]) -> Int {
  if steps.size == 1 { 1 } else { 2 }
}

// Whether the car after `depth` steps has been run back to back with the starting car.
pub spec fn has_check(depth: Int, steps: [Step], evidence: Evidence) -> Bool {
  car = steps.get(depth - 1)?.config else return false
  compare(evidence.back_to_back(baseline, car), baseline, car) is not none
}

// Whether the sessions that have corrected runs for both show this car's gain over the starting
// car.
spec fn is_measured_whole(car: ConfigId, evidence: Evidence) -> Bool {
  marks = evidence.corrected
  shared = marks.filter(mark => has_both(marks, mark.spot.session, baseline, car))
  can_be_compared(shared, baseline, car)
}

// Whether the car after `depth` steps has been measured so, and every step up to it is settled.
pub spec fn has_settled_check(depth: Int, steps: [Step], evidence: Evidence) -> Bool {
  car = steps.get(depth - 1)?.config else return false
  is_measured_whole(car, evidence) and every step in steps[..depth] { is_settled(step) }
}

// Whether the check sets the starting car against an adopted one, and against its steps' promises.
pub spec fn is_true_check(check: Check, steps: [Step], evidence: Evidence) -> Bool {
  first_depth(steps) <= check.depth <= steps.size
    and check.config == steps[check.depth - 1].config
    and compare(evidence.back_to_back(baseline, check.config), baseline, check.config)
      == check.whole_car
    and is_surplus(check.surplus, check.whole_car.finding, steps[..check.depth])
}

// Whether the check is of the last adopted car that has been run back to back with the starting
// one.
pub spec fn is_latest_check(latest: Check?, steps: [Step], evidence: Evidence) -> Bool {
  (every depth in first_depth(steps)..=steps.size {
    if depth > (latest?.depth else 0) { not has_check(depth, steps, evidence) }
  }) and if latest is some(check) { is_true_check(check, steps, evidence) }
}

// Whether the ledger goes by the latest settled check, or by the latest of all if none is settled.
// It has to name the latest of all if it passes over that.
pub spec fn goes_by_right_check(ledger: Ledger, evidence: Evidence) -> Bool {
  steps = ledger.steps
  (every depth in first_depth(steps)..=steps.size {
    if has_settled_check(depth, steps, evidence) {
      ledger.check is some(check)
        and check.depth >= depth
        and has_settled_check(check.depth, steps, evidence)
    }
  })
    and if ledger.passed_over is some(later) {
      is_latest_check(later, steps, evidence)
        and ledger.check is some(check)
        and check.depth < later.depth
        and is_true_check(check, steps, evidence)
        and has_settled_check(check.depth, steps, evidence)
    } else {
      is_latest_check(ledger.check, steps, evidence)
    }
}

// A settled check has a session with corrected runs for both cars, and a real one beats the
// season's scatter and both cars' gaps from their twins, and has no such gap between them.
pub spec fn is_well_founded(check: Check, evidence: Evidence) -> Bool {
  finding = check.whole_car.finding
  (finding.is_provisional or any mark in evidence.corrected {
    has_both(evidence.corrected, mark.spot.session, baseline, check.config)
  })
    and finding.is_provisional == (not is_measured_whole(check.config, evidence))
    and (finding.scatter is none) == (evidence.scatter is none)
    and (if finding.verdict.is_real() {
      evidence.scatter is some(scatter)
        and finding.gain.abs() > scatter
        and beats_gaps(finding.gain, baseline, evidence.twin_gaps)
        and beats_gaps(finding.gain, check.config, evidence.twin_gaps)
        and can_be_compared(evidence.corrected, baseline, check.config)
        and not evidence.has_twin_gap(baseline, check.config)
    })
}

// Leaving out the steps that promise nothing changes neither sum.
pub proof fn promises_add_up(steps: [Step]) {
  spec promises = steps.filter_map(step => step.promise)
  claim promises.sum(promise => promise.gain.units) == steps.sum(promised_units)
  claim promises.sum(promise => squared_scatter(promise))
    == steps.sum(step => squared_scatter(step.promise))

  if steps.size > 0 { promises_add_up(steps[..steps.size - 1]) }
}

// A firm finding is settled and has a scatter.
pub spec fn are_members_firm(combinations: [Combination]) -> Bool {
  every combination in combinations {
    every member in combination.members { can_be_judged(member.finding) }
  }
}

pub spec fn have_scatters(trials: Trials) -> Bool {
  every _, trial in trials.by_config { trial.finding.scatter is not none }
}

pub spec fn are_shares_firm(shares: [Share]) -> Bool {
  every share in shares {
    if share.promise is some(promise) { can_be_judged(promise) }
  }
}

// Whether all that a later step could take back from this one can be judged by.
pub spec fn is_step_firm(step: Step) -> Bool {
  are_shares_firm(step.shares)
    and if is_settled(step) { step.promise is some(promise) and can_be_judged(promise) }
}

// Whether the step's promise can be judged by, if its own gain can.
pub spec fn is_promise_firm(step: Step) -> Bool {
  if step.finding is some(found) and can_be_judged(found) {
    step.promise is some(promise) and can_be_judged(promise)
  }
}

// Once there's a scatter, a settled check always has a surplus that can be judged.
pub proof fn settled_check_is_firm(check: Check, steps: [Step], evidence: Evidence) {
  require is_true_check(check, steps, evidence) and is_well_founded(check, evidence)
  require every step in steps {
    is_promise_firm(step) and if step.finding is some(found) { found.scatter is not none }
  }

  claim if evidence.scatter is not none and has_settled_check(check.depth, steps, evidence) {
    can_be_judged(check.surplus)
  }
}
