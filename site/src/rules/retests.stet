// Ranks old decisions by how much reversing each could win, and how much the car has changed since.
import ./combinations { Combination }
import ./decisions { Decision, Trial, list_decisions, with_winning_packages }
import ./family { Area, ConfigId, Family }
import ./parts { Change }
import ./runs { Amount }
import ./season { Season }
import ./trials { Trials }
import ./verdict { Finding }

pub data Retest {
  // Where the change was first logged.
  key config: ConfigId,
  is_adopted: Bool,
  reversal: Change,
  // The change's gain, by the best evidence that there is.
  finding: Finding?,
  // The adopted combination that it was part of, if that lost some of its gain.
  vanished_in: ConfigId?,
  // The adopted step to run again, if the change was adopted on trust. Undoing the change would
  // measure it too, but would leave that step out of the ledger's totals.
  step_to_rerun: ConfigId?,
  // The most that reversing the decision could plausibly win.
  stake: Amount,
  // How many other decisions have changed the car since, and how many of those are in the same
  // area.
  changes_since: Int,
  changes_nearby: Int,
}

// Each later change adds a quarter to the stake's weight, or a half if it's in the same area.
pub fn Retest.weight(self) -> Amount { Amount.units(100 + 25 * (@changes_since + @changes_nearby)) }

pub fn Retest.priority(self) -> Amount {
  @stake.mul(@weight(), :half_even) else panic("both factors are small")
}

fn is_on_trust(finding: Finding?) -> Bool {
  finding?.verdict is none | some(:provisional | :unrepeated)
}

// A change that has been tried on today's car is no old decision, unless it was adopted on trust.
fn Retest.is_worthwhile(self) -> Bool {
  if @is_adopted and is_on_trust(@finding) { return true }
  @finding is not none and @changes_since > 0 and @stake > 0
}

// Returns the most pressing first.
pub fn rank_retests(
  season: Season,
  trials: Trials,
  combinations: [Combination],
  scatter: Amount?,
) -> List<Retest> {
  claim every i in 1..result.size { result[i - 1].priority() >= result[i].priority() }

  // Only a step of the adopted branch is sent to be run again.
  claim every retest in result {
    if retest.step_to_rerun is some(step) { season.family.lineage(season.current).has(step) }
  }

  family = season.family
  branch = family.lineage(season.current)
  decisions = list_decisions(family, season.current, combinations)
  losses = combinations
    .filter(
      found => found.outcome() == :vanished and not found.is_undoing and branch.has(found.config)
    )
    .map(found => loss_of(found, combinations))

  // Ages are counted in `decisions`, since a package's members already count for it.
  var retests = List<Retest>()
  for decision in with_winning_packages(decisions, family, season.current, combinations, trials) {
    trial = best_trial(decision, decisions, family, trials)
    finding = trials.finding(trial.config)
      .map(found => if trial.is_undoing { found.reversed() } else { found })
    loss = if decision.is_adopted {
      loss_involving(decision, family.lineage(trial.config), losses)
    } else {
      none
    }

    since = areas_changed_since(trial, decision, decisions, family)

    // No step made just this change if it was left off, or went on as part of a larger one.
    step = branch[1..].last_where(
      id => decision.is_adopted and family.entry(id).change.same_as(decision.first.change)
    )
    retest = Retest {
      config: decision.first.id,
      is_adopted: decision.is_adopted,
      reversal: decision.reversal(),
      finding,
      vanished_in: loss?.config,
      step_to_rerun: if is_on_trust(finding) { step } else { none },
      stake: stake_of(decision.is_adopted, finding, scatter) + (loss?.shortfall else 0),
      changes_since: since.size,
      changes_nearby: since.count(area => area == decision.first.area and area != :several),
    }

    if retest.is_worthwhile() { retests.push(retest) }
  }

  retests.sorted_by(retest => -retest.priority())
}

// The settled trial whose car was most like today's, or else the first that measured anything.
fn best_trial(decision: Decision, decisions: [Decision], family: Family, trials: Trials) -> Trial {
  settled = decision.trials.filter(trial => trials.settled(trial.config) is not none)
  nearest = settled.min_by(
    trial => (areas_changed_since(trial, decision, decisions, family).size, -trial.config)
  )
  nearest
    else decision.trials.first_where(trial => trials.finding(trial.config) is not none)
    else decision.trials[0]
}

// The area of each other decision in which the trial's car differed from today's.
fn areas_changed_since(
  trial: Trial,
  decision: Decision,
  decisions: [Decision],
  family: Family,
) -> List<Area> {
  // A trial has two cars. The one that differs from today's in this decision would seem to differ
  // in any other that shares a part with it.
  parent = family.entry(trial.config).parent else panic("the baseline is no trial")
  parts =
    family.config(if decision.is_adopted != trial.is_undoing { trial.config } else { parent }).parts
  var areas = List<Area>()
  for other in decisions {
    if other.first.id != decision.first.id and other.was_different_on(parts) {
      areas.push(other.first.area)
    }
  }

  areas
}

// What reversing was measured to win, plus twice the scatter for what the measurement may have
// missed. If the measurement can't be trusted, the whole of it is at stake.
fn stake_of(is_adopted: Bool, finding: Finding?, season_scatter: Amount?) -> Amount {
  margin = (finding?.scatter else season_scatter else 0) * 2
  found = finding else return margin
  if found.verdict is :provisional | :unrepeated { return margin + found.gain.abs() }
  if is_adopted { margin - found.gain } else { margin + found.gain }
}

data Loss { config: ConfigId, shortfall: Amount, suspects: List<ConfigId> }

// A member may be made of swaps in a row. It's then no decision, so its own members stand for it.
fn loss_of(lost: Combination, combinations: [Combination]) -> Loss {
  members = lost.members.map(member => member.config)
  inner = combinations
    .filter(found => members.has(found.config) and not found.is_undoing)
    .flat_map(found => found.members.map(member => member.config))
  Loss { config: lost.config, shortfall: -lost.surplus().gain, suspects: members + inner }
}

// Nothing says which member lost its gain, so each is suspected of the whole shortfall. That ends
// once its best trial is of a car that descends from the combination.
fn loss_involving(decision: Decision, trial_lineage: [ConfigId], losses: [Loss]) -> Loss? {
  configs = decision.trials.filter(trial => not trial.is_undoing).map(trial => trial.config)
  losses.first_where(
    loss => loss.suspects.any(suspect => configs.has(suspect))
      and not trial_lineage.has(loss.config)
  )
}

pub fn Retest.reason(self) -> Text {
  if @vanished_in is not none { return "Part of a combination that lost gain" }
  decided = if @is_adopted { "Adopted" } else { "Left off" }
  found = @finding else return "{decided} without being measured"
  match (found.verdict, @is_adopted) {
    (:provisional, _) => "{decided} on a provisional run"
    (:unrepeated, _) => "{decided} with no repeats to judge by"
    (:noise, _) => "{decided} on a result within scatter"
    (:loss, true) => "Adopted at a real loss"
    (:gain, false) => "Left off despite a real gain"
    (:gain, true) | (:loss, false) => "{decided} on a thin margin"
  }
}
