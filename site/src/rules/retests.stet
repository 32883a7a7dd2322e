// Ranks old decisions by how much reversing each could win, and how much the car has changed since.
import ./combinations { Combination }
import ./decisions { Decision, Trial, areas_that_differ, list_decisions }
import ./family { Area, ConfigId, Family }
import ./parts { Change }
import ./runs { Amount }
import ./season { Season }
import ./trials { Trials }
import ./verdict { Finding }

pub data Retest {
  // Where the change was first logged.
  key config: ConfigId,
  is_adopted: Bool,
  reversal: Change,
  // The change's gain, by the best evidence that there is.
  finding: Finding?,
  // The adopted combination that it was part of, if that lost some of its gain.
  vanished_in: ConfigId?,
  // The adopted step to run again, if the change was adopted on trust. Undoing the change would
  // measure it too, but would leave that step out of the ledger's totals.
  step_to_rerun: ConfigId?,
  // The most that reversing the decision could plausibly win.
  stake: Amount,
  // How many other decisions have changed the car since, and how many of those are in the same
  // area.
  changes_since: Int,
  changes_nearby: Int,
}

// Each later change adds a quarter to the stake's weight, or a half if it's in the same area.
pub fn Retest.weight(self) -> Amount { Amount.units(100 + 25 * (@changes_since + @changes_nearby)) }

pub fn Retest.priority(self) -> Amount {
  @stake.mul(@weight(), :half_even) else panic("both factors are small")
}

fn is_on_trust(finding: Finding?) -> Bool {
  finding?.verdict is none | some(:provisional | :unrepeated)
}

// A change that has been tried on today's car is no old decision, unless it was adopted on trust.
fn Retest.is_worthwhile(self) -> Bool {
  if @is_adopted and is_on_trust(@finding) { return true }
  @finding is not none and @changes_since > 0 and @stake > 0
}

// Returns the most pressing first.
pub fn rank_retests(
  season: Season,
  trials: Trials,
  combinations: [Combination],
  scatter: Amount?,
) -> List<Retest> {
  claim every i in 1..result.size { result[i - 1].priority() >= result[i].priority() }

  // Only a step of the adopted branch is sent to be run again.
  claim every retest in result {
    if retest.step_to_rerun is some(step) { season.family.lineage(season.current).has(step) }
  }

  branch = season.family.lineage(season.current)
  history = History {
    family: season.family,
    trials,
    scatter,
    steps: branch[1..],
    decisions: list_decisions(season.family, season.current, combinations, trials),
    losses: losses_along(branch, combinations),
  }

  history.decisions
    .map(decision => history.retest_of(decision))
    .filter(retest => retest.is_worthwhile())
    .sorted_by(retest => -retest.priority())
}

// What each decision is weighed against. `steps` is the adopted branch, after the starting car.
data History {
  family: read Family,
  trials: read Trials,
  scatter: Amount?,
  steps: [ConfigId],
  decisions: List<Decision>,
  losses: List<Loss>,
}

fn History.retest_of(self, decision: Decision) -> Retest {
  trial = @best_trial(decision)
  finding = @finding_of(trial)
  loss = @loss_involving(decision, trial)
  since = @areas_changed_since(decision, trial)
  Retest {
    config: decision.first.id,
    is_adopted: decision.is_adopted,
    reversal: decision.reversal(),
    finding,
    vanished_in: loss?.config,
    step_to_rerun: if is_on_trust(finding) { @step_that_made(decision) } else { none },
    stake: stake_of(decision.is_adopted, finding, @scatter) + (loss?.shortfall else 0),
    changes_since: since.size,
    changes_nearby: since.count(area => area == decision.first.area and area != :several),
  }
}

// The settled trial whose car was most like today's, or else the first that measured anything.
fn History.best_trial(self, decision: Decision) -> Trial {
  settled = decision.trials.filter(trial => @trials.settled(trial.config) is not none)
  settled.min_by(trial => (@areas_changed_since(decision, trial).size, -trial.config))
    else decision.trials.first_where(trial => @trials.finding(trial.config) is not none)
    else decision.trials[0]
}

// What the trial says of the decision's change, made forwards.
fn History.finding_of(self, trial: Trial) -> Finding? {
  found = try @trials.finding(trial.config)
  if trial.is_undoing { found.reversed() } else { found }
}

// The area of each other decision in which the trial's car differed from today's.
fn History.areas_changed_since(self, decision: Decision, trial: Trial) -> List<Area> {
  // A trial has two cars, and this takes the one that agrees with today's in this decision. The
  // other would seem to differ in any decision that shares a part with it.
  parent = @family.entry(trial.config).parent else panic("the baseline is no trial")
  car = if decision.is_adopted != trial.is_undoing { trial.config } else { parent }
  areas_that_differ(@decisions, @family.config(car).parts)
}

// No step made just this change if it was left off, or went on as part of a larger one.
fn History.step_that_made(self, decision: Decision) -> ConfigId? {
  if not decision.is_adopted { return none }
  @steps.last_where(id => @family.entry(id).change.same_as(decision.first.change))
}

// What reversing was measured to win, plus twice the scatter for what the measurement may have
// missed. If the measurement can't be trusted, the whole of it is at stake.
fn stake_of(is_adopted: Bool, finding: Finding?, season_scatter: Amount?) -> Amount {
  margin = (finding?.scatter else season_scatter else 0) * 2
  found = finding else return margin
  if found.verdict is :provisional | :unrepeated { return margin + found.gain.abs() }
  if is_adopted { margin - found.gain } else { margin + found.gain }
}

// An adopted combination that lost some of its gain.
data Loss { config: ConfigId, shortfall: Amount, suspects: List<ConfigId> }

fn losses_along(branch: [ConfigId], combinations: [Combination]) -> List<Loss> {
  combinations
    .filter(
      found => found.outcome() == :vanished and not found.is_undoing and branch.has(found.config)
    )
    .map(found => loss_of(found, combinations))
}

// A member may be made of swaps in a row. It's then no decision, so its own members stand for it.
fn loss_of(lost: Combination, combinations: [Combination]) -> Loss {
  members = lost.members.map(member => member.config)
  inner = combinations
    .filter(found => members.has(found.config) and not found.is_undoing)
    .flat_map(found => found.members.map(member => member.config))
  Loss { config: lost.config, shortfall: -lost.surplus().gain, suspects: members + inner }
}

// Nothing says which member lost its gain, so each is suspected of the whole shortfall. That ends
// once its best trial is of a car that descends from the combination.
fn History.loss_involving(self, decision: Decision, best: Trial) -> Loss? {
  if not decision.is_adopted { return none }
  configs = decision.trials.filter(trial => not trial.is_undoing).map(trial => trial.config)
  line = @family.lineage(best.config)
  @losses.first_where(
    loss => loss.suspects.any(suspect => configs.has(suspect)) and not line.has(loss.config)
  )
}

pub fn Retest.reason(self) -> Text {
  if @vanished_in is not none { return "Part of a combination that lost gain" }
  decided = if @is_adopted { "Adopted" } else { "Left off" }
  found = @finding else return "{decided} without being measured"
  match (found.verdict, @is_adopted) {
    (:provisional, _) => "{decided} on a provisional run"
    (:unrepeated, _) => "{decided} with no repeats to judge by"
    (:noise, _) => "{decided} on a result within scatter"
    (:loss, true) => "Adopted at a real loss"
    (:gain, false) => "Left off despite a real gain"
    (:gain, true) | (:loss, false) => "{decided} on a thin margin"
  }
}
