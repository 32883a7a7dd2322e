// Everything that the page concludes from a season, worked out afresh from its log.
import ./combinations { Combination, find_combinations }
import ./combinations_spec { is_from_trials, is_made_by_members }
import ./comparison { compare }
import ./evidence { Evidence, gather }
import ./evidence_spec {
  are_all_gaps, are_all_marks, are_all_twin_gaps, are_twins, beats_gaps, beats_twins,
  gaps_cover_twins, has_measured, is_bracketed, marks_show_the_log,
}
import ./family { ConfigId, baseline }
import ./ledger { Ledger, draw_up }
import ./ledger_spec {
  first_depth, goes_by_right_check, has_its_promise, has_settled_check, is_settled, returns_cancel,
  settled_check_is_firm,
}
import ./lens { Lens }
import ./retests { Retest, rank_retests }
import ./runs { Amount }
import ./season { Season }
import ./trials { Trials, run_trials }

pub data Analysis {
  evidence: Evidence,
  trials: Trials,
  combinations: List<Combination>,
  ledger: Ledger,
  retests: List<Retest>,
}

pub fn analyze(season: Season, lens: Lens) -> Analysis {
  spec found = result.evidence
  spec steps = result.ledger.steps

  // The evidence is this season's runs, judged by this lens.
  claim are_all_marks(found.corrected, :corrected, season.sessions, lens)
  claim are_all_marks(found.provisional, :provisional, season.sessions, lens)
  claim are_all_marks(found.misses, :miss, season.sessions, lens)
  claim are_all_gaps(found.gaps, found.misses, found.corrected)
  claim are_all_twin_gaps(found.twin_gaps, season.family, found.corrected)

  // The trials, the combinations and the ledger come from that evidence.
  claim every id, config in season.family.configs {
    if config.entry.parent is some(parent) {
      result.trials.by_config.get(id) == compare(found, parent, id)
    }
  }

  claim every combination in result.combinations { is_from_trials(combination, result.trials) }
  claim every combination in result.combinations { is_made_by_members(combination, season.family) }
  claim steps.map(step => step.config) == season.family.lineage(season.current)[1..]
  claim every step in steps {
    step.finding == result.trials.by_config.get(step.config)?.finding
  }

  claim goes_by_right_check(result.ledger, found)

  // A step that touches no part that an earlier step did promises its members' gains, or else its
  // own. So does any other that isn't taking a promise back.
  claim every at in 0..steps.size {
    has_its_promise(steps, at, season.family, result.combinations)
  }

  // A change's removal and then its return leave the promised total as it was.
  claim returns_cancel(steps, season.family)

  // No change is called real unless it beats the season's scatter, on runs that were made between
  // reference runs.
  claim every _, trial in result.trials.by_config {
    if trial.finding.verdict.is_real() {
      found.scatter is some(scatter)
        and trial.finding.gain.abs() > scatter
        and trial.samples.size > 0
        and every sample in trial.samples { is_bracketed(season.sessions, sample.spot) }
    }
  }

  // Nor is a change, or the whole car's gain, unless it beats the difference between either of its
  // cars and any twin of that car.
  claim every id, trial in result.trials.by_config {
    if trial.finding.verdict.is_real() {
      season.family.configs.get(id)?.entry.parent is some(parent)
        and beats_twins(trial.finding.gain, parent, season.family, found)
        and beats_twins(trial.finding.gain, id, season.family, found)
    }
  }

  claim if result.ledger.check is some(check) and check.whole_car.finding.verdict.is_real() {
    beats_twins(check.whole_car.finding.gain, baseline, season.family, found)
      and beats_twins(check.whole_car.finding.gain, check.config, season.family, found)
  }

  // The starting car never shows a real gain or loss over its own twin.
  claim if result.ledger.check is some(check) and are_twins(season.family, baseline, check.config) {
    not check.whole_car.finding.verdict.is_real()
  }

  // The season is never judged unless one session measured both the starting car and an adopted one
  // between reference runs, and every step up to that car is settled.
  claim if result.ledger.answer() is :falls_short | :no_real_gain | :adds_up | :exceeds {
    result.ledger.check is some(check)
      and check.config != baseline
      and season.family.lineage(season.current).has(check.config)
      and (any session in season.sessions {
        has_measured(session, baseline) and has_measured(session, check.config)
      })
      and every step in steps[..check.depth] { is_settled(step) }
  }

  // It's never too early to say while there's a scatter and any adopted car's check is settled,
  // whatever else has been logged.
  claim every depth in first_depth(steps)..=steps.size {
    if has_settled_check(depth, steps, found) and found.scatter is not none {
      result.ledger.answer() is :falls_short | :no_real_gain | :adds_up | :exceeds
    }
  }

  // Its gains never add up unless the whole car gained more than the season's scatter.
  claim if result.ledger.answer() is :adds_up | :exceeds {
    result.ledger.check is some(check)
      and found.scatter is some(scatter)
      and check.whole_car.finding.gain > scatter
  }

  evidence = gather(season, lens)
  proof marks_show_the_log(evidence.corrected, season.sessions, lens)
  prove every gain: Amount {
    every car: ConfigId {
      if beats_gaps(gain, car, evidence.twin_gaps) {
        beats_twins(gain, car, season.family, evidence)
      }
    }
  } by {
    gaps_cover_twins(gain, car, season.family, evidence)
  }

  trials = run_trials(season.family, evidence)
  combinations = find_combinations(season.family, trials)
  ledger = draw_up(season, evidence, trials, combinations)

  proof if evidence.scatter is not none and ledger.check is some(check) {
    settled_check_is_firm(check, ledger.steps, evidence)
  }

  // Each step has a parent, so none is the starting car.
  prove every step in ledger.steps { step.config != baseline }

  retests = rank_retests(season, trials, combinations, evidence.scatter)
  Analysis { evidence, trials, combinations, ledger, retests }
}
