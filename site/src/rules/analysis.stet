// Everything that the page concludes from a season, worked out afresh from its log.
import ./combinations { Combination, find_combinations }
import ./evidence { Evidence, gather }
import ./ledger { Ledger, draw_up }
import ./lens { Lens }
import ./retests { Retest, rank_retests }
import ./season { Season }
import ./trials { Trials, run_trials }

pub data Analysis {
  evidence: Evidence,
  trials: Trials,
  combinations: List<Combination>,
  ledger: Ledger,
  retests: List<Retest>,
}

pub fn analyze(season: Season, lens: Lens) -> Analysis {
  evidence = gather(season.sessions, lens)
  trials = run_trials(season.family, evidence)
  combinations = find_combinations(season.family, trials)
  ledger = draw_up(season, evidence, trials, combinations)
  retests = rank_retests(season, trials, combinations, evidence.scatter)
  Analysis { evidence, trials, combinations, ledger, retests }
}
