// Finds the configurations whose changes were also tried separately, and asks whether the separate
// gains survived being put together.
import ./cover { Piece, cover }
import ./family { ConfigId, Entry, Family }
import ./parts { Change }
import ./scatter { is_root_mean, squared_scatter, total_of }
import ./trials { Trials }
import ./verdict { Finding }

pub table Outcome | label: Str {
  vanished        | "Lost in combination"
  better          | "Better together"
  adds_up         | "Adds up"
  unsettled       | "Too early to say"
}

// A trial that a combination is made of.
pub data Member { key config: ConfigId, finding: Finding }

// With one member, this is a change that was tried again on a car with other parts. If it
// `is_undoing`, it took the members off, and `delivered` is what they turned out to be worth.
pub data Combination {
  key config: ConfigId,
  is_undoing: Bool,
  members: List<Member>,
  delivered: Finding,
}

pub fn Combination.promised(self) -> Finding {
  claim result.gain == @members.sum(member => member.finding.gain)
  claim if result.scatter is some(whole) {
    is_root_mean(whole, @members.sum(member => squared_scatter(member.finding)), 1)
  }

  total_of(@members.map(member => member.finding))
}

// How much more the changes gave together than apart.
pub fn Combination.surplus(self) -> Finding { total_of([@delivered, @promised().reversed()]) }

pub fn Combination.outcome(self) -> Outcome {
  claim if result is :vanished | :better {
    not @delivered.is_provisional
      and @delivered.scatter is some(scatter)
      and (@delivered.gain - @promised().gain).abs() > scatter
  }

  // It's judged exactly when it and all of its members are settled, with a scatter to judge by.
  claim (result != :unsettled)
    == (can_be_judged(@delivered) and every member in @members { can_be_judged(member.finding) })
  claim if result == :vanished {
    @delivered.gain < @members.sum(member => member.finding.gain)
  }

  claim if result == :better {
    @delivered.gain > @members.sum(member => member.finding.gain)
  }

  match @surplus().verdict {
    :loss => :vanished
    :gain => :better
    :noise => :adds_up
    :provisional | :unrepeated => :unsettled
  }
}

pub spec fn can_be_judged(finding: Finding) -> Bool {
  not finding.is_provisional and finding.scatter is not none
}

// A settled trial that could be a member. Those that rank lower are smaller changes to simpler
// cars.
data Candidate { entry: Entry, finding: Finding, rank: Rank }

type Rank = (Int, Int, ConfigId)

fn rank_of(family: Family, entry: Entry) -> Rank {
  (entry.change.size(), family.lineage(entry.id).size, entry.id)
}

// Whether a combination's figures are its own trial's, and its members' settled ones.
pub spec fn is_from_trials(combination: Combination, trials: Trials) -> Bool {
  trial = trials.by_config.get(combination.config) else return false
  is_finding_of(combination.delivered, trial.finding, combination.is_undoing)
    and every member in combination.members {
      trials.by_config.get(member.config)?.finding == member.finding
        and not member.finding.is_provisional
    }
}

// Whether `seen` is `measured`, from the other car's side if `is_reversed`.
pub spec fn is_finding_of(seen: Finding, measured: Finding, is_reversed: Bool) -> Bool {
  seen.gain.units == (if is_reversed { -measured.gain.units } else { measured.gain.units })
    and seen.scatter == measured.scatter
    and seen.is_provisional == measured.is_provisional
}

// Returns them with the greatest shortfall first.
pub fn find_combinations(family: Family, trials: Trials) -> List<Combination> {
  claim every combination in result { is_from_trials(combination, trials) }

  entries = family.entries()
  candidates = entries
    .filter_map(entry => Candidate {
      entry,
      finding: try trials.settled(entry.id),
      rank: rank_of(family, entry),
    })
    .sorted_by(candidate => candidate.rank)

  prove every candidate in candidates {
    trials.by_config.get(candidate.entry.id)?.finding == candidate.finding
      and not candidate.finding.is_provisional
  }

  entries
    .filter_map(entry => explain(family, entry, try trials.finding(entry.id), candidates))
    .sorted_by(combination => (combination.outcome() != :vanished, combination.surplus().gain))
}

fn explain(
  family: Family,
  entry: Entry,
  finding: Finding,
  candidates: [Candidate],
) -> Combination? {
  claim if result is some(found) {
    found.config == entry.id
      and is_finding_of(found.delivered, finding, found.is_undoing)
      and are_among(found.members, candidates)
  }

  rank = rank_of(family, entry)
  simpler = candidates[..candidates.partition_point(candidate => candidate.rank < rank)]
  if members_of(family, entry.change, entry.id, simpler) is some(members) {
    return Combination { config: entry.id, is_undoing: false, members, delivered: finding }
  }

  members = try members_of(family, entry.change.reversed(), try entry.parent, simpler)
  Combination { config: entry.id, is_undoing: true, members, delivered: finding.reversed() }
}

// Finds trials that between them make `change` exactly. `car` is the one that has it made.
fn members_of(
  family: Family,
  change: Change,
  car: ConfigId,
  candidates: [Candidate],
) -> List<Member>? {
  claim if result is some(members) { are_among(members, candidates) }

  // The same change to the same parts is only a repeat.
  usable = candidates.filter(candidate => {
    candidate.entry.change.is_within(change)
      and not (candidate.entry.change.same_as(change)
        and family.config(candidate.entry.id).parts.same_as(family.config(car).parts))
  })

  pieces = usable.map(candidate => {
    Piece { config: candidate.entry.id, parts: candidate.entry.change.parts() }
  })

  chosen = try cover(change.removed.keys().sorted() + change.fitted.keys().sorted(), pieces)
  usable
    .filter(candidate => chosen.has(candidate.entry.id))
    .map(candidate => Member { config: candidate.entry.id, finding: candidate.finding })
    .sorted_by(member => member.config)
}

spec fn are_among(members: [Member], candidates: [Candidate]) -> Bool {
  every member in members {
    any candidate in candidates {
      candidate.entry.id == member.config and candidate.finding == member.finding
    }
  }
}
