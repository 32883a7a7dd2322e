// Finds the configurations whose changes were also tried separately, and asks whether the separate
// gains survived being put together.
import ./chains { Chain, chains_between }
import ./combinations_spec { is_made_by_members, lead_to }
import ./cover { Piece, cover }
import ./family { ConfigId, Entry, Family }
import ./parts { Change, Parts, change_between }
import ./scatter { is_root_mean, squared_scatter, total_of }
import ./trials { Trials }
import ./verdict { Finding }

pub table Outcome | label: Str {
  vanished        | "Lost in combination"
  better          | "Better together"
  adds_up         | "Adds up"
  unsettled       | "Too early to say"
}

// A trial that a combination is made of.
pub data Member { key config: ConfigId, finding: Finding }

// With one member, this is a change that was tried again on a car with other parts. If it
// `is_undoing`, it took the members off, and `delivered` is what they turned out to be worth. The
// members are in an order that they can be applied in.
pub data Combination {
  key config: ConfigId,
  is_undoing: Bool,
  members: List<Member>,
  delivered: Finding,
}

pub fn Combination.promised(self) -> Finding {
  claim result.gain == @members.sum(member => member.finding.gain)
  claim if result.scatter is some(whole) {
    is_root_mean(whole, @members.sum(member => squared_scatter(member.finding)), 1)
  }

  total_of(@members.map(member => member.finding))
}

// How much more the changes gave together than apart.
pub fn Combination.surplus(self) -> Finding { total_of([@delivered, @promised().reversed()]) }

pub fn Combination.outcome(self) -> Outcome {
  claim if result is :vanished | :better {
    not @delivered.is_provisional
      and @delivered.scatter is some(scatter)
      and (@delivered.gain - @promised().gain).abs() > scatter
  }

  // It's judged exactly when it and all of its members are settled, with a scatter to judge by.
  claim (result != :unsettled)
    == (can_be_judged(@delivered) and every member in @members { can_be_judged(member.finding) })
  claim if result == :vanished {
    @delivered.gain < @members.sum(member => member.finding.gain)
  }

  claim if result == :better {
    @delivered.gain > @members.sum(member => member.finding.gain)
  }

  match @surplus().verdict {
    :loss => :vanished
    :gain => :better
    :noise => :adds_up
    :provisional | :unrepeated => :unsettled
  }
}

pub spec fn can_be_judged(finding: Finding) -> Bool {
  not finding.is_provisional and finding.scatter is not none
}

// A settled trial that could be a member. Those that rank lower are smaller changes to simpler
// cars.
pub data Candidate { entry: Entry, finding: Finding, rank: Rank }

pub type Rank = (Int, Int, ConfigId)

fn rank_of(family: Family, entry: Entry) -> Rank {
  (entry.change.size(), family.lineage(entry.id).size, entry.id)
}

// Whether a combination's figures are its own trial's, and its members' settled ones.
pub spec fn is_from_trials(combination: Combination, trials: Trials) -> Bool {
  trial = trials.by_config.get(combination.config) else return false
  is_finding_of(combination.delivered, trial.finding, combination.is_undoing)
    and every member in combination.members {
      trials.by_config.get(member.config)?.finding == member.finding
        and not member.finding.is_provisional
    }
}

// Whether `seen` is `measured`, from the other car's side if `is_reversed`.
pub spec fn is_finding_of(seen: Finding, measured: Finding, is_reversed: Bool) -> Bool {
  seen.gain.units == (if is_reversed { -measured.gain.units } else { measured.gain.units })
    and seen.scatter == measured.scatter
    and seen.is_provisional == measured.is_provisional
}

// Returns them with the greatest shortfall first.
pub fn find_combinations(family: Family, trials: Trials) -> List<Combination> {
  claim every combination in result { is_from_trials(combination, trials) }
  claim every combination in result { is_made_by_members(combination, family) }

  entries = family.entries()
  candidates = entries
    .filter_map(entry => Candidate {
      entry,
      finding: try trials.settled(entry.id),
      rank: rank_of(family, entry),
    })
    .sorted_by(candidate => candidate.rank)

  prove every candidate in candidates {
    trials.by_config.get(candidate.entry.id)?.finding == candidate.finding
      and not candidate.finding.is_provisional
  }

  entries
    .filter_map(entry => explain(family, entry, try trials.finding(entry.id), candidates))
    .sorted_by(combination => (combination.outcome() != :vanished, combination.surplus().gain))
}

fn explain(
  family: Family,
  entry: Entry,
  finding: Finding,
  candidates: [Candidate],
) -> Combination? {
  proved require family.configs.get(entry.id)?.entry.parent == entry.parent
  claim if result is some(found) {
    found.config == entry.id
      and is_finding_of(found.delivered, finding, found.is_undoing)
      and are_among(found.members, candidates)
      and is_made_by_members(found, family)
  }

  parents = family.config(try entry.parent).parts
  own = family.config(entry.id).parts
  if members_of(family, entry, parents, own, candidates) is some(members) {
    return Combination { config: entry.id, is_undoing: false, members, delivered: finding }
  }

  members = try members_of(family, entry, own, parents, candidates)
  Combination { config: entry.id, is_undoing: true, members, delivered: finding.reversed() }
}

// Finds other trials that between them lead from one of the entry's two cars to the other. Swaps in
// a row are used only if single trials can't do it.
fn members_of(
  family: Family,
  entry: Entry,
  before: Parts,
  after: Parts,
  candidates: [Candidate],
) -> List<Member>? {
  claim if result is some(members) {
    are_among(members, candidates) and lead_to(family, members, before, after)
  }

  (change, rank) = (change_between(before, after), rank_of(family, entry))
  singles = candidates[..candidates.partition_point(candidate => candidate.rank < rank)]
    .filter(candidate => {
      candidate.entry.change.is_within(change) and is_tried_apart(family, candidate.entry, entry)
    })
    .map(candidate => Chain(candidate))
    .filter(single => not is_repeat(family, single, before, after))
  chosen = making_up(change, singles) else {
    chains = chains_between(
      before,
      after,
      candidates,
      candidate => is_tried_apart(family, candidate.entry, entry),
    ).filter(chain => chain_rank(chain) < rank and not is_repeat(family, chain, before, after))
    if chains.is_empty() { return none }
    try making_up(change, singles + chains)
  }

  members = candidates
    .filter(candidate => chosen.has(candidate.entry.id))
    .map(candidate => Member { config: candidate.entry.id, finding: candidate.finding })
    .sorted_by(member => member.config)
  in_order(family, members, before, after)
}

// Whether a trial is evidence of its own about some of a package's change.
fn is_tried_apart(family: Family, trial: Entry, package: Entry) -> Bool {
  line = family.lineage(trial.id)
  trial.id != package.id
    and not takes_apart(family, line, trial.change, package.change)
    and not puts_back(family, line, trial.change, package.id)
}

// Whether a trial takes just some of a package back off a car, in a line that the package went on.
fn takes_apart(family: Family, line: [ConfigId], trial: Change, package: Change) -> Bool {
  removal = package.reversed()
  if not trial.overlaps(removal) or trial.same_as(removal) { return false }
  bare = line.find_where(car => package.fits(family.config(car).parts)) else return false
  line[bare..].any(car => package.is_made_on(family.config(car).parts))
}

// Whether the trial that ends a line puts back just what was taken off since the package. If that
// counted, a removal and its return would change what the package had promised.
fn puts_back(family: Family, line: [ConfigId], trial: Change, package: ConfigId) -> Bool {
  start = line.find(package) else return false
  line[start..line.size - 1].last_where(id => family.entry(id).change.touches(trial))
      is some(latest)
    and family.entry(latest).change.same_as(trial.reversed())
}

// A chain ranks as one trial on the car that it begins on, and is as new as its newest.
fn chain_rank(chain: Chain) -> Rank {
  newest = chain.trials.map(trial => trial.entry.id).max() else panic("no chain is empty")
  (chain.change.size(), chain.trials[0].rank.1, newest)
}

// Going between the same two cars is only a repeat.
fn is_repeat(family: Family, chain: Chain, before: Parts, after: Parts) -> Bool {
  (first, last) = (chain.trials[0].entry, chain.trials[chain.trials.size - 1].entry)
  family.config(last.id).parts.same_as(after)
    and family.config(first.parent else panic("the baseline is no trial")).parts.same_as(before)
}

// The trials of some chains that have each part of the change once.
fn making_up(change: Change, chains: [Chain]) -> List<ConfigId>? {
  pieces = List.filled_by(chains.size, id => Piece { id, parts: chains[id].change.parts() })
  chosen = try cover(change.removed.keys().sorted() + change.fitted.keys().sorted(), pieces)
  chosen.flat_map(id => chains[id].trials.map(trial => trial.entry.id))
}

// Applies each member once, taking the first that fits each time. Returns them in that order if it
// leads from one car to the other.
fn in_order(family: Family, members: [Member], before: Parts, after: Parts) -> List<Member>? {
  claim if result is some(ordered) {
    lead_to(family, ordered, before, after) and every member in ordered { members.has(member) }
  }

  var waiting: List<Member> = members, applied = List<Member>(), parts = copy before
  while not waiting.is_empty() {
    invariant lead_to(family, applied, before, parts)
    invariant every member in applied { members.has(member) }
    invariant every member in waiting { members.has(member) }

    next = waiting.remove(
      try waiting.find_where(member => family.entry(member.config).change.fits(parts))
    )
    parts = family.entry(next.config).change.applied_to(parts)
    applied.push(next)
  }

  if parts.same_as(after) { applied } else { none }
}

spec fn are_among(members: [Member], candidates: [Candidate]) -> Bool {
  every member in members {
    any candidate in candidates {
      candidate.entry.id == member.config and candidate.finding == member.finding
    }
  }
}
