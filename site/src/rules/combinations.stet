// Finds the configurations whose changes were also tried separately, and asks whether the separate
// gains survived being put together.
import ./chains { Chain, Links, is_on_the_way }
import ./combinations_spec { is_made_by_members, lead_to }
import ./cover { cover }
import ./family { ConfigId, Entry, Family }
import ./parts { Change, Parts }
import ./scatter { is_root_mean, squared_scatter, total_of }
import ./trials { Trials }
import ./verdict { Finding }

pub table Outcome | label: Str {
  vanished        | "Lost in combination"
  better          | "Better together"
  adds_up         | "Adds up"
  unsettled       | "Too early to say"
}

// A trial that a combination is made of.
pub data Member { key config: ConfigId, finding: Finding }

// With one member, this is a change that was tried again on a car with other parts. If it
// `is_undoing`, it took the members off, and `delivered` is what they turned out to be worth. The
// members are in an order that they can be applied in.
pub data Combination {
  key config: ConfigId,
  is_undoing: Bool,
  members: List<Member>,
  delivered: Finding,
}

pub fn Combination.promised(self) -> Finding {
  claim result.gain == @members.sum(member => member.finding.gain)
  claim if result.scatter is some(whole) {
    is_root_mean(whole, @members.sum(member => squared_scatter(member.finding)), 1)
  }

  total_of(@members.map(member => member.finding))
}

// How much more the changes gave together than apart.
pub fn Combination.surplus(self) -> Finding { total_of([@delivered, @promised().reversed()]) }

pub fn Combination.outcome(self) -> Outcome {
  claim if result is :vanished | :better {
    not @delivered.is_provisional
      and @delivered.scatter is some(scatter)
      and (@delivered.gain - @promised().gain).abs() > scatter
  }

  // It's judged exactly when it and all of its members are settled, with a scatter to judge by.
  claim (result != :unsettled)
    == (can_be_judged(@delivered) and every member in @members { can_be_judged(member.finding) })
  claim if result == :vanished {
    @delivered.gain < @members.sum(member => member.finding.gain)
  }

  claim if result == :better {
    @delivered.gain > @members.sum(member => member.finding.gain)
  }

  match @surplus().verdict {
    :loss => :vanished
    :gain => :better
    :noise => :adds_up
    :provisional | :unrepeated => :unsettled
  }
}

pub spec fn can_be_judged(finding: Finding) -> Bool {
  not finding.is_provisional and finding.scatter is not none
}

// A settled trial that could be a member. `line` leads to it from the starting car.
data Candidate { entry: Entry, finding: Finding, line: List<ConfigId> }

// Trials that rank lower are smaller changes to simpler cars.
type Rank = (Int, Int, ConfigId)

fn rank_of(entry: Entry, line: [ConfigId]) -> Rank { (entry.change.size(), line.size, entry.id) }

fn Candidate.rank(self) -> Rank { rank_of(@entry, @line) }

// Whether a combination's figures are its own trial's, and its members' settled ones.
pub spec fn is_from_trials(combination: Combination, trials: Trials) -> Bool {
  trial = trials.by_config.get(combination.config) else return false
  is_finding_of(combination.delivered, trial.finding, combination.is_undoing)
    and every member in combination.members {
      trials.by_config.get(member.config)?.finding == member.finding
        and not member.finding.is_provisional
    }
}

// Whether `seen` is `measured`, from the other car's side if `is_reversed`.
pub spec fn is_finding_of(seen: Finding, measured: Finding, is_reversed: Bool) -> Bool {
  seen.gain.units == (if is_reversed { -measured.gain.units } else { measured.gain.units })
    and seen.scatter == measured.scatter
    and seen.is_provisional == measured.is_provisional
}

// Returns them with the greatest shortfall first.
pub fn find_combinations(family: Family, trials: Trials) -> List<Combination> {
  claim every combination in result { is_from_trials(combination, trials) }
  claim every combination in result { is_made_by_members(combination, family) }

  entries = family.entries()
  candidates = entries
    .filter_map(entry => Candidate {
      entry,
      finding: try trials.settled(entry.id),
      line: family.lineage(entry.id),
    })
    .sorted_by(candidate => candidate.rank())

  prove every candidate in candidates {
    trials.by_config.get(candidate.entry.id)?.finding == candidate.finding
      and not candidate.finding.is_provisional
  }

  links = Links(candidates.map(candidate => candidate.entry.change))
  entries
    .filter_map(entry => explain(family, entry, try trials.finding(entry.id), candidates, links))
    .sorted_by(combination => (combination.outcome() != :vanished, combination.surplus().gain))
}

fn explain(
  family: Family,
  entry: Entry,
  finding: Finding,
  candidates: [Candidate],
  links: Links,
) -> Combination? {
  proved require family.configs.get(entry.id)?.entry.parent == entry.parent
  claim if result is some(found) {
    found.config == entry.id
      and is_finding_of(found.delivered, finding, found.is_undoing)
      and are_among(found.members, candidates)
      and is_made_by_members(found, family)
  }

  parents = family.config(try entry.parent).parts
  own = family.config(entry.id).parts
  if members_of(family, entry, entry.change, parents, own, candidates, links) is some(members) {
    return Combination { config: entry.id, is_undoing: false, members, delivered: finding }
  }

  members = try members_of(family, entry, entry.change.reversed(), own, parents, candidates, links)
  Combination { config: entry.id, is_undoing: true, members, delivered: finding.reversed() }
}

// Finds other trials that between them make `change`, which leads from one of the entry's two cars
// to the other. Swaps in a row are used only if single trials can't do it.
fn members_of(
  family: Family,
  entry: Entry,
  change: Change,
  before: Parts,
  after: Parts,
  candidates: [Candidate],
  links: Links,
) -> List<Member>? {
  claim if result is some(members) {
    are_among(members, candidates) and lead_to(family, members, before, after)
  }

  rank = rank_of(entry, family.lineage(entry.id))
  var singles = List<Chain>()
  for at, candidate in candidates[..candidates.partition_point(other => other.rank() < rank)] {
    if not candidate.entry.change.is_within(change) { continue }
    if candidate.is_apart_from(entry, family)
        and not is_repeat(family, [candidate], before, after) {
      singles.push(Chain { trials: [at], change: candidate.entry.change })
    }
  }

  chosen = cover(change, singles) else {
    chains = links
      .chains_within(change, at => {
        is_on_the_way(candidates[at].entry.change, before, after)
          and candidates[at].is_apart_from(entry, family)
      })
      .filter(chain => {
        trials = chain.trials.map(at => candidates[at])
        chain_rank(chain.change, trials) < rank and not is_repeat(family, trials, before, after)
      })

    if chains.is_empty() { return none }
    try cover(change, singles + chains)
  }

  members = chosen
    .sorted_by(chain => candidates[chain.trials[0]].entry.id)
    .flat_map(chain => chain.trials)
    .map(at => Member { config: candidates[at].entry.id, finding: candidates[at].finding })
  in_order(family, members, before, after)
}

// Whether the trial is evidence of its own about some of a package's change.
fn Candidate.is_apart_from(self, package: Entry, family: Family) -> Bool {
  @entry.id != package.id
    and not @takes_apart(package.change, family)
    and not @puts_back(package.id, family)
}

// Whether the trial takes just some of a package back off a car, in a line that the package went
// on.
fn Candidate.takes_apart(self, package: Change, family: Family) -> Bool {
  removal = package.reversed()
  if not @entry.change.overlaps(removal) or @entry.change.same_as(removal) { return false }
  bare = @line.find_where(car => package.fits(family.config(car).parts)) else return false
  @line[bare..].any(car => package.is_made_on(family.config(car).parts))
}

// Whether the trial is built on the package, and puts back just what was taken off since. If that
// counted, a removal and its return would change what the package had promised.
fn Candidate.puts_back(self, package: ConfigId, family: Family) -> Bool {
  since = @line[(@line.find(package) else return false)..@line.size - 1]
  latest = since.last_where(id => family.entry(id).change.touches(@entry.change)) else return false
  family.entry(latest).change.same_as(@entry.change.reversed())
}

// A chain ranks as one trial on the car that it begins on, and is as new as its newest.
fn chain_rank(change: Change, trials: [Candidate]) -> Rank {
  newest = trials.map(trial => trial.entry.id).max() else panic("no chain is empty")
  (change.size(), trials[0].line.size, newest)
}

// Going between the same two cars is only a repeat.
fn is_repeat(family: Family, trials: [Candidate], before: Parts, after: Parts) -> Bool {
  (first, last) = (trials[0].entry, trials[trials.size - 1].entry)
  family.config(last.id).parts.same_as(after)
    and family.config(first.parent else panic("the baseline is no trial")).parts.same_as(before)
}

// Applies each member once, taking the first that fits each time. Returns them in that order if it
// leads from one car to the other.
fn in_order(family: Family, members: [Member], before: Parts, after: Parts) -> List<Member>? {
  claim if result is some(ordered) {
    lead_to(family, ordered, before, after) and every member in ordered { members.has(member) }
  }

  var waiting: List<Member> = members, applied = List<Member>(), parts = copy before
  while not waiting.is_empty() {
    invariant lead_to(family, applied, before, parts)
    invariant every member in waiting { members.has(member) }

    next = waiting.remove(
      try waiting.find_where(member => family.entry(member.config).change.fits(parts))
    )
    parts = family.entry(next.config).change.applied_to(parts)
    applied.push(next)
  }

  if parts.same_as(after) { applied } else { none }
}

spec fn are_among(members: [Member], candidates: [Candidate]) -> Bool {
  every member in members {
    any candidate in candidates {
      candidate.entry.id == member.config and candidate.finding == member.finding
    }
  }
}
