// Finds the configurations whose changes were also tried separately, and asks whether the separate
// gains survived being put together.
import ./family { ConfigId, Entry, Family }
import ./parts { Change }
import ./scatter { total_of }
import ./trials { Trials }
import ./verdict { Finding }

pub table Outcome | label: Str {
  vanished        | "Lost in combination"
  better          | "Better together"
  adds_up         | "Adds up"
  unsettled       | "Too early to say"
}

// A trial that a combination is made of.
pub data Member { key config: ConfigId, finding: Finding }

// With one member, this is a change that was tried again on a car with other parts. If it
// `is_undoing`, it took the members off, and `delivered` is what they turned out to be worth.
pub data Combination {
  key config: ConfigId,
  is_undoing: Bool,
  members: List<Member>,
  delivered: Finding,
}

pub fn Combination.promised(self) -> Finding { total_of(@members.map(member => member.finding)) }

// How much more the changes gave together than apart.
pub fn Combination.surplus(self) -> Finding { total_of([@delivered, @promised().reversed()]) }

pub fn Combination.outcome(self) -> Outcome {
  claim if result is :vanished | :better {
    not @delivered.is_provisional
      and @delivered.scatter is some(scatter)
      and (@delivered.gain - @promised().gain).abs() > scatter
  }

  // It's judged exactly when it and all of its members are settled, with a scatter to judge by.
  claim (result != :unsettled)
    == (can_be_judged(@delivered) and every member in @members { can_be_judged(member.finding) })
  claim if result == :vanished {
    @delivered.gain < @members.sum(member => member.finding.gain)
  }

  claim if result == :better {
    @delivered.gain > @members.sum(member => member.finding.gain)
  }

  match @surplus().verdict {
    :loss => :vanished
    :gain => :better
    :noise => :adds_up
    :provisional | :unrepeated => :unsettled
  }
}

spec fn can_be_judged(finding: Finding) -> Bool {
  not finding.is_provisional and finding.scatter is not none
}

// A settled trial that could be a member. Those that rank lower are smaller changes to simpler
// cars.
data Candidate { entry: Entry, finding: Finding, rank: Rank }

type Rank = (Int, Int, ConfigId)

fn rank_of(family: Family, entry: Entry) -> Rank {
  (entry.change.size(), family.lineage(entry.id).size, entry.id)
}

// Returns them with the greatest shortfall first.
pub fn find_combinations(family: Family, trials: Trials) -> List<Combination> {
  entries = family.entries()
  candidates = entries
    .filter_map(entry => Candidate {
      entry,
      finding: try trials.settled(entry.id),
      rank: rank_of(family, entry),
    })
    .sorted_by(candidate => candidate.rank)

  entries
    .filter_map(entry => explain(family, entry, try trials.finding(entry.id), candidates))
    .sorted_by(combination => (combination.outcome() != :vanished, combination.surplus().gain))
}

fn explain(
  family: Family,
  entry: Entry,
  finding: Finding,
  candidates: [Candidate],
) -> Combination? {
  rank = rank_of(family, entry)
  simpler = candidates[..candidates.partition_point(candidate => candidate.rank < rank)]
  if members_of(family, entry.change, entry.id, simpler) is some(members) {
    return Combination { config: entry.id, is_undoing: false, members, delivered: finding }
  }

  members = try members_of(family, entry.change.reversed(), try entry.parent, simpler)
  Combination { config: entry.id, is_undoing: true, members, delivered: finding.reversed() }
}

// Finds trials that between them make `change` exactly. `car` is the one that has it made.
fn members_of(
  family: Family,
  change: Change,
  car: ConfigId,
  candidates: [Candidate],
) -> List<Member>? {
  // The same change to the same parts is only a repeat.
  usable = candidates.filter(candidate => {
    candidate.entry.change.is_within(change)
      and not (candidate.entry.change.same_as(change)
        and family.config(candidate.entry.id).parts.same_as(family.config(car).parts))
  })

  var dead_ends = Set<Remainder>()
  (try cover(change, usable, edit dead_ends)).sorted_by(member => member.config)
}

type Remainder = (List<Text>, List<Text>)

// Something has to account for the first part that's left, so this tries each candidate that does.
fn cover(left: Change, candidates: [Candidate], edit dead_ends: Set<Remainder>) -> List<Member>? {
  remainder = (left.removed.keys().sorted(), left.fitted.keys().sorted())
  part = remainder.0.first() else remainder.1.first() else return some([])
  if not dead_ends.add(remainder) { return none }

  for candidate in candidates {
    change = candidate.entry.change
    if not change.is_within(left) or not (change.removed.has(part) or change.fitted.has(part)) {
      continue
    }

    others = cover(left.without(change), candidates, edit dead_ends) else continue
    return others + [Member { config: candidate.entry.id, finding: candidate.finding }]
  }

  none
}
