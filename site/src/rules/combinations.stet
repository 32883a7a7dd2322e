// Finds the configurations whose changes were also tried separately, and asks whether the separate
// gains survived being put together.
import ./combinations_spec { is_from_trials, is_made_by_members }
import ./family { ConfigId, Entry, Family }
import ./members { Member, Search }
import ./routes { route_to }
import ./scatter { is_root_mean, squared_scatter, total_of }
import ./trials { Trials }
import ./verdict { Finding }

pub table Outcome | label: Str {
  vanished        | "Lost in combination"
  better          | "Better together"
  adds_up         | "Adds up"
  unsettled       | "Too early to say"
}

// With one member, this is a change that was tried again on a car with other parts. If it
// `is_undoing`, it took the members off, and `delivered` is what they turned out to be worth. The
// members are in an order that they can be applied in.
pub data Combination {
  key config: ConfigId,
  is_undoing: Bool,
  members: List<Member>,
  delivered: Finding,
}

pub fn Combination.promised(self) -> Finding {
  claim result.gain == @members.sum(member => member.finding.gain)
  claim if result.scatter is some(whole) {
    is_root_mean(whole, @members.sum(member => squared_scatter(member.finding)), 1)
  }

  total_of(@members.map(member => member.finding))
}

// How much more the changes gave together than apart.
pub fn Combination.surplus(self) -> Finding { total_of([@delivered, @promised().reversed()]) }

pub fn Combination.outcome(self) -> Outcome {
  claim if result is :vanished | :better {
    not @delivered.is_provisional
      and @delivered.scatter is some(scatter)
      and (@delivered.gain - @promised().gain).abs() > scatter
  }

  // It's judged exactly when it and all of its members are settled, with a scatter to judge by.
  claim (result != :unsettled)
    == (can_be_judged(@delivered) and every member in @members { can_be_judged(member.finding) })
  claim if result == :vanished {
    @delivered.gain < @members.sum(member => member.finding.gain)
  }

  claim if result == :better {
    @delivered.gain > @members.sum(member => member.finding.gain)
  }

  match @surplus().verdict {
    :loss => :vanished
    :gain => :better
    :noise => :adds_up
    :provisional | :unrepeated => :unsettled
  }
}

pub spec fn can_be_judged(finding: Finding) -> Bool {
  not finding.is_provisional and finding.scatter is not none
}

// Returns them with the greatest shortfall first.
pub fn find_combinations(family: Family, trials: Trials) -> List<Combination> {
  claim every combination in result { is_from_trials(combination, trials) }
  claim every combination in result { is_made_by_members(combination, family) }

  search = Search(family, trials)
  family.entries()
    .filter_map(entry => explain(entry, search))
    .sorted_by(combination => (combination.outcome() != :vanished, combination.surplus().gain))
}

// A trial is a combination if others make its change, or else the change that it undoes.
fn explain(entry: Entry, search: Search) -> Combination? {
  claim if result is some(found) {
    found.config == entry.id
      and is_from_trials(found, search.trials)
      and is_made_by_members(found, search.family)
  }

  finding = try search.trials.finding(entry.id)
  route = route_to(search.family, entry.id)
  if search.members_of(entry, route) is some(members) {
    return Combination { config: entry.id, is_undoing: false, members, delivered: finding }
  }

  members = try search.members_of(entry, route.reversed())
  Combination { config: entry.id, is_undoing: true, members, delivered: finding.reversed() }
}
