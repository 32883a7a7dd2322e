// Searches a season's settled trials for those that make up a package's change between them.
import ./chains { Chain, ChainKind, Links }
import ./combinations_spec { is_settled_trial, lead_to }
import ./cover { cover }
import ./family { ConfigId, Entry, Family }
import ./parts { Change }
import ./routes { Route }
import ./trials { Trials }
import ./verdict { Finding }

// A trial that a combination is made of.
pub data Member { key config: ConfigId, finding: Finding }

// A settled trial that could be a member. `line` leads to it from the starting car.
data Candidate { entry: Entry, finding: Finding, line: List<ConfigId> }

// Smaller changes rank lower, then those to simpler cars, and then those that were added earlier.
type Rank = (Int, Int, ConfigId)

fn rank_of(change: Change, line: [ConfigId], id: ConfigId) -> Rank {
  (change.size(), line.size, id)
}

// One search serves all of a season's packages. Its candidates are in order of rank.
pub type Search {
  pub readonly family: read Family,
  pub readonly trials: read Trials,
  candidates: List<Candidate>,
  links: Links,
}
  claim every candidate in @candidates {
    is_settled_trial(candidate.entry.id, candidate.finding, @trials)
  }

pub fn Search.new(family: Family, trials: Trials) -> Search {
  claim identical(result.family, family) and identical(result.trials, trials)

  candidates = family.entries()
    .filter_map(entry => Candidate {
      entry,
      finding: try trials.settled(entry.id),
      line: family.lineage(entry.id),
    })
    .sorted_by(it => rank_of(it.entry.change, it.line, it.entry.id))
  links = Links(candidates.map(candidate => candidate.entry.change))
  Search { family, trials, candidates, links }
}

// Finds other trials that lead along `route`, which is from one of the package's two cars to the
// other. They're in an order that they can be applied in.
pub fn Search.members_of(self, package: Entry, route: Route) -> List<Member>? {
  claim if result is some(members) {
    lead_to(@family, members, route.from, route.to)
      and every member in members { is_settled_trial(member.config, member.finding, @trials) }
  }

  members = (try @choose_chains(package, route))
    .sorted_by(chain => @candidates[chain.trials[0]].entry.id)
    .flat_map(chain => chain.trials)
    .map(at => Member { config: @candidates[at].entry.id, finding: @candidates[at].finding })
  in_order(@family, members, route)
}

// Swaps in a row are used only if single trials can't make the change.
fn Search.choose_chains(self, package: Entry, route: Route) -> List<Chain>? {
  rank = rank_of(package.change, @family.lineage(package.id), package.id)
  var chains = List<Chain>()
  for kind in [ChainKind.single_trial, :swaps_in_a_row] {
    more = @links
      .chains_within(route.change, kind, at => {
        trial = @candidates[at]
        route.allows(trial.entry.change) and trial.is_apart_from(package, @family)
      })
      .filter(chain => @rank(chain) < rank and not @is_repeat(chain, route))

    if more.is_empty() { continue }
    chains.append(more)
    return cover(route.change, chains) else continue
  }

  none
}

// A chain ranks as one trial on the car that it begins on, and is as new as its newest.
fn Search.rank(self, chain: Chain) -> Rank {
  newest = chain.trials.map(at => @candidates[at].entry.id).max() else panic("no chain is empty")
  rank_of(chain.change, @candidates[chain.trials[0]].line, newest)
}

// Going between the same two cars is only a repeat.
fn Search.is_repeat(self, chain: Chain, route: Route) -> Bool {
  first = @candidates[chain.trials[0]].entry
  last = @candidates[chain.trials[chain.trials.size - 1]].entry
  start = first.parent else panic("the baseline is no trial")
  @family.config(last.id).parts.same_as(route.to)
    and @family.config(start).parts.same_as(route.from)
}

// Whether the trial is evidence of its own about some of a package's change.
fn Candidate.is_apart_from(self, package: Entry, family: Family) -> Bool {
  @entry.id != package.id
    and not @takes_apart(package.change, family)
    and not @puts_back(package.id, family)
}

// Whether the trial takes just some of a package back off a car, in a line that the package went
// on.
fn Candidate.takes_apart(self, package: Change, family: Family) -> Bool {
  if not @entry.change.opposes(package) or @entry.change.undoes(package) { return false }
  bare = @line.find_where(car => package.fits(family.config(car).parts)) else return false
  @line[bare..].any(car => package.is_made_on(family.config(car).parts))
}

// Whether the trial is built on the package, and puts back just what was taken off since. If that
// counted, a removal and its return would change what the package had promised.
fn Candidate.puts_back(self, package: ConfigId, family: Family) -> Bool {
  since = @line[(@line.find(package) else return false)..@line.size - 1]
  latest = since.last_where(id => family.entry(id).change.touches(@entry.change)) else return false
  @entry.change.undoes(family.entry(latest).change)
}

// Applies each member once, taking the first that fits each time. Returns them in that order if it
// leads from one of the route's cars to the other.
fn in_order(family: Family, members: [Member], route: Route) -> List<Member>? {
  claim if result is some(ordered) {
    lead_to(family, ordered, route.from, route.to)
      and every member in ordered { members.has(member) }
  }

  var waiting: List<Member> = members, applied = List<Member>(), parts = copy route.from
  while not waiting.is_empty() {
    invariant lead_to(family, applied, route.from, parts)
    invariant every member in waiting { members.has(member) }

    next = waiting.remove(
      try waiting.find_where(member => family.entry(member.config).change.fits(parts))
    )
    parts = family.entry(next.config).change.applied_to(parts)
    applied.push(next)
  }

  if parts.same_as(route.to) { applied } else { none }
}
