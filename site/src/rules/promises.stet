// What the adopted steps have promised, and which of those promises a later step takes back.
import ./combinations { can_be_judged }
import ./ledger_spec { are_pledges_firm, is_pledge_firm }
import ./parts { Change, Parts }
import ./routes { Route }
import ./scatter { total_of }
import ./verdict { Finding }

// A change that has its own promise, as an adopted step or as a member of one.
pub data Share { change: Change, promise: Finding }

fn Share.reversed(self) -> Share {
  Share { change: @change.reversed(), promise: @promise.reversed() }
}

fn Share.cancels(self, other: Share) -> Bool {
  @change.same_as(other.change.reversed()) and @promise.gain == -other.promise.gain
}

// What a step promises, and the shares that it's made of, in the order that they can be applied.
pub data Pledge { promise: Finding, shares: List<Share> }

fn Pledge.reversed(self) -> Pledge {
  Pledge { promise: @promise.reversed(), shares: @shares.reversed().map(share => share.reversed()) }
}

// An adopted step. It has no pledge until it's booked, since the totals have nothing to take back.
pub data Adoption { change: Change, pledge: Pledge? }

// Each change that the step made, with its promise if it has one.
fn Adoption.pieces(self) -> List<(Change, Finding?)> {
  pledge = @pledge else return [(@change, none)]
  pledge.shares.map(share => (share.change, some(share.promise)))
}

// The opposite of what was promised for the earlier changes that a step undoes. It's none unless
// the step does just that, and each of them had its own promise. `after` is the car that it leaves.
pub fn take_back(change: Change, after: Parts, earlier: [Adoption]) -> Pledge? {
  claim if earlier.last() is some(last)
      and last.pledge is some(pledge)
      and change.size() > 0
      and last.change.same_as(change.reversed()) {
    result?.promise.gain == some(-pledge.promise.gain)
  }

  claim if are_pledges_firm(earlier) and result is some(pledge) { is_pledge_firm(pledge) }

  undone = change.reversed()
  latest = try earlier.last_where(adoption => adoption.change.touches(undone))
  if latest.change.same_as(undone) { return (try latest.pledge).reversed() }

  // Between them, the shares have to make the change as a combination's members would.
  shares = try shares_of(undone, earlier)
  before = undone.applied_to(after)
  back = Route { change: undone, from: after, to: before }
  if not shares.all(share => back.allows(share.change)) { return none }
  Pledge { promise: total_of(shares.map(share => share.promise)), shares }.reversed()
}

// Works back through the shares that last touched each part, until they add up to the change.
fn shares_of(change: Change, earlier: [Adoption]) -> List<Share>? {
  claim if are_pledges_firm(earlier) and result is some(shares) {
    every share in shares { can_be_judged(share.promise) }
  }

  var history = earlier.flat_map(adoption => adoption.pieces())
  var left = copy change, found = List<Share>()
  while left.size() > 0 {
    invariant if are_pledges_firm(earlier) {
      (every piece in history {
        if piece.1 is some(promise) { can_be_judged(promise) }
      }) and every share in found { can_be_judged(share.promise) }
    }

    (made, promise) = history.remove(try history.find_last_where(it => it.0.touches(left)))
    if left.opposes(made) { return none }
    left = left.plus(made.reversed())
    share = Share { change: made, promise: try promise }
    if found.find_where(other => other.cancels(share)) is some(at) {
      _ = found.remove(at)
    } else {
      found.insert(0, share)
    }
  }

  found
}
