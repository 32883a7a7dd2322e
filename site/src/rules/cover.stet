// Chooses chains that between them have each part of a change exactly once, and no trial twice.
import ./chains { Chain }
import ./parts { Change }

// No search is quick for every set of chains. This one runs whenever the page opens, so it gives up
// at last, since a hang would lock someone out of their season.
const most_tries = 2_000

// What only one of the chosen chains may have. Every part has to be had, but a trial can go unused.
type Slot = part(Text) | trial(Size)

// A chain, by its place in the list, and the slots that it fills.
data Piece { chain: Size, slots: Set<Slot> }

// What was found for each list of slots that has been tried.
type Tried = Map<List<Slot>, List<Size>?>

// If there are several ways, the first part gets the earliest chain that it can, and so on.
pub fn cover(change: Change, chains: [Chain]) -> List<Chain>? {
  shared = shared_trials(chains)
  pieces = List.filled_by(chains.size, at => {
    slots = slots_of(chains[at].change, chains[at].trials.filter(trial => shared.has(trial)))
    Piece { chain: at, slots: Set.of(slots) }
  })

  var tried = Tried()
  chosen = try recall_or_search(slots_of(change, shared.keys()), pieces, edit tried)
  chosen.map(at => chains[at])
}

// A trial needs a slot only if several chains have it.
fn shared_trials(chains: [Chain]) -> Set<Size> {
  var seen = Set<Size>(), shared = Set<Size>()
  for trial in chains.flat_map(chain => chain.trials) {
    if not seen.add(trial) { shared.add(trial) }
  }

  shared
}

fn slots_of(change: Change, trials: [Size]) -> List<Slot> {
  parts = change.removed.keys().sorted() + change.fitted.keys().sorted()
  parts.map(part => Slot.part(part)) + trials.map(trial => Slot.trial(trial))
}

fn recall_or_search(left: List<Slot>, pieces: [Piece], edit tried: Tried) -> List<Size>? {
  if left.is_empty() { return some([]) }
  if tried.get(left) is some(known) { return copy known }
  if tried.size >= most_tries { return none }

  open = Set.of(left)
  found = search(left, pieces.filter(piece => open.has_all(piece.slots)), edit tried)
  tried[left] = found
  found
}

fn search(left: [Slot], pieces: [Piece], edit tried: Tried) -> List<Size>? {
  // Slots that no pieces link are filled apart, or a dead end among some would be met again for
  // every way of filling the others.
  linked = linked_to(left[0], pieces)
  if linked.size < left.size {
    near = try recall_or_search(left.filter(slot => linked.has(slot)), pieces, edit tried)
    far = try recall_or_search(left.filter(slot => not linked.has(slot)), pieces, edit tried)
    return near + far
  }

  for piece in pieces {
    if not piece.slots.has(left[0]) { continue }
    rest = left.filter(slot => not piece.slots.has(slot))
    others = recall_or_search(rest, pieces, edit tried) else continue
    return others + [piece.chain]
  }

  match left[0] {
    :part(_) => none
    :trial(_) => recall_or_search(copy left[1..], pieces, edit tried)
  }
}

// The slot, and every other that a row of overlapping pieces leads to.
fn linked_to(slot: Slot, pieces: [Piece]) -> Set<Slot> {
  var linked = Set.of([slot])
  loop {
    size = linked.size
    for piece in pieces {
      if linked.has_any(piece.slots) and not linked.has_all(piece.slots) {
        linked.add_all(piece.slots)
      }
    }

    if linked.size == size { return linked }
  }
}
