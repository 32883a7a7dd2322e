// Finds pieces that between them have each of some parts exactly once.
import ./parts { Parts }

pub data Piece { id: Int, parts: Parts }

// No search is quick for every set of pieces. This one runs whenever the page opens, so it gives up
// at last, since a hang would lock someone out of their season.
pub const most_tries = 2_000

// What was found for each list of parts that has been tried.
type Tried = Map<List<Text>, List<Int>?>

// Returns the pieces' ids. If there are several ways, the first part gets the earliest piece that
// it can, and so on.
pub fn cover(parts: [Text], pieces: [Piece]) -> List<Int>? {
  var tried = Tried()
  recall_or_search(copy parts, pieces, edit tried)
}

fn recall_or_search(left: List<Text>, pieces: [Piece], edit tried: Tried) -> List<Int>? {
  if left.is_empty() { return some([]) }
  if tried.get(left) is some(known) { return copy known }
  if tried.size >= most_tries { return none }

  wanted = Parts.of(left)
  found = search(left, pieces.filter(piece => wanted.has_all(piece.parts)), edit tried)
  tried[left] = found
  found
}

fn search(left: [Text], pieces: [Piece], edit tried: Tried) -> List<Int>? {
  // Parts that no pieces link are covered apart, or a dead end among some would be met again for
  // every way of covering the others.
  linked = linked_to(left[0], pieces)
  if linked.size < left.size {
    near = try recall_or_search(left.filter(part => linked.has(part)), pieces, edit tried)
    far = try recall_or_search(left.filter(part => not linked.has(part)), pieces, edit tried)
    return near + far
  }

  for piece in pieces {
    if not piece.parts.has(left[0]) { continue }
    rest = left.filter(part => not piece.parts.has(part))
    others = recall_or_search(rest, pieces, edit tried) else continue
    return others + [piece.id]
  }

  none
}

// The part, and every other that a chain of overlapping pieces leads to.
fn linked_to(part: Text, pieces: [Piece]) -> Parts {
  var linked = Parts.of([part])
  loop {
    size = linked.size
    for piece in pieces {
      if linked.has_any(piece.parts) and not linked.has_all(piece.parts) {
        linked = linked.union(piece.parts)
      }
    }

    if linked.size == size { return linked }
  }
}
