// Looks for a way to pair two structures' atoms. It only proposes: `matching` checks the answer.
import ./coloring { Colored }

// Returns the position in `right` of each of `left`'s atoms. Both are whole structures.
pub fn propose(left: Colored, right: Colored) -> List<Size>? {
  var search = Search { partners: List.filled(left.nodes.size, Size(0)) }
  if search.pair(left, right) { search.partners } else { none }
}

// A wrong guess leaves its entries behind, but whichever guess succeeds writes over them all.
type Search { partners: List<Size> }

// An atom whose color is unique has only one possible partner. The other atoms fall into pieces,
// and the colors already say how each is attached, so a piece can take any partner that fits, and
// never has to give it back. That keeps many like groups, such as 50 waters or tert-butyls, from
// multiplying each other's choices.
fn Search.pair(edit self, left: Colored, right: Colored) -> Bool {
  counts = left.color_counts()
  if counts != right.color_counts() { return false }

  atoms_by_color = Map.of(right.nodes, node => (node.color, node.atom))
  for node in left.nodes {
    if counts.get(node.color) == 1 {
      @partners[node.atom] = atoms_by_color.get(node.color) else panic("both have the same colors")
    }
  }

  pieces = left.undecided_pieces()
  var unpaired = right.undecided_pieces()
  if pieces.size != unpaired.size { return false }
  if pieces is [whole] and whole.nodes.size == left.nodes.size {
    return @guess(left, right, counts)
  }

  for piece in pieces {
    fingerprint = piece.fingerprint()
    at = unpaired.find_where(other => other.fingerprint() == fingerprint and @pair(piece, other))
      else return false
    _ = unpaired.swap_remove(at)
  }

  true
}

// No color is unique, so this tries each possible partner for one atom of the rarest color.
fn Search.guess(edit self, left: Colored, right: Colored, counts: Map<u64, Int>) -> Bool {
  chosen = left.nodes.find_min_by(node => counts[node.color]) else panic("a piece has a node")
  marked = left.with_marked(chosen)
  var dead_ends = List<Colored>()

  // Looking for a symmetry pairs the right's atoms with each other, so it has its own partners.
  var scratch = Search { partners: List.filled(@partners.size, Size(0)) }
  for at, node in right.nodes {
    if node.color != left.nodes[chosen].color { continue }
    candidate = right.with_marked(at)
    if candidate.fingerprint() != marked.fingerprint() { continue }

    // A partner that's symmetric to one that failed would fail too. Finding that out again at each
    // level would take exponential time in a cage of many like rings.
    if dead_ends.any(dead_end => scratch.pair(dead_end, candidate)) { continue }
    if @pair(marked, candidate) { return true }
    dead_ends.push(candidate)
  }

  false
}
