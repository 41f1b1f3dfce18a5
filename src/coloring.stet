// Colors each atom with a hash of what surrounds it. Numbering has no effect on the colors, so only
// atoms of one color can match. Equal colors don't show that they do.
import fnv
import graph
import splitmix { mix }
import ./structure { AtomKind, Structure }

// `atom` is the node's position in the whole structure.
pub data Node { atom: Size, color: u64 }

data Edge { first: Size, second: Size, color: u64 }

// A structure, or a piece of one. Its colors are stable: nodes of one color have the same bonds to
// nodes of every other.
pub type Colored { pub readonly nodes: List<Node>, edges: List<Edge> }

pub fn Colored.of(structure: Structure) -> Colored {
  var colored = Colored {
    nodes: List.filled_by(structure.atoms.size, atom => Node {
      atom,
      color: color_of(structure.atoms[atom]),
    }),
    edges: structure.links.map(link => Edge {
      first: link.low,
      second: link.high,
      color: if link.order_override is some(order) {
        combine(mix(link.kind), order)
      } else {
        mix(link.kind)
      },
    }),
  }

  colored.refine()
  colored
}

fn color_of(kind: AtomKind) -> u64 {
  isotope: Int = match kind.isotope {
    :natural => 0
    :mass(mass) => mass
    :difference(difference) => difference
  }

  var color: u64 = if kind.annotation is some(text) { fnv.hash_64(text) } else { 0 }
  for letter in kind.symbol { color = combine(color, letter) }
  for part in [isotope, kind.charge, kind.radical, kind.hydrogens] {
    color = combine(color, u64.wrap(part))
  }

  color
}

fn combine(color: u64, part: u64) -> u64 { mix(color +% splitmix.increment) +% part }

// Mixes the neighbors' colors into each node's, until that tells no more nodes apart.
fn Colored.refine(edit self) {
  var color_count = @count_colors()
  loop {
    var around = List.filled(@nodes.size, u64(0))
    for edge in @edges {
      around[edge.first] +%= mix(@nodes[edge.second].color +% edge.color)
      around[edge.second] +%= mix(@nodes[edge.first].color +% edge.color)
    }

    for at in 0..@nodes.size {
      @nodes[at].color = mix(combine(@nodes[at].color, around[at]))
    }

    before = replace(edit color_count, @count_colors())
    if color_count <= before { return }
  }
}

fn Colored.count_colors(self) -> Int {
  var colors = @nodes.map(node => node.color)
  colors.sort()
  colors.dedup()
  colors.size
}

// Structures that match have the same fingerprint. So do a few that don't, such as decalin and
// bicyclopentyl.
pub fn Colored.fingerprint(self) -> u64 {
  var total: u64 = 0
  for node in @nodes { total +%= node.color }
  total
}

// Returns how many nodes have each color.
pub fn Colored.color_counts(self) -> Map<u64, Int> {
  var counts = Map<u64, Int>()
  for node in @nodes { counts.increment(node.color) }
  counts
}

// Returns a copy in which this node has a color of its own.
pub fn Colored.with_marked(self, at: Size) -> Colored {
  var marked = self
  marked.nodes[at].color = combine(@nodes[at].color, 1)
  marked.refine()
  marked
}

// Returns the connected pieces that are left without the nodes whose color is unique.
pub fn Colored.undecided_pieces(self) -> List<Colored> {
  counts = @color_counts()
  is_left = @nodes.map(node => counts.get(node.color) != 1)
  edges = @edges.filter(edge => is_left[edge.first] and is_left[edge.second])
  var sets = graph.UnionFind.new()
  for edge in edges { _ = sets.union(edge.first, edge.second) }
  piece_of = sets.labels(@nodes.size)

  var pieces = Map<Size, Colored>(), positions = List.filled(@nodes.size, Size(0))
  for at, node in @nodes {
    if not is_left[at] { continue }
    edit piece = pieces.get_or_insert(piece_of[at], Colored { nodes: [], edges: [] })
    positions[at] = piece.nodes.size
    piece.nodes.push(node)
  }

  for edge in edges {
    edit piece = pieces.get(piece_of[edge.first]) else panic("an edge's nodes are in a piece")
    piece.edges.push(Edge { ..edge, first: positions[edge.first], second: positions[edge.second] })
  }

  pieces.values()
}
