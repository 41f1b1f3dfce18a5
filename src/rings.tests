import random
import ./drawing { drawn }

test "a bond between two rings, or one that hangs from a ring, isn't in one" {
  expect links_in_rings(drawn("C C C C C C C", "1-2 2-3 3-1 3-4 4-5 5-6 6-4 6-7"))
    == [true, true, true, false, true, true, true, false]
  expect links_in_rings(drawn("")).is_empty()
}

// The model: spreads from one end of the link over all the others, until nothing more is reached.
fn has_way_around(links: [Link], skipped: Size) -> Bool {
  var reached = Set.of([links[skipped].low]), size = 0
  while replace(edit size, reached.size) < reached.size {
    for at, link in links {
      if at != skipped and (reached.has(link.low) or reached.has(link.high)) {
        reached.extend([link.low, link.high])
      }
    }
  }

  reached.has(links[skipped].high)
}

test "a bond is in a ring just if there's another way between its atoms" (seed: u32) {
  var rng = random.new(seed), links = List<Link>()
  (size, bonds_per_atom) = each((5, 2.5), (9, 2.0), (20, 1.5), (20, 2.5))
  for high in 0..size {
    for low in 0..high {
      if rng.chance(bonds_per_atom / F64(size)) {
        links.push(Link.between(Index(low), Index(high), 1))
      }
    }
  }

  rng.shuffle(edit links)
  expect links_in_rings(Structure { atoms: drawn("C ".repeat(size)).atoms, links })
    == List.filled_by(links.size, at => has_way_around(links, at))
}
