// A numbered collection of distinct structures. A run has one for the fragments of both lists, one
// for just the solvents, and one for the groups.
import ./coloring { Colored }
import ./matching { is_same }
import ./structure { Structure }

// A fingerprint only picks the structures that are worth trying to match.
pub type Registry { pub readonly structures: List<Structure>, by_fingerprint: Map<u64, List<Size>> }
  // Every structure is filed under its fingerprint, so none is overlooked.
  claim every at, structure in @structures {
    @by_fingerprint.get(fingerprint(structure)) is some(filed) and filed.has(at)
  }

fn fingerprint(structure: Structure) -> u64 { Colored.of(structure).fingerprint() }

// Whether the fingerprints agree, and the search finds a pairing. That this is so whenever there is
// a pairing is only tested, since both rely on hashes.
pub fn is_recognized(wanted: Structure, known: Structure) -> Bool {
  fingerprint(wanted) == fingerprint(known) and matching.matches(wanted, Colored.of(wanted), known)
}

pub fn Registry.new() -> Registry { Registry { structures: [], by_fingerprint: Map() } }

// Returns the position of the structure that matches this one.
pub fn Registry.find(self, wanted: Structure) -> Size? {
  claim if result is some(at) { at < @structures.size and is_same(wanted, @structures[at]) }
  claim if result is none {
    every known in @structures { not is_recognized(wanted, known) }
  }

  @find_colored(wanted, Colored.of(wanted))
}

fn Registry.find_colored(self, wanted: Structure, colored: Colored) -> Size? {
  proved require colored == Colored.of(wanted)

  claim if result is some(at) { at < @structures.size and is_same(wanted, @structures[at]) }
  claim if result is none {
    every known in @structures { not is_recognized(wanted, known) }
  }

  for at in try @by_fingerprint.get(colored.fingerprint()) {
    if matching.matches(wanted, colored, @structures[at]) { return at }
  }

  none
}

// Like `find`, but a structure that matches none is added at the end.
pub fn Registry.find_or_add(edit self, take wanted: Structure) -> Size {
  // A position is only given out again after a match, and always means the same structure.
  claim if result < (old @structures).size {
    is_same(old wanted, @structures[result]) and @structures == old @structures
  } else {
    result == (old @structures).size and @structures == old @structures + [old wanted]
  }

  // A structure that's recognized is never added again.
  claim if result == (old @structures).size {
    every known in old @structures { not is_recognized(old wanted, known) }
  }

  colored = Colored.of(wanted)
  if @find_colored(wanted, colored) is some(at) { return at }
  @by_fingerprint.get_or_insert(colored.fingerprint(), []).push(@structures.size)
  @structures.push(wanted)
  @structures.size - 1
}
