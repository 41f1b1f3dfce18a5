import ./drawing { draw, molecule_of }

test "a fragment's atoms needn't be next to each other" {
  text = draw("C Na O O H C", "6-3 4-5 1-6")
  molecule = molecule_of(text)
  expect first_atoms(molecule) == [0, 1, 0, 3, 3, 0]
  expect of(molecule) == Split { count: 3, fragment_of: [0, 1, 0, 2, 2, 0] }
}

test "charges and bonds follow their atoms" {
  before = draw("Na:3 C O O:5 H N:3", "3-5 4-2 2=6")
  after = draw("C O:5 N:3", "2-1 1=3")
  expect keep(molecule_of(before), [false, true, false, true, false, true]) == molecule_of(after)
}

type Place = Int where 1 <= it <= 7

test "fragments are numbered by the first atom that a walk along the bonds reaches" (
  pairs: List<(Place, Place)>,
) {
  bonds = Set.of(pairs.filter(((a, b)) => a != b).map(((a, b)) => (min(a, b), max(a, b)))).keys()
  text = draw("C ".repeat(7), bonds.map(((low, high)) => "{high}-{low}").join(" "))
  molecule = molecule_of(text)
  var firsts = List<Size>()
  for at, first in first_atoms(molecule) {
    var reached: List<Int> = [at + 1]
    for _ in 0..7 {
      for (low, high) in bonds {
        if reached.has(low) { reached.push_unique(high) }
        if reached.has(high) { reached.push_unique(low) }
      }
    }

    expect reached.min() == first + 1
    firsts.push_unique(first)
    expect of(molecule).fragment_of[at] == firsts.find(first)
  }

  expect of(molecule).count == firsts.size
}
