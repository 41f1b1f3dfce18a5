import ./drawing { draw, lines_of }
import ./tables

test "a fragment's atoms needn't be next to each other" {
  text = draw("C Na O O H C", "6-3 4-5 1-6")
  expect labels(tables.read(lines_of(text)).molecule) == [0, 1, 0, 3, 3, 0]
}

test "charges and bonds follow their atoms" {
  before = draw("Na:3 C O O:5 H N:3", "3-5 4-2 2=6")
  after = draw("C O:5 N:3", "2-1 1=3")
  expect keep(tables.read(lines_of(before)).molecule, [false, true, false, true, false, true])
    == tables.read(lines_of(after)).molecule
}
