import ./drawing { bicyclopentyl_bonds, decalin_bonds, drawn }

test "structures that share a fingerprint each keep their own position" {
  decalin = drawn("C ".repeat(10), decalin_bonds)
  bicyclopentyl = drawn("C ".repeat(10), bicyclopentyl_bonds)
  var registry = Registry.new()
  expect registry.find_or_add(decalin) == 0
  expect registry.find(bicyclopentyl) is none
  expect registry.find_or_add(bicyclopentyl) == 1
  expect registry.find_or_add(decalin) == 0 and registry.find(bicyclopentyl) == 1
}
