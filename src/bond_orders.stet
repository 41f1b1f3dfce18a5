// The M  ZBO lines, which override bonds' orders. A note on its atoms can't say which of their
// bonds is meant, so the bond holds its own override.
import ./molecule { Bond, BondOrder }
import ./problem { BadRecord }
import ./properties { Part, Property, values }

pub fn read_overrides(all: [Property], edit bonds: [Bond]) {
  for property in all {
    if property.layout is not :bond_override { continue }
    for parts in property.entries {
      order = order_in(parts) else fail BadRecord { line: property.line, problem: :bad_property }
      for part in parts {
        if part is :bond(at) { bonds[at].order_override = order }
      }
    }
  }
}

fn order_in(parts: [Part]) -> BondOrder? { BondOrder.of(try values(parts).to_int()) }
