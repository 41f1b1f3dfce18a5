// What's done to each record: it's stripped, and then grouped by what remains.
import ./comparison { Compound }
import ./fragments
import ./matching { is_same }
import ./properties { follow_their_atoms }
import ./record { Record }
import ./registry { Registry, is_recognized }
import ./salts { Salts }

// Records are grouped by the same comparison that finds their salts.
pub type Cleaner { salts: Salts, groups: Registry }

pub fn Cleaner.new(take salts: Salts) -> Cleaner { Cleaner { salts, groups: Registry.new() } }

// Groups are numbered from 1, as they first appear. A record with no atoms is in none, since
// nothing says that it's the same compound as another.
pub data Cleaned {
  record: Record,
  group: Int?,
  copies: Int,
  removed: List<List<Text>>,
  is_all_listed: Bool,
}

pub fn Cleaner.clean(edit self, record: Record) -> Cleaned {
  from record

  // A record is only refused for a property line that can't be renumbered.
  claim if fails {
    record.properties.any(property => property.layout is :unknown)
  }

  // Its header and data fields pass through.
  claim if succeeds {
    result.record.header == record.header and result.record.fields == record.fields
  }

  // A record is never stripped to nothing.
  claim if succeeds and record.tables.molecule.atoms.size > 0 {
    result.record.tables.molecule.atoms.size > 0
  }

  // The record's atoms and bonds are the chosen ones, renumbered.
  claim if succeeds {
    result.record.tables.molecule == fragments.keep(
      record.tables.molecule,
      (old @salts).choose(record.annotated(:stripping)).kept,
    )
  }

  // Its other property lines name the same atoms and bonds as before.
  claim if succeeds {
    follow_their_atoms(
      result.record.properties,
      record.properties,
      record.tables.molecule,
      (old @salts).choose(record.annotated(:stripping)).kept,
    )
  }

  // What's written either starts a new group, or matches the structure that started its group.
  spec before = old @groups.structures
  claim if succeeds and result.group is some(number) {
    if number <= before.size {
      is_same(
        @salts.comparison.compound(result.record.annotated(:grouping)).structure,
        before[number - 1],
      ) and @groups.structures == before
    } else {
      number == before.size + 1
        and @groups.structures
          == before + [@salts.comparison.compound(result.record.annotated(:grouping)).structure]
    }
  } else {
    @groups.structures == before
  }

  // Every record with atoms is in a group, and starts one only if it's recognized in no other.
  claim if succeeds {
    (result.group is none) == record.tables.molecule.atoms.is_empty()
  }

  claim if succeeds and result.group is some(number) and number > before.size {
    every first in before {
      not is_recognized(
        @salts.comparison.compound(result.record.annotated(:grouping)).structure,
        first,
      )
    }
  }

  // Its copies are those of the compound that it's grouped by.
  claim if succeeds {
    result.copies == @salts.comparison.compound(result.record.annotated(:grouping)).copies
  }

  // The lists are the same for every record.
  claim identical(@salts, old @salts)

  choice = @salts.choose(record.annotated(:stripping))
  stripped = record.keep(choice.kept)
  Compound { structure, copies } = @salts.comparison.compound(stripped.annotated(:grouping))
  group = if stripped.tables.molecule.atoms.is_empty() {
    none
  } else {
    some(@groups.find_or_add(structure) + 1)
  }

  Cleaned {
    record: stripped,
    group,
    copies,
    removed: choice.removed,
    is_all_listed: choice.is_all_listed,
  }
}
