// Why a record can't be used, or a run can't go on.

pub table Problem  | message: Str {
  cut_short        | "the record ends too soon"
  not_v2000        | "only V2000 records are supported"
  bad_counts       | "expected a counts line"
  atom_lists       | "the obsolete atom list block isn't supported"
  bad_atom         | "expected an atom line"
  bad_bond         | "expected a bond line"
  no_such_atom     | "this names an atom that the record doesn't have"
  no_such_bond     | "this names a bond that the record doesn't have"
  bond_to_itself   | "this bond joins an atom to itself"
  repeated_bond    | "these two atoms already have a bond"
  bad_property     | "expected a property line or M  END"
  unknown_property | "this kind of property line is unknown, so it can't be renumbered"
  no_end           | "there's no M  END line"
  no_separator     | "a second M  END line: $$$$ is missing above it"
  unfinished       | "the file ends in the middle of a data field"
  cut_off          | "the file ends too soon: $$$$ is missing"
  empty_salt       | "a listed salt has to have an atom"
}

// `line` counts from 0, at the record's title.
pub data BadRecord { line: Int, problem: Problem }

// Ends the run, with a message for the user.
pub data Stop { message: Text }
