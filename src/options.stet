// The command line. The comments on `Options` are its help.
import cli

// Removes listed salts and solvents from SDF records, and groups the records by what remains.
pub data Options {
  catalogs: Files,      // SDF files to read
  salts: cli.File,      // an SDF file of the fragments to remove
  solvents: cli.File?,  // a second list, which is also removed from records that are all salt
  out: cli.File?,       // where to write the cleaned records, in place of standard output
  groups: cli.File?,    // where to write a CSV table of the groups
  name_field: Text?,    // the data field that names a record in that table, in place of its title
  parent: Bool,         // compare fragments by their parents, so that an acid matches its anion
}

pub type Files = List<cli.File> where it.size > 0

pub Options is cli.Cli {
  catalogs as "CATALOG",
  salts as "-s --salts FILE",
  solvents as "--solvents FILE",
  out as "-o --out FILE",
  groups as "-g --groups FILE",
  name_field as "--name-field NAME"
}

pub fn Options.inputs(self) -> List<cli.File> {
  var files: List<cli.File> = [@salts]
  if @solvents is some(solvents) { files.push(solvents) }
  files + @catalogs
}
