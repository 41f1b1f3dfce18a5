// Where each kind of property line names an atom, a bond or an Sgroup. An Sgroup is a set of atoms,
// such as an abbreviation or a polymer's repeating unit.

// A line is its tag and its head. Then come a count and that many entries, or if `entry` is empty,
// any text. In a head or an entry, a space stands for itself, and a letter for three columns:
//   a  an atom        o  an atom, or 0 for none        b  a bond        s  an Sgroup
//   v  a value        c  a value of two columns
pub table Layout       | tag: Str     | head: Str | entry: Str {
  alias                | "A  "        | "a"       | ""
  atom_value           | "V  "        | "a"       | ""
  abbreviation         | "G  "        | "ao"      | ""
  atom_list            | "M  ALS"     | " a"      | ""
  smarts               | "M  MRV SMA" | " a"      | ""
  phantom_atom         | "M  PXA"     | " a"      | ""
  ring_bond_count      | "M  RBC"     | ""        | " a v"
  substitution_count   | "M  SUB"     | ""        | " a v"
  unsaturated          | "M  UNS"     | ""        | " a v"
  link_atom            | "M  LIN"     | ""        | " a v o o"
  r_group              | "M  RGP"     | ""        | " a v"
  attachment_point     | "M  APO"     | ""        | " a v"
  attachment_order     | "M  AAL"     | " a"      | " a v"
  charge_override      | "M  ZCH"     | ""        | " a v"
  hydrogen_override    | "M  HYD"     | ""        | " a v"
  bond_override        | "M  ZBO"     | ""        | " b v"
  r_group_logic        | "M  LOG"     | ""        | ""
  registry_number      | "M  REG"     | ""        | ""
  sgroup_type          | "M  STY"     | ""        | " s v"
  sgroup_subtype       | "M  SST"     | ""        | " s v"
  sgroup_id            | "M  SLB"     | ""        | " s v"
  sgroup_connectivity  | "M  SCN"     | ""        | " s v"
  sgroup_bracket_style | "M  SBT"     | ""        | " s v"
  sgroup_component     | "M  SNC"     | ""        | " s v"
  sgroup_parent        | "M  SPL"     | ""        | " s s"
  sgroup_expansion     | "M  SDS EXP" | ""        | " s"
  sgroup_atoms         | "M  SAL"     | " s"      | " a"
  sgroup_shown_atoms   | "M  SPA"     | " s"      | " a"
  sgroup_bonds         | "M  SBL"     | " s"      | " b"
  sgroup_crossings     | "M  CRS"     | " s"      | " b"
  sgroup_attachment    | "M  SAP"     | " s"      | " a o c"
  sgroup_bond_vector   | "M  SBV"     | " s b"    | ""
  sgroup_label         | "M  SMT"     | " s"      | ""
  sgroup_class         | "M  SCL"     | " s"      | ""
  sgroup_bracket       | "M  SDI"     | " s"      | ""
  sgroup_field         | "M  SDT"     | " s"      | ""
  sgroup_field_display | "M  SDD"     | " s"      | ""
  sgroup_data          | "M  SCD"     | " s"      | ""
  sgroup_data_end      | "M  SED"     | " s"      | ""
  // This comes last, since the first tag that fits is used. Its line may name anything.
  unknown              | "M  "        | ""        | ""
}

pub fn layout_of(line: [u8]) -> Layout? {
  Layout.all.first_where(layout => line.starts_with(layout.tag))
}

// Whether the line that follows is this one's text, whatever it looks like.
pub fn Layout.has_text_line(self) -> Bool { self is :alias | :abbreviation }
