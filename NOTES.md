# Notes

## Rules that must always hold
1. Every charge and every bond is written as it was read, and on the same atoms, whatever is renumbered and even with `--parent`.
2. The counts line says exactly how many atom lines and bond lines follow it.
3. A record is never stripped to nothing.
4. Nothing is removed or grouped until an atom-for-atom match is found, which with `--parent` is a match of parents. Only whole fragments that match one on either list are removed. If every fragment does, the record loses nothing but solvents: fragments that match one on the solvent list, and whose charges, as drawn, add up to 0.
5. Records with the same atoms and bonds are grouped, however they're numbered or arranged in space. But a cleaned record with atoms in SRU brackets is never grouped with one that has no such brackets.
6. No record goes missing, and no input is ignored, without the user being told. So a file with anything but blank lines after its last `$$$$` never gives exit code 0.
7. No input, including either list, is ever overwritten.
8. For each removed fragment, the table gives every name that the lists have for it, and no other.
9. Finding a parent only adds or removes protons and redraws bonds. It never changes which other atoms a fragment has, or which of them are bonded.
10. A record's data lines are written together just as they were read, apart from the group's field and their line ends.

## Other rules
- A record whose fragments are all listed, such as sodium acetate trihydrate, loses its solvents. It's kept whole if it has none, or nothing else. So wet ethanol isn't grouped with dry ethanol.
- Only the charges in the record decide whether a fragment is a solvent, and not those on the list. So with `--parent`, listing acetate as a solvent makes acetic acid one.
- Without `--parent`, nothing is neutralized, so the sodium and potassium salts of an acid are grouped together, but not with the free acid. The list then needs both HCl and chloride.
- Without `--parent`, bonds have to match one for one. So the two Kekulé drawings of o-xylene, a drawing with aromatic bonds, and tautomers all stay apart.
- Two copies of a compound, as are left of a calcium salt, are both kept. They only match one copy with `--parent`.
- For a parent, a nitro or nitrate nitrogen has no charge, two double bonds to uncharged oxygens that have nothing else, and just one other bond or hydrogen. So nitrogen dioxide and the nitronium ion aren't redrawn. The oxygens are alike if they'd match each other.
- For a parent, a ring is any closed path of bonds, even through a metal, a triple bond, a query bond or a bond that's set by `M  ZBO`.
- For a parent, one aromatic bond, in a ring or not, is enough for a sulfur or selenium to have no implied hydrogen, even if its valence is stated. A drawn one still counts. A bond that's set to order 0 only has that effect if the valence is stated.
- A hydrogen isn't ordinary if it's an isotope, has a charge, a radical or an alias, or is a polymer's end group. So ND4+ keeps its charge in its parent. A lone H+ is a fragment like any other.
- Copies have to agree in their polymers' brackets too. Two copies in one pair of brackets count as one copy in such brackets.
- An `M  ZCH` line only keeps its atom apart from others. Its charge plays no part in finding a parent or a solvent, or in the `charge` column.
- What counts is how many hydrogens each atom has, drawn or implied, so `O` in the list removes `H-O-H`. Unless its valence is stated, none is implied on a metal, or on an uncharged ring nitrogen with aromatic bonds. So a tin hydride, or such a pyrrole, stays apart from a drawing that shows its hydrogen. A stated valence can imply some on either, and pyridinium's nitrogen gets one from its charge.
- For a charged carbon's hydrogen, a ring is any closed path of five or seven carbons, whatever else is bonded or fused to it. A bond that's set by `M  ZBO` isn't aromatic there, and one of order 0 counts toward the carbon's two bonds.
- The query columns of atom and bond lines, such as the hydrogen count, play no part in matching.
- An `M  CHG` or `M  RAD` line overrules every atom line's charge column, and an `M  ISO` line every mass column, as the format says. The output has each charge in `M  CHG`, and in its column too if it fits.
- The header, coordinates, stereo columns and data fields pass through, in any encoding. So a field such as a weight or a formula still describes the salt.
- Output lines end in LF. The counts line keeps the chiral flag, and its obsolete columns are reset.
- A line that starts with `>` after a line of spaces is a field's header, for `--name-field` and for finding an old group. An empty line is only added to close the last field, or one that an old group's field followed, so that it doesn't run into the next.
- A `SALTSTRIP_GROUP` field in the input is replaced. Groups are numbered from 1 as they first appear, so numbers from different runs can't be compared.
- A record with no atoms is written, and is in no group. In either list, it's an error.
- An empty list removes nothing, and the records are still grouped.
- A salt with no title is called `salt N`, and a solvent `solvent N`, after its record in its own list. Two names are the same only if they're spelled the same, capitals included.
- Known property lines are renumbered, and go when their atoms do. An Sgroup goes with its last atom, or with its parent if it has no atoms, and the others keep their numbers.
- An unknown `M` line is passed through and plays no part in matching. If its record would lose atoms, even just the solvents of a record that's all salt, the record is skipped, since the line may name some.
- An atom with an alias, an R-group label or a query in a property line, or in a polymer's brackets, only matches one with the same. That holds for removing salts too.
- Spaces at either end of a SUP Sgroup's label don't count, and a blank label is none. A `*`, `A` or `R` atom in several such Sgroups has to agree in all their different labels.
- Brackets that cut no bond are only a polymer's if their type is MON, MER, COP, CRO, GRA or MOD, or, in grouping, SRU. Grouping goes by the brackets and bonds that remain in the cleaned record, even one that's kept whole.
- Polymers' brackets have to agree in type, subtype, label and connectivity, which is EU unless it's stated, and in which atoms they hold and cut bonds at. So (A)n(B)n doesn't match (AB)n. Two ways to divide a ring or separate fragments among like brackets may still match.
- It doesn't count whether brackets hold an ordinary hydrogen, unless they're SRU brackets that hold nothing else.
- A bond whose order is set by an `M  ZBO` line only matches one that's set to the same order.
- D and T match hydrogen of mass 2 and 3. A mass difference matches the same mass in `M  ISO`, for the elements that have a mass in src/elements.stet.
- A record is skipped if it's V3000, or has an atom list block, an `S  SKP` line, a bond type outside 1 to 8, an `M  ZBO` order outside 0 to 8, two bonds between the same atoms, or a data line that's `M  END`. A data line that's `$$$$` ends its record.
- A file that ends inside a data field is damaged, even if it needs no `$$$$`. Only an empty line ends that field.
- A last record that lacks its `$$$$` is reported for any other damage instead. If it has none, `--name-field` still names its row.
- An option with a value is refused the second time even if the value is the same, but `--parent` may be repeated. An input that isn't a pipe may be named twice, and is read twice.
- An output, even standard output, can't be an input or the other output, unless it's a terminal or /dev/null.
- Each output file is replaced whole or not at all, and the table before the records. So a run that exits with 2 may leave a new table beside the old records.
- The table has names as they were read, apart from spaces at either end and bytes that aren't UTF-8. So a spreadsheet may run a name that starts with `=`.
