# Notes

## Open questions
The spec leaves these open. Where two answers were possible, the one that never merges two different compounds was chosen, except in 7 to 9.

1. **What form has the salt list?** It's an SDF file, so it can be drawn with the tools that made the catalogs.
2. **What if every fragment of a record is listed,** as in sodium acetate? The record is kept whole. Keeping only the largest fragment would be a guess about which one was meant.
3. **Is a charged form the same as the neutral one?** No. Nothing is neutralized, so the sodium and potassium salts of an acid are grouped together, but not with the free acid. The list needs both HCl and chloride.
4. **Are two Kekulé drawings of a ring the same?** Only if their bonds match one for one. So the two drawings of o-xylene, a drawing with aromatic bonds, and tautomers all stay apart.
5. **Are two copies of a compound the same as one,** as is left of a calcium salt? No. Both copies are kept, and both count.
6. **Does it matter whether hydrogens are drawn?** No. What counts is how many each atom has, drawn or implied, so `O` in the list removes `H-O-H`. But none is implied on a metal, or on a ring nitrogen with aromatic bonds. So a tin hydride, or such a pyrrole, stays apart from a drawing that shows its hydrogen.
7. **Are brackets that cut no bond a polymer?** Only if their type is MON, MER, COP, CRO, GRA or MOD, or in grouping, SRU. So the water in "x H2O" is removed, and a whole monomer in SRU brackets isn't grouped with the bare monomer.
8. **Does stereochemistry count in the salt list?** No, as in grouping. Listing maleic acid removes fumaric acid too, and the table gives every name that the list has for them.
9. **Do the query columns of atom and bond lines count,** such as the hydrogen count? No, since some programs fill them in ordinary structures.
10. **Should a file have to end in `$$$$`?** Only once it has had one, so a plain molfile can be read.
11. **Should the table guard against spreadsheet formulas?** It doesn't, so that names stay fit for joining on. A spreadsheet may run a name that starts with `=`.

## Rules that must always hold
1. Every charge and every bond is on the same atoms after renumbering as before.
2. The counts line says exactly how many atom lines and bond lines follow it.
3. A record is never stripped to nothing.
4. Only whole fragments that are on my list are removed.
5. Two records are grouped only after an atom-for-atom match is found.
6. Records with the same atoms and bonds are grouped, however they're numbered or arranged in space.
7. No record goes missing without my being told, and my input files are never overwritten.

## Other rules
- An `M  CHG` or `M  RAD` line overrules every atom line's charge column, and an `M  ISO` line every mass column, as the format says. The output has each charge in `M  CHG`, and in its column too if it fits.
- The header, coordinates, stereo columns and data fields pass through, in any encoding. So a field such as a weight or a formula still describes the salt.
- Output lines end in LF. The counts line keeps the chiral flag, and its obsolete columns are reset.
- A `SALTSTRIP_GROUP` field in the input is replaced. Groups are numbered from 1 as they first appear, so numbers from different runs can't be compared.
- A record with no atoms is written, and is in no group. In the salt list, it's an error.
- An empty salt list removes nothing, and the records are still grouped.
- A salt with no title is called `salt N`, after its record. Two names are the same only if they're spelled the same, capitals included.
- Known property lines are renumbered, and go when their atoms do. An Sgroup goes with its last atom, or with its parent if it has no atoms, and the others keep their numbers.
- An unknown `M` line is passed through and plays no part in matching. If its record would lose atoms, the record is skipped, since the line may name some.
- An atom with an alias, an R-group label or a query in a property line, or in a polymer's brackets, only matches one with the same. That holds for removing salts too.
- Polymers' brackets have to agree in type, subtype, label and connectivity, which is EU unless it's stated, and in which atoms they hold and cut bonds at. So (A)n(B)n doesn't match (AB)n. Two ways to divide a ring or separate fragments among like brackets may still match.
- It doesn't count whether brackets hold an ordinary hydrogen, unless they're SRU brackets that hold nothing else.
- A bond whose order is set by an `M  ZBO` line only matches one that's set to the same order.
- D and T match hydrogen of mass 2 and 3. A mass difference matches the same mass in `M  ISO`, for the elements that have a mass in src/elements.stet.
- A record is skipped if it's V3000, or has an atom list block, an `S  SKP` line, a bond type outside 1 to 8, an `M  ZBO` order outside 0 to 8, two bonds between the same atoms, or a data line that's `M  END`. A data line that's `$$$$` ends its record.
- A file that ends inside a data field is damaged, even if it needs no `$$$$`. Only an empty line ends that field.
- A last record that lacks its `$$$$` is reported for any other damage instead. If it has none, `--name-field` still names its row.
- An output, even standard output, can't be an input or the other output, unless it's a terminal or /dev/null.
- Each output file is replaced whole or not at all, and the table before the records. So a run that exits with 2 may leave a new table beside the old records.
- The table has names as they were read, apart from spaces at either end and bytes that aren't UTF-8.
