# Notes

## Rules that must always hold
1. Every charge and every bond is written as it was read, and on the same atoms, whatever is renumbered and even with `--parent`.
2. The counts line says exactly how many atom lines and bond lines follow it.
3. A record is never stripped to nothing.
4. Nothing is removed or grouped until an atom-for-atom match is found, which with `--parent` is a match of parents. Only whole fragments that match one on either list are removed. If every fragment does, the record loses nothing but solvents: fragments that match one on the solvent list, and whose charges, as drawn, add up to 0.
5. Records with the same atoms and bonds are grouped, however they're numbered or arranged in space. But a cleaned record with atoms in SRU brackets is never grouped with one that has no such brackets.
6. No record goes missing, and no input is ignored, without the user being told. So a file with anything but blank lines after its last `$$$$` never gives exit code 0.
7. No input, including either list, is ever overwritten.
8. For each removed fragment, the table gives every name that the lists have for it, and no other.
9. Finding a parent only adds or removes protons and redraws bonds. It never changes which other atoms a fragment has, or which of them are bonded.
10. A record's data lines are written together just as they were read, apart from the group's field and their line ends.

## Other rules
### Matching
- An atom with no stated valence has the hydrogens that fill its element's usual valence, allowing for its charge and radical. So `O` in a list removes `H-O-H`, and pyridinium's nitrogen gets one. A stated valence can imply some on any atom, even a metal or an aromatic nitrogen.
- A bond that `M  ZBO` sets to order 0 takes no hydrogen's place, so each nitrogen of cisplatin has three. A bond that it sets only matches one that's set to the same order.
- The ring carbon that's taken to have a hydrogen has a charge of +1 or -1, no radical and no stated valence. A bond of order 0 counts toward its two bonds. Its ring is any closed path of five or seven carbons, whatever else is bonded or fused to it. A bond that's set by `M  ZBO` isn't aromatic there.
- A hydrogen isn't ordinary if it's an isotope, has a charge, a radical or an alias, or is a polymer's end group. So ND4+ keeps its charge in its parent.
- D and T match hydrogen of mass 2 and 3. A mass difference matches the same mass in `M  ISO`, for the elements that have a mass in src/elements.stet.
- An R-group label, a query in a property line or an `M  ZCH` line keeps its atom apart, as an alias does. That holds for removing salts too. The charge in `M  ZCH` plays no part in finding a parent or a solvent, or in the `charge` column.
- A placeholder's label is that of a SUP Sgroup that holds it, and one in several has to agree in all their different labels. Spaces at either end don't count, and a blank label is none.
- Brackets that cut no bond are only a polymer's if their type is MON, MER, COP, CRO, GRA or MOD, or, in grouping, SRU. So the water in "x H2O" is still removed. Grouping goes by the brackets and bonds that remain in the cleaned record, even one that's kept whole.
- Polymers' brackets have to agree in type, subtype, label and connectivity, which is EU unless it's stated, and in which atoms they hold and cut bonds at. So (A)n(B)n doesn't match (AB)n. It doesn't count whether they hold an ordinary hydrogen, unless they're SRU brackets that hold nothing else.

### Parents
- A nitro or nitrate nitrogen has no charge, two double bonds to uncharged oxygens that have nothing else, and just one other bond or hydrogen. So nitrogen dioxide and the nitronium ion aren't redrawn. Nor is a group whose two oxygens wouldn't match each other.
- A ring is any closed path of bonds, even through a metal. Triple bonds, query bonds and bonds that are set by `M  ZBO` can close one, but aren't redrawn.
- One aromatic bond, in a ring or not, is enough for a sulfur or selenium to have no implied hydrogen, even if its valence is stated. A drawn one still counts. A bond that's set to order 0 only has that effect if the valence is stated.
- Copies have to agree in their polymers' brackets too. Two copies in one pair of brackets count as one copy in such brackets.

### The lists and the table
- An empty list removes nothing, and the records are still grouped.
- A solvent may be on the salt list too. Only its charges in the record count, and not those on the list. So with `--parent`, listing acetate as a solvent makes acetic acid one.
- A salt with no title is called `salt N`, and a solvent `solvent N`, after its record in its own list. A fragment's names come in the lists' order, with the salt list's first. Two names are the same only if they're spelled the same, capitals included.
- The table has names as they were read, apart from spaces at either end and bytes that aren't UTF-8. An empty value in the `--name-field` field gives an empty name.
- `copies` is 1 unless all of a record's fragments have the same parent. It and `charge` are empty in a row with no group.
- A record that's all salt and loses its solvents has the status `all salt: solvents removed`. The summary counts it as all salt, and not as stripped.

### Reading and writing
- An `M  CHG` or `M  RAD` line overrules every atom line's charge column, and an `M  ISO` line every mass column, as the format says. The output has each charge in `M  CHG`, and in its column too if it fits. An isotope that's drawn as D, T or a mass difference isn't added to `M  ISO`.
- The header, coordinates, stereo columns and data fields pass through, in any encoding. Output lines end in LF. The counts line keeps the chiral flag, and its obsolete columns are reset.
- A line that starts with `>` after a line of spaces is a field's header, for `--name-field` and for finding an old group. An empty line is only added to close the last field, or one that an old group's field followed, so that it doesn't run into the next.
- A `SALTSTRIP_GROUP` field in the input is replaced. Groups are numbered from 1 as they first appear, so numbers from different runs can't be compared.
- A record with no atoms is written, and is in no group. In either list, it's an error.
- Known property lines are renumbered, and go when their atoms do. An Sgroup goes with its last atom, or with its parent if it has no atoms, and the others keep their numbers.
- An unknown `M` line is passed through. If its record would lose any atoms, the record is skipped, since the line may name some.

### What's refused
- A record is skipped if it has an atom list block, an `S  SKP` line, a bond type outside 1 to 8, an `M  ZBO` order outside 0 to 8, two bonds between the same atoms, or a data line that's `M  END`.
- An atom line is damaged if its mass or charge column is blank, and the next number on the line doesn't end at a column's right edge: position 39, 42, 45 and so on. That holds even with an `M  CHG` line.
- Only a file's first record may lack its `$$$$`. A later one that does is reported for any other damage instead, and if it has none, `--name-field` names its row.
- A file that ends inside a data field is damaged, even if it needs no `$$$$`. Only an empty line ends that field.
- An option with a value can't be given twice, even with the same value, and one pipe can't be two inputs. Any other input is read each time that it's named.
- An output, even standard output, can't be an input or the other output, unless it's a terminal or /dev/null.
