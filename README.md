# saltstrip

Removes listed salts and solvents from SDF records, renumbers what's left, and groups the records that have the same atoms and bonds, whatever their arrangement in space.

Build it with `stet build`, which writes tmp/main. Then try it on the samples:

    tmp/main samples/catalog.sdf --salts samples/salts.sdf --out tmp/clean.sdf --groups tmp/groups.csv

tmp/clean.sdf has the cleaned records in their old order, each with a new data field, `SALTSTRIP_GROUP`. tmp/groups.csv has a row for every record:

    group,group_size,file,record,name,removed,status
    1,2,samples/catalog.sdf,1,glycine,,unchanged
    1,2,samples/catalog.sdf,3,glycine hydrochloride hydrate,hydrogen chloride; water,stripped
    2,2,samples/catalog.sdf,2,sodium propanoate,sodium,stripped
    2,2,samples/catalog.sdf,4,potassium propanoate,potassium,stripped
    3,1,samples/catalog.sdf,5,sodium chloride,,kept whole: every fragment is listed

| Argument | Meaning |
|-|-|
| `CATALOG...` | V2000 SDF files, which are grouped together. For a pipe, name `/dev/stdin`. |
| `-s`, `--salts FILE` | An SDF file of what to remove. Each fragment in it is listed, under its record's title. |
| `--solvents FILE` | A second list in the same form. These are [removed even from a record that's all salt](#removing-solvents). |
| `-o`, `--out FILE` | Where the records go, in place of standard output. |
| `-g`, `--groups FILE` | Where the table goes. Without this, there's none. |
| `--name-field NAME` | The data field, such as `ID`, that names a record in the table. A record without it goes by its title. |
| `--parent` | Compare fragments by their [parents](#comparing-by-parents), in removing and in grouping. |

It exits with 0 if every record was written. It exits with 1 if some were damaged or unsupported: each is named on standard error, with its line, and the rest are written. It exits with 2 if it couldn't run, as when a file is missing, a list is damaged, an option with a value is given twice, or one pipe is named as two inputs.

Once a file has had a `$$$$` line, its last record is damaged unless it has one too. That shows most files that were cut short. These cuts still can't be noticed, since what's left is a whole file:
- right after a `$$$$`, or in the blank lines that follow one
- in the first record, right after `M  END` or a whole data field, which leaves a plain molfile
- before the first text, which leaves an empty file

An atom line is damaged if its mass or charge column is blank, and the next number on the line doesn't end at a column's right edge: position 39, 42, 45 and so on. That holds even with an `M  CHG` line, and shows most lines with a space too many. These still aren't noticed, and are read by what's in their columns:
- a line that's pushed right by three spaces, or six, since its numbers then end at other columns' edges
- one where neither column is left blank, as when a mass difference of two digits is pushed by one space
- one whose extra space comes after the charge, which can lose a stated valence

Two atoms match if they have the same element, charge, isotope, radical and number of hydrogens, and two bonds if they have the same type. So stereoisomers are grouped, but without `--parent` an acid isn't grouped with its anion. SRU brackets that remain in a cleaned record make it a polymer, which isn't grouped with its monomer. Listed water in such brackets, as in "x H2O", is still removed. [NOTES.md](NOTES.md) has the finer rules.

An atom's hydrogens count alike, drawn or implied. For an atom with no stated valence:
- A bond that `M  ZBO` sets to order 0 takes the place of no hydrogen, so each nitrogen of cisplatin has three.
- A carbon of charge +1 or -1, with no radical and just two bonds, has one hydrogen if it's in a ring of five or seven carbons whose bonds are all aromatic. So with `--parent`, ferrocene's anions and tropylium match their drawings with double bonds.

That leaves these limits:
- No hydrogen is implied on any other charged carbon with two aromatic bonds. That's right for the phenyl anion. But an ion that does have one is in two groups, with it drawn and undrawn, if its ring has another size, as in cyclopropenylium, or another element, or if the carbon has a third bond, even one of order 0 to a metal.
- A charged carbon in such a ring of five or seven that has no hydrogen needs its valence stated, as 3. Otherwise it's taken for the ion that has one.
- A ring phosphorus or tellurium with aromatic bonds may be given a hydrogen that it doesn't have, and so miss its other drawings, even with `--parent`.
- A bond that's set to another order counts by its type, and so does one of order 0 on an atom with a stated valence. A query bond, even one of type 8 that stands for a dative bond, counts as single.

An atom whose symbol is `*`, `A` or `R`, in a labeled SUP Sgroup, only matches one in such an Sgroup with the same label. So Boc isn't grouped with Fmoc, and a listed `R` that's labeled TFA only removes one with that label. This has limits:
- Labels are compared as they're spelled, and aren't expanded. So `Boc` doesn't match `BOC`, the alias `Boc`, or the group with its atoms drawn.
- On any other atom, even `R#`, an abbreviation plays no part. So a lone carbon that's labeled Boc is still a methyl.

Listing one stereoisomer removes the others too. So `removed` gives every different name that the list has for a fragment, in the list's order, as in `maleic acid or fumaric acid; water`. If only maleic acid is listed, a fumarate's acid is removed under that name.

A million different records of 30 atoms take about 30 s and 1.3 GB, since each group's structure stays in memory. A pair of 660-atom cages that were built to defeat the search took 20 s. Isomers whose atoms all look alike, as fullerenes' do, are compared pair by pair: 400 such cages of 60 atoms took 55 s.

## Removing solvents
A record whose fragments are all listed is all salt. Without `--solvents` it's kept whole. With the option it loses its solvents, keeps its salts, and is grouped by what remains:

    tmp/main samples/reagents.sdf --salts samples/salts.sdf --solvents samples/solvents.sdf --out tmp/clean.sdf --groups tmp/groups.csv

    group,group_size,file,record,name,removed,status
    1,2,samples/reagents.sdf,1,sodium acetate,,kept whole: every fragment is listed
    1,2,samples/reagents.sdf,2,sodium acetate trihydrate,water; water; water,all salt: solvents removed
    2,2,samples/reagents.sdf,3,calcium chloride dihydrate,water; water,all salt: solvents removed
    2,2,samples/reagents.sdf,4,calcium chloride,,kept whole: every fragment is listed
    3,1,samples/reagents.sdf,5,water,,kept whole: every fragment is listed

The solvent list's fragments count as listed, as though its records came after the salt list's, which is still required. So a drug loses them as it loses its salts, and `removed` gives the names from both lists. One with no title is called `solvent N`, after its record in the solvent list.

In a record that's all salt, a fragment is a solvent if it matches one on the solvent list and its charges, as drawn, add up to 0. It doesn't matter whether it's on the salt list too. With `--parent` it's parents that match, but sodium hydroxide still keeps its hydroxide, and sodium acetate its acetate, when water and acetic acid are solvents. A salt that's drawn without charges has no such protection: if pyridine is a solvent, pyridine with HCl is left as HCl.

Such a record is still kept whole if it has no solvent. So is one of **nothing but solvents**, such as wet ethanol, since a record is never stripped to nothing. The summary counts all of these as all salt, and none as stripped.

## Comparing by parents
`--parent` finds one compound in all its salts and drawings. The sample's four records are in four groups without it, and in one with it:

    tmp/main samples/forms.sdf --salts samples/salts.sdf --out tmp/clean.sdf --groups tmp/groups.csv --parent

    group,group_size,file,record,name,removed,status,charge,copies
    1,4,samples/forms.sdf,1,nicotinic acid,,unchanged,0,1
    1,4,samples/forms.sdf,2,sodium nicotinate,sodium,stripped,-1,1
    1,4,samples/forms.sdf,3,calcium nicotinate,calcium,stripped,-2,2
    1,4,samples/forms.sdf,4,nicotinic acid hydrochloride,chloride or hydrogen chloride,stripped,1,1

The last two columns let you pick the neutral, single form. `charge` is the sum of the written record's charges. `copies` is the number of its fragments if they all have the same parent, and otherwise 1. Both are empty in a row with no group.

A fragment's parent is found in three steps. Isotopes, radicals, aliases, placeholders' labels and polymers' brackets still keep atoms apart.
1. A nitro or nitrate group drawn as `N(=O)=O`, with those two oxygens alike, counts as `[N+](=O)[O-]`.
2. A negative N, O, S, F, Cl, Br or I loses its charge, and gains a hydrogen for each unit of it. A nitrogen of charge +1 that has an ordinary hydrogen loses the charge and one such hydrogen. Every other charge stays, whatever the net charge.
3. Single, double and aromatic bonds in a ring all match one another, but each atom's hydrogens still have to agree. No hydrogen is implied on a sulfur or selenium with aromatic bonds, not counting one that's set to order 0 unless the valence is stated. Triple bonds, query bonds and bonds set by `M  ZBO` match as they do without the option.

A fragment is removed if its parent matches a listed fragment's parent, and `removed` gives the names of all that do. So listing hydrogen chloride removes chloride too, and **listing water removes hydroxide too**.

Records are grouped if their fragments' parents match one for one. A record whose fragments all have the same parent counts as one copy. Otherwise every copy counts, so a 2:1 mixture isn't a 1:1 mixture. Parents are only compared: a record is written with the charges, hydrogens, bonds and copies that remain, as they were drawn.

It has these limits:
- Tautomers stay apart.
- So do a metal that's drawn bonded and its ion.
- So do the two drawings of other groups that can be drawn with charges or without, such as sulfoxides.
- The hydrogen of a pyrrole with aromatic bonds has to be drawn, and the limits on implied hydrogens above still hold.

A run with `--parent` takes about a fifth longer, in the same memory.

## What's proved
A proof covers the calls that return, so it doesn't rule out a crash or a search that never ends. What's said here holds with `--parent` too, and then it's parents that match.

Two structures *match* if their atoms and bonds can be paired one for one. One is *recognized* as the other if the program finds that pairing. What's recognized is proved to match, but that every match is recognized is only tested.

**Reading.** The counts line decides how many atoms and bonds are read. Each bond has the atoms and type that its line shows, and each atom the coordinates and the charge in its columns. This covers numbers that are aligned to the right, as the format asks. Reading elements, masses and the property lines, which may overrule a charge, is only tested. Every record is checked for a missing `$$$$` before it's cleaned or added to either list.

**Stripping**
- A record that has atoms still has some after stripping. Once it's read, it's only refused if it has an unknown property line.
- Two atoms are in one fragment just when a path of bonds joins them, and no bond is cut.
- Adding a record to the salt list adds only its fragments, and each is then listed under the record's name or matches one that is. No other salt gains that name, and no name is lost, moved or repeated.
- Adding a record to the solvent list does the same, and makes just its fragments solvents. Adding one to the salt list makes none.
- A removed fragment is given every name of one listed salt that it matches, and no other name.
- An atom is only removed if its fragment matches one on either list.
- A fragment that's recognized as a listed one is removed, unless every fragment is listed.
- If every fragment is recognized as a listed one, the record only loses fragments that match one on the solvent list, and whose drawn charges add up to 0. So without a solvent list, it's kept whole.
- That record loses every such solvent that's recognized, unless it has nothing else. Then it's kept whole.
- Renumbering keeps each remaining atom with its charge, and each remaining bond between the same two atoms. It adds and loses no others, and leaves the header and the data fields alone.
- Renumbering never makes a known property line, such as an alias, name a different atom or bond.

**Grouping**
- Without `--parent`, the structure that's compared has every atom, with its element, charge and radical, and every bond, with its type. The one exception is an ordinary hydrogen with just one bond, a single one to something else, which is counted on that atom instead. An isotope is never taken for the natural element.
- Every cleaned record with atoms is in a group. It only starts a new one if it isn't recognized as any earlier group's structure.

**Parents**
- A parent has just its fragment's atoms, apart from those ordinary hydrogens, each with its element, isotope and radical, and any alias or other label that was read for it. Just the same atoms are bonded.
- Its total charge and its number of hydrogens change by the same amount, so only protons come and go. In that count, a sulfur or selenium with aromatic bonds has no implied hydrogen, as step 3 says.
- An atom that's drawn with a charge loses it or keeps it as step 2 says. Of the others, only a nitrogen or an oxygen can change.
- No triple bond, query bond or bond set by `M  ZBO` is redrawn, and no other bond becomes one.
- A record only counts as several copies with `--parent`, and only if every fragment's parent matches the first one's. Each fragment is then one copy. Fragments that are all recognized as the first are always counted that way.

**Writing.** These are about the bytes that are made for each cleaned record, split at LF.
- The counts line shows how many atom lines and bond lines follow it, and the line after those is a property line.
- Each atom line shows its atom's coordinates and element. Its charge column has the atom's charge if that's from -3 to +3, and otherwise none. Each bond line shows its bond's atoms and type.
- The `M  CHG` lines right after the bonds list every charged atom and no other, each under its new number and with its own charge. The `M  RAD` and `M  ISO` lines do the same for radicals, and for masses that were read from `M  ISO`. An isotope that's drawn as D, T or a mass difference isn't added there.

**Saving.** No file is saved until a check has said that it isn't an input. That the check is right is only tested.

## What's checked on every call
- A record only joins a group after a pairing with that group's first structure passes a check: atom for atom, and bond for bond in both directions. So does a fragment before it's removed, or counted as a copy. The check is proved to accept just such pairings, and it's proved that none of these happens without one.
- No LF is inside the text that's copied into a header line, an atom line or a bond line.

## What's only tested
- That every match is recognized. The search for a pairing relies on 64-bit hashes. A miss would leave a salt or a solvent in, leave out one of its names or split a group, but could never make a false match. It could also take a record that's all salt for a drug, which would then lose its other salts. The search is compared with trying every pairing.
- The chemistry in a structure: how many hydrogens are implied, including which charged carbons are in a ring of five or seven, which mass a mass difference means, and which property lines make an atom or a bond different. That includes abbreviations' labels, polymers' brackets, and that a record in SRU brackets stays apart from one without. A slip here could make a false match, since the check only compares structures.
- Which groups are nitro groups, and which bonds are redrawn for lying in a ring. A slip here could make a false match too. Finding rings is compared with looking for a way around each bond, and whole runs with a model that knows each fragment's parent.
- That `--parent` chooses the comparison, and the `charge` and `copies` columns.
- That each record of the `--salts` and `--solvents` files goes on the right list under its title, and that the solvents' names come last. Whole runs are compared with the same model.
- Splitting a file into records, the tests for a missing `$$$$` and for an atom line that's out of its columns, and the rest of reading one, including `M  CHG`, `M  RAD` and `M  ISO` lines.
- That the other property lines are kept or dropped with their atoms, and how they're read and written. Each known kind has a case.
- Writing mass columns, data fields and the group's number. Generated data lines are compared with what's written for them.
- That every record is written or reported, and the messages and the exit codes.
- Writing the table. The proofs about names, groups and copies stop before that.
- That an option with a value can't be given twice, or one pipe be two inputs.
- That no output, even standard output, is an input or the other output. The check sees through links and redirection, but not a pipe: `cat a.sdf | tmp/main /dev/stdin -s salts.sdf -o a.sdf` replaces a.sdf.
- That each output is replaced whole and the table first, through a kill, a power cut or a failing disk.
