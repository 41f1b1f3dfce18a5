# saltstrip

A catalog often lists one compound several times, with different salts or water. saltstrip reads SDF catalogs, removes the salts and solvents that you list, and writes the cleaned records. It also groups the records that are left with the same atoms and bonds.

**Vendor catalogs usually need `--parent`.** Without it, an acid isn't grouped with its sodium salt, and a ring that's drawn in two ways counts as two compounds.

## Running it
From the top of this project, these commands build the program and clean a sample catalog:

    stet build
    tmp/main samples/catalog.sdf --salts samples/salts.sdf --parent --out tmp/clean.sdf --groups tmp/groups.csv

tmp/clean.sdf has the cleaned records in their old order, each with its group's number in a new data field, `SALTSTRIP_GROUP`. tmp/groups.csv has a row for every record:

    group,group_size,file,record,name,removed,status,charge,copies
    1,2,samples/catalog.sdf,1,glycine,,unchanged,0,1
    1,2,samples/catalog.sdf,3,glycine hydrochloride hydrate,chloride or hydrogen chloride; water,stripped,0,1
    2,2,samples/catalog.sdf,2,sodium propanoate,sodium,stripped,-1,1
    2,2,samples/catalog.sdf,4,potassium propanoate,potassium,stripped,-1,1
    3,1,samples/catalog.sdf,5,sodium chloride,,kept whole: every fragment is listed,0,1

A *fragment* is a part of a record that no bond joins to the rest. `removed` gives every name that your lists have for each fragment that went. The last two columns come with `--parent`, and help you pick a group's neutral, single form. They give the written record's total charge, and how many copies of one compound it holds.

| Argument | Meaning |
|-|-|
| `CATALOG...` | These V2000 SDF files are grouped together. For a pipe, name `/dev/stdin`. |
| `-s`, `--salts FILE` | This SDF file is required. It lists the fragments to remove, named by their records' titles. |
| `--solvents FILE` | This is a [second list](#removing-solvents), in the same form. |
| `--parent` | Fragments are compared by their [parents](#comparing-by-parents). |
| `-o`, `--out FILE` | The records go here, in place of standard output. |
| `-g`, `--groups FILE` | The table goes here. Otherwise there's none. |
| `--name-field NAME` | This data field, such as `ID`, names a record in the table. A record without it goes by its title. |

The exit code is 0 if every record was written. It's 1 if damaged or unsupported records were skipped, and standard error names each with its line. It's 2 if the program couldn't run, as when a file is missing or a list is damaged.

## What matches
Two structures match if their atoms and bonds can be paired one for one. Atoms have to agree in element, charge, isotope, radical and number of hydrogens, whether those are drawn or implied. Bonds have to agree in type. Numbering and arrangement in space play no part.

An alias, a label on a placeholder atom (`*`, `A` or `R`) or a polymer's brackets also keep atoms apart. So Boc isn't grouped with Fmoc, or a polymer with its monomer. [NOTES.md](NOTES.md) has the finer rules.

### Comparing by parents
With `--parent`, each fragment is compared by its *parent*, which its acids, bases and most drawings share. So listing hydrogen chloride removes chloride too. A parent is found in three steps:
1. A nitro or nitrate group that's drawn as `N(=O)=O` counts as `[N+](=O)[O-]`.
2. A negative N, O, S, F, Cl, Br or I gains protons until it's neutral. A nitrogen of charge +1 loses a proton, if it has an ordinary hydrogen. Every other charge stays.
3. Single, double and aromatic bonds in a ring all match one another, but each atom's hydrogens still have to agree. No hydrogen is implied on an aromatic sulfur or selenium.

Fragments that all have the same parent count as one copy, so the nicotinic acid in samples/forms.sdf is grouped with its calcium salt. In any other mixture, every copy counts. Parents are only compared, and records are written as they were drawn.

### Removing solvents
A record whose fragments are all listed is *all salt*, and is normally kept whole. If you add `--solvents samples/solvents.sdf`, it loses its solvents and keeps its salts. So the sodium acetate in samples/reagents.sdf is grouped with its trihydrate. Any other record loses what's on either list.

A fragment is only a solvent if its charges, as drawn, add up to 0, so sodium hydroxide keeps its hydroxide. A record of nothing but solvents, such as wet ethanol, is kept whole.

## Limits
### These can join different compounds
- Stereoisomers are grouped, and listing one removes the others. If only maleic acid is listed, a fumarate's acid is removed under that name.
- With `--parent`, a record with an undrawn aromatic N-H can join another compound's group. Draw that hydrogen.
- A lone H+ or a metal ion has to be listed. Otherwise it stays, and different salts can become one bare ion, as magnesium chloride and magnesium acetate do.
- With `--parent`, listing water removes hydroxide too.
- A salt that's drawn without charges can lose its acid or base as a solvent. If pyridine is a solvent, pyridine with HCl is left as HCl.
- A charged carbon with just two bonds, in an aromatic ring of five or seven carbons, is taken to have a hydrogen. If it has none, state its valence as 3.
- An abbreviation only counts on a `*`, `A` or `R` atom, and not even on `R#`. So a lone carbon that's labeled Boc is still a methyl.
- Two ways to divide a ring, or separate fragments, among like polymer brackets may match.
- Unknown `M` lines, and the query columns of atom and bond lines, play no part in matching.

### These can split a group, or leave a salt in
- Tautomers stay apart, and so do a metal that's drawn bonded and its ion.
- A group such as a sulfoxide, drawn with charges, doesn't match its drawing without them.
- A charge that can be drawn on either of two atoms, as in an imidazolium, keeps the drawings apart.
- Symbols in capitals, such as `CL`, aren't read as elements.
- Labels are compared as they're spelled. So `Boc` doesn't match `BOC`, the alias `Boc`, or the group with its atoms drawn.
- A metal, or an uncharged ring nitrogen with aromatic bonds, has no implied hydrogen unless its valence is stated. So a tin hydride or a pyrrole misses the drawing that shows its hydrogen.
- A charged aromatic carbon has none either if its ring has a size other than five or seven, or another element, or if it has a third bond, even one of order 0 to a metal. That's right for the phenyl anion, but not for cyclopropenylium.
- An aromatic phosphorus or tellurium may be given a hydrogen that it doesn't have.
- For implied hydrogens, a query bond counts as single, even a dative one of type 8. A bond that `M  ZBO` sets counts by its type, unless its order is 0 and the atom's valence isn't stated.

### These affect what's read and written
- A file that's cut short isn't noticed if what's left is a whole file. That happens if it's cut before its first text, right after a `$$$$` or in the blank lines that follow, or right after the first record's `M  END` or one of that record's data fields.
- An atom line with extra spaces is usually reported. But it's read by its columns if it's pushed by three or six spaces, if neither its mass nor its charge column is left blank, or if the space follows the charge, which can lose a stated valence.
- A data line that's `$$$$` ends its record, and the rest is reported as another.
- An Sgroup's text, such as `COONa`, and data fields that number atoms aren't brought up to date. Nor is a weight or a formula.
- A record that's skipped as V3000, or because its lines can't be read, goes by its title even with `--name-field`.
- A spreadsheet may run a name in the table that starts with `=`.
- The program refuses to overwrite an input, but can't see through a pipe: `cat a.sdf | tmp/main /dev/stdin -s salts.sdf -o a.sdf` replaces a.sdf.
- The table is saved first, so a run that exits with 2 may leave a new table beside the old records.

### Time and memory
A million different records of 30 atoms take about 30 s and 1.3 GB, and `--parent` adds about a fifth to the time. Cages whose atoms all look alike, as fullerenes' do, are slow. A set of 400 with 60 atoms took 55 s, and a pair with 660, built to defeat the search, took 20 s.

## What's proved
A proof covers the calls that return, so it doesn't rule out a crash or an endless search. With `--parent`, it's parents that match. A match is *recognized* if the program's search finds it.

- **Reading.** The counts line decides how many atoms and bonds are read. Each bond has the atoms and type on its line, and each atom the coordinates and charge in its columns, if the numbers are aligned to the right. No record is used until it's been checked for a missing `$$$$`.
- **Listing.** Adding a record to a list adds just its fragments, under its name, and only the solvent list makes them solvents. No name is lost or repeated.
- **Stripping.** A record is never stripped to nothing, and no bond is cut. A fragment is only removed if it matches a listed one, and is given all of that one's names. One that's recognized is always removed, unless the record is all salt. Such a record loses only solvents, and loses each that's recognized unless it has nothing else.
- **Renumbering.** Each remaining atom keeps its charge, and each bond its two atoms. No known property line comes to name another atom or bond. The header and the data fields are left alone.
- **Grouping.** Every cleaned record with atoms is in a group, and only starts one if it's recognized in no earlier group. Without `--parent`, every atom and bond is compared, except that an ordinary hydrogen is counted on its neighbor.
- **Parents.** Apart from step 3's rule for sulfur and selenium, finding one only adds or removes protons and redraws bonds. Drawn charges change just as step 2 says. Fragments only count as copies if their parents all match.
- **Writing.** The counts line is exact. The atom lines, the bond lines and the `M  CHG` lines show the cleaned record's elements, coordinates, bonds and charges.
- **Saving.** No file is saved until a check has said that it isn't an input.

Two rules are checked on every call. Nothing is grouped, removed or counted as a copy until a pairing of its atoms and bonds passes a check. That check is proved to accept just the true pairings, and never to be skipped. And no text that's copied into a header, atom or bond line holds an LF.

## What's only tested
- The search relies on 64-bit hashes, so it's only tested that every match is recognized. A miss could split a group, leave a salt in, leave out a name, or take a record that's all salt for a drug. It could never make a false match.
- The chemistry is only tested: implied hydrogens, masses, rings, nitro groups, and which labels and brackets make an atom different. A slip here could make a false match.
- Tests cover the rest of reading: splitting a file, noticing damage, and reading elements and property lines, which may overrule a charge.
- They cover the rest of writing: mass columns, other property lines, data fields, group numbers and the table.
- They cover the options, the messages and the exit codes. They check that each list's records go on the right list, and that every record is written or reported.
- They check that no output is an input or the other output, and that each is replaced whole, even through a crash or a failing disk.
