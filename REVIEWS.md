# Reviews

## 2027-01-09, at c90f058
This second review looked where the one below didn't, and found two more bugs. The code is the same, so that review's bugs and questions still stand. Structures are given as they are there.

### Bugs, worst first
**1. An atom line with one space too many loses its charge, and isn't reported.**
- Input: a salt list with Na+, and this record. It's what a script writes if it puts three spaces after every symbol, which only suits those of one letter.

      sodium methoxide


        3  1  0  0  0  0  0  0  0  0999 V2000
          0.0000    0.0000    0.0000 C   0  0  0
          0.0000    0.0000    0.0000 O   0  5  0
          0.0000    0.0000    0.0000 Na   0  3  0
        1  2  1  0
      M  END
      $$$$

- Right answer: the sodium's line is out of its columns, so the record is named as damaged, with exit code 1, as README.md says. Reading it as Na+ and stripping it would do too. NOTES.md's first rule is that charges stay on their atoms.
- The program kept the sodium, with no charge, and wrote its line as `Na  0  03  0`. It added an `M  CHG` line for the oxygen alone. The row said `unchanged`, and it exited with 0.
- A chloride that's written this way stays in too. If hydrogen chloride is listed, it's removed under that name instead.

**2. An atom with a zero-order bond gets too few implied hydrogens, which splits a group.**
- Input: an empty salt list, and two records of cisplatin, `N[Pt](Cl)(Cl)N`, with an `M  ZBO` line that sets both N-Pt bonds to order 0. The second has three hydrogens drawn on each nitrogen, and the first has none.
- Right answer: groups 1, 1. A bond of order 0 takes the place of no hydrogen, so each nitrogen has three. NOTES.md says that hydrogens count alike, drawn or implied, and neither of its exceptions applies.
- The program gave 1, 2, with `--parent` and without, and exited with 0.

### For the owner to decide
Each of these was seen, and may be wanted. Each run exited with 0, and gave no warning.
1. **Should an abbreviation's label count when its atoms aren't drawn?** Two records of a nitrogen bonded to `*` share a group, though a SUP Sgroup calls one `*` Boc and the other Fmoc. Aliases would keep them apart.
2. **Should an Sgroup's text be left as it was after stripping?** Sodium acetate with the abbreviation `COONa` loses its sodium and keeps that label. And in `CO.N~[Pt](Cl)Cl`, a data Sgroup `MRV_COORDINATE_BOND_TYPE` whose `M  SED` line says `2`, for the N-Pt bond, still says `2` once the methanol has gone. Bond 2 is then Pt-Cl.
3. **Should `--parent` match the drawings of a cation whose charge is shared?** `C[N+]1=CN(CC)C=C1` and `CN1C=[N+](CC)C=C1` are one imidazolium ion, in two groups. The salt `C[N+]1=CNC=C1.[Cl-]` misses its base, `CN1C=NC=C1`, and so does metformin's with the charge on NMe2. That follows step 2, but README.md says "all its salts and drawings", and its limits leave this out.
4. **Should a lone H+ go with its anion?** With `--parent` and HCl listed, `CN.[H+].[Cl-]` is left as `CN.[H+]`, apart from `CN`. With sodium and carbonic acid listed too, `[H+].[Na+].[O-]C(=O)[O-]` and `[H+].[Cl-]` both become a bare H+, in one group.
5. **Should symbols in capitals be read as elements, or refused?** `CL` and `NA` stay in though chloride and sodium are listed, and the rows say `unchanged`. Chloroethane with `CL` is apart from chloroethane with `Cl`.
6. **Should an aromatic NH that isn't drawn get a warning?** README.md says to draw it, but not that the record may join another compound. With `--parent`, phthalhydrazide as `O=c1nnc(=O)c2ccccc12` is grouped with `O=C1N=NC(=O)C2=CC=CC=C12`, which has two hydrogens fewer.
7. **Should these drawings match?** Triethylgermane with its Ge-H drawn and undrawn is in two groups, though germanium is hardly a metal. So is cisplatin as in bug 2, with bonds of type 8 in place of `M  ZBO`. Without `--parent`, so is aromatic thiophene with its sulfur's valence stated as 2 and unstated.
8. **Should `--name-field` fall back on the title for an empty value, and warn if no record has the field?** An empty `ID` gives a row with no name. `--name-field id`, for `ID`, names every row by its title.
9. **Should names that aren't UTF-8 be kept distinct?** With a list in Windows-1251, each letter of a name becomes U+FFFD, so two names of one length for one fragment are given as one.

### What was tried, and held
- 12,000 records with aliases, queries and overlapping Sgroups on the drug, and labels and Sgroups with children on its salts, with `--parent` and without. Atoms, bonds, lines and Sgroup numbers were shuffled. Each output was byte for byte a separate model's, and no group was split.
- 4,000 mixtures of rings and cages whose atoms look alike, half of them bonded to a metal, in three numberings each. No group was split.
- A million different records took about 22 s and 1.3 GB, with `--parent` and without. A 200 MB value, a million fields in a record, and 30,000 molfiles in one run each took under a second.
- A list that has water under 300 names puts them all in every hydrate's row, as asked. That made a 1 GB table of 100,000 records.
- 200,000 skipped records with a stalled reader on standard error: each was named. An empty line after each `$$$$` has the later records skipped and reported.
- Both outputs on one terminal, outputs appended to a log, closed streams, a file size limit, folders given as files, and file names with commas, quotes or line ends.

## 2027-01-09, at b6c13b8
Three bugs were found. None was seen to move a charge or a bond, empty a record or make a false match. Structures are given here as SMILES, and were run as V2000 records. Lower case means bonds of type 4.

### Bugs, worst first
**1. A charged carbon with aromatic bonds loses its implied hydrogen, which splits a group.**
- Input: an empty salt list, and three records of ferrocene. The first is `[Fe+2].[cH-]1cccc1.[cH-]1cccc1`, with no hydrogen drawn and no valence stated. The second is the same, with its ten hydrogens drawn. The third is `[Fe+2].[CH-]1C=CC=C1.[CH-]1C=CC=C1`, with none drawn.
- Right answer: groups 1, 1, 2, and with `--parent` 1, 1, 1. NOTES.md says that hydrogens count alike, drawn or implied, and makes no exception for carbon. README.md says that a ring's drawings match with `--parent`.
- The program gave 1, 2, 3, and with `--parent` 1, 2, 2. It exited with 0.
- Tropylium, `[cH+]1cccccc1`, fares the same. With `--parent`, `Cp1cccc1` is also kept from `CP1C=CC=C1`, and `[te]1cccc1` from `[Te]1C=CC=C1`, though neither is among README.md's limits.

**2. A data value is cut in two if a line of spaces comes before a line that starts with `>`.**
- Input: any record with the field `> <NOTE>\nassay\n \n>98% pure\n\n`. Its third line is one space.
- Right answer: the same bytes. NOTES.md says that data fields pass through, and they do if the last line is `98% pure`.
- The program wrote `> <NOTE>\nassay\n \n\n>98% pure\n\n`, and exited with 0. The added empty line ends NOTE, so `>98% pure` is no longer in its value, and reads as a field's header.

**3. `--name-field` is ignored for a record that's skipped for its atom or bond tables.**
- Input: `--name-field ID`, and a record with a blank title, the whole field `> <ID>\nA1\n\n`, and either a bond of type 9 or a counts line that says V3000.
- Right answer: its row is named `A1`. README.md says that only a record without the field goes by its title, and these are the rows that a user has to follow up.
- The program left the name empty: `,,c.sdf,1,,,skipped: only V2000 records are supported`. The file, the record's number and exit code 1 were right.

### For the owner to decide
Each of these was seen, and may be wanted. Limits that a ticket has already accepted aren't repeated.
1. **Should a repeated `--salts` be refused?** `-s salts.sdf -s solvents.sdf` drops the first list without a word, so samples/catalog.sdf has 1 record stripped in place of 3, with exit code 0. The dropped list isn't an input any more, so `-o salts.sdf` overwrites it.
2. **Should a salt that's drawn without charges keep its acid or base?** README.md warns of this, but not that it merges groups. With pyridine and triethylamine as solvents, both hydrochlorides become HCl and share its group. With water and acetic acid, `[Na].O` and `[Na].CC(=O)O` are both grouped with sodium metal.
3. **Should a record be stripped to a bare metal ion?** If chloride and acetate are listed and magnesium isn't, magnesium chloride and acetate both become `[Mg+2]`, in one group. With `--parent`, listing water adds magnesium oxide to it.
4. **Should data fields that number atoms get a warning?** They pass through, so after `Cl.CN` loses its HCl, a `PUBCHEM_MMFF94_PARTIAL_CHARGES` field puts the chlorine's charge on the carbon, and names an atom 3 that's no longer there.
5. **Should overruled charges get a warning?** A record with charges in its columns, an `M  RAD` line and no `M  CHG` line is written with no charges, and its listed Na+ stays in as Na. That follows the format and NOTES.md.
6. **Should a listed salt stay in because of a label or brackets?** Water with the alias `H2O` stays, and so does the Na+ inside sodium polyacrylate's SRU brackets. Both rows say `unchanged`.
7. **Should wet ethanol be grouped with dry?** It isn't, as NOTES.md's open question says.
8. **Should a value of `$$$$`, such as a price band, end its record?** The record is written without that value or its later fields, and its row shows no damage. The run does exit with 1, but blames a record that doesn't exist, so later records' numbers are one too high.
9. **Should one pipe be refused as two inputs?** With `-s /dev/stdin --solvents /dev/stdin`, the second list is empty, and the run exits with 0.

### What was tried, and held
- 20,000 random mixtures against a separate model, each with and without `--parent` and `--solvents`: groups, names, statuses, `charge`, `copies`, and the written atoms, bonds and charges.
- 400 graphs whose atoms all look alike, against another matcher. Large lattices, a 997-atom peptide and a salt with 998 waters each took under 0.2 s for ten shuffled records.
- 200,000 records with random damage. None caused a panic, each was written or reported, and cleaning the output again changed nothing.
- A catalog cut at every byte, given twice, gzipped, in UTF-16, with CR line ends, and piped from the program itself. A molfile inside a data field, and titles that look like `M  END` or a field's header.
- Outputs that reach an input through a link or a descriptor, a full or closed standard output, and an input that's replaced or emptied during a run. A killed run leaves the old output whole, with a hidden `.saving~` file beside it.
