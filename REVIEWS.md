# Reviews

## 2027-01-09, at b6c13b8
Three bugs were found. None was seen to move a charge or a bond, empty a record or make a false match. Structures are given here as SMILES, and were run as V2000 records. Lower case means bonds of type 4.

### Bugs, worst first
**1. A charged carbon with aromatic bonds loses its implied hydrogen, which splits a group.**
- Input: an empty salt list, and three records of ferrocene. The first is `[Fe+2].[cH-]1cccc1.[cH-]1cccc1`, with no hydrogen drawn and no valence stated. The second is the same, with its ten hydrogens drawn. The third is `[Fe+2].[CH-]1C=CC=C1.[CH-]1C=CC=C1`, with none drawn.
- Right answer: groups 1, 1, 2, and with `--parent` 1, 1, 1. NOTES.md says that hydrogens count alike, drawn or implied, and makes no exception for carbon. README.md says that a ring's drawings match with `--parent`.
- The program gave 1, 2, 3, and with `--parent` 1, 2, 2. It exited with 0.
- Tropylium, `[cH+]1cccccc1`, fares the same. With `--parent`, `Cp1cccc1` is also kept from `CP1C=CC=C1`, and `[te]1cccc1` from `[Te]1C=CC=C1`, though neither is among README.md's limits.

**2. A data value is cut in two if a line of spaces comes before a line that starts with `>`.**
- Input: any record with the field `> <NOTE>\nassay\n \n>98% pure\n\n`. Its third line is one space.
- Right answer: the same bytes. NOTES.md says that data fields pass through, and they do if the last line is `98% pure`.
- The program wrote `> <NOTE>\nassay\n \n\n>98% pure\n\n`, and exited with 0. The added empty line ends NOTE, so `>98% pure` is no longer in its value, and reads as a field's header.

**3. `--name-field` is ignored for a record that's skipped for its atom or bond tables.**
- Input: `--name-field ID`, and a record with a blank title, the whole field `> <ID>\nA1\n\n`, and either a bond of type 9 or a counts line that says V3000.
- Right answer: its row is named `A1`. README.md says that only a record without the field goes by its title, and these are the rows that a user has to follow up.
- The program left the name empty: `,,c.sdf,1,,,skipped: only V2000 records are supported`. The file, the record's number and exit code 1 were right.

### For the owner to decide
Each of these was seen, and may be wanted. Limits that a ticket has already accepted aren't repeated.
1. **Should a repeated `--salts` be refused?** `-s salts.sdf -s solvents.sdf` drops the first list without a word, so samples/catalog.sdf has 1 record stripped in place of 3, with exit code 0. The dropped list isn't an input any more, so `-o salts.sdf` overwrites it.
2. **Should a salt that's drawn without charges keep its acid or base?** README.md warns of this, but not that it merges groups. With pyridine and triethylamine as solvents, both hydrochlorides become HCl and share its group. With water and acetic acid, `[Na].O` and `[Na].CC(=O)O` are both grouped with sodium metal.
3. **Should a record be stripped to a bare metal ion?** If chloride and acetate are listed and magnesium isn't, magnesium chloride and acetate both become `[Mg+2]`, in one group. With `--parent`, listing water adds magnesium oxide to it.
4. **Should data fields that number atoms get a warning?** They pass through, so after `Cl.CN` loses its HCl, a `PUBCHEM_MMFF94_PARTIAL_CHARGES` field puts the chlorine's charge on the carbon, and names an atom 3 that's no longer there.
5. **Should overruled charges get a warning?** A record with charges in its columns, an `M  RAD` line and no `M  CHG` line is written with no charges, and its listed Na+ stays in as Na. That follows the format and NOTES.md.
6. **Should a listed salt stay in because of a label or brackets?** Water with the alias `H2O` stays, and so does the Na+ inside sodium polyacrylate's SRU brackets. Both rows say `unchanged`.
7. **Should wet ethanol be grouped with dry?** It isn't, as NOTES.md's open question says.
8. **Should a value of `$$$$`, such as a price band, end its record?** The record is written without that value or its later fields, and its row shows no damage. The run does exit with 1, but blames a record that doesn't exist, so later records' numbers are one too high.
9. **Should one pipe be refused as two inputs?** With `-s /dev/stdin --solvents /dev/stdin`, the second list is empty, and the run exits with 0.

### What was tried, and held
- 20,000 random mixtures against a separate model, each with and without `--parent` and `--solvents`: groups, names, statuses, `charge`, `copies`, and the written atoms, bonds and charges.
- 400 graphs whose atoms all look alike, against another matcher. Large lattices, a 997-atom peptide and a salt with 998 waters each took under 0.2 s for ten shuffled records.
- 200,000 records with random damage. None caused a panic, each was written or reported, and cleaning the output again changed nothing.
- A catalog cut at every byte, given twice, gzipped, in UTF-16, with CR line ends, and piped from the program itself. A molfile inside a data field, and titles that look like `M  END` or a field's header.
- Outputs that reach an input through a link or a descriptor, a full or closed standard output, and an input that's replaced or emptied during a run. A killed run leaves the old output whole, with a hidden `.saving~` file beside it.
