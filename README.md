# saltstrip

Removes listed salts and solvents from SDF records, renumbers what's left, and groups the records that have the same atoms and bonds, whatever their arrangement in space.

Build it with `stet build`, which writes tmp/main. Then try it on the samples:

    tmp/main samples/catalog.sdf --salts samples/salts.sdf --out tmp/clean.sdf --groups tmp/groups.csv

tmp/clean.sdf has the cleaned records in their old order, each with a new data field, `SALTSTRIP_GROUP`. tmp/groups.csv has a row for every record:

    group,group_size,file,record,name,removed,status
    1,2,samples/catalog.sdf,1,glycine,,unchanged
    1,2,samples/catalog.sdf,3,glycine hydrochloride hydrate,hydrogen chloride; water,stripped
    2,2,samples/catalog.sdf,2,sodium propanoate,sodium,stripped
    2,2,samples/catalog.sdf,4,potassium propanoate,potassium,stripped
    3,1,samples/catalog.sdf,5,sodium chloride,,kept whole: every fragment is listed

| Argument | Meaning |
|-|-|
| `CATALOG...` | V2000 SDF files, which are grouped together. For a pipe, name `/dev/stdin`. |
| `-s`, `--salts FILE` | An SDF file of what to remove. Each fragment in it is listed, under its record's title. |
| `-o`, `--out FILE` | Where the records go, in place of standard output. |
| `-g`, `--groups FILE` | Where the table goes. Without this, there's none. |
| `--name-field NAME` | The data field, such as `ID`, that names a record in the table. A record without it goes by its title. |

It exits with 0 if every record was written. It exits with 1 if some were damaged or unsupported: each is named on standard error, with its line, and the rest are written. It exits with 2 if it couldn't run, as when a file is missing or the salt list is damaged.

Two atoms match if they have the same element, charge, isotope, radical and number of hydrogens, and two bonds if they have the same type. So stereoisomers are grouped, but an acid isn't grouped with its anion. [NOTES.md](NOTES.md) has the finer rules.

A million different records of 30 atoms took 43 s and 1.2 GB, since each group's structure stays in memory. A pair of 660-atom cages that were built to defeat the search took 20 s.

## What's proved
These are about a record once it has been read.
- A record that has atoms still has some after stripping.
- No bond is cut, and an atom is only removed if the structure found for its fragment has passed the check below against one on the list.
- Renumbering keeps each remaining atom with its charge, and each remaining bond between the same two atoms. It adds and loses nothing else.
- The counts line that's built for a record shows how many atom lines and bond lines are built with it, and each bond line shows its bond's atoms and type.

## What's checked on every call
- A record only joins a group after a pairing with that group's first structure passes a check: atom for atom, and bond for bond in both directions. The check is proved to accept just such pairings, and it's proved that no record joins without one.

## What's only tested
- Reading SDF, writing atom lines and charge lines, joining the lines into a file, and renumbering other property lines, such as aliases and Sgroups.
- That atoms with no path between them are found to be separate fragments.
- Reducing a fragment or a record to the structure that's compared, which includes counting hydrogens.
- That a match is found whenever there is one, so that every listed fragment goes and no group is split. The search is compared with trying every pairing.
- The table, the messages, the exit codes, and that inputs aren't overwritten.
