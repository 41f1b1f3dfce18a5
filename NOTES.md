# Notes

## Open questions
The spec leaves these open. Where two answers were possible, the one that never merges two different compounds was chosen.

1. **What form has the salt list?** It's an SDF file, so it can be drawn with the tools that made the catalogs.
2. **What if every fragment of a record is listed,** as in sodium acetate? The record is kept whole. Keeping only the largest fragment would be a guess about which one was meant.
3. **Is a charged form the same as the neutral one?** No. Nothing is neutralized, so the sodium and potassium salts of an acid are grouped together, but not with the free acid. The list needs both HCl and chloride.
4. **Are two Kekulé drawings of a ring the same?** Only if their bonds match one for one. So the two drawings of o-xylene, a drawing with aromatic bonds, and tautomers all stay apart.
5. **Are two copies of a compound the same as one,** as is left of a calcium salt? No. Both copies are kept, and both count.
6. **Does it matter whether hydrogens are drawn?** No. What counts is how many each atom has, drawn or implied, so `O` in the list removes `H-O-H`.

## Rules that must always hold
1. Every charge and every bond is on the same atoms after renumbering as before.
2. The counts line says exactly how many atom lines and bond lines follow it.
3. A record is never stripped to nothing.
4. Only whole fragments that are on my list are removed.
5. Two records are grouped only after an atom-for-atom match is found.
6. Records with the same atoms and bonds are grouped, however they're numbered or arranged in space.
7. No record goes missing without my being told, and my input files are never overwritten.
