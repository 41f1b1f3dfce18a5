#!/usr/bin/env python3
"""Runs the built program, $PROGRAM, on a large catalog and on the largest records, with and without
--parent and --solvents.

The output is checked by this script's own reader. Two arguments set the number of compounds and the
size of the cages, as slow/full_size.sh does.
"""
import csv
import os
import random
import subprocess
import sys
import time

rng = random.Random(1)

# A molecule is a list of (symbol, charge), and a list of (first, second, order).
SALTS = [
    ([("O", 0)], []),
    ([("Na", 1)], []),
    ([("Cl", -1)], []),
    ([("C", 0), ("C", 0), ("O", 0), ("O", 0)], [(0, 1, 1), (1, 2, 2), (1, 3, 1)]),
]


def carbons(size, pairs):
    return [("C", 0)] * size, [(first, second, 1) for first, second in pairs]


def compound(number):
    """A drug-sized molecule. Its chain spells its number from the P end, so no two are alike."""
    own = random.Random(number)
    atoms = [("P", 0)] + [(["C", "N", "O", "S"][number >> 2 * at & 3], 0) for at in range(10)]
    atoms += [("Si", 0)] + [(own.choice("CCCN"), own.choice([0] * 8 + [1, -1])) for _ in range(18)]
    bonds = {(at - 1, at) for at in range(1, 12)}
    bonds |= {(own.randrange(max(11, at - 3), at), at) for at in range(12, 30)}
    bonds |= {(at, at + 5) for at in own.sample(range(12, 25), 3)}
    return atoms, [(first, second, own.choice([1, 1, 2])) for first, second in sorted(bonds)]


def cage(sides, is_twisted):
    """As in src/matching.tests, a structure that's built to defeat the search."""
    pairs = []
    for corner in range(2 * sides):
        base = 10 * corner
        for middle, choices in enumerate([(0, 0, 0), (0, 1, 1), (1, 0, 1), (1, 1, 0)]):
            pairs += [(base + 6 + middle, base + 2 * port + bit) for port, bit in enumerate(choices)]
        for bit in (0, 1):
            pairs.append((base + bit, 10 * ((corner + 2) % (2 * sides)) + 2 + bit))
            if corner % 2 == 0:
                pairs.append((base + 4 + bit, base + 14 + (bit ^ (is_twisted and corner == 0))))
    return carbons(20 * sides, pairs)


def ring(size, start=0):
    return [(start + at, start + (at + 1) % size) for at in range(size)]


def ions_on_a_mesh(side):
    """Charged carbons on aromatic paths that are many, and never close a ring of five or seven."""
    ions = (999 - side * side) // 2
    pairs = [(first, side + second) for first in range(side) for second in range(side)]
    pairs += [(2 * side + ion, (ion + step) % side) for ion in range(ions) for step in (0, 1)]
    return [("C", 0)] * (2 * side) + [("C", -1)] * ions, [(first, second, 4) for first, second in pairs]


def largest(cage_sides):
    """Different molecules, at or near the limit of 999 atoms or bonds."""
    rungs = [(at, at + 333) for at in range(333)]
    return [
        carbons(999, []),
        carbons(999, ring(999)),
        carbons(999, ring(499) + ring(500, 499)),
        carbons(999, [(0, at) for at in range(1, 999)]),
        carbons(999, [((at - 1) // 3, at) for at in range(1, 999)]),
        carbons(45, [(first, second) for first in range(45) for second in range(first)]),
        carbons(666, ring(333) + ring(333, 333) + rungs),
        carbons(666, ring(666) + rungs),
        ions_on_a_mesh(2),
        ions_on_a_mesh(22),
        cage(cage_sides, False),
        cage(cage_sides, True),
    ]


def fill_with_water(molecule):
    return [SALTS[0]] * (999 - len(molecule[0]))


def record_text(parts):
    """Shuffles the parts' atoms together. An atom's x is its place before the shuffle."""
    atoms, bonds = [], []
    for part_atoms, part_bonds in parts:
        bonds += [(len(atoms) + first, len(atoms) + second, kind) for first, second, kind in part_bonds]
        atoms += part_atoms
    order = rng.sample(range(len(atoms)), len(atoms))
    number = {atom: at + 1 for at, atom in enumerate(order)}
    lines = ["", "", "", f"{len(atoms):3}{len(bonds):3}  0  0  0  0  0  0  0  0999 V2000"]
    lines += [f"{atom:10.4f}    0.0000    0.0000 {atoms[atom][0]:3} 0" + "  0" * 11 for atom in order]
    lines += [f"{number[a]:3}{number[b]:3}{kind:3}  0" for a, b, kind in rng.sample(bonds, len(bonds))]
    lines += [f"M  CHG  1 {number[atom]:3} {atoms[atom][1]:3}" for atom in order if atoms[atom][1]]
    return "\n".join(lines) + "\nM  END\n$$$$\n"


def read_record(file):
    """Returns the next record's molecule, numbered by x, and its group."""
    lines = list(iter(lambda: next(file).rstrip("\n"), "$$$$"))
    atom_count, bond_count = int(lines[3][:3]), int(lines[3][3:6])
    atom_lines, rest = lines[4:4 + atom_count], lines[4 + atom_count:]
    x = {at + 1: int(float(line[:10])) for at, line in enumerate(atom_lines)}
    bonds = [(x[int(line[:3])], x[int(line[3:6])], int(line[6:9])) for line in rest[:bond_count]]
    charges = {}
    for line in rest[bond_count:rest.index("M  END")]:
        assert line.startswith("M  CHG"), line
        for at in range(9, len(line), 8):
            charges[x[int(line[at:at + 4])]] = int(line[at + 4:at + 8])
    atoms = sorted((x[at + 1], line[31:34].strip()) for at, line in enumerate(atom_lines))
    return ([(symbol, charges.get(atom, 0)) for atom, symbol in atoms], sorted(bonds)), int(lines[-2])


def check(name, count, molecule_of, salts_for, options):
    numbers = rng.sample(list(range(count)) * 2, count * 2)
    with open("in.sdf", "w") as file:
        for number in numbers:
            file.write(record_text([molecule_of(number)] + salts_for(molecule_of(number))))

    for option in options:
        for flags in (option, option + ["--parent"]):
            check_run(" ".join([name] + flags), flags, numbers, molecule_of)


def check_run(name, flags, numbers, molecule_of):
    start = time.time()
    command = [os.environ["PROGRAM"], "in.sdf", "-s", "salts.sdf", "-o", "out.sdf", "-g", "groups.csv"]
    subprocess.run(command + flags, check=True)
    print(f"{name}: {len(numbers)} records in {time.time() - start:.1f} s")

    groups, rows = {}, []
    with open("out.sdf") as file:
        for at, number in enumerate(numbers):
            atoms, bonds = molecule_of(number)
            group = groups.setdefault(number, len(groups) + 1)
            assert read_record(file) == ((atoms, sorted(bonds)), group), f"{name}: record {at + 1}"
            rows.append((group, 2, at + 1))
        assert file.read() == ""
    with open("groups.csv") as file:
        table = [(int(row["group"]), int(row["group_size"]), int(row["record"])) for row in csv.DictReader(file)]
        assert table == sorted(rows)


with open("salts.sdf", "w") as salts:
    salts.writelines(record_text([salt]) for salt in SALTS)

with open("solvents.sdf", "w") as solvents:
    solvents.write(record_text([SALTS[0]]))

WITH_SOLVENTS = ["--solvents", "solvents.sdf"]
compounds, sides = map(int, sys.argv[1:] or [5000, 20])
check("catalog", compounds, compound, lambda _: rng.choices(SALTS, k=rng.randrange(4)), [[], WITH_SOLVENTS])
extremes = largest(sides)
check("largest", len(extremes), extremes.__getitem__, fill_with_water, [[]])
ions = [([("Na", 1)] * count + [("Cl", -1)] * count, []) for count in (1, 2, 250, 499)]
check("all salt", len(ions), ions.__getitem__, fill_with_water, [WITH_SOLVENTS])
