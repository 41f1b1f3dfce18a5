// Which records share a group.
import server/scenarios
import /src/drawing { bicyclopentyl_bonds, decalin_bonds, draw, sgroup }
import /src/main { ethanol, in_group, kept_whole, rows_for, run_on, sdf, water, with_tool }

test "records are grouped by what remains" with scenarios {
  with_tool(() => {
    ether = draw("C O C", "1-2 2-3")
    hydrate = draw("O O H C C", "2-3 2-4 5-4")
    expect run_on(sdf([ethanol(), ether, hydrate])).stdout
      == ethanol()
        + in_group(1)
        + ether
        + in_group(2)
        + draw("O H C C", "1-2 1-3 4-3")
        + in_group(1)
  })
}

test "drawing its hydrogens doesn't put ferrocene or cisplatin in another group" with scenarios {
  with_tool(() => {
    ferrocene = "Fe:2 C:5 C C C C C:5 C C C C"
    rings = "2:3 3:4 4:5 5:6 2:6 7:8 8:9 9:10 10:11 7:11"
    ring_hydrogens = List.filled_by(10, at => "{at + 2}-{at + 12}").join(" ")
    (tropylium, seven) = ("C:3 C C C C C C", "1:2 2:3 3:4 4:5 5:6 6:7 1:7")
    (cisplatin, square) = ("N Pt Cl Cl N", "1-2 2-3 2-4 2-5")
    dative = "M  ZBO  2   1   0   4   0"
    catalog = [
      draw(ferrocene, rings),
      draw(ferrocene + " H".repeat(10), "{rings} {ring_hydrogens}"),
      draw(ferrocene, "2-3 3=4 4-5 5=6 2-6 7-8 8=9 9-10 10=11 7-11"),
      draw(tropylium, seven),
      draw("{tropylium} H", "{seven} 1-8"),
      draw(tropylium, "1-2 2=3 3-4 4=5 5-6 6=7 1-7"),
      draw(cisplatin, square, dative),
      draw(cisplatin + " H".repeat(6), "{square} 1-6 1-7 1-8 5-9 5-10 5-11", dative),
      draw(cisplatin, square),
      // The phenyl and furyl anions have no hydrogen on their charged carbons.
      draw("C:5 C C C C C", "1:2 2:3 3:4 4:5 5:6 1:6"),
      draw("C:5 C C C C C", "1=2 2-3 3=4 4-5 5=6 1-6"),
      draw("C:5 C C C O", "1:2 2:3 3:4 4:5 1:5"),
      draw("C:5 C C C O", "1=2 2-3 3=4 4-5 1-5"),
    ]

    (flags, groups) =
      each(("", "1 1 2 3 3 4 5 5 6 7 8 9 10"), ("--parent", "1 1 1 2 2 2 3 3 4 5 5 6 6"))
    expect rows_for(catalog, [], flags).map(row => row.cut(',').0).join(" ") == groups
  })
}

test "a whole monomer in SRU brackets is a polymer, but x H2O is still water" with scenarios {
  with_tool(() => {
    pvc = sgroup(1, "SRU", [1, 2, 3], "n")
    wet_pvc = sgroup(1, "SRU", [1], "x") + "\n" + sgroup(2, "SRU", [2, 3, 4], "n")
    wet = sgroup(1, "SRU", [4], "x")
    catalog = [
      draw("C C Cl", "1=2 2-3", title: "vinyl chloride"),
      draw("C C Cl", "1=2 2-3", pvc, title: "PVC"),
      draw("O Cl C C", "2-3 3=4", wet_pvc, title: "wet PVC"),
      draw("C C Cl O", "1=2 2-3", wet, title: "wet vinyl chloride"),
    ]

    expect rows_for(catalog, [water()]) == [
      "1,2,c.sdf,1,vinyl chloride,,unchanged",
      "1,2,c.sdf,4,wet vinyl chloride,water,stripped",
      "2,2,c.sdf,2,PVC,,unchanged",
      "2,2,c.sdf,3,wet PVC,water,stripped",
    ]
  })
}

test "a polymer that's kept whole isn't grouped with its monomer" with scenarios {
  with_tool(() => {
    peg = sgroup(1, "SRU", [1, 2, 3, 4], "n")
    glycol = draw("O C C O", "1-2 2-3 3-4", title: "glycol")
    expect rows_for([glycol, draw("O C C O", "1-2 2-3 3-4", peg, title: "PEG")], [glycol])
      == ["1,1,c.sdf,1,glycol,,{kept_whole}", "2,1,c.sdf,2,PEG,,{kept_whole}"]
  })
}

test "Boc isn't Fmoc, though each is only a label on a placeholder atom" with scenarios {
  with_tool(() => {
    (amine, acid) = ("1-2 2-3", "1-2 2=3 2-4")
    carboxyl = "M  STY  1   1 SUP\nM  SAL   1  3   2   3   4\nM  SBL   1  1   1\nM  SMT   1 COOH"
    catalog = [
      draw("C N *", amine, "{sgroup(1, "SUP", [3], "Boc")}\nM  SBL   1  1   2", "Boc"),
      draw("C N *", amine, "{sgroup(1, "SUP", [3], "Fmoc")}\nM  SBL   1  1   2", "Fmoc"),
      draw(
        "O * N C",
        "2-3 3-4",
        "{sgroup(7, "SUP", [2], "Boc")}\nM  SBL   7  1   1",
        "Boc hydrate",
      ),
      draw("C N *", amine, title: "no label"),
      draw("C C O O", acid, title: "acetic acid"),
      draw("C C O O", acid, carboxyl, "abbreviated"),
      draw("C C O O R", acid, sgroup(1, "SUP", [5], "TFA"), "with TFA"),
      draw("C C O O R", acid, sgroup(1, "SUP", [5], "resin"), "with resin"),
    ]

    salts = [water(), draw("R", "", sgroup(1, "SUP", [1], "TFA"), "trifluoroacetic acid")]
    expect rows_for(catalog, salts) == [
      "1,2,c.sdf,1,Boc,,unchanged",
      "1,2,c.sdf,3,Boc hydrate,water,stripped",
      "2,1,c.sdf,2,Fmoc,,unchanged",
      "3,1,c.sdf,4,no label,,unchanged",
      "4,3,c.sdf,5,acetic acid,,unchanged",
      "4,3,c.sdf,6,abbreviated,,unchanged",
      "4,3,c.sdf,7,with TFA,trifluoroacetic acid,stripped",
      "5,1,c.sdf,8,with resin,,unchanged",
    ]
  })
}

test "an isotope's spellings share a group, but decalin and bicyclopentyl don't" with scenarios {
  with_tool(() => {
    carbons = "C ".repeat(10)
    catalog = [
      draw("C O", "1-2", "M  ISO  1   1  13", "mass line"),
      draw("O C", "1-2", title: "mass column").replace("C   0", "C   1"),
      draw("C O", "1-2", title: "methanol"),
      draw("C O H", "1-2 2-3", "M  ISO  1   3   2", "hydrogen 2"),
      draw("C O D", "1-2 2-3", title: "D"),
      draw(carbons, "1-2 2-3 3-4 4-5 5-6 6-7 7-8 8-9 4-9 9-10 1-10", title: "decalin"),
      draw(carbons, bicyclopentyl_bonds, title: "bicyclopentyl"),
      draw("{carbons} O", decalin_bonds, title: "wet decalin"),
    ]

    expect rows_for(catalog, [water()]) == [
      "1,2,c.sdf,1,mass line,,unchanged",
      "1,2,c.sdf,2,mass column,,unchanged",
      "2,1,c.sdf,3,methanol,,unchanged",
      "3,2,c.sdf,4,hydrogen 2,,unchanged",
      "3,2,c.sdf,5,D,,unchanged",
      "4,2,c.sdf,6,decalin,,unchanged",
      "4,2,c.sdf,8,wet decalin,water,stripped",
      "5,1,c.sdf,7,bicyclopentyl,,unchanged",
    ]
  })
}

test "an alias or a polymer's brackets keep water in and a compound apart" with scenarios {
  with_tool(() => {
    (either_way, head_to_tail) = ("\nM  SCN  1   1 EU ", "\nM  SCN  1   1 HT ")
    catalog = [
      draw("C N", "1-2", title: "methylamine"),
      draw("C N O", "1-2", "A    3\nH2O", "water with an alias"),
      draw("C N O", "1-2", sgroup(1, "MON", [3]), "water in MON"),
      draw("O C N", "2-3", sgroup(1, "GEN", [1]), "water in GEN"),
      draw("C N", "1-2", sgroup(1, "GEN", [1, 2]), "in GEN"),
      draw("C N", "1-2", sgroup(1, "MON", [1, 2]), "in MON"),
      draw("C N", "1-2", sgroup(1, "SRU", [1, 2], "n"), "in SRU"),
      draw("O C N", "2-3", sgroup(1, "SRU", [1, 2, 3], "n") + either_way, "wet in SRU EU"),
      draw("C N", "1-2", sgroup(1, "SRU", [1, 2], "n") + head_to_tail, "in SRU HT"),
    ]

    expect rows_for(catalog, [water()]) == [
      "1,3,c.sdf,1,methylamine,,unchanged",
      "1,3,c.sdf,4,water in GEN,water,stripped",
      "1,3,c.sdf,5,in GEN,,unchanged",
      "2,1,c.sdf,2,water with an alias,,unchanged",
      "3,1,c.sdf,3,water in MON,,unchanged",
      "4,1,c.sdf,6,in MON,,unchanged",
      "5,2,c.sdf,7,in SRU,,unchanged",
      "5,2,c.sdf,8,wet in SRU EU,water,stripped",
      "6,1,c.sdf,9,in SRU HT,,unchanged",
    ]
  })
}
