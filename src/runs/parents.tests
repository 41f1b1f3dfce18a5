// What --parent removes and groups.
import server/scenarios
import /src/drawing { draw, with_valence }
import /src/main { kept_whole, rows_for, water, with_tool }

test "with --parent, an acid or a base is grouped with its salts" with scenarios {
  with_tool(() => {
    betaine = "1-2 2-3 2-4 2-5 5-6 6=7 6-8"
    catalog = [
      draw("C C C O O", "1-2 2-3 3=4 3-5", title: "propanoic acid"),
      draw("Na:3 C C C O O:5", "2-3 3-4 4=5 4-6", title: "sodium propanoate"),
      draw("N C C O O", "1-2 2-3 3=4 3-5", title: "glycine"),
      draw("N:3 C C O O:5", "1-2 2-3 3=4 3-5", title: "glycine zwitterion"),
      draw("N:3 H H H C C O O Cl:5", "1-2 1-3 1-4 1-5 5-6 6=7 6-8", title: "glycinium chloride"),
      draw("C N:3 C C C C O O:5", betaine, title: "betaine"),
      draw("C N:3 C C C C O O Cl:5", betaine, title: "betaine hydrochloride"),
      draw("C C", "1-2", title: "ethane"),
      draw("C C:5 Na:3", "1-2", title: "ethylsodium"),
    ]

    salts = [draw("Na:3", title: "sodium"), draw("Cl", title: "hydrogen chloride")]
    expect rows_for(catalog, salts, "--parent") == [
      "1,2,c.sdf,1,propanoic acid,,unchanged,0,1",
      "1,2,c.sdf,2,sodium propanoate,sodium,stripped,-1,1",
      "2,3,c.sdf,3,glycine,,unchanged,0,1",
      "2,3,c.sdf,4,glycine zwitterion,,unchanged,0,1",
      "2,3,c.sdf,5,glycinium chloride,hydrogen chloride,stripped,1,1",
      "3,2,c.sdf,6,betaine,,unchanged,0,1",
      "3,2,c.sdf,7,betaine hydrochloride,hydrogen chloride,stripped,1,1",
      "4,1,c.sdf,8,ethane,,unchanged,0,1",
      "5,1,c.sdf,9,ethylsodium,sodium,stripped,-1,1",
    ]
  })
}

test "with --parent, a ring's drawings are grouped, but not its tautomers" with scenarios {
  with_tool(() => {
    catalog = [
      draw("C C C C C C C O", "1-2 2=3 3-4 4=5 5-6 6=7 2-7 7-8", title: "o-cresol"),
      draw("C C C O C C C C", "1-2 2=3 3-4 3-5 5=6 6-7 7=8 2-8", title: "o-cresol shifted"),
      draw("C C C C C C C O", "1-2 2:3 3:4 4:5 5:6 6:7 2:7 7-8", title: "o-cresol aromatic"),
      draw("C C C O C C C C", "1-2 2=3 3-4 3-5 5=6 6-7 7-8 2-8", title: "a dihydrocresol"),
      draw("C C S C C", "1=2 2-3 3-4 4=5 1-5", title: "thiophene"),
      draw("C C C S C", "1:2 2:3 3:4 4:5 1:5", title: "thiophene aromatic"),
      draw("C C N C C", "1=2 2-3 3-4 4=5 1-5", title: "pyrrole"),
      draw("C C C N H C", "1:2 2:3 3:4 4-5 4:6 1:6", title: "pyrrole aromatic"),
      draw("C C C N C", "1:2 2:3 3:4 4:5 1:5", title: "pyrrole with no H drawn"),
      draw("O C C C C C N", "1-2 2=3 3-4 4=5 5-6 6=7 2-7", title: "2-hydroxypyridine"),
      draw("O C C C C C N", "1=2 2-3 3=4 4-5 5=6 6-7 2-7", title: "2-pyridone"),
    ]

    expect rows_for(catalog, [water()], "--parent") == [
      "1,3,c.sdf,1,o-cresol,,unchanged,0,1",
      "1,3,c.sdf,2,o-cresol shifted,,unchanged,0,1",
      "1,3,c.sdf,3,o-cresol aromatic,,unchanged,0,1",
      "2,1,c.sdf,4,a dihydrocresol,,unchanged,0,1",
      "3,2,c.sdf,5,thiophene,,unchanged,0,1",
      "3,2,c.sdf,6,thiophene aromatic,,unchanged,0,1",
      "4,2,c.sdf,7,pyrrole,,unchanged,0,1",
      "4,2,c.sdf,8,pyrrole aromatic,,unchanged,0,1",
      "5,1,c.sdf,9,pyrrole with no H drawn,,unchanged,0,1",
      "6,1,c.sdf,10,2-hydroxypyridine,,unchanged,0,1",
      "7,1,c.sdf,11,2-pyridone,,unchanged,0,1",
    ]
  })
}

test "a fragment is only removed for its parent with --parent" with scenarios {
  with_tool(() => {
    (tosylate, choline) = ("4-5 5:6 6:7 7:8 8:9 9:10 5:10 8-11", "1-2 2-3 2-4 2-5 5-6 6-7")
    catalog = [
      draw("C C N Cl", "1-2 2-3", title: "ethylamine hydrochloride"),
      draw(
        "C C N:3 C C C C C C C S O O O:5",
        "1-2 2-3 {tosylate} 11=12 11=13 11-14",
        title: "ethylammonium tosylate",
      ),
      draw("C N:3 C C C C O O:5", choline, title: "choline hydroxide"),
      draw("C N:3 C C C C O Cl:5", choline, title: "choline chloride"),
      draw("C C O O:5 Na:3", "1-2 2=3 2-4", title: "sodium acetate"),
      draw("C C N H O H", "1-2 2-3 4-5 5-6", "M  ISO  2   4   2   6   2", "ethylamine in D2O"),
    ]

    tosic_acid = "1-2 2=3 3-4 4=5 5-6 6=7 2-7 5-8 8=9 8=10 8-11"
    salts = [
      draw("Cl:5", title: "chloride"),
      draw("C C C C C C C S O O O", tosic_acid, title: "tosic acid"),
      draw("Cl", title: "hydrogen chloride"),
      water(),
      draw("C C O O", "1-2 2=3 2-4", title: "acetic acid"),
      draw("Na:3", title: "sodium"),
    ]

    expect rows_for(catalog, salts, "--parent") == [
      "1,2,c.sdf,1,ethylamine hydrochloride,chloride or hydrogen chloride,stripped,0,1",
      "1,2,c.sdf,2,ethylammonium tosylate,tosic acid,stripped,1,1",
      "2,2,c.sdf,3,choline hydroxide,water,stripped,1,1",
      "2,2,c.sdf,4,choline chloride,chloride or hydrogen chloride,stripped,1,1",
      "3,1,c.sdf,5,sodium acetate,,{kept_whole},0,1",
      "4,1,c.sdf,6,ethylamine in D2O,,unchanged,0,1",
    ]

    expect rows_for(catalog, salts) == [
      "1,1,c.sdf,1,ethylamine hydrochloride,hydrogen chloride,stripped",
      "2,1,c.sdf,2,ethylammonium tosylate,,unchanged",
      "3,1,c.sdf,3,choline hydroxide,,unchanged",
      "4,1,c.sdf,4,choline chloride,chloride,stripped",
      "5,1,c.sdf,5,sodium acetate,sodium,stripped",
      "6,1,c.sdf,6,ethylamine in D2O,,unchanged",
    ]
  })
}

test "with --parent, copies of one parent count as one, but a mixture's don't" with scenarios {
  with_tool(() => {
    acid = "1-2 2-3 3=4 3-5"
    catalog = [
      draw("C C C O O", acid, title: "propanoic acid"),
      draw("C C C O O:5 Ca:2 O:5 C O C C O", "{acid} 7-8 8=9 8-10 10-11", title: "calcium salt"),
      draw("C C C O O C C C O O:5 Na:3", "{acid} 6-7 7-8 8=9 8-10", title: "acid sodium salt"),
      draw("C C C O O C N", "{acid} 6-7", title: "methylamine 1:1"),
      draw("C N:3 C C C O O:5", "1-2 3-4 4-5 5=6 5-7", title: "methylammonium 1:1"),
      draw("C C C O O C N C C C O O", "{acid} 6-7 8-9 9-10 10=11 10-12", title: "methylamine 2:1"),
      draw("Na:3 Na:3 O:5 S O O O:5", "3-4 4=5 4=6 4-7", title: "sodium sulfate"),
      draw("Na:3 O S O O O:5", "2-3 3=4 3=5 3-6", title: "sodium bisulfate"),
      water(),
      draw("O O", title: "two waters"),
    ]

    salts = [
      draw("Ca:2", title: "calcium"),
      water(),
      draw("Na:3", title: "sodium"),
      draw("O S O O O", "1-2 2=3 2=4 2-5", title: "sulfuric acid"),
    ]

    expect rows_for(catalog, salts, "--parent") == [
      "1,3,c.sdf,1,propanoic acid,,unchanged,0,1",
      "1,3,c.sdf,2,calcium salt,calcium; water,stripped,-2,2",
      "1,3,c.sdf,3,acid sodium salt,sodium,stripped,-1,2",
      "2,2,c.sdf,4,methylamine 1:1,,unchanged,0,1",
      "2,2,c.sdf,5,methylammonium 1:1,,unchanged,0,1",
      "3,1,c.sdf,6,methylamine 2:1,,unchanged,0,1",
      "4,1,c.sdf,7,sodium sulfate,,{kept_whole},0,1",
      "5,1,c.sdf,8,sodium bisulfate,,{kept_whole},0,1",
      "6,2,c.sdf,9,water,,{kept_whole},0,1",
      "6,2,c.sdf,10,two waters,,{kept_whole},0,2",
    ]
  })
}

test "with --parent, implied hydrogens go by rings, valences and bonds of order 0" with scenarios {
  with_tool(() => {
    (circled, plain) = ("1:2 2:3 3:4 4:5 1:5", "1-2 2=3 3-4 4=5 1-5")
    dative = "M  ZBO  1   1   0"
    catalog = [
      draw("C:5 C C C C", circled, title: "aromatic anion"),
      draw("C:5 C C C C", plain, title: "with double bonds"),
      with_valence(draw("C:5 C C C C", circled, title: "valence 3"), 3),
      draw("Fe C:5 C C C C", "1-2 2:3 3:4 4:5 5:6 2:6", dative, "on iron"),
      draw("Fe C:5 H C C C C", "1-2 2-3 2:4 4:5 5:6 6:7 2:7", dative, "on iron with H"),
      draw("S C C C C", plain, title: "thiophene"),
      with_valence(draw("S C C C C", circled, title: "valence 4"), 4),
      draw("Pt S C", "1:2 2-3", dative, "thiol"),
      draw("Pt S H C", "1:2 2-3 2-4", dative, "thiol with H"),
      with_valence(draw("S Pt C", "2:1 1-3", dative, "thiol of valence 4"), 4),
      draw("N:3 C C C C C", "1:2 2:3 3:4 4:5 5:6 1:6", title: "pyridinium"),
      draw("N C C C C C", "1=2 2-3 3=4 4-5 5=6 1-6", title: "pyridine"),
    ]

    expect rows_for(catalog, [], "--parent") == [
      "1,2,c.sdf,1,aromatic anion,,unchanged,-1,1",
      "1,2,c.sdf,2,with double bonds,,unchanged,-1,1",
      "2,1,c.sdf,3,valence 3,,unchanged,-1,1",
      "3,1,c.sdf,4,on iron,,unchanged,-1,1",
      "4,1,c.sdf,5,on iron with H,,unchanged,-1,1",
      "5,2,c.sdf,6,thiophene,,unchanged,0,1",
      "5,2,c.sdf,7,valence 4,,unchanged,0,1",
      "6,2,c.sdf,8,thiol,,unchanged,0,1",
      "6,2,c.sdf,9,thiol with H,,unchanged,0,1",
      "7,1,c.sdf,10,thiol of valence 4,,unchanged,0,1",
      "8,2,c.sdf,11,pyridinium,,unchanged,1,1",
      "8,2,c.sdf,12,pyridine,,unchanged,0,1",
    ]
  })
}

// README.md gives each of these as a limit.
test "with --parent, unlisted ions and capitals stay, and a shared charge isn't moved"
    with scenarios {
  with_tool(() => {
    imidazolium = "4-5 5-6 4-7 7=8 2-8"
    catalog = [
      draw("C N", "1-2", title: "methylamine"),
      draw("C N H:3 Cl:5", "1-2", title: "lone proton"),
      draw("C N:3 H H H CL:5", "1-2 2-3 2-4 2-5", title: "capitals"),
      draw("Mg:2 Cl:5 Cl:5", title: "magnesium chloride"),
      draw("Mg:2 O:5 H O:5 H", "2-3 4-5", title: "magnesium hydroxide"),
      draw("C N:3 C N C C C C", "1-2 2=3 3-4 {imidazolium}", title: "charge by methyl"),
      draw("C N C N:3 C C C C", "1-2 2-3 3=4 {imidazolium}", title: "charge by ethyl"),
    ]

    expect rows_for(catalog, [water(), draw("Cl", title: "hydrogen chloride")], "--parent") == [
      "1,1,c.sdf,1,methylamine,,unchanged,0,1",
      "2,1,c.sdf,2,lone proton,hydrogen chloride,stripped,1,1",
      "3,1,c.sdf,3,capitals,,unchanged,0,1",
      "4,2,c.sdf,4,magnesium chloride,hydrogen chloride; hydrogen chloride,stripped,2,1",
      "4,2,c.sdf,5,magnesium hydroxide,water; water,stripped,2,1",
      "5,1,c.sdf,6,charge by methyl,,unchanged,1,1",
      "6,1,c.sdf,7,charge by ethyl,,unchanged,1,1",
    ]
  })
}

// README.md warns of this.
test "with --parent, an undrawn aromatic N-H can make a record another compound" with scenarios {
  with_tool(() => {
    atoms = "O C N N C O C C C C C C"
    circled = "1=2 2:3 3:4 4:5 5=6 5:7 7:8 8:9 9:10 10:11 11:12 7:12 2:12"
    catalog = [
      draw(atoms, "1=2 2-3 3=4 4-5 5=6 5-7 7=8 8-9 9=10 10-11 11=12 7-12 2-12", title: "dione"),
      draw(atoms, circled, title: "phthalhydrazide"),
      draw("{atoms} H H", "{circled} 3-13 4-14", title: "with its N-H drawn"),
    ]

    expect rows_for(catalog, [], "--parent") == [
      "1,2,c.sdf,1,dione,,unchanged,0,1",
      "1,2,c.sdf,2,phthalhydrazide,,unchanged,0,1",
      "2,1,c.sdf,3,with its N-H drawn,,unchanged,0,1",
    ]
  })
}
