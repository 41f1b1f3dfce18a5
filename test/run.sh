#!/bin/sh
# Tries the built program, $PROGRAM, on the samples and through pipes. It runs in an empty folder.
# The runs that have to be refused are in inputs.py and outputs.py.
set -eu

samples=$(dirname "$0")/../samples
cp "$samples"/*.sdf .

"$PROGRAM" catalog.sdf --salts salts.sdf --out clean.sdf --groups groups.csv --name-field ID
diff - groups.csv <<'END'
group,group_size,file,record,name,removed,status
1,2,catalog.sdf,1,C-1,,unchanged
1,2,catalog.sdf,3,C-3,hydrogen chloride; water,stripped
2,2,catalog.sdf,2,C-2,sodium,stripped
2,2,catalog.sdf,4,C-4,potassium,stripped
3,1,catalog.sdf,5,C-5,,kept whole: every fragment is listed
END

# This is README.md's example.
"$PROGRAM" catalog.sdf --salts salts.sdf --parent --out /dev/null --groups parents.csv
diff - parents.csv <<'END'
group,group_size,file,record,name,removed,status,charge,copies
1,2,catalog.sdf,1,glycine,,unchanged,0,1
1,2,catalog.sdf,3,glycine hydrochloride hydrate,chloride or hydrogen chloride; water,stripped,0,1
2,2,catalog.sdf,2,sodium propanoate,sodium,stripped,-1,1
2,2,catalog.sdf,4,potassium propanoate,potassium,stripped,-1,1
3,1,catalog.sdf,5,sodium chloride,,kept whole: every fragment is listed,0,1
END

"$PROGRAM" forms.sdf --salts salts.sdf --out /dev/null --groups forms.csv --parent
diff - forms.csv <<'END'
group,group_size,file,record,name,removed,status,charge,copies
1,4,forms.sdf,1,nicotinic acid,,unchanged,0,1
1,4,forms.sdf,2,sodium nicotinate,sodium,stripped,-1,1
1,4,forms.sdf,3,calcium nicotinate,calcium,stripped,-2,2
1,4,forms.sdf,4,nicotinic acid hydrochloride,chloride or hydrogen chloride,stripped,1,1
END

"$PROGRAM" reagents.sdf --salts salts.sdf --solvents solvents.sdf --out /dev/null --groups reagents.csv
diff - reagents.csv <<'END'
group,group_size,file,record,name,removed,status
1,2,reagents.sdf,1,sodium acetate,,kept whole: every fragment is listed
1,2,reagents.sdf,2,sodium acetate trihydrate,water; water; water,all salt: solvents removed
2,2,reagents.sdf,3,calcium chloride dihydrate,water; water,all salt: solvents removed
2,2,reagents.sdf,4,calcium chloride,,kept whole: every fragment is listed
3,1,reagents.sdf,5,water,,kept whole: every fragment is listed
END

# Cleaning the output again changes nothing.
cat clean.sdf | "$PROGRAM" /dev/stdin -s salts.sdf > again.sdf
diff clean.sdf again.sdf

# Either output may be a link, a pipe or a device.
ln -s new.sdf early
"$PROGRAM" catalog.sdf -s salts.sdf -o early -g /dev/null
cmp new.sdf clean.sdf
"$PROGRAM" catalog.sdf -s salts.sdf -o /dev/null -g /dev/stdout --name-field ID | cmp - groups.csv

# An output may be a pipe that has no name, as `>(cmd)` makes.
"$PROGRAM" salts.sdf -s salts.sdf -o named.sdf -g named.csv
"$PROGRAM" salts.sdf -s salts.sdf -o named.sdf -g /dev/fd/3 3>&1 > /dev/null | cmp - named.csv
