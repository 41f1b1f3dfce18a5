#!/bin/sh
# Tries the built program, $PROGRAM, on the samples and through pipes. It runs in an empty folder.
set -eu

samples=$(dirname "$0")/../samples
cp "$samples"/*.sdf .

"$PROGRAM" catalog.sdf --salts salts.sdf --out clean.sdf --groups groups.csv --name-field ID
diff - groups.csv <<'END'
group,group_size,file,record,name,removed,status
1,2,catalog.sdf,1,C-1,,unchanged
1,2,catalog.sdf,3,C-3,hydrogen chloride; water,stripped
2,2,catalog.sdf,2,C-2,sodium,stripped
2,2,catalog.sdf,4,C-4,potassium,stripped
3,1,catalog.sdf,5,C-5,,kept whole: every fragment is listed
END

"$PROGRAM" forms.sdf --salts salts.sdf --out /dev/null --groups forms.csv --parent
diff - forms.csv <<'END'
group,group_size,file,record,name,removed,status,charge,copies
1,4,forms.sdf,1,nicotinic acid,,unchanged,0,1
1,4,forms.sdf,2,sodium nicotinate,sodium,stripped,-1,1
1,4,forms.sdf,3,calcium nicotinate,calcium,stripped,-2,2
1,4,forms.sdf,4,nicotinic acid hydrochloride,chloride or hydrogen chloride,stripped,1,1
END

"$PROGRAM" reagents.sdf --salts salts.sdf --solvents solvents.sdf --out /dev/null --groups reagents.csv
diff - reagents.csv <<'END'
group,group_size,file,record,name,removed,status
1,2,reagents.sdf,1,sodium acetate,,kept whole: every fragment is listed
1,2,reagents.sdf,2,sodium acetate trihydrate,water; water; water,all salt: solvents removed
2,2,reagents.sdf,3,calcium chloride dihydrate,water; water,all salt: solvents removed
2,2,reagents.sdf,4,calcium chloride,,kept whole: every fragment is listed
3,1,reagents.sdf,5,water,,kept whole: every fragment is listed
END

# Cleaning the output again changes nothing.
cat clean.sdf | "$PROGRAM" /dev/stdin -s salts.sdf > again.sdf
diff clean.sdf again.sdf

# A file that's redirected to standard input is an input too.
code=0
"$PROGRAM" /dev/stdin -s salts.sdf -o catalog.sdf < catalog.sdf 2> err || code=$?
[ "$code" = 2 ]
grep -q 'is an input' err

# So is a file that an output is linked to.
ln -s catalog.sdf soft
ln catalog.sdf hard
for link in soft hard; do
  for flag in -o -g; do
    code=0
    "$PROGRAM" catalog.sdf -s salts.sdf "$flag" "$link" > /dev/null 2> err || code=$?
    [ "$code" = 2 ]
    grep -q 'is an input' err
  done
done
cmp catalog.sdf "$samples/catalog.sdf"

# The two outputs can't be one file under two names, even if it doesn't exist yet.
ln -s new.sdf early
for outputs in "-o new.sdf -g early" "-o early -g new.sdf"; do
  code=0
  "$PROGRAM" catalog.sdf -s salts.sdf $outputs 2> err || code=$?
  [ "$code" = 2 ]
  grep -q 'different files' err
done

# Either output may be a link, a pipe or a device.
"$PROGRAM" catalog.sdf -s salts.sdf -o early -g /dev/null
cmp new.sdf clean.sdf
"$PROGRAM" catalog.sdf -s salts.sdf -o /dev/null -g /dev/stdout --name-field ID | cmp - groups.csv

# Standard output is an output too, wherever the shell sent it.
code=0
"$PROGRAM" catalog.sdf -s salts.sdf -g both > both 2> err || code=$?
[ "$code" = 2 ]
grep -q 'different files' err

code=0
"$PROGRAM" catalog.sdf -s salts.sdf >> catalog.sdf 2> err || code=$?
[ "$code" = 2 ]
grep -q 'is an input' err
cmp catalog.sdf "$samples/catalog.sdf"

# An output may be a pipe that has no name, as `>(cmd)` makes.
"$PROGRAM" salts.sdf -s salts.sdf -o named.sdf -g named.csv
"$PROGRAM" salts.sdf -s salts.sdf -o named.sdf -g /dev/fd/3 3>&1 > /dev/null | cmp - named.csv

# One pipe can't hold both lists, since the first would leave nothing for the second.
code=0
cat salts.sdf | "$PROGRAM" catalog.sdf -s /dev/stdin --solvents /dev/stdin > out 2> err || code=$?
[ "$code" = 2 ]
[ ! -s out ]
