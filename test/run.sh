#!/bin/sh
# Tries the built program, $PROGRAM, on the samples and through pipes. It runs in an empty folder.
set -eu

samples=$(dirname "$0")/../samples
cp "$samples/catalog.sdf" "$samples/salts.sdf" .

"$PROGRAM" catalog.sdf --salts salts.sdf --out clean.sdf --groups groups.csv --name-field ID
diff - groups.csv <<'END'
group,group_size,file,record,name,removed,status
1,2,catalog.sdf,1,C-1,,unchanged
1,2,catalog.sdf,3,C-3,hydrogen chloride; water,stripped
2,2,catalog.sdf,2,C-2,sodium,stripped
2,2,catalog.sdf,4,C-4,potassium,stripped
3,1,catalog.sdf,5,C-5,,kept whole: every fragment is listed
END

# Cleaning the output again changes nothing.
cat clean.sdf | "$PROGRAM" /dev/stdin -s salts.sdf > again.sdf
diff clean.sdf again.sdf

# A file that's redirected to standard input is an input too.
code=0
"$PROGRAM" /dev/stdin -s salts.sdf -o catalog.sdf < catalog.sdf 2> err || code=$?
[ "$code" = 2 ]
grep -q 'is an input' err
