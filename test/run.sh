#!/bin/sh
# Tries the built program, $PROGRAM, on real files. It runs in an empty folder.
set -eu

cat > in.sdf <<'END'
water


  1  0  0  0  0  0  0  0  0  0999 V2000
    0.0000    0.0000    0.0000 O   0  0
M  END
> <SALTSTRIP_GROUP>
1

$$$$
END
: > salts.sdf

"$PROGRAM" -s salts.sdf in.sdf -o out.sdf
diff in.sdf out.sdf
cat in.sdf | "$PROGRAM" -s salts.sdf /dev/stdin -o out.sdf
diff in.sdf out.sdf

# A file that's redirected to standard input is an input too.
code=0
"$PROGRAM" -s salts.sdf /dev/stdin -o in.sdf < in.sdf 2> err || code=$?
[ "$code" = 2 ]
grep -q 'is an input' err
