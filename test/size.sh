#!/bin/sh
# Decodes a run of 1,000 miles with a sample about every foot, which is five million samples.
set -eu

cat > plan <<'END'
equation 100.5 100.1
equation 250 260
start 1 0 up
roll 400
reverse
roll 400
reverse
roll 200
END
"$PROGRAM" generate plan --out log

start=$(date +%s)
"$PROGRAM" decode log --out csv
echo "five million samples took $(( $(date +%s) - start )) s"

# The generator's readings depend only on the spot, so rows for one place have to agree.
awk -F, '
  NR == 1 { next }
  $3 != "certain" { print "uncertain: " $0; exit 1 }
  $2 >= 250 && $2 < 260 { print "skipped milepost: " $0; exit 1 }
  $1 < section || ($1 == section && $2 < milepost) { print "out of order: " $0; exit 1 }
  $1 == section && $2 == milepost && $5 "," $6 != reading { print "passes differ: " $0; exit 1 }
  { section = $1; milepost = $2; reading = $5 "," $6 }
  END { if (NR != 5000002 || section != 3 || milepost != 409.6) { print "ended at " $0; exit 1 } }
' csv

# This spoils the start and ten other records, and wipes 10,100 in a row. No two of those losses lie
# between the same fixes, so every row that's left is as it was.
"$PROGRAM" generate plan --out log --damage 0 $(seq -f '--damage %.0f' 7000 14000000 140000000)
dd if=/dev/zero of=log bs=28 seek=700000 count=10100 conv=notrunc 2> /dev/null

start=$(date +%s)
code=0
"$PROGRAM" decode log --out damaged.csv 2> errors || code=$?
echo "with damage, they took $(( $(date +%s) - start )) s"
[ "$code" = 1 ]
awk -F, '
  NR == 1 || !($7 % 14000000 == 7000 && $7 < 140000000 || $7 >= 28 * 700000 && $7 < 28 * 710100)
' csv | cmp - damaged.csv
