#!/bin/sh
# Runs the README's examples through the built program.
set -eu
plan=$(dirname "$0")/../examples/demo.plan

"$PROGRAM" generate "$plan" --out demo.tg --spacing 0.1
"$PROGRAM" decode demo.tg > demo.csv
diff - demo.csv <<'END'
section,milepost,location,direction,gauge_in,cant_in,byte,problem_byte
1,10.35000,certain,up,56.500,0.000,28,
1,10.45000,certain,up,56.442,0.997,56,
1,10.45000,certain,down,56.442,0.997,364,
2,10.45000,certain,up,56.393,2.007,112,
2,10.45000,certain,down,56.393,2.007,308,
2,10.45000,certain,up,56.393,2.007,448,
2,10.55000,certain,up,56.424,2.991,140,
2,10.55000,certain,down,56.424,2.991,280,
3,12.05000,certain,up,56.495,2.013,196,
END

"$PROGRAM" defects demo.tg --tight 56.45 --cant 2.5 --join 0.1 --out defects.csv
diff - defects.csv <<'END'
kind,location,from_section,from_milepost,to_section,to_milepost,length_mi,samples,worst_in,worst_section,worst_milepost,byte,problem_byte
tight,certain,1,10.45000,2,10.55000,0.20000,7,56.393,2,10.45000,112,
cant,certain,2,10.55000,2,10.55000,0.00000,2,2.991,2,10.55000,140,
END

"$PROGRAM" defects demo.tg --tight 56.45 --cant 2.5 --join 0.1 --margin 0.2 > work.csv
diff - work.csv <<'END'
kind,location,from_section,from_milepost,to_section,to_milepost,length_mi,samples,worst_in,worst_section,worst_milepost,byte,problem_byte,work_from_section,work_from_milepost,work_to_section,work_to_milepost,margin_before_mi,margin_after_mi
tight,certain,1,10.45000,2,10.55000,0.20000,7,56.393,2,10.45000,112,,1,10.35000,3,12.05000,0.10000,0.10000
cant,certain,2,10.55000,2,10.55000,0.00000,2,2.991,2,10.55000,140,,1,10.45000,3,12.05000,0.20000,0.10000
END

# The samples are further apart than the base, so there's only the header.
"$PROGRAM" defects demo.tg --twist 0 > twists.csv
head -n 1 defects.csv | diff - twists.csv

# A pipe gives the same answer as a file.
cat demo.tg | "$PROGRAM" decode - | diff demo.csv -

# The log isn't replaced by its CSV when it comes by a redirection or a pipe.
cp demo.tg only.tg
code=0
"$PROGRAM" decode - --out only.tg < only.tg 2> errors || code=$?
cmp demo.tg only.tg
[ "$code" = 2 ]
code=0
cat only.tg | "$PROGRAM" decode - --out only.tg 2> errors || code=$?
cmp demo.tg only.tg
[ "$code" = 2 ]

# Nor is any command's input, when the shell has read its first line already.
keeps_labeled() {
  { echo 'car 7'; cat "$1"; } > labeled
  cp labeled original
  shift
  code=0
  { read -r label; "$PROGRAM" "$@" --out labeled; } < labeled 2> errors || code=$?
  cmp original labeled
  [ "$code" = 2 ]
}
keeps_labeled demo.tg decode -
keeps_labeled demo.tg defects - --cant 1
keeps_labeled "$plan" generate -

"$PROGRAM" generate "$plan" --out bad.tg --spacing 0.1 --damage 120
code=0
"$PROGRAM" decode bad.tg --out bad.csv 2> errors || code=$?
[ "$code" = 1 ]
diff - errors <<'END'
trackgeo: bad.tg: byte 112: damaged: 28 bytes can't be read
trackgeo: bad.tg: byte 112: 1 record is lost
END
grep -v ',112,$' demo.csv | diff - bad.csv

"$PROGRAM" generate "$plan" --out worse.tg --spacing 0.1 --damage 120 --damage 170
code=0
"$PROGRAM" decode worse.tg --out worse.csv 2> errors || code=$?
[ "$code" = 1 ]
grep uncertain worse.csv | cut -d, -f1-4,7- > doubts
echo '2,10.50000,uncertain,up,140,112' | diff - doubts

if [ -c /dev/full ]; then
  code=0
  "$PROGRAM" decode demo.tg > /dev/full 2> errors || code=$?
  [ "$code" = 3 ]
fi
