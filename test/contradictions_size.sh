#!/bin/sh
# Decodes a run of 1,000 miles whose half a million checkpoints are all contradictions.
set -eu

printf 'start 1 1 up\nroll 1000\n' | "$PROGRAM" generate - --out run --checkpoint-every 10

# Makes a log with just one sample, of a line whose 200,000 sections are each this long.
line() {
  awk -v miles="$2" 'BEGIN {
    for (i = 0; i < 200000; i++) print "equation " miles " 0"
    print "start 1 0 up\nroll " 200000 * miles
  }' | "$PROGRAM" generate - --out "$1" --spacing 2000
}

with_problems() {
  start=$(date +%s)
  code=0
  timeout 120 "$PROGRAM" "$@" --out csv 2> errors || code=$?
  echo "$* took $(( $(date +%s) - start )) s, and exited with $code"
  [ "$code" = 1 ]
}

# The run never leaves section 1, so this line puts each checkpoint many equations further on. Work
# that grew with those, or with the samples that each one's doubt reaches, would take many minutes.
line short 0.005
cat short run > log
with_problems decode log
[ "$(grep -c 'rules out$' errors)" = 500002 ]
[ "$(grep -c uncertain csv)" = 5000001 ]

# A second line contradicts every one of those equations, and both rule out all of the run.
line long 0.006
cat short long run > log
with_problems defects log --wide 0 --twist 0 --base 2000 --margin 300
tail -n +2 csv | cut -d, -f1-8 > found
diff - found <<'END'
wide,uncertain,,,,,0.00000,1
wide,uncertain,,,,,0.00000,1
wide,uncertain,,,,,1000.00000,5000001
twist,uncertain,,,,,1000.00000,5000001
END
