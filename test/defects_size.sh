#!/bin/sh
# Lists the defects of a run of 1,000 miles, which is five million samples.
set -eu

cat > plan <<'END'
equation 100.5 100.1
equation 250 260
start 1 0 up
roll 900
reverse
roll 100
END
"$PROGRAM" generate plan --out log

# Work that grew with the base or the reach would take hours here.
list() {
  start=$(date +%s)
  timeout 120 "$PROGRAM" defects log --out csv "$@"
  echo "$* took $(( $(date +%s) - start )) s"
}

# With every sample over the limits and within reach, each kind has one defect, 900 miles long.
list --wide 0 --twist 0 --base 2000 --join 2000
cut -d, -f1-8 csv > found
diff - found <<'END'
kind,location,from_section,from_milepost,to_section,to_milepost,length_mi,samples
wide,certain,1,0.00000,3,909.60000,900.00000,5000001
twist,certain,1,0.00000,3,909.60000,900.00000,5000001
END

# With no reach there are millions of defects, which count just the rows that are over each limit.
list --wide 56.5 --tight 56.5 --cant 0 --twist 0 --base 0.0002 --join 0
awk -F, '
  { count[$1] += $8 }
  END { print count["wide"], count["tight"], count["cant"] }
' csv > counted
"$PROGRAM" decode log | awk -F, '
  NR > 1 { wide += $5 > 56.5; tight += $5 < 56.5; cant += $6 != 0 }
  END { print wide, tight, cant }
' | diff - counted

# Work that grew with the margin would take hours too, with 200,000 equations and even more defects.
# Each section is numbered from 0 to 0.005, so every limit is at an end of the run, or just the
# margin from its defect.
awk 'BEGIN { for (i = 0; i < 200000; i++) print "equation 0.005 0" }' > plan
printf 'start 1 0 up\nroll 1000\n' >> plan
"$PROGRAM" generate plan --out log
list --wide 56.6 --join 0 --margin 300
awk -F, '
  function ticks(section, milepost) { return (section - 1) * 500 + int(milepost * 100000 + 0.5) }
  NR > 1 {
    from = ticks($3, $4) - 30000000
    to = ticks($5, $6) + 30000000
    wrong += ticks($14, $15) != (from < 0 ? 0 : from)
    wrong += ticks($16, $17) != (to > 100000000 ? 100000000 : to)
    wrong += ticks(1, $18) != ticks($3, $4) - ticks($14, $15)
    wrong += ticks(1, $19) != ticks($16, $17) - ticks($5, $6)
  }
  END { exit wrong > 0 || NR < 200000 }
' csv

# So would work that grew with the passes. These 20,000 cover the same 0.05 mile, and each sample is
# within the base of all the others.
awk 'BEGIN { print "start 1 0 up"; for (i = 0; i < 20000; i++) print "roll 0.05\nreverse" }' > plan
"$PROGRAM" generate plan --out log
list --twist 0 --base 2000
cut -d, -f1-8 csv > found
diff - found <<'END'
kind,location,from_section,from_milepost,to_section,to_milepost,length_mi,samples
twist,certain,1,0.00000,1,0.05000,0.05000,5000001
END
