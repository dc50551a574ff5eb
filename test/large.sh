#!/bin/sh
# Splits an export of 200,000 readings whose last sweep was cut short, and checks every row.
# One line in 25 is damaged, and half of those have a mark.
set -eu

awk 'BEGIN {
  print "Vd (mV),Vg (V),Id (uA)"
  for (gate = 0; gate <= 100; gate++)
    for (at = 0; at < (gate < 100 ? 2000 : 300); at++)
      printf "%s%d,%d,%.4f%s\n", (at % 25 == 7 ? "xx," : ""),
        (at < 1000 ? at : 1999 - at), gate, rand(), (at % 50 == 7 ? " C" : "")
}' > in

"$PROGRAM" in out > summary
grep -qF 'Vd swept, Vg stepped, 201 curves, 4006 at the limit; cut short: sweep 101' summary

# The files are in order, so their rows have to be the export's lines, with the same marks.
awk 'NR > 1 { print NR, (/C/ ? "yes" : "no") }' in > expected
awk -F, 'FNR > 1 { print $1, $5 }' out/run*.csv > found
cmp expected found

# With --at, the folder and the summary are the same, and each curve has the export's line at 507 mV.
"$PROGRAM" in biased --at 507mV > printed
diff -r out biased
grep -v '^  ' printed | cmp - summary
awk -F, '$1 == 507 || ($1 == "xx" && $2 == 507) { print NR, (/C/ ? "yes" : "no") }' in > expected
awk -F'[()]' '/^  .*Vd=0.507V.*; cut short$/ {
  print substr($2, 6), (/at the limit/ ? "yes" : "no")
}' printed > found
cmp expected found
test "$(tail -n 1 printed)" = '  run 1 sweep 101 Vg=100V outward: no reading there; cut short'

# The same size, with the steps only in the settings and returns that end one reading early.
awk 'BEGIN {
  print "Sample: A\nVd Points=1998\nVg Start=-5 V Stop=4.9 V Step=100 mV\nVd (mV),Id (uA)"
  for (gate = 0; gate < 100; gate++)
    for (at = 0; at < 1998; at++) printf "%d,%.4f\n", (at < 1000 ? at : 1998 - at), rand()
}' > planned

"$PROGRAM" planned labeled > summary
grep -qF 'Vd swept, Vg stepped, Sample=A, 200 curves; complete' summary
test "$(wc -l < 'labeled/run01_curve199_Sample=A_Vg=4.9V_outward.csv')" -eq 1001

# The same again, with the time and a heading above each sweep.
awk 'NR <= 4 { print; next }
  NR > 5 && (NR - 5) % 1998 == 0 { print "Time: 10:" 10 + NR % 50 "\nVd (mV),Id (uA)" }
  { print }' planned > timed

"$PROGRAM" timed joined > summary
grep -qF 'Vd swept, Vg stepped, Sample=A, 200 curves; complete' summary
test "$(ls joined)" = "$(ls labeled)"
test "$(cut -d, -f2- joined/run*.csv | cksum)" = "$(cut -d, -f2- labeled/run*.csv | cksum)"

# Output and transfer curves in turn, with a heading above each test and on each of its pages.
awk 'BEGIN {
  for (test = 0; test < 20; test++)
    for (at = 0; at < 10000; at++) {
      if (at % 57 == 0) print "Vd (mV),Vg (mV),Id (uA)"
      swept = at % 2000
      held = 1000 * int(at / 2000)
      printf "%d,%d,%.4f\n", (test % 2 ? held : swept), (test % 2 ? swept : held), rand()
    }
}' > stacked

"$PROGRAM" stacked divided > summary
test "$(wc -l < summary)" -eq 20
test "$(grep -cF 'Vd swept, Vg stepped, 5 curves; complete' summary)" -eq 10
test "$(grep -cF 'Vg swept, Vd stepped, 5 curves; complete' summary)" -eq 10
