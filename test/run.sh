#!/bin/sh
# Tests the built program, $PROGRAM, on a real disk. It runs in an empty folder.
set -eu

# The heading is 전압 (V),전류 (㎂) in EUC-KR.
printf '\300\374\276\320 (V),\300\374\267\371 (\247\313)\r\n0,1.5\r\n1,2.0 C\r\n2,2.0 C\r\n' > in
mkdir out
"$PROGRAM" in out/ > summary
grep -qF '전압 swept, 1 curve, 2 at the limit' summary
grep -qF '3,1,2.0e-6,yes,전류: compliance (C)' out/run01_curve01_outward.csv

cat in | "$PROGRAM" /dev/stdin piped > summary
diff -r out piped

code=0
"$PROGRAM" in out 2> error || code=$?
test "$code" = 3
diff -r out piped
