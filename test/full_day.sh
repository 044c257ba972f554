#!/bin/sh
# Runs the built program on 24 hours of frames at ten a second: 1,440 herders with 10 sacks each.
set -eu
project=$(dirname "$0")/..
cc -O2 -o act_out "$project/samples/act_out.c" "$project/legacy/scale_frame.c"

awk 'BEGIN {
  print "hold 400\ntare 400\nhold 0"
  for (herder = 1; herder <= 1440; herder++) {
    print "tag", herder
    total = 0
    for (sack = 0; sack < 10; sack++) {
      cashmere = 2000 + (herder * 7919 + sack * 104729) % 40000
      total += cashmere
      for (swing = 0; swing < 19; swing++) print "swing", (swing % 2) * 2 * cashmere
      print "torn", cashmere
      print "hold", cashmere + 460
      print "hold", cashmere + 400
      print "hold 0\nhold 0"
    }
    print "  total: " total " g in 10 sacks" > "expected"
  }
}' | ./act_out > day.bin

"$PROGRAM" day.bin > report
grep '^  total:' report | diff expected -
grep -qx '  valid frames: 865470' report
grep -qx '  half-updated or unreadable: 14400' report

od -An -v -tx1 day.bin | "$PROGRAM" --hex > hex_report
cmp report hex_report

# Every sack is moved to one of seven herders, and is paid 20 g more.
awk 'BEGIN {
  for (sack = 14400; sack >= 1; sack--) print "sack", sack, "herder", sack % 7
  for (sack = 1; sack <= 14400; sack++) print "sack", sack, "empty 380"
}' > rulings
"$PROGRAM" --rulings rulings day.bin > closed
before=$(awk '{ grams += $2 } END { print grams }' expected)
grep -qx "  before: $before g in 14,400 sacks" closed
grep -qx "  after: $((before + 20 * 14400)) g in 14,400 sacks" closed
[ "$(grep -c '^Receipt' closed)" = 7 ]

# With damp, each line and each total is worked out again from the report without it.
"$PROGRAM" --damp 7 --rulings rulings day.bin > damp
awk '
  / = / { paid = int(($9 * 93 + 50) / 100); total += paid; day += paid; print $2, $9 - paid, paid }
  /total:/ { print total; total = 0 }
  /after:/ { print day }
' closed > expected_damp
awk '/ = / { print $2, $9, $12 } /total:|after:/ { print $2 }' damp | diff expected_damp -
