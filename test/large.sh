#!/bin/sh
# Runs the built program on a large cooperative's year, on one very long contract, and on the
# deepest nesting that's allowed.
set -eu

expect_count() {
  found=$(grep -cF -- "$2" out || true)
  [ "$found" = "$1" ] || { echo "expected $1 lines with '$2', but found $found"; exit 1; }
}

heading='grower Luz buyer Andes signed 2026-01-01 payment within 10 days'

awk -v heading="$heading" 'BEGIN {
  for (c = 1; c <= 10000; c++) {
    print "contract c" c, heading
    print "both { base: Luz fixes FNC plus 800 by 2026-12-28 until FNC below 100 } and {"
    for (m = 1; m <= 12; m++)
      printf "%s m%d: Luz delivers 100 kg at base by 2026-%02d-28\n", (m > 1 ? "then" : ""), m, m
    print "}"
  }
}' > contracts
awk 'BEGIN {
  for (m = 1; m <= 12; m++) {
    for (d = 1; d <= 28; d++) printf "2026-%02d-%02d market FNC 24,000\n", m, d
    for (c = 1; c <= 10000; c++) printf "2026-%02d-15 c%d: Luz delivers 100 kg for m%d\n", m, c, m
  }
}' > events
"$PROGRAM" contracts events --on 2027-01-01 > out
expect_count 10000 'Coffee: 1,200 kg agreed = 1,200 kg delivered + 0 kg outstanding'
expect_count 10000 'Money: 29,760,000 COP billed'

awk -v heading="$heading" 'BEGIN {
  print "contract long", heading, "nothing"
  for (s = 1; s <= 10000; s++) print "then s" s ": Luz delivers 1 kg at 100 by 2026-12-31"
}' > contracts
awk 'BEGIN {
  for (s = 1; s <= 10000; s++) {
    print "2026-06-01 long: Luz delivers 1 kg for s" s
    print "2026-06-01 long: Andes pays 100"
  }
}' > events
"$PROGRAM" contracts events --on 2027-01-01 > out
expect_count 1 'Money: 1,000,000 COP billed = 1,000,000 COP paid + 0 COP unpaid'

awk -v heading="$heading" 'BEGIN {
  print "contract deep", heading
  for (n = 1; n < 200; n++) print "c" n ": Luz chooses by " 2026 + n "-01-01 either yes {"
  print "last: Luz delivers 1 kg at 100 by 2300-01-01"
  for (n = 1; n < 200; n++) print "} or no { nothing } otherwise yes"
}' > contracts
"$PROGRAM" contracts --on 2026-01-01 > out
expect_count 199 'otherwise yes'
"$PROGRAM" contracts --on 2300-01-02 > out
expect_count 1 'Luz must deliver 1 kg for last (1 day overdue)'
