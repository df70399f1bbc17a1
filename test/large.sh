#!/bin/sh
# Runs the built program on a large cooperative's year, on a season with many late lines, on one very
# long contract, on lots that are shared among its stages, on extending each of them, and on the deepest
# nesting that's allowed.
set -eu

expect_count() {
  found=$(grep -cF -- "$2" out || true)
  [ "$found" = "$1" ] || { echo "expected $1 lines with '$2', but found $found"; exit 1; }
}

heading='grower Luz buyer Andes signed 2026-01-01 payment within 10 days'

awk -v heading="$heading" 'BEGIN {
  for (c = 1; c <= 10000; c++) {
    print "contract c" c, heading
    print "both { base: Luz fixes FNC plus 800 by 2026-12-28 until FNC below 100 } and {"
    for (m = 1; m <= 12; m++)
      printf "%s m%d: Luz delivers 100 kg at base by 2026-%02d-28\n", (m > 1 ? "then" : ""), m, m
    print "}"
  }
}' > contracts
awk 'BEGIN {
  for (m = 1; m <= 12; m++) {
    for (d = 1; d <= 28; d++) printf "2026-%02d-%02d market FNC 24,000\n", m, d
    for (c = 1; c <= 10000; c++) printf "2026-%02d-15 c%d: Luz delivers 100 kg for m%d\n", m, c, m
  }
}' > events
"$PROGRAM" contracts events --on 2027-01-01 > out
expect_count 10000 'Coffee: 1,200 kg agreed = 1,200 kg delivered + 0 kg outstanding'
expect_count 10000 'Money: 29,760,000 COP billed'

# A tenth of the 80,000 lots come last, and so do eight quotes. April's would move every price.
awk -v heading="$heading" 'BEGIN {
  for (c = 1; c <= 5000; c++) {
    print "contract c" c, heading, "both base: Luz fixes FNC plus 800 by 2026-04-15 and { nothing"
    for (s = 0; s < 16; s++)
      printf "then s%d: Luz delivers 100 kg at base by 2026-%02d-28\n", s, 1 + int(s / 2)
    print "}"
  }
}' > contracts
awk 'BEGIN {
  for (late = 0; late <= 1; late++) for (m = 1; m <= 8; m++) {
    for (d = 1; d <= 28; d++)
      if ((d == 15) == late) printf "2026-%02d-%02d market FNC %d\n", m, d, 24000 + late
    for (s = 2 * m - 2; s < 2 * m; s++) for (c = 1; c <= 5000; c++)
      if (((c + s) % 10 == 0) == late)
        printf "2026-%02d-%d c%d: Luz delivers 100 kg for s%d\n", m, 10 + s % 2 * 10, c, s
  }
}' > events
"$PROGRAM" contracts events --on 2027-01-01 > out
expect_count 5000 'Money: 39,680,000 COP billed'
expect_count 1 '  line '
expect_count 1 'entered too late: it would change a fixed price of c1'

awk -v heading="$heading" 'BEGIN {
  print "contract long", heading, "nothing"
  for (s = 1; s <= 10000; s++) print "then s" s ": Luz delivers 1 kg at 100 by 2026-12-31"
}' > contracts
awk 'BEGIN {
  for (s = 1; s <= 10000; s++) {
    print "2026-06-01 long: Luz delivers 1 kg for s" s
    print "2026-06-01 long: Andes pays 100"
  }
}' > events
"$PROGRAM" contracts events --on 2027-01-01 > out
expect_count 1 'Money: 1,000,000 COP billed = 1,000,000 COP paid + 0 COP unpaid'

# Each lot finishes one stage and begins the next, and the last stage is closed.
awk -v heading="$heading" 'BEGIN {
  print "contract long", heading, "tolerance 2 percent nothing"
  for (s = 1; s <= 10000; s++) print "then s" s ": Luz delivers 1 kg at 100 by 2026-12-31"
}' > contracts
awk 'BEGIN {
  print "2026-06-01 long: Luz delivers 0.5 kg for s1"
  for (s = 1; s < 10000; s++) print "2026-06-01 long: Luz delivers 1 kg for s" s " then s" s + 1
  print "2026-06-02 long: Luz and Andes close s10000"
}' > events
"$PROGRAM" contracts events --on 2027-01-01 > out
expect_count 1 'Coffee: 9,999.5 kg agreed = 9,999.5 kg delivered + 0 kg outstanding'

# One lot names every stage, and is too heavy the first time.
awk 'BEGIN {
  for (over = 3; over >= 2; over--) {
    printf "2026-06-01 long: Luz delivers 10000.0%d kg for s1", over
    for (s = 2; s <= 10000; s++) printf " then s%d", s
    print ""
  }
}' > events
"$PROGRAM" contracts events --on 2027-01-01 > out
expect_count 1 'line 1: only 1.02 kg more fits in s10000'
expect_count 1 'Weight s10000: 1.02 kg delivered against 1 kg signed'
expect_count 1 'Money: 1,000,002 COP billed'

# Every stage is extended, which has to begin with the last.
awk 'BEGIN {
  print "2026-06-01 long: Luz and Andes extend s1 to 2027-01-15"
  for (s = 10000; s >= 1; s--) print "2026-06-01 long: Luz and Andes extend s" s " to 2027-01-15"
}' > events
"$PROGRAM" contracts events --on 2027-01-01 > out
expect_count 1 'line 1: s1 would hold up s2, which is due by 2026-12-31'
expect_count 10000 'from 2026-12-31 to 2027-01-15'
expect_count 0 'missed the deadline'

awk -v heading="$heading" 'BEGIN {
  print "contract deep", heading
  for (n = 1; n < 200; n++) print "c" n ": Luz chooses by " 2026 + n "-01-01 either yes {"
  print "last: Luz delivers 1 kg at 100 by 2300-01-01"
  for (n = 1; n < 200; n++) print "} or no { nothing } otherwise yes"
}' > contracts
"$PROGRAM" contracts --on 2026-01-01 > out
expect_count 199 'otherwise yes'
"$PROGRAM" contracts --on 2300-01-02 > out
expect_count 1 'Luz must deliver 1 kg for last (1 day overdue)'
