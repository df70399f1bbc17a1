#!/bin/sh
# Runs the built program on large files whose lines are out of date order. Each takes a few seconds at
# most, and would take minutes if every line that's out of order replayed every contract.
set -eu

# Saves the report on a file of events, as of a day, beside that file.
report() {
  timeout 30 "$PROGRAM" contracts "$1" --on "$2" > "$1.report" ||
    { echo "the report on $1 failed, or took more than 30 s"; exit 1; }
}

heading='grower Luz buyer Andes signed 2026-01-01 payment within 30 days'

# One line has 2062 for 2026, above 5,000 lots and their payments. It may fit the contract or not.
echo "contract big $heading crop: Luz delivers 500,000 kg at 24,000 by 2026-12-31" > contracts
awk 'BEGIN {
  for (m = 1; m <= 10; m++) for (d = 1; d <= 25; d++) for (n = 1; n <= 20; n++) {
    printf "2026-%02d-%02d big: Luz delivers 100 kg for crop\n", m, d
    printf "2026-%02d-%02d big: Andes pays 2,400,000\n", m, d
  }
}' > season
for slip in 'Andes pays 2,400,000' 'Luz delivers 100 kg for crop' 'Luz delivers 100 kg for al'; do
  { echo "2062-01-01 big: $slip"; cat season; } > mistyped
  report mistyped 2026-11-01
  grep -qF '(line 1 is dated 2062-01-01)' mistyped.report
  grep -qF '12,000,000,000 COP billed = 12,000,000,000 COP paid' mistyped.report
done

# Expects the same report but for its line numbers, whether the quotes are above the lots or below them.
expect_same_below() {
  cat quotes lots > above
  cat lots quotes > below
  report above 2026-09-01
  report below 2026-09-01
  sed 's/^  line [0-9]*//' above.report > expected
  sed 's/^  line [0-9]*//' below.report | cmp expected -
  [ "$(grep -c '1,600 kg delivered' below.report)" = 5000 ]
}

awk 'BEGIN {
  for (m = 1; m <= 8; m++) for (d = 10; d <= 20; d += 10) for (c = 1; c <= 5000; c++)
    printf "2026-%02d-%d c%d: Luz delivers 100 kg for s%d\n", m, d, c, m
}' > lots

# Each contract's right to fix ends at a limit that's never passed, or that FNC rises past in April.
awk 'BEGIN {
  for (m = 1; m <= 8; m++) for (d = 1; d <= 28; d++) {
    printf "2026-%02d-%02d market FNC %d\n", m, d, 24000 + 20 * ++n
    printf "2026-%02d-%02d market ICE 30,000\n", m, d
  }
}' > quotes
for ending in 'ICE above 90,000' 'FNC above 26,000'; do
  awk -v heading="$heading" -v ending="$ending" 'BEGIN {
    for (c = 1; c <= 5000; c++) {
      print "contract c" c, heading
      print "both { base: Luz fixes FNC by 2026-09-15 until " ending " } and { nothing"
      for (m = 1; m <= 8; m++) printf "then s%d: Luz delivers 200 kg at base by 2026-%02d-28\n", m, m
      print "}"
    }
  }' > contracts
  expect_same_below
done
