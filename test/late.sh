#!/bin/sh
# Runs the built program on large files whose lines are out of date order. Each takes a few seconds at
# most, and would take minutes if every line that's out of order replayed every contract.
set -eu

# Saves the report on a file of events, as of a day, beside that file.
report() {
  timeout 30 "$PROGRAM" contracts "$1" --on "$2" > "$1.report" ||
    { echo "the report on $1 failed, or took more than 30 s"; exit 1; }
}

heading='grower Luz buyer Andes signed 2026-01-01 payment within 30 days'

# One line has 2062 for 2026, above 5,000 lots and their payments. It may fit the contract or not.
echo "contract big $heading crop: Luz delivers 500,000 kg at 24,000 by 2026-12-31" > contracts
awk 'BEGIN {
  for (m = 1; m <= 10; m++) for (d = 1; d <= 25; d++) for (n = 1; n <= 20; n++) {
    printf "2026-%02d-%02d big: Luz delivers 100 kg for crop\n", m, d
    printf "2026-%02d-%02d big: Andes pays 2,400,000\n", m, d
  }
}' > season
for slip in 'Andes pays 2,400,000' 'Luz delivers 100 kg for crop' 'Luz delivers 100 kg for al'; do
  { echo "2062-01-01 big: $slip"; cat season; } > mistyped
  report mistyped 2026-11-01
  grep -qF '(line 1 is dated 2062-01-01)' mistyped.report
  grep -qF '12,000,000,000 COP billed = 12,000,000,000 COP paid' mistyped.report
done

# Expects the same report but for its line numbers, whether the quotes are above the lots or below them.
expect_same_below() {
  cat quotes lots > above
  cat lots quotes > below
  report above 2026-09-01
  report below 2026-09-01
  sed 's/^  line [0-9]*//' above.report > expected
  sed 's/^  line [0-9]*//' below.report | cmp expected -
  [ "$(grep -c '1,600 kg delivered' below.report)" = 5000 ]
}

awk 'BEGIN {
  for (m = 1; m <= 8; m++) for (d = 10; d <= 20; d += 10) for (c = 1; c <= 5000; c++)
    printf "2026-%02d-%d c%d: Luz delivers 100 kg for s%d\n", m, d, c, m
}' > lots

# Makes both markets' quotes by a formula in n, which counts the days, and sorts them by the given keys.
make_quotes() {
  awk 'BEGIN {
    for (m = 1; m <= 8; m++) for (d = 1; d <= 28; d++) for (ice = 0; ice <= 1; ice++) {
      n = 28 * (m - 1) + d
      printf "2026-%02d-%02d market %s %d\n", m, d, (ice ? "ICE" : "FNC"), ('"$1"')
    }
  }' | sort $2 > quotes
}

# Each contract's right to fix ends at a limit that's never passed, or that FNC rises past in April.
# Quotes that fix nothing may also come newest first.
for ending in 'ICE above 90,000' 'FNC above 26,000'; do
  awk -v heading="$heading" -v ending="$ending" 'BEGIN {
    for (c = 1; c <= 5000; c++) {
      print "contract c" c, heading
      print "both { base: Luz fixes FNC by 2026-09-15 until " ending " } and { nothing"
      for (m = 1; m <= 8; m++) printf "then s%d: Luz delivers 200 kg at base by 2026-%02d-28\n", m, m
      print "}"
    }
  }' > contracts
  make_quotes 'ice ? 30000 : 24000 + 20 * n' '-k 1,1'
  expect_same_below
  make_quotes 24000 -r
  expect_same_below
done

# These contracts are signed on various days, and each has a limit of its own, on either side of either
# market. Its until is around a right, around a delivery that's begun, or in an alternative that's chosen
# or comes by default.
awk 'BEGIN {
  for (c = 1; c <= 5000; c++) {
    limit = (c % 2 ? "FNC" : "ICE") (c % 4 < 2 ? " above " 24500 + c : " below " 23500 - c)
    right = "base: Luz fixes FNC by 2026-09-15"
    first = "s1: Luz delivers 200 kg at 24,000 by 2026-01-28"
    if (c % 3 == 0) first = first " until " limit; else right = right " until " limit
    if (c % 3 == 1) right = "pick: Luz chooses by 2026-03-01 either x { " right " } or y { nothing } otherwise x"
    if (c % 15 == 1) printf "2026-02-%02d c%d: Luz chooses x for pick\n", 1 + c % 28, c > "choices"
    printf "contract c%d grower Luz buyer Andes signed 2026-01-%02d payment within 30 days\n", c, 1 + c % 7
    print "both { " right " } and { { " first " }"
    for (m = 2; m <= 8; m++) printf "then s%d: Luz delivers 200 kg at 24,000 by 2026-%02d-28\n", m, m
    print "}"
  }
}' > contracts
sort -s -k 1,1 -o lots lots choices

# The prices go opposite ways, a day at a time. Then they swing ever wider, a market at a time.
make_quotes '24000 + (ice ? -25 : 25) * n' '-k 1,1'
expect_same_below
make_quotes '24000 + 25 * n * sin(n + ice)' '-k 3,3 -k 1,1'
expect_same_below
