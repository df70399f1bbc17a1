#!/bin/sh
# Runs the built program on large files whose lines are out of date order. Each takes a few seconds at
# most, and would take minutes if every line that's out of order replayed every contract.
set -eu

# Saves the report on a file of events, as of a day, beside that file.
report() {
  timeout 30 "$PROGRAM" contracts "$1" --on "$2" > "$1.report" ||
    { echo "the report on $1 failed, or took more than 30 s"; exit 1; }
}

heading='grower Luz buyer Andes signed 2026-01-01 payment within 30 days'

# One line has 2062 for 2026, above 5,000 lots and their payments. It may fit the contract or not.
echo "contract big $heading crop: Luz delivers 500,000 kg at 24,000 by 2026-12-31" > contracts
awk 'BEGIN {
  for (m = 1; m <= 10; m++) for (d = 1; d <= 25; d++) for (n = 1; n <= 20; n++) {
    printf "2026-%02d-%02d big: Luz delivers 100 kg for crop\n", m, d
    printf "2026-%02d-%02d big: Andes pays 2,400,000\n", m, d
  }
}' > season
for slip in 'Andes pays 2,400,000' 'Luz delivers 100 kg for crop' 'Luz delivers 100 kg for al'; do
  { echo "2062-01-01 big: $slip"; cat season; } > mistyped
  report mistyped 2026-11-01
  grep -qF '(line 1 is dated 2062-01-01)' mistyped.report
  grep -qF '12,000,000,000 COP billed = 12,000,000,000 COP paid' mistyped.report
done
