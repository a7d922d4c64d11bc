#!/bin/sh
# Runs the built program, $PROGRAM, on 500 metrics and 900 reports, and on one very long formula.
set -eu

mkdir reports
awk 'BEGIN {
  for (m = 0; m < 250; m++) {
    print "metric total" m " = sum(c" m " where paid and not is_test over last 30 days)" > "metrics"
    print "metric each" m " = [total" m "] / count_distinct(player)" > "metrics"
  }

  for (r = 0; r < 900; r++) {
    file = "reports/" r ".report"
    for (n = 0; n < 20; n++) {
      filter = n % 2 ? "not is_test and paid" : "paid"
      total = "sum(c" (r + n) % 250 " where " filter " over last 30 days)"
      print "show \"x\" = 100 * " total " / count_distinct(player)" > file
    }
    close(file)
  }
}'

# One owner's turn, and then a check for a metric whose copies are all inside larger matches.
cp -r reports rollout
"$PROGRAM" --catalog metrics --only each7 rollout > out
grep -qx '34 replacements and 34 notes in 900 reports' out
"$PROGRAM" --catalog metrics --check --only total7 rollout > out
grep -qx '0 replacements and 0 notes in 900 reports (check: nothing was written)' out

"$PROGRAM" --catalog metrics reports > out
grep -qx '9,000 replacements and 9,000 notes in 900 reports' out
"$PROGRAM" --catalog metrics reports > out
grep -qx '0 replacements and 9,000 notes in 900 reports' out

echo 'metric costs = fees + taxes' > metrics
awk 'BEGIN { print "let x = 1"; for (n = 0; n < 3000; n++) print "+ taxes + y" n " + fees" }' > long
"$PROGRAM" --catalog metrics long > out
grep -qx '3,000 replacements and 0 notes in 1 report' out

echo 'metric net = gross - refunds' >> metrics
awk 'BEGIN { print "let x = 1"; for (n = 0; n < 1500; n++) print "+ taxes - refunds + fees + gross" }' > long
"$PROGRAM" --catalog metrics --only net long > out
grep -qx '1,500 replacements and 0 notes in 1 report' out
test "$(grep -cxF '+ taxes + [net] + fees' long)" = 1500

# Two lists of ids that have nothing to do with each other.
echo "metric testers = player in ($(seq -s , 1 2000))" > metrics
echo "show 'x' = count(where item in ($(seq -s , 2001 4000)))" > long
timeout 30 "$PROGRAM" --catalog metrics long > out
grep -qx '0 replacements and 0 notes in 1 report' out
