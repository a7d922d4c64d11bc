#!/bin/sh
# Runs the built program, $PROGRAM, on many acceptances, and on long ones among spare terms.
set -eu

check() {
  timeout 30 "$PROGRAM" --catalog metrics --list-accepted "$1" > out
  test "$(grep -c ': accepted: ' out)" = "$2"
  grep -qx "$3" out
}

mkdir reports
awk 'BEGIN {
  for (m = 0; m < 250; m++) {
    print "metric total" m " = sum(c" m " where paid)" > "metrics"
    print "metric fee" m " = 0.3 * [total" m "]" > "metrics"
    print "accept \"Steam\" in \"even\" = 0.25 * [total" m "]" > "metrics"
  }

  for (r = 0; r < 300; r++) {
    file = "reports/" r ".report"
    print "title \"" (r % 2 ? "odd" : "even") "\"" > file
    for (n = 0; n < 20; n++) print "show \"x\" = sum(c" (r + n) % 250 " where paid) * y * .25" > file
    close(file)
  }
}'

check reports 3000 '3,000 replacements and 3,000 notes in 300 reports'
check reports 3000 '0 replacements and 3,000 notes in 300 reports'

echo 'metric costs = fees + taxes metric padded = [costs] + 5 accept "r" = [costs] + 6' > metrics
awk 'BEGIN { print "let x = y"; for (n = 0; n < 1000; n++) print "+ taxes + 6 + fees" }' > long
check long 1000 '1,000 replacements and 0 notes in 1 report'

# Prints the sum of the terms numbered $2 to $3, each over the last $1 days.
terms() { seq -f "sum(c%g over last $1 days)" -s ' + ' "$2" "$3"; }

# The second accepted formula has 2^499 near misses within it.
for accepted in "$(terms 7 1 500)" "$(terms 7 1 500) + $(terms 30 2 500)"; do
  echo "metric m = $(terms 30 1 500) accept 'r' = $accepted" > metrics
  echo "let x = $accepted + $(terms 7 2 500)" > long
  check long 1 '0 replacements and 0 notes in 1 report'
done
