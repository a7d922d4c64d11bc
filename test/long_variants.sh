#!/bin/sh
# Runs the built program, $PROGRAM, on long formulas that are full of hidden constants, alternatives
# and subtracted terms.
set -eu

# Takes the catalog, the text to repeat with each number in place of %g, and the summary's start.
check() {
  echo "$1" > metrics
  echo "show 'x' = x $(seq -f "$2" -s ' ' 2 1001)" > report
  timeout 30 "$PROGRAM" --catalog metrics report > out
  grep -qx "$3 in 1 report" out
}

check 'metric m = a * b' '* (%g * a) * b' '0 replacements and 1,000 notes'
check 'metric m = a * b' '* (%g * a) * (b * y)' '0 replacements and 0 notes'
check 'metric m = a + b + c' '+ %g * (a + b) + c' '0 replacements and 1,000 notes'
check 'metric m = a and b and c' 'and (a and b or p%g) and c' '0 replacements and 1,000 notes'
check 'metric m = -sum(a)' '- sum(a) - sum(a where p%g)' '1,000 replacements and 1,000 notes'

# Each of the metric's 500 conditions has lost its alternative, which is 500 differences.
metric="metric m = $(seq -f '(a and b or p%g)' -s ' and ' 2 501)"
check "$metric" 'and a and b and c%g' '0 replacements and 0 notes'
