#!/bin/sh
# Runs the built program, $PROGRAM, on a long metric of each kind, against long formulas that share
# all, most, half or none of its terms. Work that grows with the cube of the length runs out of time.
set -eu

# Prints the terms numbered $1 to $2, in the current shape.
formula() {
  terms=$(seq -f "$term" -s " $operator " "$1" "$2")
  if [ "$operator" = , ]; then terms="id in ($terms)"; fi
  printf "$around" "$terms"
}

for operator in + - '*' / and or ,; do
  for term in 'c%g' '(id = %g)' 'sum(a where c%g)'; do
    for around in '%s' 'count(where %s)'; do
      echo "metric m = $(formula 1 500)" > metrics
      for range in '1 500' '1 501' '2 501' '2 1000' '251 750' '501 1000' '501 502'; do
        echo "show 'x' = $(formula $range)"
      done > report

      if ! timeout 20 "$PROGRAM" --catalog metrics report > out; then
        echo "failed or too slow: $term $operator $term ... in $around"
        exit 1
      fi

      grep -qxF 'report:1:12: replaced with [m]' out
    done
  done
done
