#!/bin/sh
# Runs the built program, $PROGRAM, on real files. It starts in an empty folder.
set -eu

echo 'metric costs = fees + taxes' > metrics
mkdir -p reports/eu elsewhere

# A byte-order mark, CR LF, tabs, a missing last newline and the file's mode all survive.
printf '\357\273\277# caf\303\251\r\nshow "x" =\ttaxes+fees \r\n# end' > reports/eu/a.report
printf '\357\273\277# caf\303\251\r\nshow "x" =\t[costs] \r\n# end' > expected
chmod 640 reports/eu/a.report

# A link inside a folder isn't followed, but one that's named is, and stays a link.
echo 'show "x" = fees + taxes' > elsewhere/b.report
ln -s ../elsewhere/b.report reports/link.report

"$PROGRAM" --catalog metrics reports > out
cmp expected reports/eu/a.report
ls -l reports/eu/a.report | grep -q '^-rw-r-----'
grep -qF 'fees + taxes' elsewhere/b.report

"$PROGRAM" --catalog metrics "$PWD/reports/link.report" > out
grep -qF '[costs]' elsewhere/b.report
test -L reports/link.report

code=0
"$PROGRAM" --catalog metrics missing > out 2> err || code=$?
test "$code" = 1
grep -qxF 'submetric: missing: no such file or folder' err

# A read-only report is left, whoever runs this, even if it's named by a link that anyone may write.
echo 'show "x" = fees + taxes' > elsewhere/b.report
chmod 444 elsewhere/b.report
for name in elsewhere/b.report reports/link.report; do
  code=0
  "$PROGRAM" --catalog metrics "$name" > out 2> err || code=$?
  test "$code" = 1
  grep -q "^submetric: $name: .*read-only" err
  grep -qF 'fees + taxes' elsewhere/b.report
done
