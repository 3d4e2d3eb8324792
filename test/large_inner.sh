#!/bin/sh
# Shows the members inside a record that's nested 2,000 deep, and inside one that doubles 16 times.
set -eu

awk 'BEGIN {
  print "CHAR_BIT = 8 sizeof int = 2 struct n0 { int a; };"
  for (i = 1; i <= 2000; i++) printf "struct n%d { char a; struct n%d b; };\n", i, i - 1
  print "n1.b = 2 sizeof n1 = 4"
}' > notebook

"$PROGRAM" predict notebook n2000 --inner > out
[ "$(grep -c '^  n2000\.' out)" = 4001 ]
tail -n 2 out | grep -q '^  n2000\(\.b\)*\.a  certain  4000$'

awk 'BEGIN {
  print "struct d0 { int x; };"
  for (i = 1; i <= 16; i++) printf "struct d%d { struct d%d l, r[1]; };\n", i, i - 1
}' > doubling.h

# Each int has one row, and they lie side by side.
"$PROGRAM" header notebook doubling.h --inner > out
awk '$1 ~ /^d16\..*x$/ { print $3 }' out > offsets
seq 0 2 131070 | cmp - offsets
