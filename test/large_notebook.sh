#!/bin/sh
# Runs each command on far more than a museum will ever measure: 5,000 records, one inside 500
# others, and one of 2,000 members of which only the size is known.
set -eu

awk 'BEGIN {
  print "CHAR_BIT = 8 sizeof int = 4 sizeof double = 8"
  for (i = 1; i <= 5000; i++) {
    printf "struct r%d { char a[%d]; double b; unsigned c:3; }; ", i, i
    b = int((i + 3) / 4) * 4
    printf "r%d.b = %d r%d.c = %d bit 0 sizeof r%d = %d\n", i, b, i, b + 8, i, b + 12
  }
  print "struct n0 { int a; };"
  for (i = 1; i <= 500; i++) printf "struct n%d { char a; struct n%d b; };\n", i, i - 1
  print "sizeof n500 = 2004"
  printf "struct wide {"
  for (i = 1; i <= 1000; i++) printf " char a%d; double b%d;", i, i
  print " }; sizeof wide = 12000"
}' > notebook

"$PROGRAM" status notebook > out
grep -q '^Measurements: 15,002$' out
grep -q '^  double alignment  *4$' out

"$PROGRAM" predict notebook wide > out
grep -q '^  wide.b1000  *certain  11992$' out

"$PROGRAM" next notebook > out
grep -q '^  struct try1 {' out

# One miscopied number is found among all the rest.
sed 's/ r4000.b = 4000 / r4000.b = 4002 /' notebook > miscopied
code=0
"$PROGRAM" status miscopied > out || code=$?
[ "$code" = 1 ]
grep -q '^  line 4001  *r4000.b = 4002  *the rest of the notebook gives 4000$' out
