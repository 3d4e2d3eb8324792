#!/bin/sh
# Reads a header of 20,000 records and as many that are left out, after long chains of macros,
# typedefs and conditionals.
set -eu

echo 'CHAR_BIT = 8 sizeof int = 2 struct t { char a; int b; char c[1], d; }; t.b = 2' > notebook
awk 'BEGIN {
  print "#define N0 6"
  print "typedef int t0;"
  for (i = 1; i <= 20000; i++) {
    printf "#ifdef N%d\n#define N%d N%d\ntypedef t%d t%d;\n", i - 1, i, i - 1, i - 1, i
  }
  for (i = 1; i <= 20000; i++) {
    printf "struct r%d { char a[N1]; t%d b; }; struct hard%d { enum e x; };\n#endif\n", i, i, i
  }
  print "union last { t20000 a[N20000]; struct r20000 b; };"
}' > large.h

code=0
"$PROGRAM" header notebook large.h > out 2> errors || code=$?
[ "$code" = 2 ]
[ "$(grep -c '^  r[0-9]*\.b  *certain  6$' out)" = 20000 ]
[ "$(grep -c '^relic: large.h, line [0-9]*: struct hard[0-9]* is left out' errors)" = 20000 ]
grep -q '^  sizeof last  *certain  12$' out
