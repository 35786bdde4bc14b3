#!/bin/sh
# Runs the built program on budgets far larger and deeper than real ones.
set -eu

expect_total() {
  grep -Eq "^ +TOTAL +$1\$" out || { echo "expected a total of $1, but got: $(tail -3 out)"; exit 1; }
}

# 100 chapters of 500 measured items. Each is 6 units at 20.00 + 0.50 + 2% of the 20.00.
awk 'BEGIN {
  print "~C|R##|~C|MO1|h|Labor|20|~C|P1|u|Brick|0.25|~C|MO%|"
  for (c = 0; c < 100; c++) {
    print "~C|C" c "#|~Y|R|C" c "|"
    for (i = 0; i < 500; i++) {
      code = "I" c "." i
      print "~C|" code "|m2|An item|~Y|C" c "|" code "\\1\\6|"
      print "~D|" code "|MO1\\1\\1\\P1\\1\\2\\MO%\\1\\0.02|"
      print "~M|C" c "\\" code "||6|\\Side\\2\\2\\\\\\3\\a*b\\1\\2|"
    }
  }
}' > wide.bc3
"$PROGRAM" bill wide.bc3 > out
expect_total '6,270,000.00'
"$PROGRAM" expand wide.bc3 R > out
[ "$(grep -c '^Price of' out)" = 50000 ]
"$PROGRAM" measure wide.bc3 C7 > out
[ "$(grep -c '^Measurement of' out)" = 500 ]

# A chain of 100,000 prices, each a cent more than the next.
awk 'BEGIN {
  print "~C|R##|~C|CENT|||0.01|~D|R|P0|~C|P100000|||0|"
  for (i = 0; i < 100000; i++) print "~C|P" i "|~D|P" i "|P" i + 1 "\\\\\\CENT|"
}' > deep.bc3
"$PROGRAM" bill deep.bc3 > out
expect_total '1,000.00'
"$PROGRAM" expand deep.bc3 P0 > out
[ "$(grep -c '^Price of' out)" = 100000 ]

# The same chain, closed into a cycle.
echo '~D|P100000|P0|' >> deep.bc3
code=0
"$PROGRAM" bill deep.bc3 > out 2> err || code=$?
[ "$code" = 1 ]
[ "$(grep -c 'circular reference' err)" = 100001 ]
expect_total '\?'
