#!/bin/sh
# Runs the built program on budgets far larger and deeper than real ones.
set -eu

expect_total() {
  grep -Eq "^ +TOTAL +$1\$" out || { echo "expected a total of $1, but got: $(tail -3 out)"; exit 1; }
}

expect_row() {
  tr -s ' ' < out | grep -Fxq "$1" || { echo "expected '$1', but got: $(tail -20 out)"; exit 1; }
}

# 100 chapters of 500 measured items. Each is 6 units at 20.00 + 0.50 + 2% of the 20.00.
awk 'BEGIN {
  print "~C|R##|~C|MO1|h|Labor|20|~C|P1|u|Brick|0.25|~C|MO%|"
  for (c = 0; c < 100; c++) {
    print "~C|C" c "#|~Y|R|C" c "|"
    for (i = 0; i < 500; i++) {
      code = "I" c "." i
      print "~C|" code "|m2|An item|~Y|C" c "|" code "\\1\\6|"
      print "~D|" code "|MO1\\1\\1\\P1\\1\\2\\MO%\\1\\0.02|"
      print "~M|C" c "\\" code "||6|\\Side\\2\\2\\\\\\3\\a*b\\1\\2|"
    }
  }
}' > wide.bc3
"$PROGRAM" bill wide.bc3 > out
expect_total '6,270,000.00'
"$PROGRAM" expand wide.bc3 R > out
[ "$(grep -c '^Price of' out)" = 50000 ]
"$PROGRAM" measure wide.bc3 C7 > out
[ "$(grep -c '^Measurement of' out)" = 500 ]
"$PROGRAM" resources wide.bc3 > out
expect_row 'MO1 h Labor 300,000.000 20.00 6,000,000.00'
expect_row 'P1 u Brick 600,000.000 0.25 150,000.00'
expect_row 'Percentages 120,000.00'
expect_row 'TOTAL 6,270,000.00'

# 10,000 of those items are quoted at 10.00, and dearer labor makes the rest 31.10.
quotes=$(awk 'BEGIN {
  print "--price MO1=30"
  for (c = 0; c < 20; c++) for (i = 0; i < 500; i++) print "--price I" c "." i "=10"
}')
"$PROGRAM" bill wide.bc3 $quotes > out
expect_total '8,064,000.00'
"$PROGRAM" expand wide.bc3 R $quotes > out
[ "$(grep -c '^Quoted price' out)" = 10001 ]
"$PROGRAM" resources wide.bc3 $quotes > out
expect_row 'MO1 h Labor 240,000.000 30.00 7,200,000.00'
expect_row 'Rounding 0.00'

# One sheet of 100,000 formulas. A row takes every other one, and each of the rest gets a warning.
awk 'BEGIN {
  print "~C|R##|~C|A|||1|~D|R|A|~M|R\\A|||"
  for (i = 0; i < 50000; i++) print "3\\a+b\\\\\\\\\\3\\a*b/2\\\\\\\\\\\\Gable\\2\\3\\\\\\"
  print "|"
}' > formulas.bc3
"$PROGRAM" bill formulas.bc3 > out 2> err
[ "$(grep -c 'counts as nothing' err)" = 50000 ]
expect_total '150,000.00'

# 20,000 levels of two parts, which each use both parts of the next level.
awk 'BEGIN {
  print "~C|R##|~D|R|A0\\1\\3|~C|A20000|||20|~C|B20000|||20|"
  for (i = 0; i < 20000; i++) {
    parts = "A" i + 1 "\\1\\0.25\\B" i + 1 "\\1\\0.75|"
    print "~C|A" i "|~C|B" i "|~D|A" i "|" parts "~D|B" i "|" parts
  }
}' > shared.bc3
"$PROGRAM" resources shared.bc3 > out
expect_row 'A20000 0.750 20.00 15.00'
expect_row 'B20000 2.250 20.00 45.00'
expect_row 'Rounding 0.00'

# A chain of 100,000 prices, each a cent more than the next.
awk 'BEGIN {
  print "~C|R##|~C|CENT|||0.01|~D|R|P0|~C|P100000|||0|"
  for (i = 0; i < 100000; i++) print "~C|P" i "|~D|P" i "|P" i + 1 "\\\\\\CENT|"
}' > deep.bc3
"$PROGRAM" bill deep.bc3 > out
expect_total '1,000.00'
"$PROGRAM" expand deep.bc3 P0 > out
[ "$(grep -c '^Price of' out)" = 100000 ]
"$PROGRAM" resources deep.bc3 > out
expect_row 'CENT 100,000.000 0.01 1,000.00'

# The same chain, closed into a cycle.
echo '~D|P100000|P0|' >> deep.bc3
code=0
"$PROGRAM" bill deep.bc3 > out 2> err || code=$?
[ "$code" = 1 ]
[ "$(grep -c 'circular reference' err)" = 100001 ]
expect_total '\?'

# A quote halfway down prices the job, and the cycle is still reported.
code=0
"$PROGRAM" bill deep.bc3 --price P50000=7 > out 2> err || code=$?
[ "$code" = 1 ]
[ "$(grep -c 'circular reference' err)" = 100001 ]
expect_total '507.00'
