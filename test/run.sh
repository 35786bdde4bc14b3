#!/bin/sh
# Tests the output and exit codes of the built program, $PROGRAM. It runs in an empty folder.
set -eu

# Runs a command, saves what it prints in the files out and err, and checks its exit code.
expect_exit() {
  expected_code=$1
  shift
  code=0
  "$@" > out 2> err || code=$?
  if [ "$code" != "$expected_code" ]; then
    echo "$*: expected exit code $expected_code, but got $code: $(cat err)"
    exit 1
  fi
}

expect_text() {
  grep -qF -- "$2" "$1" || { echo "expected '$2' in $1, but got: $(cat "$1")"; exit 1; }
}

here=$(dirname "$0")

expect_exit 0 "$PROGRAM" bill "$here/../examples/garage.bc3"
diff "$here/garage.bill.txt" out

# A file as Windows programs write it: ANSI, CR LF and a final 0x1A.
printf '~V|||||ANSI|\r\n~C|R##||Alba\361iler\355a|\r\n~C|A|m\262||2|\r\n~D|R|A|\r\n\032' > ansi.bc3
expect_exit 0 "$PROGRAM" bill ansi.bc3
expect_text out 'Albañilería'
expect_text out 'm²'

printf '~C|R##|\n~D|R|R|' > circular.bc3
expect_exit 1 "$PROGRAM" bill circular.bc3
expect_text err 'circular.bc3:2: error: circular reference: R -> R'

expect_exit 2 "$PROGRAM" bill missing
expect_text err 'no such file or folder'

# A full disk mustn't pass for a whole bill.
if [ -w /dev/full ]; then
  expect_exit 3 sh -c '"$0" bill ansi.bc3 > /dev/full' "$PROGRAM"
  expect_text err 'the output is incomplete'
fi

expect_exit 0 "$PROGRAM" --help
expect_text out usage
