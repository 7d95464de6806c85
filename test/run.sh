#!/bin/sh
# Tests the output and exit codes of the built program, $PROGRAM. It runs in an empty folder.
set -eu
. "$(dirname "$0")/expect.sh"

printf 'bee,treatment,pattern,exit\na,uv,0,10\na,uv,90,110\n' > in
expect_exit 0 "$PROGRAM" in
expect_text out 'uv: n = 1 bee (2 flights)'

printf 'bee,treatment,pattern,exit\na,uv,0,north\n' > damaged
expect_exit 1 "$PROGRAM" damaged
expect_text err 'line 2'

expect_exit 2 "$PROGRAM" missing
expect_text err 'no such file or folder'

# A report that couldn't be written mustn't pass for a finished one.
if [ -w /dev/full ]; then
  expect_exit 3 sh -c '"$PROGRAM" in > /dev/full'
  expect_text err 'the output is incomplete'
fi

expect_exit 0 "$PROGRAM" --help
expect_text out usage
