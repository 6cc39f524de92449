#!/bin/sh
# Gives the built program, PROGRAM, --help and then an operand. --help ends the process, so
# main.tests can't try it.
set -ex

"$PROGRAM" --help > usage
test "$(head -n 1 usage)" = "usage: salesman"

status=0
"$PROGRAM" foo > output 2> errors || status=$?
test "$status" = 2
test ! -s output
test "$(cat errors)" = "salesman: it doesn't take any operands (see --help)"
