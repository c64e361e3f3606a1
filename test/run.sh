#!/bin/sh
# Tests the output and exit codes of the built program, $PROGRAM. It runs in an empty folder.
set -eu
. "$(dirname "$0")/helpers.sh"

printf 'router a, b limit 1\nlink ab = a b cost 7\n' > net
printf 'route there = a -> b\n' > routes
printf 'there: a to b, cost 7, 1 of 1 entry\n  waypoint b  a -> b\n' > expected
expect_exit 0 "$PROGRAM" compile net routes
diff expected out

printf 'route back = a -> b -> a\n' > long
expect_exit 1 "$PROGRAM" compile net long
expect_text out 'back: refused: it needs 2 entries, and a supports 1'

expect_exit 2 "$PROGRAM" compile missing
expect_text err 'no such file or folder'

expect_exit 0 "$PROGRAM" --help
expect_text out usage
