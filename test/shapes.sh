#!/bin/sh
# The audit's minute holds for any network of the promised size, so this tries those that are hard in
# different ways. Each gets a twentieth of the routes, and of a minute of four cores' time.
set -eu
. "$(dirname "$0")/helpers.sh"
ulimit -t 12

for shape in uneven twice all-but-one pairs three-cores backups barbell line rails; do
  echo "$shape"
  draw_network "$shape" 250
  expect_exit 1 "$PROGRAM" audit net
  expect_checksum "$shape" 250

  # One route has too little to share for the atlas to have a table, and still gets the same lines.
  awk '/^t/ { is_it = $1 == "t7:" } is_it' out > expected
  expect_exit 1 "$PROGRAM" audit --only t7 net
  cmp expected out
done
