#!/bin/sh
# Runs each command on 5,000 short routes, whose first legs have about 2,000 tied paths each.
set -eu
. "$(dirname "$0")/helpers.sh"

# A command may take half of the promised minute on four cores. This counts processor time, since
# the other scripts run alongside.
ulimit -t 120

for shape in ties-across ties-edge; do
  draw_network $shape 5000
  awk '$1 == "route" {
    from = $4
    to = $NF
    if (from == "a") {
      print $2 ": a to " to ", cost 30, 3 of 8 entries"
    } else {
      print $2 ": " from " to " to ", cost 40, 4 of 8 entries"
      print " waypoint a " from " -> a"
    }
    print " waypoint p0 a -> p0\n waypoint b p0 -> b\n waypoint " to " b -> " to
  }' net > expected

  expect_exit 0 "$PROGRAM" compile net
  tr -s ' ' < out | cmp - expected

  expect_exit 0 "$PROGRAM" fail core net
  [ "$(grep -c ': holds$' out)" = 5000 ]

  expect_exit 1 "$PROGRAM" audit net
  [ "$(grep -c '^  a0: strays into core, and its cost goes from \(30 to 31\|40 to 41\)$' out)" = 5000 ]
done
