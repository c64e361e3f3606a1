#!/bin/sh
# Runs each command on 5,000 short routes, whose first legs have about 2,000 tied paths each.
set -eu

# A command may take half of the promised minute on four cores. This counts processor time, since
# the other scripts run alongside.
ulimit -t 120

awk 'BEGIN {
  print "router a, b limit 8"
  print "link core = a b cost 1"
  for (i = 0; i < 1998; i++) {
    print "router p" i " limit 8"
    print "link a" i " = a p" i " cost 10"
    print "link b" i " = b p" i " cost 10"
  }
}' > net

for kind in across edge; do
  awk -v kind=$kind 'BEGIN {
    for (i = 0; i < 5000; i++) {
      from = 1 + i % 1997
      to = "p" 1 + (i + 1) % 1997
      if (kind == "across") {
        print "route t" i " = a ~> b avoid core ~> " to > "routes"
        print "t" i ": a to " to ", cost 30, 3 of 8 entries"
      } else {
        print "route t" i " = p" from " ~> b avoid b" from ", core ~> " to > "routes"
        print "t" i ": p" from " to " to ", cost 40, 4 of 8 entries"
        print " waypoint a p" from " -> a"
      }
      print " waypoint p0 a -> p0\n waypoint b p0 -> b\n waypoint " to " b -> " to
    }
  }' > expected

  "$PROGRAM" compile net routes > out
  tr -s ' ' < out | cmp - expected

  "$PROGRAM" fail core net routes > out
  [ "$(grep -c ': holds$' out)" = 5000 ]

  code=0
  "$PROGRAM" audit net routes > out || code=$?
  [ "$code" = 1 ]
  [ "$(grep -c '^  a0: strays into core, and its cost goes from \(30 to 31\|40 to 41\)$' out)" = 5000 ]
done
