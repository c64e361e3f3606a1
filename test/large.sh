#!/bin/sh
# Runs each command on large inputs whose answers are known.
set -eu
. "$(dirname "$0")/helpers.sh"

# A grid of 10,000 routers with equal costs, which has about 10^58 tied paths from corner to corner.
awk 'BEGIN {
  for (i = 0; i < 10000; i++) {
    print "router r" i " limit 10"
    if (i % 100 < 99) print "link h" i " = r" i " r" i + 1 " cost 1"
    if (i < 9900) print "link v" i " = r" i " r" i + 100 " cost 1"
  }
}' > grid
awk 'BEGIN {
  print "route across = r0 ~> r9999"
  print "route around = r0 ~> r9999 avoid r5050"
  for (row = 0; row < 100; row++) print "route row" row " = r" row * 100 " ~> r" row * 100 + 99
}' > routes

expect_exit 0 "$PROGRAM" compile grid routes
grep -qx 'across: r0 to r9999, cost 198, 1 of 10 entries' out
grep -qx 'around: r0 to r9999, cost 198, 2 of 10 entries' out
[ "$(grep -c 'cost 99, 1 of 10 entries' out)" = 100 ]

expect_exit 1 "$PROGRAM" fail h750 grid routes
grep -qx 'row7: strays, and its cost goes from 99 to 101' out
[ "$(grep -c ': holds$' out)" = 101 ]

expect_exit 1 "$PROGRAM" audit grid routes
grep -qx 'across: holds in 29798 of 29798 failures' out
grep -qx 'row7: holds in 29601 of 29798 failures' out
grep -qx '  h750: strays, and its cost goes from 99 to 101' out

# Stretches nested 100,000 deep, each of which adds a hop with the highest cost.
awk 'BEGIN {
  print "router r0 limit 1"
  print "route long = s100000"
  for (i = 100000; i > 0; i--) {
    print "router r" i " limit 1"
    print "link l" i " = r" i - 1 " r" i " cost 4294967295"
    print "stretch s" i " = " (i > 1 ? "s" i - 1 : "r0") " -> r" i
  }
}' > chain
expect_exit 0 "$PROGRAM" compile chain
grep -qx 'long: r0 to r100000, cost 429496729500000, 1 of 1 entry' out

# The highest limit, with a route that uses all of it, and the longest doubled stretch that isn't
# refused by its count of steps alone.
sed 's/limit 10$/limit 255/' grid > roomy
awk 'BEGIN {
  print "stretch s0 = r0 ~> r1 avoid r100 -> r0"
  for (i = 0; i < 20; i++) print "stretch s" i + 1 " = s" i " + s" i
  print "route big = s20"
  print "route full = s6 + s5 + s4 + s3 + s2 + s1 + s0 -> r1"
}' > routes

expect_exit 1 "$PROGRAM" compile roomy routes
grep -qx 'big: refused: it needs more than the 255 entries that r0 supports' out
grep -qx 'full: r0 to r1, cost 255, 255 of 255 entries' out

expect_exit 1 "$PROGRAM" audit roomy routes
grep -qx 'full: holds in 29797 of 29798 failures' out
grep -qx '  h0: strays into r100, and its cost goes from 255 to 765' out
