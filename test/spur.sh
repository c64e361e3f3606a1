#!/bin/sh
# Audits 5,000 routes from the end of a spur of 225 routers into a mesh, where each two neighboring
# links of the spur share a duct. The report has 3.5 million lines.
set -eu

# A minute on four cores. This counts processor time, since the other scripts run alongside.
ulimit -t 240

awk 'function draw(n) { seed = seed * 48271 % 2147483647; return seed % n }
function link(a, b) { print "link l" links++ " = r" a " r" b " cost " 1 + draw(1000) }
BEGIN {
  seed = 1
  for (i = 0; i < 2000; i++) print "router r" i " limit 20"
  for (i = 1; i < 2000; i++) link(i < 1775 ? draw(i) : i - 1, i)
  while (links < 5000) { a = draw(1775); link(a, (a + 1 + draw(1774)) % 1775) }
  for (i = 1775; i < 1998; i++) print "group duct" i " = l" i ", l" i + 1
  for (i = 0; i < 5000; i++) print "route t" i " = r1999 ~> r" draw(800) " ~> r" 800 + draw(800)
}' > net

code=0
"$PROGRAM" audit net > out || code=$?
[ "$code" = 1 ]
[ "$(grep -c '^  duct1900: dropped at r1999, because waypoint r[0-9]* is unreachable$' out)" = 5000 ]

# This is the checksum of the report that plain searches give, with no shortcuts.
[ "$(cksum < out)" = "3336942627 225757384" ]
