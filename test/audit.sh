#!/bin/sh
# Audits 5,000 two-leg routes over 2,000 routers and 5,000 links, which may take a minute at most.
set -eu

# A grid of 50 by 40 with some diagonals. Its costs are low, so that many paths tie.
awk 'function draw(n) { seed = seed * 48271 % 2147483647; return seed % n }
function link(a, b) { print "link l" links++ " = r" a " r" b " cost " 1 + draw(3) " back " 1 + draw(3) }
BEGIN {
  seed = 1
  for (i = 0; i < 2000; i++) {
    print "router r" i " limit 20"
    if (i % 50 < 49) link(i, i + 1)
    if (i < 1950) link(i, i + 50)
  }
  for (i = 0; links < 5000; i++) if (i % 50 < 49) link(i, i + 51)
  for (i = 0; i < 100; i++) print "group g" i " = l" draw(5000) ", l" draw(5000) ", l" draw(5000)
  for (i = 0; i < 5000; i++) {
    from = draw(2000)
    via = (from + 2 + draw(1996)) % 2000
    to = (via + 2 + draw(1996)) % 2000
    print "route t" i " = r" from " ~> r" via " avoid r" (via + 1) % 2000 " ~> r" to " avoid g" i % 100
  }
}' > net

code=0
timeout 60 "$PROGRAM" audit net > audit || code=$?
[ "$code" = 1 ]
[ "$(grep -Ec '^t[0-9]+: holds in [0-9]+ of 709[89] failures$' audit)" = 5000 ]
grep -q ': strays into ' audit

# It agrees with `fail`, apart from the routes that start or end at the failed router.
for name in r1025 l2000 g7; do
  awk -v name="$name:" '/^t/ { route = $1 } $1 == name { $1 = route; print }' audit > shown
  awk -v name="$name" '$1 == "route" && ($4 == name || $10 == name) { print $2 ":" }' net > ends
  "$PROGRAM" fail "$name" net | grep '^t' | grep -v ': holds$' | grep -vFf ends > expected
  diff expected shown
done

# Picking every route, by its name and again by its router's, changes nothing.
code=0
timeout 60 "$PROGRAM" audit $(awk '$1 == "route" { print "--only", $2, "--only", $4 }' net) net \
  > picked || code=$?
[ "$code" = 1 ]
cmp audit picked
