#!/bin/sh
# Audits 5,000 two-leg routes over 2,000 routers and 5,000 links, which may take a minute at most.
set -eu
. "$(dirname "$0")/helpers.sh"

draw_network grid 5000
expect_exit 1 timeout 60 "$PROGRAM" audit net
mv out audit
[ "$(grep -Ec '^t[0-9]+: holds in [0-9]+ of 709[89] failures$' audit)" = 5000 ]
grep -q ': strays into ' audit

# It agrees with `fail`, apart from the routes that start or end at the failed router.
for name in r1025 l2000 g7; do
  awk -v name="$name:" '/^t/ { route = $1 } $1 == name { $1 = route; print }' audit > shown
  awk -v name="$name" '$1 == "route" && ($4 == name || $10 == name) { print $2 ":" }' net > ends
  expect_exit 1 "$PROGRAM" fail "$name" net
  grep '^t' out | grep -v ': holds$' | grep -vFf ends > expected
  diff expected shown
done

# Picking every route, by its name and again by its router's, changes nothing.
everything=$(awk '$1 == "route" { print "--only", $2, "--only", $4 }' net)
expect_exit 1 timeout 60 "$PROGRAM" audit $everything net
cmp audit out
