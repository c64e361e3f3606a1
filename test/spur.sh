#!/bin/sh
# Audits 5,000 routes from the end of a spur of 225 routers into a mesh, where each two neighboring
# links of the spur share a duct. The report has 3.5 million lines.
set -eu
. "$(dirname "$0")/helpers.sh"

# A minute on four cores. This counts processor time, since the other scripts run alongside.
ulimit -t 240

draw_network spur 5000
expect_exit 1 "$PROGRAM" audit net
[ "$(grep -c '^  duct1900: dropped at r1999, because waypoint r[0-9]* is unreachable$' out)" = 5000 ]
expect_checksum spur 5000
