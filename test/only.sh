#!/bin/sh
# Routes that aren't picked cost no time. Auditing all of these would take minutes.
set -eu
. "$(dirname "$0")/helpers.sh"

# A ring of 2,000 routers, with 5,000 routes of 1,800 hops and one of a single hop.
awk 'BEGIN {
  for (i = 0; i < 2000; i++) {
    print "router r" i " limit 20"
    print "link l" i " = r" i " r" (i + 1) % 2000 " cost 1"
  }
  for (i = 0; i < 5000; i++) {
    print "route t" i " = r" i % 2000 " ~> r" (i + 900) % 2000 " ~> r" (i + 1800) % 2000
  }
  print "route mine = r0 -> r1"
}' > net

expect_exit 1 timeout 10 "$PROGRAM" audit --only mine net
diff - out <<END
mine: holds in 3997 of 3998 failures
  l0: strays, and its cost goes from 1 to 1999
END
