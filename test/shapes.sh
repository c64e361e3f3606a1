#!/bin/sh
# The audit's minute holds for any network of the promised size, so this tries those that are hard in
# different ways. Each gets a twentieth of the routes, and of a minute of four cores' time.
set -eu
. "$(dirname "$0")/helpers.sh"
ulimit -t 12

# Each checksum is that of the report that plain searches give, with no shortcuts. It pins down which
# of several equally good lists a route gets.
while read -r shape checksum; do
  echo "$shape"
  draw_network "$shape" 250
  expect_exit 1 "$PROGRAM" audit net
  [ "$(cksum < out)" = "$checksum" ]

  # One route has too little to share for the atlas to have a table, and still gets the same lines.
  awk '/^t/ { is_it = $1 == "t7:" } is_it' out > expected
  expect_exit 1 "$PROGRAM" audit --only t7 net
  cmp expected out
done <<END
uneven 832706683 75432
twice 3564577731 110353
all-but-one 714267187 77826
pairs 2067401069 116475
three-cores 3660293813 105140
backups 1026586714 10297974
barbell 623404468 11294097
line 1846572775 11200249
rails 2322808701 11422587
END
