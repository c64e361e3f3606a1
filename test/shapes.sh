#!/bin/sh
# The audit's minute holds for any network of the promised size, so this tries those that are hard in
# different ways. Each gets a twentieth of the routes, and of a minute of four cores' time.
set -eu
ulimit -t 12

# Each checksum is that of the report that plain searches give, with no shortcuts. It pins down which
# of several equally good lists a route gets.
failed=0
while read -r shape checksum; do
  awk -v shape="$shape" -v routes=250 -f "$(dirname "$0")/networks.awk" > net
  code=0
  "$PROGRAM" audit net > out || code=$?
  if [ "$code" != 1 ] || [ "$(cksum < out)" != "$checksum" ]; then
    echo "$shape: exit code $code, checksum $(cksum < out)"
    failed=1
  fi

  # One route has too little to share for an atlas, and still gets the same lines.
  code=0
  "$PROGRAM" audit --only t7 net > alone || code=$?
  [ "$code" = 1 ] || failed=1
  awk '/^t/ { is_it = $1 == "t7:" } is_it' out | cmp - alone || failed=1
done <<END
uneven 832706683 75432
twice 3564577731 110353
all-but-one 714267187 77826
pairs 2067401069 116475
three-cores 3660293813 105140
backups 1026586714 10297974
barbell 623404468 11294097
line 1846572775 11200249
rails 2322808701 11422587
END
exit $failed
