#!/bin/sh
# Works out the checksums in test/checksums.txt again, with plain searches, and fails if one differs.
# To add one, put its network and number of routes there, and this prints the line that's lacking.
# Run it as slow/checksums.sh, in a clone that has the project's history. It takes some minutes.
set -eu
project=$(cd "$(dirname "$0")/.." && pwd)
. "$project/test/helpers.sh"

# The last commit before the atlas, the front and the head start, which only make searches faster.
plain_commit=20540ef

work=$(mktemp -d)
trap 'rm -rf "$work"' EXIT
git clone --quiet --no-checkout "$project" "$work"
cd "$work"
git checkout --quiet --detach $plain_commit
stet build -o plain

grep -v '^#' "$test_folder/checksums.txt" | while read -r shape routes _; do
  draw_network "$shape" "$routes"
  expect_exit 1 ./plain audit net
  expect_checksum "$shape" "$routes"
  echo "$shape: as listed"
done
