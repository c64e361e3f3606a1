# What the scripts share. Each reads it with: . "$(dirname "$0")/helpers.sh"
test_folder=$(cd "$(dirname "$0")/../test" && pwd)

# Runs a command, saves what it prints in the files out and err, and checks its exit code.
expect_exit() {
  expected_code=$1
  shift
  code=0
  "$@" > out 2> err || code=$?
  if [ "$code" != "$expected_code" ]; then
    echo "$*" | cut -c 1-200
    echo "expected exit code $expected_code, but got $code: $(cat err)"
    exit 1
  fi
}

expect_text() {
  grep -qF -- "$2" "$1" || { echo "expected '$2' in $1, but got: $(cat "$1")"; exit 1; }
}

# Writes the network of networks.awk that has this name, with this many routes, to the file net.
draw_network() {
  awk -v shape="$1" -v routes="$2" -f "$test_folder/networks.awk" > net
}

# Checks that the file out has the audit that checksums.txt lists for this network and number of routes.
expect_checksum() {
  line="$1 $2 $(cksum < out)"
  grep -qxF "$line" "$test_folder/checksums.txt" || { echo "checksums.txt lacks: $line"; exit 1; }
}
