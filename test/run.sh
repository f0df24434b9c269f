#!/bin/sh
# Tests the output and exit codes of the built program, $PROGRAM.
set -eu

examples=$(cd "$(dirname "$0")/../examples" && pwd)
scratch=$(mktemp -d)
trap 'rm -rf "$scratch"' EXIT
cd "$scratch"

# Runs a command, saves what it prints in the files out and err, and checks its exit code.
expect_exit() {
  expected_code=$1
  shift
  code=0
  "$@" > out 2> err || code=$?
  if [ "$code" != "$expected_code" ]; then
    echo "$*: expected exit code $expected_code, but got $code: $(cat err)"
    exit 1
  fi
}

expect_text() {
  grep -qF -- "$2" "$1" || { echo "expected '$2' in $1, but got: $(cat "$1")"; exit 1; }
}

expect_exit 0 "$PROGRAM" "$examples/sale.json"
diff "$examples/sale.out" out

echo '{"lots": []}' > incomplete.json
expect_exit 1 "$PROGRAM" incomplete.json
expect_text err buyers

expect_exit 2 "$PROGRAM" missing
expect_text err 'no such file or folder'

expect_exit 2 "$PROGRAM" --jsn "$examples/sale.json"
expect_text err 'teabids: unknown option --jsn. Did you mean --json? (see --help)'

if [ -w /dev/full ]; then
  expect_exit 3 sh -c '"$@" > /dev/full' sh "$PROGRAM" "$examples/sale.json"
  expect_text err 'the output is incomplete'
fi

# The reader has gone before the program starts, so there's no race.
mkfifo pipe
: < pipe &
exec 3> pipe
wait
expect_exit 141 sh -c '"$@" >&3' sh "$PROGRAM" "$examples/sale.json"
diff /dev/null err

# A warning changes neither the results nor the exit code, even if it can't be written.
sed 's/"Milima"]/"Milima", "Kangiata"]/' "$examples/sale.json" > mistyped.json
expect_exit 0 "$PROGRAM" mistyped.json
expect_text err 'teabids: warning: instruction "baraka-1" asks for garden "Kangiata"'
diff "$examples/sale.out" out
expect_exit 0 sh -c '"$@" 2>&3' sh "$PROGRAM" mistyped.json
diff "$examples/sale.out" out

cat > help <<'END'
usage: teabids [options] SALE
Runs buyers' standing instructions through a tea auction's catalog.
  SALE    the sale in JSON, or - for standard input
  --json  print JSON instead of tables
  -h, --help
END

for option in --help -h; do
  expect_exit 0 "$PROGRAM" "$option"
  diff help out
  expect_exit 141 sh -c '"$@" >&3' sh "$PROGRAM" "$option"
  diff /dev/null err
  if [ -w /dev/full ]; then
    expect_exit 3 sh -c '"$@" > /dev/full' sh "$PROGRAM" "$option"
    expect_text err 'the output is incomplete'
  fi
done
