#!/bin/sh
# Adds the library to a new project, as a user would, and runs README.md's sample there.
set -eu

library=$(cd "$(dirname "$0")/.." && pwd)
scratch=$(mktemp -d)
trap 'rm -rf "$scratch"' EXIT
cd "$scratch"

stet new user tool empty
cd user
stet add "$library" tea/teabids
sed -n '/^```stet$/,/^```$/p' "$library/README.md" | grep -v '^```' > src/main.stet
stet run > out

row='  1  Milima  PF1       40  2.45  6,664.00  Nile   a'
grep -qxF -- "$row" out || { echo "expected '$row', but got: $(cat out)"; exit 1; }
