#!/bin/sh
# Runs each command of the built program, $PROGRAM, on real files. It starts in an empty folder.
set -eu

expect_exit() {
  expected_code=$1
  shift
  code=0
  "$PROGRAM" "$@" > out 2> err || code=$?
  [ "$code" = "$expected_code" ] || { echo "$*: exited with $code: $(cat err)"; exit 1; }
}

expect_text() {
  grep -qF -- "$2" "$1" || { echo "expected '$2' in $1, but got: $(cat "$1")"; exit 1; }
}

cp "$(dirname "$0")/../examples/harbor.json" deal.json

expect_exit 0 check deal.json
expect_text out '8 pages: 8 ready, 0 held up.'

expect_exit 0 show deal.json credit
expect_text out 'acting as General Partner of Harbor Holdings LP'

# An empty folder will do, but not one that has an earlier build in it.
mkdir first
expect_exit 0 build deal.json --out first
expect_text first/packet-emile.html 'Émile Roux'
expect_exit 3 build deal.json --out first

# The same deal gives the same files.
expect_exit 0 build deal.json --out second
diff -r first second

# When the company at the end of a chain signs through the one at its start, the chain loops.
sed 's/"signer": "ann"/"signer": "holdings"/' deal.json > loop.json
expect_exit 1 build loop.json --out looped
expect_text looped/checklist.html 'is already in this chain, which loops'
[ ! -e looped/packet-ann.html ]

# Nothing is written for a file that can't be read as a deal.
printf '\377' > binary.json
expect_exit 2 build binary.json --out none
[ ! -e none ]
