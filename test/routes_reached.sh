#!/bin/sh
# The access test passes with only a note if it can't reach a route, but `stet release` then stops.
# This fails on such a note, and if a route is excused from the test.
cd "$(dirname "$0")/.." || exit
copy=$(mktemp -d)
trap 'rm -rf "$copy"' EXIT
cp -R package.stet proofs saved share site src "$copy"
cd "$copy" || exit

if ! nice -n 19 stet test src/access.tests --only "each route keeps families apart" > log 2>&1; then
  cat log
  exit 1
fi

! grep -E 'not tested: [A-Z]+ /[^ ]*(,|$)' log && ! grep -n ':untested' src/access.tests
