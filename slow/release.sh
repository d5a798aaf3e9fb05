#!/bin/sh
# Makes a release from a clean copy of the last commit, which the gate doesn't. It takes minutes.
cd "$(dirname "$0")/.." || exit
copy=$(mktemp -d)
trap 'rm -rf "$copy"' EXIT
git clone -q . "$copy" && cd "$copy" && stet release && test -x out/main
