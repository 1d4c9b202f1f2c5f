#!/bin/sh
# Checks that no call stalls on chains whose views are interleaved, in an optimized build.
set -e

mkdir -p tmp
work=$(mktemp -d tmp/stalls_XXXXXX)
trap 'rm -r "$work"' EXIT

stet build tests/programs/two_peers.stet -o "$work/two_peers"
"$work/two_peers" > "$work/times"
if grep stalled "$work/times"; then exit 1; fi
