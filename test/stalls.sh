#!/bin/sh
# Checks that no call stalls on chains whose views are interleaved, in an optimized build.
set -e

mkdir -p tmp
work=$(mktemp -d tmp/stalls_XXXXXX)
trap 'rm -r "$work"' EXIT

for program in two_peers interleavings; do
  stet build "tests/programs/$program.stet" -o "$work/$program"
done

"$work/two_peers" > "$work/two_peers.txt" &
two_peers=$!
"$work/interleavings" > "$work/interleavings.txt" || { wait $two_peers; exit 1; }
wait $two_peers

if grep stalled "$work"/*.txt; then exit 1; fi
