#!/bin/sh
# Checks that no call stalls on chains whose views are interleaved, in an optimized build.
set -e

. test/support/scratch.sh

build_program two_peers
build_program interleavings

"$work/two_peers" > "$work/two_peers.txt" &
two_peers=$!
"$work/interleavings" > "$work/interleavings.txt" || { wait $two_peers; exit 1; }
wait $two_peers

if grep stalled "$work"/*.txt; then exit 1; fi
