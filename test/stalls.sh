#!/bin/sh
# Checks that no call stalls on chains whose views are interleaved, in an optimized build.
set -e

mkdir -p tmp
work=$(mktemp -d tmp/stalls_XXXXXX)
trap 'rm -r "$work"' EXIT

for program in two_peers interleavings; do
  stet build "tests/programs/$program.stet" -o "$work/$program"
  "$work/$program" >> "$work/times"
done

if grep stalled "$work/times"; then exit 1; fi
