#!/bin/sh
# Checks that the demo prints the same dumps and audits when it's built as a script.
set -e

if ! command -v node > /dev/null; then
  echo "this system has no node to run a script with" > "$SKIP_FILE"
  exit 0
fi

. test/support/scratch.sh

stet build demo/main.stet -o "$work/native"
stet build demo/main.stet --js "$work"
"$work/native" > "$work/expected"
node "$work/main.js" > "$work/printed"
diff "$work/expected" "$work/printed"
