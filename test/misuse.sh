#!/bin/sh
# Checks that a program which misuses a chain doesn't compile, or else panics.
set -e

mkdir -p tmp
work=$(mktemp -d tmp/misuse_XXXXXX)
trap 'rm -r "$work"' EXIT

# Expects the compiler to refuse a main that ends with these lines, with this error.
refused() {
  error=$1
  shift
  printf '%s\n' 'import wipechain { Pool }' 'fn main() {' '  var pool = Pool.new()' \
    '  chain = pool.new_chain("test")' "$@" '}' > "$work/main.stet"
  if stet build "$work/main.stet" --dev -o "$work/main" > "$work/output" 2>&1; then
    echo "this compiled: $*"
    exit 1
  fi
  grep -q "error: $error:" "$work/output" || { cat "$work/output"; exit 1; }
}

refused not-finished '  Console.print(pool.dump(chain))'
refused use-after-move '  pool.release(chain)' '  pool.release(chain)'
refused use-after-move '  pool.release(chain)' '  Console.print(pool.dump(chain))'
refused unmet-trait '  var second = copy pool' '  second.release(chain)'

stet build tests/programs/misuse.stet -o "$work/misuse"
"$work/misuse" no-mistake

# Expects a mistake to end the program with a panic that has these words, and not the password.
panics() {
  if "$work/misuse" "$1" 2> "$work/output"; then
    echo "this didn't panic: $1"
    exit 1
  fi
  if ! grep -q "$2" "$work/output" || grep -q hunter2 "$work/output"; then
    cat "$work/output"
    exit 1
  fi
}

for mistake in foreign-read foreign-append foreign-release foreign-join; do panics $mistake owns; done
for mistake in past-the-end backward; do panics $mistake chain.size; done
panics over-a-chunk chunk_size
for mistake in count-too-high count-negative; do panics $mistake "fill returned a count"; done
