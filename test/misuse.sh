#!/bin/sh
# Checks that a program which misuses a chain doesn't compile, or else panics.
set -e

. test/support/scratch.sh

# Expects the compiler to refuse a main that ends with these lines, with this error.
refused() {
  error=$1
  shift
  printf '%s\n' 'import wipechain' 'fn main() {' '  var pool = wipechain.Pool.new()' \
    '  chain = pool.new_chain("test")' "$@" '}' > "$work/main.stet"
  if stet build "$work/main.stet" --dev -o "$work/main" > "$work/output" 2>&1; then
    echo "this compiled: $*"
    exit 1
  fi
  grep -q "error: $error:" "$work/output" || { cat "$work/output"; exit 1; }
}

refused not-finished '  Console.print(pool.dump(chain))'
refused use-after-move '  pool.release(chain)' '  pool.release(chain)'
refused use-after-move '  pool.release(chain)' '  Console.print(pool.dump(chain))'
refused unmet-trait '  var second = copy pool' '  second.release(chain)'
refused not-yours '  wipechain.Chain { size, .. } = take chain' '  Console.print("{size}")'
refused private-field '  var longer = chain' '  longer.size = 9' '  pool.release(longer)'

build_program misuse

returns() {
  "$work/misuse" "$@" 2> "$work/output" || { echo "this failed: $*"; cat "$work/output"; exit 1; }
}

# Expects the call itself to panic, with these words, and not the password.
panics() {
  words=$1
  shift
  if "$work/misuse" "$@" 2> "$work/output" || grep -q "the call returned" "$work/output"; then
    echo "this didn't panic: $*"
    exit 1
  fi
  if ! grep -q "$words" "$work/output" || grep -q hunter2 "$work/output"; then
    echo "this had the wrong panic: $*"
    cat "$work/output"
    exit 1
  fi
}

range_calls="mark_secret vet slice duplicate expose"
position_calls="split_front drop_front truncate find"
receive_calls="receive receive_secret"
other_calls="release with_chain append append_secret append_unvetted compact join join-as-tail dump"

for call in $range_calls $position_calls $receive_calls receive_unvetted $other_calls; do
  returns $call ours 7 7
  panics owns $call theirs 7 7
done

for call in $range_calls $position_calls; do
  returns $call ours 0 0
  returns $call ours 0 7
  panics chain.size $call ours 0 8
  panics chain.size $call ours 8 8
  panics Size $call ours -1 -1
done

for call in $range_calls; do
  panics chain.size $call ours 7 2
  panics chain.size $call ours 4 3
done

for call in $receive_calls; do
  returns $call ours 16 16
  returns $call ours 1 0
  panics chunk_size $call ours 17 0
  panics chunk_size $call ours 0 0
  panics "fill returned a count" $call ours 4 5
  panics "fill returned a count" $call ours 4 -1
done

# The chain leaves 9 bytes of its chunk.
returns receive_unvetted ours 100 9
returns receive_unvetted ours 1 0
panics min_size receive_unvetted ours 0 0
panics "fill returned a count" receive_unvetted ours 100 10
panics "fill returned a count" receive_unvetted ours 4 5
panics "fill returned a count" receive_unvetted ours 4 -1

returns receive-between ours 1 1
returns receive-between ours 1 8
returns receive-between ours 8 8
returns receive-between ours 16 100
panics min_size receive-between ours 0 8
panics max_size receive-between ours 9 8
panics chunk_size receive-between ours 17 100
