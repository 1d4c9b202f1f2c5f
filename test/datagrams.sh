#!/bin/sh
# Checks what README.md says that short datagrams cost. The first pool takes 1.2 GiB.
set -e

. test/support/scratch.sh

build_program datagrams
"$work/datagrams" > "$work/printed"
printf '20000 of 65536\n13 of 131072\n' | diff - "$work/printed"
