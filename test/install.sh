#!/bin/sh
# Adds the package to a new program as README.md says, and runs the README's example there.
set -e

# The program has to be outside this project, so it can't use scratch.sh's folder.
package=$PWD
work=$(mktemp -d)
trap 'rm -rf "$work"' EXIT
cd "$work"
cp "$package/package.stet" .
mkdir src
echo 'fn main() {}' > src/main.stet

stet add "$package" local/wipechain > output 2>&1 || { cat output; exit 1; }

# A program that says `must terminate` can't be released with such a loop, even if our claims show
# that it ends.
if grep "may not terminate" output; then exit 1; fi

echo '  may use Random' >> package.stet
sed -n '/^```stet$/,/^```$/p' "$package/README.md" | grep -v '^```' > src/main.stet
stet run src/main.stet > output
grep -qF '|???????????|' output
grep -qF '|ann:*******|' output
grep -qF 'chain 1 (start) 0..7 is chunk 0 0..7, 3 secret' output
