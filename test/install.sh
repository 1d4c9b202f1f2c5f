#!/bin/sh
# Adds the package to a new program as README.md says, and runs the README's example there.
set -e

# The program has to be outside this project, so it can't use scratch.sh's folder.
package=$PWD
work=$(mktemp -d)
trap 'rm -rf "$work"' EXIT
cd "$work"
cp "$package/package.stet" .
mkdir src
echo 'fn main() {}' > src/main.stet

stet add "$package" local/wipechain > output 2>&1 || { cat output; exit 1; }

# A program that says `must terminate` can't be released with such a loop, even if our claims show
# that it ends.
if grep "may not terminate" output; then exit 1; fi

# Prints the README's block of code in this language.
block() {
  sed -n "/^\`\`\`$1\$/,/^\`\`\`\$/p" "$package/README.md" | grep -v '^```'
}

echo '  may use Random' >> package.stet
block stet > src/main.stet
sh -c "$(block sh)" > output
test -s output
block text | diff - output
