#!/bin/sh
# Releases the README's example as a program of its own, and compares its output with the README's.
set -e
package=$PWD
app=$(mktemp -d)
trap 'rm -rf "$app"' EXIT
block() { sed -n "/^\`\`\`$1\$/,/^\`\`\`\$/p" "$package/README.md" | sed '1d;$d'; }

cd "$app"
mkdir src
grep '^stet ' "$package/package.stet" > package.stet
block stet > src/main.stet
stet add "$package" local/regions
stet release
out/main > output.txt
block text | diff - output.txt
