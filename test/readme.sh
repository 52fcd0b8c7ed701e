#!/bin/sh
# Releases each example in the README as a program, and compares its output with the README's.
set -e
package=$PWD
app=$(mktemp -d)
trap 'rm -rf "$app"' EXIT

# Prints the nth block of a language.
block() {
  awk -v start="\`\`\`$1" -v n="$2" '$0 == "```" { on = 0 } on; $0 == start && ++seen == n { on = 1 }' \
    "$package/README.md"
}

cd "$app"
mkdir src
grep '^stet ' "$package/package.stet" > package.stet
stet add "$package" local/regions
for n in 1 2; do
  block stet $n > src/main.stet
  stet release
  out/main > output.txt
  block text $n | diff - output.txt
done
