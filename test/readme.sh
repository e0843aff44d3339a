#!/bin/sh
# Runs README.md's example as it says to, and checks that it prints what README.md shows.
set -eu

package=$PWD
project=$(mktemp -d)
trap 'rm -rf "$project"' EXIT
cd "$project"
cp "$package/package.stet" .
stet add "$package" radio/warncast >/dev/null

# Prints README.md's block of code in this language.
block() { sed -n "/^\`\`\`$1\$/,/^\`\`\`\$/p" "$package/README.md" | sed '1d;$d'; }

block stet >example.stet
expected=$(block text)
test "$(stet run example.stet)" = "${expected:?}"
