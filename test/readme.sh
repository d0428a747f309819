#!/bin/sh
# Runs README.md's example as a program of its own, and compares what it prints with what's shown.
set -eu

package=$PWD
program=$(mktemp -d)
trap 'rm -rf "$program"' EXIT
cd "$program"
head -n 1 "$package/package.stet" > package.stet
stet add "$package" food/pantry
mkdir src

# Prints the README's block of code that's marked with the language $1.
block() { sed -n "/^\`\`\`$1\$/,/^\`\`\`\$/p" "$package/README.md" | sed '1d; $d'; }

block stet > src/main.stet
block text > shown.txt
stet run > printed.txt
diff -u shown.txt printed.txt
