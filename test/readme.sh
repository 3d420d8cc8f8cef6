#!/bin/sh
# Runs the README's example in a new program, which has to print what the README shows.
set -eu

package=$PWD
work=$(mktemp -d)
trap 'rm -rf "$work"' EXIT

# Prints the README's first fenced block of this kind.
first_block() {
  awk -v kind="$1" '/^```/ { if (inside) exit; inside = ($0 == "```" kind); next } inside' \
    "$package/README.md"
}

cd "$work"
stet new example tool empty
cd example
stet add "$package" local/reedsolomon

first_block stet > src/main.stet
stet build -o tmp/example
tmp/example > said.txt
first_block text | diff - said.txt
