#!/bin/sh
# Adds the package to a new program, as the README says to, and releases that program. An importer
# proves for itself whatever it relies on, so the package's own proof doesn't show that this works.
set -eu

package=$PWD
work=$(mktemp -d)
trap 'rm -rf "$work"' EXIT

cd "$work"
stet new receiver tool empty
cd receiver
stet add "$package" local/reedsolomon

cat > src/main.stet <<'PROGRAM'
import local/reedsolomon { Codec }

must not panic

fn main() {
  codec = Codec(4)
  var block = [u8(0); 9]
  codec.encode("hello", edit block)
  block[0] = 'j'
  Console.print(codec.decode(edit block).message().utf8_lossy())
}
PROGRAM

stet release
test "$(out/main)" = "hello"
