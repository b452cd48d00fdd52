#!/bin/sh
# A program that imports the package can't make a block that has no material.
set -eu
mkdir -p tmp
dir=$(mktemp -d tmp/bad_blocks.XXXXXX)
trap 'rm -rf "$dir"' EXIT

cat > "$dir/main.stet" <<'END'
import voxelmesh { Block }

fn main() {
  [way, text] = Env.args() else panic("it takes a way and a number")
  n = text.to_int() else panic("that isn't a number")
  block: Block = if way == "bits" {
    Block(u16(n))
  } else if way == "sum" {
    Block.opaque(n) + Block.opaque(1)
  } else if way == "opaque" {
    Block.opaque(n)
  } else {
    Block.glass(n)
  }

  Console.print("{block.material()}")
}
END
stet build "$dir/main.stet" --dev -o "$dir/make"

makes() { [ "$("$dir/make" "$1" "$2")" = "$3" ] || { echo "$1 $2 isn't material $3"; exit 1; }; }
panics() {
  if "$dir/make" "$1" "$2" 2> "$dir/log"; then echo "$1 $2 made a block"; exit 1; fi
  grep -q -E "not a valid (Block|Material)" "$dir/log"
}

makes bits 32767 32767
panics bits 32768
makes sum 32766 32767
panics sum 32767
for way in opaque glass; do
  makes $way 1 1
  makes $way 32767 32767
  panics $way 0
  panics $way 32768
done
