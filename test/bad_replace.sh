#!/bin/sh
# A program that imports the package can't replace air, even with air or in an empty world.
set -eu
mkdir -p tmp
dir=$(mktemp -d tmp/bad_replace.XXXXXX)
trap 'rm -rf "$dir"' EXIT

cat > "$dir/main.stet" <<'END'
import voxelmesh { Block, World }

fn block_of(name: Str) -> Block { if name == "air" { Block.air() } else { Block.opaque(1) } }

fn main() {
  [light, held, from, to] = Env.args() else panic("it takes a light and three blocks")
  var world = if light == "lit" { World.lit(Map()) } else { World.new() }
  world.set(0, 0, 0, block_of("{held}"))
  Console.print("{world.replace(block_of("{from}"), block_of("{to}"))}")
}
END
stet build "$dir/main.stet" --dev -o "$dir/replace"

panics() {
  if "$dir/replace" "$@" 2> "$dir/log"; then echo "$* didn't panic"; exit 1; fi
  grep -q "air can't be replaced" "$dir/log"
}

for light in lit unlit; do
  [ "$("$dir/replace" $light stone stone air)" = 1 ] || { echo "stone wasn't replaced"; exit 1; }
  for held in air stone; do
    panics $light $held air stone
    panics $light $held air air
  done
done
