#!/bin/sh
# A program that imports the package can't make a bad lamp, or read the light of an unlit world.
set -eu
mkdir -p tmp
dir=$(mktemp -d tmp/bad_light.XXXXXX)
trap 'rm -rf "$dir"' EXIT

cat > "$dir/main.stet" <<'END'
import voxelmesh { Block, World }

fn main() {
  [way, text] = Env.args() else panic("it takes a way and a glow")
  glow = text.to_int() else panic("that isn't a number")
  lamp = if way == "air" { Block.air() } else { Block.glass(2) }
  var world = if way == "unlit" { World.new() } else { World.lit(Map.of_pairs([(lamp, glow)])) }
  world.set(0, 0, 0, lamp)
  Console.print("{world.lamplight(0, 0, 0)}")
}
END
stet build "$dir/main.stet" --dev -o "$dir/light"

glows() { [ "$("$dir/light" glass "$1")" = "$1" ] || { echo "a lamp doesn't glow $1"; exit 1; }; }
panics() {
  if "$dir/light" "$1" "$2" 2> "$dir/log"; then echo "$1 $2 didn't panic"; exit 1; fi
  grep -q "$3" "$dir/log"
}

glows 1
glows 15
for glow in -1 0 16 257; do panics glass $glow "not a valid Glow"; done
panics air 5 "air can't be a lamp"
panics unlit 5 "an unlit world has no light"
