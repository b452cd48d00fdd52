#!/bin/sh
# A program that imports the package can't make a bad lamp, or read the light of an unlit world.
. test/support/program.sh

build_program <<'END'
import voxelmesh { Block, World }

fn main() {
  [way, text] = Env.args() else panic("it takes a way and a glow")
  glow = text.to_int() else panic("that isn't a number")
  lamp = if way == "air" { Block.air() } else { Block.glass(2) }
  is_unlit = way == "unlit" or way == "unlit_sun"
  var world = if is_unlit { World.new() } else { World.lit(Map.of_pairs([(lamp, glow)])) }
  world.set(0, 0, 0, lamp)
  level = if way == "unlit_sun" { world.sunlight(0, 0, 0) } else { world.lamplight(0, 0, 0) }
  Console.print("{level}")
}
END

prints 1 glass 1
prints 15 glass 15
for glow in -1 0 16 257; do panics "not a valid Glow" glass $glow; done
panics "air can't be a lamp" air 5
for way in unlit unlit_sun; do panics "an unlit world has no light" $way 5; done
