#!/bin/sh
# A program that imports the package can't replace air, even with air or in an empty world.
. test/support/program.sh

build_program <<'END'
import voxelmesh { Block, World }

fn block_of(name: Str) -> Block { if name == "air" { Block.air() } else { Block.opaque(1) } }

fn main() {
  [light, held, from, to] = Env.args() else panic("it takes a light and three blocks")
  var world = if light == "lit" { World.lit(Map()) } else { World.new() }
  world.set(0, 0, 0, block_of("{held}"))
  Console.print("{world.replace(block_of("{from}"), block_of("{to}"))}")
}
END

for light in lit unlit; do
  prints 1 $light stone stone air
  for held in air stone; do
    panics "air can't be replaced" $light $held air stone
    panics "air can't be replaced" $light $held air air
  done
done
