#!/bin/sh
# A program that imports the package can't reach beyond a chunk's border, or beyond its neighbors.
. test/support/program.sh

build_program <<'END'
import voxelmesh { Block, Chunk }

fn main() {
  [way, text] = Env.args() else panic("it takes a way and a number")
  n = text.to_int() else panic("that isn't a number")
  var chunk = Chunk.new()
  if way == "get" {
    Console.print("{chunk.get(n, 0, 0).is_air()}")
  } else if way == "set" {
    chunk.set(0, n, 0, Block.opaque(1))
    Console.print("{chunk == Chunk.new()}")
  } else {
    Console.print("{chunk.clear_border(n, 0, 0)}")
  }
}
END

for at in -1 62; do
  prints true get $at
  prints false set $at
done

for at in -2 63; do
  panics "not a valid Padded" get $at
  panics "not a valid Padded" set $at
done

prints false clear 1
panics "\(dx, dy, dz\) != \(0, 0, 0\)" clear 0
panics "not a valid Offset" clear 2
