#!/bin/sh
# A program that imports the package can't make a block that has no material.
. test/support/program.sh

build_program <<'END'
import voxelmesh { Block }

fn main() {
  [way, text] = Env.args() else panic("it takes a way and a number")
  n = text.to_int() else panic("that isn't a number")
  block: Block = if way == "bits" {
    Block(u16(n))
  } else if way == "sum" {
    Block.opaque(n) + Block.opaque(1)
  } else if way == "opaque" {
    Block.opaque(n)
  } else {
    Block.glass(n)
  }

  Console.print("{block.material()}")
}
END

prints 32767 bits 32767
prints 32767 sum 32766
refusal="not a valid (Block|Material)"
panics "$refusal" bits 32768
panics "$refusal" sum 32767
for way in opaque glass; do
  prints 1 $way 1
  prints 32767 $way 32767
  panics "$refusal" $way 0
  panics "$refusal" $way 32768
done
