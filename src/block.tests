test "any 16 bits are a block, except glass with no material" {
  for bits in 0..=0xffff { expect (Block.of(bits) is none) == (bits == 0x8000) }
}

test "a number is read as a block's bits, and not as a material" {
  expect Block(0) == Block.air() and Block(7) == Block.opaque(7)
  expect Block(40_000) == Block.glass(7232)
}
