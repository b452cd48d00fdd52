test "the word has the layout that shaders are promised" {
  quad = Quad.new(1, 2, 3, 4, 5, :minus_z, Block.glass(0x1234), 0b11_10_01_00)
  expect quad.word >> 32 == 0x05_e4_9234
  expect quad.word & 0xffff_ffff == 0b000101_000100_000011_000010_000001
  expect [0, 1, 2, 3].all(corner => quad.darkness(corner) == corner)
}

test "the largest value of each field stays out of the others" {
  direction = each(Direction.all)
  quad = Quad.new(61, 61, 61, 62, 62, direction, Block.glass(0x7fff), 0xff)
  expect (quad.x(), quad.y(), quad.z(), quad.width(), quad.height()) == (61, 61, 61, 62, 62)
  expect (quad.direction(), quad.block(), quad.shading()) == (direction, Block.glass(0x7fff), 0xff)
}
