test "the word has the layout that shaders are promised" {
  quad = Quad.new(1, 2, 3, 4, 5, :minus_z, Block.glass(0x1234), 0b11_10_01_00)
  expect quad.word >> 32 == 0x05_e4_9234
  expect quad.word & 0xffff_ffff == 0b000101_000100_000011_000010_000001
  expect [0, 1, 2, 3].all(corner => quad.darkness(corner) == corner)
}

test "each bit of the light has the place that shaders are promised, and changes no other" {
  (sunlight, lamplight, place) =
    each((1, 0, 30), (2, 0, 31), (4, 0, 63), (0, 1, 59), (0, 2, 60), (0, 4, 61), (0, 8, 62))
  unlit = Quad.new(1, 2, 3, 4, 5, :minus_z, Block.glass(0x1234), 0xe4)
  lit = Quad.new(1, 2, 3, 4, 5, :minus_z, Block.glass(0x1234), 0xe4, 16 * sunlight + lamplight)
  expect lit.word ^ unlit.word == u64(1) << place
  expect (lit.sunlight(), lit.lamplight()) == (sunlight, lamplight)
  expect lit.vertices() == unlit.vertices()
}

test "the largest value of each field stays out of the others" {
  direction = each(Direction.all)
  (light, sunlight, lamplight) = each((0, 0, 0), (127, 7, 15))
  quad = Quad.new(61, 61, 61, 62, 62, direction, Block.glass(0x7fff), 0xff, light)
  expect (quad.sunlight(), quad.lamplight()) == (sunlight, lamplight)
  expect (quad.x(), quad.y(), quad.z(), quad.width(), quad.height()) == (61, 61, 61, 62, 62)
  expect (quad.direction(), quad.block(), quad.shading()) == (direction, Block.glass(0x7fff), 0xff)
}

test "the vertices lie on the block's outside, each with its own darkness" {
  top = Quad.new(1, 2, 3, 4, 5, :plus_y, Block.opaque(1), 0b11_10_01_00)
  expect top.vertices().map(vertex => (vertex.x, vertex.y, vertex.z, vertex.darkness))
    == [(1, 3, 3, 0), (1, 3, 8, 2), (5, 3, 8, 3), (5, 3, 3, 1)]

  wall = Quad.new(1, 2, 3, 4, 5, :minus_x, Block.opaque(1), 0b11_10_01_00)
  expect wall.vertices().map(vertex => (vertex.x, vertex.y, vertex.z, vertex.darkness))
    == [(1, 2, 3, 0), (1, 2, 7, 1), (1, 7, 7, 3), (1, 7, 3, 2)]
}

fn cross_product(a: Vertex, b: Vertex, c: Vertex) -> (Int, Int, Int) {
  (x1, y1, z1, x2, y2, z2) = (b.x - a.x, b.y - a.y, b.z - a.z, c.x - a.x, c.y - a.y, c.z - a.z)
  (y1 * z2 - z1 * y2, z1 * x2 - x1 * z2, x1 * y2 - y1 * x2)
}

test "both triangles face outward, and share the lighter diagonal" {
  direction = each(Direction.all)
  (x, y, z) = direction.normal
  for shading in 0..256 {
    [a, b, c, d] = Quad.new(1, 2, 3, 4, 5, direction, Block.opaque(1), u8(shading)).vertices()
    expect cross_product(a, b, c) == cross_product(a, c, d) == (20 * x, 20 * y, 20 * z)
    expect a.darkness + c.darkness <= b.darkness + d.darkness
  }
}
