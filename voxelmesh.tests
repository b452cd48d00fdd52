test "the README's beam is five rectangles in each of two chunks" {
  var world = World.new()
  for x in 0..100 { world.set(x, 0, 0, Block.opaque(1)) }
  expect world.marked_chunks().map(position => world.rebuild(position).size) == [5, 5]
}

test "the README's torch lights the stone under it" {
  torch = Block.glass(2)
  var world = World.lit(Map.of_pairs([(torch, 14)]))
  world.set(0, 0, 0, Block.opaque(1))
  world.set(0, 3, 0, torch)
  expect (world.sunlight(0, 1, 0), world.lamplight(0, 1, 0)) == (15, 12)
  quads = world.rebuild(ChunkPosition.of_block(0, 0, 0))
  top = try quads.first_where(quad => quad.direction() is :plus_y)
  expect (top.y(), top.sunlight(), top.lamplight()) == (0, 7, 12)
  expect World.lit(Map()).sunlight(0, 0, 0) == 15
}
