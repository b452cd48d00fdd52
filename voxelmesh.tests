test "the README's beam is five rectangles in each of two chunks" {
  var world = World.new()
  for x in 0..100 { world.set(x, 0, 0, Block.opaque(1)) }
  expect world.marked_chunks().map(position => world.rebuild(position).size) == [5, 5]
}
