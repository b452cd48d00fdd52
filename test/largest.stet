// Meshes and mends the chunk that has the most rectangles, unlit and lit, and replaces its blocks,
// as a program that imports the package would.
import voxelmesh { Block, Chunk, ChunkPosition, Mesher, World, chunk_size }

// Two kinds of glass in a checkerboard expose every face, and no two faces can merge.
fn checkerboard(x: Int, y: Int, z: Int) -> Block { Block.glass(1 + ((x + y + z) & 1)) }

fn main() {
  var mesher = Mesher.new()
  var is_covered = List.filled(6 * chunk_size.pow(3), false)
  for quad in mesher.mesh(Chunk.filled_by(checkerboard)) {
    (x, y, z) = (quad.x(), quad.y(), quad.z())
    if (quad.width(), quad.height(), quad.shading()) != (1, 1, 0) { panic("a face is misshapen") }
    if quad.block() != checkerboard(x, y, z) { panic("a face has the wrong material") }
    face = ((x * chunk_size + y) * chunk_size + z) * 6 + Int(quad.direction())
    if is_covered[face] { panic("a face is covered twice") }
    is_covered[face] = true
  }

  if is_covered.has(false) { panic("a face isn't covered") }

  var world = World.new()
  position = ChunkPosition { x: 0, y: 0, z: 0 }
  world.load(position, Chunk.filled_by(checkerboard))
  _ = world.rebuild(position)
  for at in [0, 30, 61] {
    world.set(at, at, at, Block.opaque(1))
    fresh = mesher.mesh(world.chunk(position) else panic("it's loaded"))
    if world.rebuild(position) != fresh { panic("a mended mesh isn't the fresh one") }
  }

  check_lit(position)
  check_replaced(position, World.new())
  check_replaced(position, World.lit(Map.of_pairs([(Block.glass(1), 15)])))
}

// Half of the blocks change in all 16 of their bits, and then the other half join them.
fn check_replaced(position: ChunkPosition, take world: World) {
  (rock, half) = (Block.opaque(0x7ffe), chunk_size.pow(3) / 2)
  world.load(position, Chunk.filled_by(checkerboard))
  _ = world.rebuild(position)
  for glass in [Block.glass(1), Block.glass(2)] {
    if world.replace(glass, rock) != half { panic("a replacement miscounted") }
  }

  var fresh = copy world
  fresh.load(position, Chunk.filled_by((_, _, _) => rock))
  if world.chunk(position) != fresh.chunk(position) { panic("a block wasn't replaced") }
  if world.rebuild(position) != fresh.rebuild(position) { panic("a replaced mesh is stale") }
}

// Every other block is a lamp, and the whole chunk is under the open sky.
fn check_lit(position: ChunkPosition) {
  var world = World.lit(Map.of_pairs([(Block.glass(1), 15)]))
  world.load(position, Chunk.filled_by(checkerboard))
  for _ in 0..2 {
    quads = world.rebuild(position)
    if quads.size != 6 * chunk_size.pow(3) { panic("a lit face is missing") }
    for quad in quads {
      (dx, dy, dz) = quad.direction().normal
      (x, y, z) = (quad.x() + dx, quad.y() + dy, quad.z() + dz)
      is_inside = [x, y, z].all(at => 0 <= at < chunk_size)
      is_lamp = quad.block() == Block.glass(1)
      lamplight = if is_lamp { 14 } else if is_inside { 15 } else { 13 }
      if (quad.sunlight(), quad.lamplight()) != (7, lamplight) {
        panic("a face has the wrong light")
      }
    }

    // These leave it as it was, but all of its light has to be worked out again.
    for at in [0, 61] {
      world.set(at, at, at, Block.opaque(1))
      world.set(at, at, at, checkerboard(at, at, at))
    }
  }
}
