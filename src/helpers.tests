// What the tests of a whole World share.
import ./positions { ChunkPosition }
import ./world { World }

pub fn place(x: Int, y: Int, z: Int) -> ChunkPosition { ChunkPosition { x, y, z } }

pub fn rebuild_all(edit world: World) {
  for position in world.marked_chunks() { _ = world.rebuild(position) }
}
