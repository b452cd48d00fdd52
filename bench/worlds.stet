// Worlds that are far from a game's hills. The benchmarks time them, and the tests check them.
import voxelmesh { Block, Chunk, ChunkPosition, World }

pub const tower_height = 20_000

// The order in which a tower's chunks are added.
pub type Order = upward | downward | shuffled

table story_at(order: Order, step: Int) -> Int {
  :upward   | _ => step
  :downward | _ => tower_height - 1 - step
  :shuffled | _ => 7919 * step % tower_height
}

// Adds a tower that has a block in each chunk, and so a block over every column at its foot.
pub fn with_tower(take world: World, block: Block, order: Order) -> World {
  for step in 0..tower_height {
    story = story_at(order, step)
    world.set(story % 62, 62 * story + 5, story / 62 % 62, block)
  }

  world
}

// Adds 27 chunks, each of 5,000 kinds.
pub fn with_mosaic(take world: World) -> World {
  chunk = Chunk.filled_by((x, y, z) => Block.opaque(1 + (x + 62 * z + 3844 * y).floor_mod(5000)))
  for n in 0..27 {
    world.load(ChunkPosition { x: n % 3, y: n / 9, z: n / 3 % 3 }, chunk)
  }

  world
}

// Returns how many chunks were marked.
pub fn rebuild_marked(edit world: World) -> ignorable Int {
  marked = world.marked_chunks()
  for position in marked { _ = world.rebuild(position) }
  marked.size
}
