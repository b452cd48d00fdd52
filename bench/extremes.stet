// Times changes in worlds that are far from a game's hills: a very tall one, one with thousands of
// kinds of block, and a deep one that's open to the sky.
import voxelmesh { Block, Chunk, ChunkPosition, Glow, World }

const stone = Block.opaque(1)
const glass = Block.glass(2)
const torch = Block.glass(5)

const tower_height = 20_000

fn rebuild_marked(edit world: World) -> Int {
  marked = world.marked_chunks()
  for position in marked { _ = world.rebuild(position) }
  marked.size
}

// Times a change, and then the rebuilds that it calls for.
fn report(name: Str, edit world: World, change: fn(edit World)) {
  _ = rebuild_marked(edit world)
  start = Clock.monotonic()
  change(edit world)
  middle = Clock.monotonic()
  count = rebuild_marked(edit world)
  Console.print("{name}: {middle - start}, and {Clock.monotonic() - middle} for {count} rebuilds")
}

fn report_replacement(name: Str, edit world: World, from: Block, to: Block) {
  report(name, edit world, (edit it) => { _ = it.replace(from, to) })
}

// The tower has a block in each chunk, and a shadow in every column.
fn report_tower(name: Str, take world: World, stride: Int) {
  for step in 0..tower_height {
    n = step * stride % tower_height
    world.set(n % 62, 62 * n + 5, n / 62 % 62, glass)
  }

  report_replacement("{name}, glass to stone", edit world, glass, stone)
  report_replacement("{name}, stone to glass", edit world, stone, glass)
  report_replacement("{name}, glass to torches", edit world, glass, torch)
  report_replacement("{name}, torches to air", edit world, torch, Block.air())
}

fn report_unloading() {
  var world = World.lit(Map())
  for n in 0..tower_height { world.set(n % 62, 62 * n + 5, n / 62 % 62, stone) }
  report("stone tower, unloaded from the top", edit world, (edit it) => {
    for y in reverse 0..tower_height { _ = it.unload(ChunkPosition { x: 0, y, z: 0 }) }
  })
}

// The mosaic is 27 chunks, each of 5,000 kinds.
fn report_mosaic(name: Str, take world: World) {
  chunk = Chunk.filled_by((x, y, z) => Block.opaque(1 + (x + 62 * z + 3844 * y).floor_mod(5000)))
  for n in 0..27 {
    world.load(ChunkPosition { x: n % 3, y: n / 9, z: n / 3 % 3 }, chunk)
  }

  report_replacement("{name}, a kind to air", edit world, Block.opaque(1), Block.air())
  report_replacement("{name}, a kind to torches", edit world, Block.opaque(2), torch)
  report_replacement("{name}, torches to a kind", edit world, torch, Block.opaque(2))
}

// The shadow falls where four columns of 64 chunks meet.
fn report_deep_shadow() {
  var world = World.lit(Map())
  for n in 0..1024 {
    world.set(n % 4 * 62 + 31, n / 16 * 62 + 31, n / 4 % 4 * 62 + 31, stone)
  }

  top = 64 * 62 - 1
  report("a stone above a deep world", edit world, (edit it) => it.set(124, top, 124, stone))
}

fn main() {
  torches: Map<Block, Glow> = Map.of_pairs([(torch, 14)])
  var many_lamps = Map<Block, Glow>()
  for material in 1001..=5000 { many_lamps[Block.opaque(material)] = 3 }

  report_tower("unlit tower", World.new(), 1)
  report_tower("upward tower", World.lit(torches), 1)
  report_tower("downward tower", World.lit(torches), tower_height - 1)
  report_tower("shuffled tower", World.lit(torches), 7919)
  report_unloading()
  report_mosaic("unlit mosaic", World.new())
  report_mosaic("mosaic with no lamps", World.lit(Map()))
  report_mosaic("mosaic with one lamp", World.lit(torches))
  report_mosaic("mosaic with 4,000 lamps", World.lit(many_lamps))
  report_deep_shadow()
}
