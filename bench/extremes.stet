// Times changes in worlds that are far from a game's hills: a very tall one, one with thousands of
// kinds of block, and a deep one that's open to the sky.
import voxelmesh { Block, ChunkPosition, Glow, World }
import ./worlds { Order, rebuild_marked, tower_height, with_mosaic, with_tower }

const stone = Block.opaque(1)
const glass = Block.glass(2)
const torch = Block.glass(5)

// Times a change, and then the rebuilds that it calls for.
fn report(name: Str, edit world: World, change: fn(edit World)) {
  rebuild_marked(edit world)
  start = Clock.monotonic()
  change(edit world)
  middle = Clock.monotonic()
  count = rebuild_marked(edit world)
  Console.print("{name}: {middle - start}, and {Clock.monotonic() - middle} for {count} rebuilds")
}

fn report_replacement(name: Str, edit world: World, from: Block, to: Block) {
  report(name, edit world, (edit it) => { _ = it.replace(from, to) })
}

fn report_tower(name: Str, take empty: World, order: Order) {
  var world = with_tower(empty, glass, order)
  report_replacement("{name}, glass to stone", edit world, glass, stone)
  report_replacement("{name}, stone to glass", edit world, stone, glass)
  report_replacement("{name}, glass to torches", edit world, glass, torch)
  report_replacement("{name}, torches to air", edit world, torch, Block.air())
}

fn report_unloading() {
  var world = with_tower(World.lit(Map()), stone, :upward)
  report("stone tower, unloaded from the top", edit world, (edit it) => {
    for y in reverse 0..tower_height { _ = it.unload(ChunkPosition { x: 0, y, z: 0 }) }
  })
}

fn report_mosaic(name: Str, take empty: World) {
  var world = with_mosaic(empty)
  report_replacement("{name}, a kind to air", edit world, Block.opaque(1), Block.air())
  report_replacement("{name}, a kind to torches", edit world, Block.opaque(2), torch)
  report_replacement("{name}, torches to a kind", edit world, torch, Block.opaque(2))
}

// The shadow falls where four columns of 64 chunks meet.
fn report_deep_shadow() {
  var world = World.lit(Map())
  for n in 0..1024 {
    world.set(n % 4 * 62 + 31, n / 16 * 62 + 31, n / 4 % 4 * 62 + 31, stone)
  }

  top = 64 * 62 - 1
  report("a stone above a deep world", edit world, (edit it) => it.set(124, top, 124, stone))
}

fn main() {
  torches: Map<Block, Glow> = Map.of_pairs([(torch, 14)])
  var many_lamps = Map<Block, Glow>()
  for material in 1001..=5000 { many_lamps[Block.opaque(material)] = 3 }

  report_tower("unlit tower", World.new(), :upward)
  for order in Order.all {
    report_tower("{order.name} tower", World.lit(torches), order)
  }

  report_unloading()
  report_mosaic("unlit mosaic", World.new())
  report_mosaic("mosaic with no lamps", World.lit(Map()))
  report_mosaic("mosaic with one lamp", World.lit(torches))
  report_mosaic("mosaic with 4,000 lamps", World.lit(many_lamps))
  report_deep_shadow()
}
