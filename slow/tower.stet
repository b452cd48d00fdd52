// Replaces the blocks of a lit tower that's 20,000 chunks tall, and has a shadow in every column.
// Its rebuilds take most of a minute: `stet build slow/tower.stet -o tmp/tower && tmp/tower`.
import voxelmesh { Block, ChunkPosition, World }
import ../bench/worlds { Order, rebuild_marked, tower_height, with_tower }

const stone = Block.opaque(1)
const grass = Block.opaque(3)
const glass = Block.glass(2)

const longest_pause = 500ms

const cells = [(0, 4, 0), (5, 4, 30), (30, 4, 30), (30, 1_240_000, 30)]

fn main() {
  for order in Order.all { check_tower(glass_tower(order)) }
  check_ground(glass_tower(:upward))
}

fn check(holds: Bool, problem: Str) {
  if holds { return }
  Log.line("{problem}")
  panic("a check failed")
}

fn glass_tower(order: Order) -> World {
  var world = with_tower(World.lit(Map()), glass, order)
  rebuild_marked(edit world)
  world
}

fn replace_tower(edit world: World, from: Block, to: Block) {
  rebuild_marked(edit world)
  start = Clock.monotonic()
  count = world.replace(from, to)
  pause = Clock.monotonic() - start
  check(count == tower_height, "a replacement miscounted")
  check(pause < longest_pause, "a replacement took {pause}")
}

fn sunlight_at_cells(world: World) -> List<Int> {
  cells.map(((x, y, z)) => world.sunlight(x, y, z))
}

fn rectangles_of_stories(edit world: World) -> List<Int> {
  List.filled_by(tower_height, y => world.rebuild(ChunkPosition { x: 0, y, z: 0 }).size)
}

fn check_tower(take world: World) {
  replace_tower(edit world, glass, stone)
  check(sunlight_at_cells(world) == [14, 9, 0, 15], "the stone's shadow is wrong")
  check(world.marked_chunks().size == tower_height, "the wrong chunks are marked")
  check(rectangles_of_stories(edit world).all(count => count == 6), "a stone isn't a cube")
  check(world.marked_chunks().is_empty(), "a chunk outside the tower is marked")

  replace_tower(edit world, stone, glass)
  check(sunlight_at_cells(world) == [15, 15, 15, 15], "glass has a shadow")
}

// One block of grass is far beneath the tower, and the other is well to its side.
fn check_ground(take world: World) {
  (beneath, aside) = (ChunkPosition { x: 0, y: -17, z: 0 }, ChunkPosition { x: 10, y: 0, z: 0 })
  world.set(30, -1000, 30, grass)
  world.set(650, 5, 30, grass)
  check(sunlight_of_tops(edit world, beneath) == [7], "the grass starts in the shade")

  for (from, to, in_cell, on_top) in [(glass, stone, 0, 0), (stone, Block.air(), 15, 7)] {
    replace_tower(edit world, from, to)
    marked = world.marked_chunks()
    check(marked.has(beneath) and not marked.has(aside), "the wrong grass is marked")
    check(world.sunlight(30, -999, 30) == in_cell, "the cell over the grass has the wrong light")
    check(sunlight_of_tops(edit world, beneath) == [on_top], "the grass has the wrong light")
  }

  check(rectangles_of_stories(edit world).all(count => count == 0), "air has a face")
}

fn sunlight_of_tops(edit world: World, position: ChunkPosition) -> List<Int> {
  world.rebuild(position).filter(quad => quad.direction() is :plus_y).map(quad => quad.sunlight())
}
