// How much work a replacement does. It's counted in the test's steps, which don't vary from run to
// run as times do.
import random
import runtime
import ./block { Block }
import ./chunk { Chunk }
import ./lamps { Glow }
import ./world { ChunkPosition, World }

fn steps_so_far() -> Int {
  runtime.read(:test_steps) else panic("a test counts its steps")
}

fn work_of_replacing(edit world: World, from: Block, to: Block) -> Int {
  before = steps_so_far()
  _ = world.replace(from, to)
  steps_so_far() - before
}

// These are opaque or not, and lamps or not.
const solids = [Block.opaque(1), Block.glass(2), Block.opaque(3), Block.glass(4)]

fn glows() -> Map<Block, Glow> { Map.of_pairs([(solids[2], 15), (solids[3], 6)]) }

// Chunks with one block each, in stacks that stand side by side. A stack has a chunk at every
// `spacing`, and its blocks go round a number of columns, so that they may or may not shade each
// other. The kinds repeat in the same way.
data Shape { stacks: Int, spacing: Int, columns: Int, kinds: List<Block> }

type Order = upward | downward | shuffled

fn Shape.drawn(edit rng: random.Rng, first_kind: Block) -> Shape {
  Shape {
    stacks: [1, 1, 2, 4, 1000][rng.below(5)],
    spacing: [1, 1, 2, 1000][rng.below(4)],
    columns: [1, 5, 62 * 62, 62 * 62][rng.below(4)],
    kinds: [first_kind] + List.filled_by([0, 0, 1, 3][rng.below(4)], _ => solids[rng.below(4)]),
  }
}

fn Shape.world(self, chunks: Int, order: Order, edit rng: random.Rng) -> World {
  var world = World.lit(glows()), numbers = List.filled_by(chunks, n => n)
  match order {
    :upward => {}
    :downward => numbers.reverse()
    :shuffled => rng.shuffle(edit numbers)
  }

  for n in numbers {
    (stack, story) = (n % @stacks, n / @stacks)
    column = story % @columns
    y = 62 * @spacing * story + 5
    world.set(62 * stack + column % 62, y, column / 62, @kinds[n % @kinds.size])
  }

  world
}

test "a replacement's work grows only in proportion to the chunks, in any shape and order" (
  seed: u32,
  order: Order,
) {
  set_time_limit(120s)

  var rng = random.new(seed)
  from = solids[rng.below(4)]
  to = if rng.chance(0.2) { Block.air() } else { solids[rng.below(4)] }
  shape = Shape.drawn(edit rng, from)
  var small = shape.world(100, order, edit rng), large = shape.world(400, order, edit rng)

  // Four times the chunks may take four times the work, and a tenth more for searching and sorting.
  expect 10 * work_of_replacing(edit large, from, to)
    <= 44 * work_of_replacing(edit small, from, to)
}

const torch = Block.glass(5)

fn rebuild_all(edit world: World) {
  for position in world.marked_chunks() { _ = world.rebuild(position) }
}

// 27 chunks, each of 5,000 kinds.
fn mosaic(lamps: Map<Block, Glow>) -> World {
  chunk = Chunk.filled_by((x, y, z) => Block.opaque(1 + (x + 62 * z + 3844 * y).floor_mod(5000)))
  var world = World.lit(lamps)
  for n in 0..27 {
    world.load(ChunkPosition { x: n % 3, y: n / 9, z: n / 3 % 3 }, chunk)
  }

  world
}

// `unlamped` is the same mosaic in a lit world with no lamps.
fn replace_in_mosaics(edit world: World, edit unlamped: World, from: Block, to: Block) {
  rebuild_all(edit world)
  rebuild_all(edit unlamped)
  (start, count, middle) = (steps_so_far(), world.replace(from, to), steps_so_far())
  expect count == 1296
  expect middle - start <= 3 * work_of_replacing(edit unlamped, from, to)
}

test "a torch doesn't slow the replacements in a mosaic" {
  set_time_limit(120s)

  var world = mosaic(Map.of_pairs([(torch, 14)])), unlamped = mosaic(Map())
  replace_in_mosaics(edit world, edit unlamped, Block.opaque(1), Block.air())
  expect world.lamplight(0, 0, 0) == 0
  replace_in_mosaics(edit world, edit unlamped, Block.opaque(2), torch)
  expect [0, 1, 2].map(x => world.lamplight(x, 0, 0)) == [13, 14, 0]
  replace_in_mosaics(edit world, edit unlamped, torch, Block.opaque(2))
  expect [0, 1, 2].map(x => world.lamplight(x, 0, 0)) == [0, 0, 0]
}

test "nor do 4,000 kinds of lamp" {
  set_time_limit(120s)

  var lamps = Map<Block, Glow>()
  for material in 1001..=5000 { lamps[Block.opaque(material)] = 3 }
  var world = mosaic(lamps), unlamped = mosaic(Map())
  expect world.lamplight(0, 0, 0) == 0
  replace_in_mosaics(edit world, edit unlamped, Block.opaque(1), Block.air())
  expect world.lamplight(0, 0, 0) == 2
}
