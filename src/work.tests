// How much work a replacement does. It's counted in the test's steps, which don't vary from run to
// run as times do.
import random
import runtime
import ../bench/worlds { Order, with_mosaic }
import ./block { Block }
import ./chunk { Chunk }
import ./helpers { place, rebuild_all }
import ./lamps { Glow }
import ./world { World }

fn steps_so_far() -> Int {
  runtime.read(:test_steps) else panic("a test counts its steps")
}

fn work_of_replacing(edit world: World, from: Block, to: Block) -> Int {
  before = steps_so_far()
  _ = world.replace(from, to)
  steps_so_far() - before
}

const stone = Block.opaque(1)
const glass = Block.glass(2)
const lamp = Block.opaque(3)
const glass_lamp = Block.glass(4)
const torch = Block.glass(5)

const solids = [stone, glass, lamp, glass_lamp]

fn glows() -> Map<Block, Glow> { Map.of_pairs([(lamp, 15), (glass_lamp, 6)]) }

// Chunks with one block each, in stacks that stand side by side. A stack has a chunk at every
// `spacing`, and its blocks go round a number of columns, so that they may or may not shade each
// other. The kinds repeat in the same way.
data Shape { stacks: Int, spacing: Int, columns: Int, kinds: List<Block> }

fn Shape.drawn(edit rng: random.Rng, first_kind: Block) -> Shape {
  Shape {
    stacks: [1, 1, 2, 4, 1000][rng.below(5)],
    spacing: [1, 1, 2, 1000][rng.below(4)],
    columns: [1, 5, 62 * 62, 62 * 62][rng.below(4)],
    kinds: [first_kind] + List.filled_by([0, 0, 1, 3][rng.below(4)], _ => solids[rng.below(4)]),
  }
}

fn Shape.world(self, chunks: Int, order: Order, edit rng: random.Rng) -> World {
  var world = World.lit(glows()), numbers = List.filled_by(chunks, n => n)
  match order {
    :upward => {}
    :downward => numbers.reverse()
    :shuffled => rng.shuffle(edit numbers)
  }

  for n in numbers {
    (stack, story) = (n % @stacks, n / @stacks)
    column = story % @columns
    y = 62 * @spacing * story + 5
    world.set(62 * stack + column % 62, y, column / 62, @kinds[n % @kinds.size])
  }

  world
}

test "a replacement's work grows only in proportion to the chunks, in any shape and order" (
  seed: u32,
  order: Order,
) {
  set_time_limit(120s)

  var rng = random.new(seed)
  from = solids[rng.below(4)]
  to = if rng.chance(0.2) { Block.air() } else { solids[rng.below(4)] }
  shape = Shape.drawn(edit rng, from)
  var small = shape.world(100, order, edit rng), large = shape.world(400, order, edit rng)

  // Four times the chunks may take four times the work, and a tenth more for searching and sorting.
  expect 10 * work_of_replacing(edit large, from, to)
    <= 44 * work_of_replacing(edit small, from, to)
}

// Returns different kinds, with materials that are next to each other or far apart.
fn drawn_kinds(edit rng: random.Rng) -> List<Block> {
  (count, spacing) = ([1, 2, 10, 300, 5000][rng.below(5)], [1, 6][rng.below(2)])
  glass_share = [0.0, 0.5, 1.0][rng.below(3)]
  List.filled_by(count, n => {
    if rng.chance(glass_share) {
      Block.glass(1 + n * spacing)
    } else {
      Block.opaque(1 + n * spacing)
    }
  })
}

// The steps that it may take to make room for a chunk's glows, and to mark the chunks that they
// reach. A step is about a nanosecond.
const lamp_allowance = 100_000

test "lamps add little to a replacement's work, however many kinds of block and lamp there are" (
  seed: u32,
) {
  set_time_limit(120s)

  var rng = random.new(seed)
  (kinds, height) = (drawn_kinds(edit rng), [1, 8, 62][rng.below(3)])
  var chunk = Chunk.filled_by((x, y, z) => {
    if y < height { kinds[(x + 62 * z + 3844 * y).floor_mod(kinds.size)] } else { Block.air() }
  })

  // A rare kind is quick to replace, whatever fills the rest of its chunk.
  rare = if rng.chance(0.5) { Block.opaque(0x7fff) } else { Block.glass(0x7fff) }
  chunk.set(0, 0, 0, rare)

  var lamps: Map<Block, Glow> = Map.of_pairs([(torch, 14)])
  lamp_share = [0.0, 0.1, 1.0][rng.below(3)]
  for kind in kinds {
    if rng.chance(lamp_share) { lamps[kind] = 1 + rng.below(15) }
  }

  var world = World.lit(lamps), unlamped = World.lit(Map())
  world.load(place(0, 0, 0), chunk)
  unlamped.load(place(0, 0, 0), chunk)
  for turn in 0..4 {
    from = if turn == 0 { rare } else { world.get(rng.below(62), rng.below(height), rng.below(62)) }
    to = [Block.air(), torch, kinds[rng.below(kinds.size)]][rng.below(3)]
    if from.is_air() { continue }
    expect work_of_replacing(edit world, from, to)
      <= 3 * work_of_replacing(edit unlamped, from, to) + lamp_allowance
  }
}

fn mosaic(lamps: Map<Block, Glow>) -> World { with_mosaic(World.lit(lamps)) }

// `unlamped` is the same mosaic in a lit world with no lamps.
fn replace_in_mosaics(edit world: World, edit unlamped: World, from: Block, to: Block) {
  rebuild_all(edit world)
  rebuild_all(edit unlamped)
  (start, count, middle) = (steps_so_far(), world.replace(from, to), steps_so_far())
  expect count == 1296
  expect middle - start <= 3 * work_of_replacing(edit unlamped, from, to)
}

test "a torch doesn't slow the replacements in a mosaic" {
  set_time_limit(120s)

  var world = mosaic(Map.of_pairs([(torch, 14)])), unlamped = mosaic(Map())
  replace_in_mosaics(edit world, edit unlamped, Block.opaque(1), Block.air())
  expect world.lamplight(0, 0, 0) == 0
  replace_in_mosaics(edit world, edit unlamped, Block.opaque(2), torch)
  expect [0, 1, 2].map(x => world.lamplight(x, 0, 0)) == [13, 14, 0]
  replace_in_mosaics(edit world, edit unlamped, torch, Block.opaque(2))
  expect [0, 1, 2].map(x => world.lamplight(x, 0, 0)) == [0, 0, 0]
}

test "4,000 kinds of lamp don't slow a replacement in a mosaic" {
  set_time_limit(120s)

  var lamps = Map<Block, Glow>()
  for material in 1001..=5000 { lamps[Block.opaque(material)] = 3 }
  var world = mosaic(lamps), unlamped = mosaic(Map())
  expect world.lamplight(0, 0, 0) == 0
  replace_in_mosaics(edit world, edit unlamped, Block.opaque(1), Block.air())
  expect world.lamplight(0, 0, 0) == 2
}
