import random
import runtime
import tasks
import ../bench/worlds { Order, with_tower }
import ./directions { Direction }
import ./helpers { place, rebuild_all }
import ./lamps { Glow }
import ./mesher { Mesher }
import ./plain { Point }
import ./plain_light { Lights }
import ./quad { Quad }
import ./world { World }

const stone = Block.opaque(1)
const lamp = Block.opaque(2)
const glass = Block.glass(1)
const glass_lamp = Block.glass(2)
const dim_lamp = Block.opaque(3)

fn glows() -> Map<Block, Glow> { Map.of_pairs([(lamp, 15), (glass_lamp, 4), (dim_lamp, 4)]) }

// The box includes both of its corners.
fn fill(edit world: World, low: Point, high: Point, block: Block) {
  for x in low.0..=high.0 {
    for y in low.1..=high.1 {
      for z in low.2..=high.2 { world.set(x, y, z, block) }
    }
  }
}

// Rebuilds a block's chunk, and returns the rectangle that covers one of its faces.
fn face_of(edit world: World, at: Point, direction: Direction) -> Quad {
  face = plain.Face { at: (at.0.floor_mod(62), at.1.floor_mod(62), at.2.floor_mod(62)), direction }
  quads = world.rebuild(ChunkPosition.of_block(at.0, at.1, at.2))
  quads.first_where(quad => plain.covered_faces([quad]).any(covered => covered.0 == face))
    else panic("it isn't covered")
}

fn tops(edit world: World) -> List<Quad> {
  world.rebuild(place(0, 0, 0)).filter(quad => quad.direction() is :plus_y and quad.y() == 0)
}

test "a word carries light in a lit world, and in no other" {
  var lit = World.lit(glows()), unlit = World.new(), mesher = Mesher.new()
  for (y, block, word) in [
    (0, stone, u64(0x82000001C1040000)),
    (3, lamp, u64(0xEA000001C1040000)),
  ] {
    lit.set(0, y, 0, block)
    unlit.set(0, y, 0, block)
    expect tops(edit lit).map(quad => quad.word) == [word]
    expect tops(edit unlit).map(quad => quad.word) == [0x0200000101040000]
    expect mesher.mesh(lit.chunk(place(0, 0, 0)) else air) == unlit.rebuild(place(0, 0, 0))
  }
}

test "an empty world is sunlit everywhere" {
  at = each(Int.min_value(), -1, 0, Int.max_value())
  world = World.lit(each(glows(), Map<Block, Glow>()))
  expect (world.sunlight(at, at, at), world.lamplight(at, at, at)) == (15, 0)
}

test "sunlight creeps in under a floor, through air that has no chunk" {
  var world = World.lit(glows())
  fill(edit world, (0, 0, 0), (61, 0, 61), stone)
  expect [0, 5, 30].map(x => world.sunlight(x, -1, 30)) == [14, 9, 0]
  expect tops(edit world).map(quad => quad.sunlight()) == [7]
  expect [0, 5, 30].map(x => face_of(edit world, (x, 0, 30), :minus_y).sunlight()) == [7, 4, 0]
}

test "a sealed box is dark until it has a skylight" {
  var world = World.lit(glows())
  fill(edit world, (10, 10, 10), (20, 20, 20), stone)
  fill(edit world, (11, 11, 11), (19, 19, 19), Block.air())
  expect every n in 0..729 { world.sunlight(11 + n % 9, 11 + n / 9 % 9, 11 + n / 81) == 0 }
  sealed = world.rebuild(place(0, 0, 0))
  world.set(15, 20, 15, glass)
  expect (world.sunlight(15, 11, 15), world.sunlight(11, 11, 11)) == (15, 7)
  expect face_of(edit world, (11, 10, 11), :plus_y).sunlight() == 3
  world.set(15, 20, 15, stone)
  expect world.rebuild(place(0, 0, 0)) == sealed
}

test "a lamp lights the next chunk, and leaves no glow when it's gone" {
  var world = World.lit(glows())
  world.set(58, 30, 30, lamp)
  world.set(68, 30, 30, stone)
  expect face_of(edit world, (68, 30, 30), :minus_x).lamplight() == 6
  expect face_of(edit world, (68, 30, 30), :plus_x).lamplight() == 2
  rebuild_all(edit world)
  world.set(58, 30, 30, Block.air())
  expect Set.of(world.marked_chunks()) == Set.of([place(0, 0, 0), place(1, 0, 0)])
  expect world.rebuild(place(1, 0, 0)).map(quad => quad.lamplight()) == [0, 0, 0, 0, 0, 0]
}

test "a roof shades the ground however far above it is, until it's unloaded" {
  var world = World.lit(glows())
  world.set(5, 0, 5, stone)
  fill(edit world, (4, 1_000_000, 4), (6, 1_000_000, 6), stone)
  expect world.sunlight(5, 1, 5) == 13
  expect face_of(edit world, (5, 0, 5), :plus_y).sunlight() == 6
  rebuild_all(edit world)
  _ = world.unload(place(0, 16_129, 0))
  expect world.marked_chunks().has(place(0, 0, 0)) and world.sunlight(5, 1, 5) == 15
  expect face_of(edit world, (5, 0, 5), :plus_y).sunlight() == 7
}

test "light passes through a glass lamp, and around an opaque one" {
  var world = World.lit(glows())
  world.set(0, 0, 0, lamp)
  world.set(3, 0, 0, glass_lamp)
  expect (world.lamplight(3, 0, 0), world.lamplight(4, 0, 0)) == (12, 11)
  world.set(3, 0, 0, dim_lamp)
  expect (world.lamplight(3, 0, 0), world.lamplight(4, 0, 0)) == (4, 9)
}

test "a dim lamp splits a beam's top wherever its light differs" {
  var world = World.lit(glows())
  fill(edit world, (0, 0, 0), (19, 0, 0), stone)
  world.set(10, 2, 0, dim_lamp)
  quads = tops(edit world)
  expect quads.map(quad => quad.width()) == [8, 1, 1, 1, 1, 1, 7]
  expect quads.map(quad => quad.lamplight()) == [0, 1, 2, 3, 2, 1, 0]
  expect quads.all(quad => quad.sunlight() == 7)
}

test "a lamp in the middle of a chunk marks no other" {
  var world = World.lit(glows())
  for position in [place(0, 0, 0), place(1, 0, 0), place(0, 1, 0)] { world.load(position, air) }
  rebuild_all(edit world)
  world.set(31, 31, 31, lamp)
  expect world.marked_chunks() == [place(0, 0, 0)]
}

test "light reaches as far as an Int does" {
  (far, inward) = each((Int.min_value(), 1), (Int.max_value(), -1))
  var world = World.lit(glows())
  world.set(far, Int.max_value(), far, lamp)
  expect world.lamplight(far + inward, Int.max_value() - 1, far + inward) == 12
  expect world.sunlight(far, Int.min_value(), far) == 14

  // No block's position names this chunk, but it's above them all.
  world.load(place(0, Int.max_value(), 0), Chunk.filled_by((_, _, _) => stone))
  expect world.sunlight(30, Int.min_value(), 30) == 0
}

// Two blocks on each side of a border, with the far one first.
fn pair_across_border(direction: Direction, depth: Int, distance: Int) -> (Point, Point) {
  (dx, dy, dz) = direction.normal
  edge = if dx + dy + dz > 0 { 61 - depth } else { depth }
  near = (
    if dx == 0 { 30 } else { edge },
    if dy == 0 { 30 } else { edge },
    if dz == 0 { 30 } else { edge },
  )
  (plain.moved(near, direction.normal, distance), near)
}

test "a lamp that comes or goes marks the farthest face that it lights" {
  direction = each(Direction.all)
  (far, near) = pair_across_border(direction, each(0, 1, 14), 15)
  var world = World.lit(glows())
  world.set(near.0, near.1, near.2, stone)
  for (block, level) in [(lamp, 1), (Block.air(), 0)] {
    rebuild_all(edit world)
    world.set(far.0, far.1, far.2, block)
    expect world.marked_chunks().has(place(0, 0, 0))
    expect face_of(edit world, near, direction).lamplight() == level
  }
}

test "a chunk of one glass lamp that comes or goes marks the farthest face that it lights" {
  direction = each(Direction.all)
  (far, near) = pair_across_border(direction, 14, 15)
  var world = World.lit(Map.of_pairs([(glass_lamp, 15)])), chunk = Chunk.new()
  chunk.set(far.0.floor_mod(62), far.1.floor_mod(62), far.2.floor_mod(62), glass_lamp)
  world.set(near.0, near.1, near.2, stone)
  rebuild_all(edit world)
  beside = ChunkPosition.of_block(far.0, far.1, far.2)
  world.load(beside, chunk)
  expect world.marked_chunks().has(place(0, 0, 0))
  expect face_of(edit world, near, direction).lamplight() == 1
  if each(true, false) { world.load(beside, air) } else { _ = world.unload(beside) }
  expect world.marked_chunks().has(place(0, 0, 0))
  expect face_of(edit world, near, direction).lamplight() == 0
}

test "a chunk that's all lamps doesn't glow from its border" {
  var world = World.lit(glows())
  world.load(place(0, 0, 0), Chunk.filled_by((_, _, _) => lamp))
  (x, y, z) = pair_across_border(each(Direction.all), 0, 1).0
  expect (world.lamplight(30, 30, 30), world.lamplight(x, y, z)) == (15, 14)
}

test "capping a shaft darkens a pit that goes on down beside its foot" {
  var world = World.lit(glows())
  world.load(place(0, 0, 0), Chunk.filled_by((_, _, _) => stone))
  fill(edit world, (30, 25, 30), (30, 61, 30), Block.air())
  fill(edit world, (31, 5, 30), (31, 25, 30), Block.air())
  for (cap, level) in [(Block.air(), 14), (stone, 0), (glass, 14)] {
    world.set(30, 61, 30, cap)
    for _ in 0..2 {
      expect every y in 5..26 { world.sunlight(31, y, 30) == max(level - (25 - y), 0) }
      rebuild_all(edit world)
    }
  }
}

test "a hole in a high roof lights a cave under the next stack of chunks" {
  // The sun comes straight down a shaft, and then along a tunnel that's two chunks lower.
  var world = World.lit(glows())
  ground = each(-63, -62, -30)
  fill(edit world, (57, ground - 1, 4), (76, ground + 1, 6), stone)
  fill(edit world, (58, ground, 5), (75, ground, 5), Block.air())
  world.set(58, ground + 1, 5, glass)
  for n in 0..4 {
    world.load(place(n % 2, 70, n / 2 - 1), Chunk.filled_by((_, _, _) => stone))
  }

  for (block, level) in [(Block.air(), 15), (stone, 0)] {
    rebuild_all(edit world)
    fill(edit world, (58, 70 * 62, 5), (58, 70 * 62 + 61, 5), block)
    expect world.marked_chunks().has(ChunkPosition.of_block(64, ground - 1, 5))
    for _ in 0..2 {
      expect every x in 58..76 { world.sunlight(x, ground, 5) == max(level - (x - 58), 0) }
      rebuild_all(edit world)
    }
  }
}

test "grass that turns to snow keeps its light" {
  var world = World.lit(Map())
  world.set(10, 10, 10, Block.opaque(3))
  rebuild_all(edit world)
  expect world.replace(Block.opaque(3), Block.opaque(7)) == 1
  expect face_of(edit world, (10, 10, 10), :plus_y).word == 0x82000007C104A28A
}

test "a replacement lights a lamp for the next chunk, and marks that only if the glow changes" {
  var world = World.lit(glows())
  world.set(58, 30, 30, Block.opaque(9))
  world.set(68, 30, 30, stone)
  for (block, level, marks) in [
    (Block.opaque(8), 0, 1),
    (lamp, 6, 2),
    (dim_lamp, 0, 2),
    (Block.air(), 0, 2),
  ] {
    rebuild_all(edit world)
    expect world.replace(world.get(58, 30, 30), block) == 1
    expect world.marked_chunks().size == marks and world.lamplight(67, 30, 30) == level
    expect face_of(edit world, (68, 30, 30), :minus_x).lamplight() == level
  }
}

test "a replacement opens or shuts a roof, however far above the ground it is" {
  var world = World.lit(glows())
  world.set(5, 0, 5, stone)
  world.set(650, 0, 5, stone)
  fill(edit world, (4, 1_000_000, 4), (6, 1_000_000, 6), glass_lamp)

  // The two kinds have the same glow.
  for (from, to, level) in [(glass_lamp, dim_lamp, 13), (dim_lamp, glass_lamp, 15)] {
    rebuild_all(edit world)
    expect world.replace(from, to) == 9
    expect Set.of(world.marked_chunks()) == Set.of([place(0, 0, 0), place(0, 16_129, 0)])
    expect world.sunlight(5, 1, 5) == level
    expect face_of(edit world, (5, 0, 5), :plus_y).sunlight() == level / 2
  }
}

const torch = Block.glass(5)
const lantern = Block.opaque(6)

fn torchlit_world() -> World { World.lit(Map.of_pairs([(torch, 14), (lantern, 9)])) }

// Returns the lamplight beside two blocks, and the sunlight under them.
fn light_near_pair(world: World) -> (List<Int>, List<Int>) {
  ([11, 41].map(x => world.lamplight(x, 10, 10)), [10, 40].map(x => world.sunlight(x, 9, 10)))
}

test "light is right after each of several replacements, with no rebuild between them" {
  var world = torchlit_world()
  world.set(10, 10, 10, torch)
  world.set(40, 10, 10, lantern)
  rebuild_all(edit world)
  expect light_near_pair(world) == ([13, 8], [15, 14])
  expect world.replace(torch, lantern) == 1
  expect light_near_pair(world) == ([8, 8], [14, 14])
  expect world.replace(lantern, torch) == 2
  expect light_near_pair(world) == ([13, 13], [15, 15])
  expect world.replace(torch, Block.air()) == 2
  expect light_near_pair(world) == ([0, 0], [15, 15])
}

test "loading air over a torch puts out its light in the next chunk at once" {
  var world = torchlit_world()
  world.set(60, 10, 10, torch)
  world.set(64, 10, 10, stone)
  rebuild_all(edit world)
  expect world.lamplight(63, 10, 10) == 11
  world.load(place(0, 0, 0), Chunk.new())
  expect world.get(60, 10, 10).is_air() and world.lamplight(63, 10, 10) == 0
  expect Set.of(world.marked_chunks()) == Set.of([place(0, 0, 0), place(1, 0, 0)])
  expect world.rebuild(place(0, 0, 0)).is_empty()
  expect world.rebuild(place(1, 0, 0)).map(quad => quad.lamplight()) == [0, 0, 0, 0, 0, 0]
}

// slow/tower.stet goes on to rebuild this tower, and times it.
test "a tower of 20,000 chunks gains and loses its shadow at once" {
  set_time_limit(120s)

  pane = Block.glass(2)
  var world = with_tower(World.lit(Map()), pane, each(Order.all))
  cells = [(0, 4, 0), (5, 4, 30), (30, 4, 30), (30, 1_240_000, 30)]
  for (from, to, levels) in [(pane, stone, [14, 9, 0, 15]), (stone, pane, [15, 15, 15, 15])] {
    expect world.replace(from, to) == 20_000
    expect cells.map(((x, y, z)) => world.sunlight(x, y, z)) == levels
  }
}

// Patches of blocks in two tall stacks with gaps. There are few columns for them, on both sides of
// the border, so that one often shades another.
fn tall_world(edit rng: random.Rng) -> World {
  var world = World.lit(glows())
  for _ in 0..12 {
    (x, y) = ([30, 58, 61][rng.below(3)], 62 * rng.below(12) + [0, 30, 61][rng.below(3)])
    block = [stone, stone, glass, glass, lamp, glass_lamp, dim_lamp][rng.below(7)]
    fill(edit world, (x, y, 30), (x + 2, y, 32), block)
  }

  world
}

test "a replacement that changes light marks and lights as loading its chunks again would" (
  seed: u32,
) {
  set_time_limit(120s)

  // Any two of these differ in light, and so does air from all of them but glass.
  var rng = random.new(seed), kinds = [stone, glass, lamp, glass_lamp, dim_lamp]
  rng.shuffle(edit kinds)
  from = kinds[0]
  to = if from != glass and rng.chance(0.2) { Block.air() } else { kinds[1] }

  var world = tall_world(edit rng)
  rebuild_all(edit world)
  var reloaded = copy world
  _ = world.replace(from, to)
  for n in 0..24 {
    position = place(n % 2, n / 2, 0)
    if (reloaded.chunk(position) else air).count_of(from) > 0 {
      reloaded.load(position, world.chunk(position) else panic("it's still loaded"))
    }
  }

  expect Set.of(world.marked_chunks()) == Set.of(reloaded.marked_chunks())
  for _ in 0..30 {
    (x, y) = ([31, 59, 61, 62][rng.below(4)], rng.below(14 * 62) - 62)
    expect world.sunlight(x, y, 31) == reloaded.sunlight(x, y, 31)
    expect world.lamplight(x, y, 31) == reloaded.lamplight(x, y, 31)
  }

  for position in world.marked_chunks() {
    expect world.rebuild(position) == reloaded.rebuild(position)
  }
}

test "sky and solid rock take next to no memory, even where the rock is in the sun" {
  set_time_limit(120s)

  (lit, unlit) = (memory_of_rock_and_sky(World.lit(glows())), memory_of_rock_and_sky(World.new()))
  expect lit - unlit < 200 * 3 * 1024
}

fn memory_left() -> Int { runtime.read(:memory_left) else panic("there's no limit") }

// Returns the bytes that 200 chunks take, once they're meshed.
fn memory_of_rock_and_sky(empty: World) -> Int {
  tasks.isolated(limits: tasks.Limits { memory: 64 << 20 }, () => {
    var world = copy empty
    before = memory_left()
    rock = Chunk.filled_by((_, _, _) => stone)
    for n in 0..200 {
      world.load(place(n % 5, n / 25, n / 5 % 5), if n < 50 { rock } else { air })
    }

    rebuild_all(edit world)
    used = before - memory_left()
    expect world.marked_chunks().is_empty()
    used
  })
}

// A lit world, and a plain record of its blocks. They lie around the line where four stacks of
// chunks meet, in a box that's tall enough for a shadow to fall through a place with no chunk.
type Game {
  world: World,
  blocks: List<Block>,
  rng: random.Rng,
  shown: Map<ChunkPosition, List<Quad>> = Map(),
}

const side = 20
const bottom = -16
const top = 130

fn Game.new(seed: u32) -> Game {
  blocks = List.filled(4 * side * side * (top - bottom), Block.air())
  Game { world: World.lit(glows()), blocks, rng: random.new(seed) }
}

fn index_of(at: Point) -> Int? {
  (x, y, z) = at
  if not (-side <= x < side and bottom <= y < top and -side <= z < side) { return none }
  ((x + side) * 2 * side + z + side) * (top - bottom) + y - bottom
}

fn Game.lights(self) -> Lights {
  Lights.new((-side - 1, bottom - 1, -side - 1), (side, top, side), glows(), at => {
    if index_of(at) is some(index) { @blocks[index] } else { Block.air() }
  })
}

// Most are near the point where eight chunks meet, and the rest in the highest chunks.
fn Game.any_point(edit self) -> Point {
  y = if @rng.chance(0.2) { top - 1 - @rng.below(6) } else { bottom + @rng.below(32) }
  (@rng.below(2 * side) - side, y, @rng.below(2 * side) - side)
}

fn Game.any_block(edit self) -> Block {
  [Block.air(), Block.air(), stone, stone, stone, glass, lamp, glass_lamp, dim_lamp][@rng.below(9)]
}

// Returns the cells of a box, which is often a slab or a wall.
fn Game.any_box(edit self) -> List<Point> {
  (x, y, z) = @any_point()
  var radius = List.filled_by(3, _ => @rng.below(30))
  radius[if @rng.chance(0.6) { 1 } else { @rng.below(3) }] = 0
  var cells = List<Point>()
  for dx in -radius[0]..=radius[0] {
    for dy in -radius[1]..=radius[1] {
      for dz in -radius[2]..=radius[2] {
        if index_of((x + dx, y + dy, z + dz)) is not none { cells.push((x + dx, y + dy, z + dz)) }
      }
    }
  }

  cells
}

fn Game.record(edit self, at: Point, block: Block) {
  @blocks[index_of(at) else panic("it's in the box")] = block
}

fn Game.set(edit self, at: Point, block: Block) {
  (marks, before) = (@world.marked_chunks(), @world.get(at.0, at.1, at.2))
  @world.set(at.0, at.1, at.2, block)
  @record(at, block)
  expect block != before or @world.marked_chunks() == marks
  @expect_marks_near(marks, at, at)
}

fn Game.replace(edit self, from: Block, to: Block) {
  (marks, before) = (@world.marked_chunks(), @blocks)
  @blocks = before.map(block => if block == from { to } else { block })
  changed = if from == to { 0 } else { before.count(block => block == from) }
  expect @world.replace(from, to) == changed
  expect changed > 0 or @world.marked_chunks() == marks
}

// Each new mark has to be within 16 blocks of a box, or of the space beneath it.
fn Game.expect_marks_near(self, earlier: [ChunkPosition], low: Point, high: Point) {
  for position in @world.marked_chunks() {
    if earlier.has(position) { continue }
    expect low.0 - 16 - 61 <= 62 * position.x <= high.0 + 16
    expect low.2 - 16 - 61 <= 62 * position.z <= high.2 + 16
    expect 62 * position.y <= high.1 + 16
  }
}

fn Game.forget(edit self, position: ChunkPosition) {
  for x in max(62 * position.x, -side)..min(62 * position.x + 62, side) {
    for y in max(62 * position.y, bottom)..min(62 * position.y + 62, top) {
      for z in max(62 * position.z, -side)..min(62 * position.z + 62, side) {
        @record((x, y, z), Block.air())
      }
    }
  }
}

// The chunk may come with blocks in its border, which must neither shade nor glow.
fn Game.load(edit self, position: ChunkPosition) {
  var chunk = Chunk.new()
  @forget(position)
  for _ in 0..@rng.below(4) {
    block = @any_block()
    for (x, y, z) in @any_box() {
      at = [x - 62 * position.x, y - 62 * position.y, z - 62 * position.z]
      if at.all(n => -1 <= n <= 62) { chunk.set(at[0], at[1], at[2], block) }
      if at.all(n => 0 <= n < 62) { @record((x, y, z), block) }
    }
  }

  @world.load(position, chunk)
}

fn Game.play(edit self) {
  (x, y, z) = @any_point()
  match @rng.below(12) {
    0 | 1 => {
      (home, marks) = (ChunkPosition.of_block(x, y, z), @world.marked_chunks())
      if @rng.chance(0.5) {
        @load(home)
      } else {
        _ = @world.unload(home)
        @forget(home)
      }

      first = (62 * home.x, 62 * home.y, 62 * home.z)
      @expect_marks_near(marks, first, plain.moved(first, (61, 61, 61)))
    }
    2..=4 => {
      block = if @rng.chance(0.6) { stone } else { @any_block() }
      for at in @any_box() { @set(at, block) }
    }
    5 | 6 => {
      from = [stone, glass, lamp, glass_lamp, dim_lamp][@rng.below(5)]
      @replace(from, @any_block())
    }
    else => {
      // A block of a box, if the column has one, so that holes are made too.
      heights = List
        .filled_by(top - bottom, n => bottom + n)
        .filter(at => not @world.get(x, at, z).is_air())
      @set((x, if @rng.chance(0.5) { @rng.choice(heights) else y } else { y }, z), @any_block())
    }
  }
}

fn Game.expect_reads(edit self, lights: Lights) {
  for _ in 0..300 {
    (x, near, z) = @any_point()
    y = if @rng.chance(0.2) { bottom + @rng.below(top - bottom) } else { near }
    expect (@world.sunlight(x, y, z), @world.lamplight(x, y, z)) == lights.get((x, y, z))
  }
}

test "light and meshes are the plain version's, after changes of every kind" (seed: u32) {
  set_time_limit(120s)

  var game = Game.new(seed)
  for _ in 0..30 {
    game.rebuild(0.7)
    game.play()
  }

  lights = game.lights()
  game.expect_reads(lights)
  game.rebuild(1.0)
  game.expect_reads(lights)
  for position, quads in game.shown {
    faces = plain.exposed_faces(game.world.chunk(position) else air, at => {
      lights.get(plain.moved(at, (position.x, position.y, position.z), 62))
    })

    expect quads.sorted_by(quad => quad.word)
      == plain.greedy_mesh(faces).sorted_by(quad => quad.word)
  }
}

// Some chunks can be left for later, so that changes of several kinds pile up.
fn Game.rebuild(edit self, share: F64) {
  for position in @world.marked_chunks() {
    if @rng.chance(share) { @shown[position] = @world.rebuild(position) }
  }
}

test "at every step, a chunk that isn't marked shows what it would in a new world" (seed: u32) {
  set_time_limit(120s)

  var game = Game.new(seed)
  for _ in 0..18 {
    game.play()
    game.rebuild(0.7)
    var fresh = World.lit(glows())
    for n in 0..16 {
      position = place(n % 2 - 1, n / 4 - 1, n / 2 % 2 - 1)
      if game.world.chunk(position) is some(chunk) { fresh.load(position, chunk) }
    }

    for position, quads in game.shown {
      expect game.world.marked_chunks().has(position) or quads == fresh.rebuild(position)
    }
  }
}
