import random
import runtime
import tasks
import ./changes { Changes }
import ./directions { Direction }
import ./helpers { place, rebuild_all }
import ./samples { Kind, Palette, block_of }

// Changes a world of 27 clean chunks of air, and returns those that are marked.
fn marked_by(change: fn(edit World)) -> List<(Int, Int, Int)> {
  var world = World.new()
  for n in 0..27 {
    world.load(place(n % 3 - 1, n / 3 % 3 - 1, n / 9 - 1), Chunk.new())
  }

  rebuild_all(edit world)
  change(edit world)
  world.marked_chunks().map(position => (position.x, position.y, position.z)).sorted()
}

fn marked_by_edit(x: Int, y: Int, z: Int, kind: Kind) -> List<(Int, Int, Int)> {
  marked_by((edit world) => world.set(x, y, z, block_of(kind)))
}

test marked_by_edit {
  1, 60, 30, :stone  => [(0, 0, 0)]
  0, 30, 30, :stone  => [(-1, 0, 0), (0, 0, 0)]
  30, 61, 30, :water => [(0, 0, 0), (0, 1, 0)]
  30, 30, -1, :stone => [(0, 0, -1), (0, 0, 0)]
  61, 30, 0, :stone  => [(0, 0, -1), (0, 0, 0), (1, 0, -1), (1, 0, 0)]
  0, 0, 0, :air      => []
}

expect marked_by_edit(0, 61, 0, :stone).size == 8

test "loading or unloading a chunk marks just the neighbors that its blocks touch" {
  (x, y, z) = (each(0, 30, 61), each(0, 30, 61), each(0, 30, 61))
  var chunk = Chunk.new()
  chunk.set(x, y, z, block_of(:stone))
  by_load = marked_by((edit world) => world.load(place(0, 0, 0), chunk))
  by_unload = marked_by((edit world) => {
    world.load(place(0, 0, 0), chunk)
    rebuild_all(edit world)
    _ = world.unload(place(0, 0, 0))
  })

  expect by_load == by_unload == marked_by_edit(x, y, z, :stone)
}

// Otherwise each rebuild would mend all that had ever changed, and edits would get ever slower.
test "a rebuild forgets the changes that it has mended" {
  var world = World.new()
  world.set(5, 5, 5, block_of(:stone))
  rebuild_all(edit world)
  expect world.chunks[place(0, 0, 0)].changes == Changes {}
}

test "digging at a border uncovers the neighbor's face, and so does unloading" {
  var world = World.new()
  world.set(61, 5, 5, block_of(:stone))
  world.set(62, 5, 5, block_of(:stone))
  expect world.rebuild(place(0, 0, 0)).size == 5 and world.rebuild(place(1, 0, 0)).size == 5

  if each(true, false) {
    world.set(62, 5, 5, Block.air())
  } else {
    expect world.unload(place(1, 0, 0))?.get(0, 5, 5) == block_of(:stone)
  }

  expect world.marked_chunks().size == 2
  expect world.rebuild(place(0, 0, 0)).size == 6 and world.rebuild(place(1, 0, 0)).is_empty()
  expect world.marked_chunks().is_empty()
}

test "an edit makes a chunk only for its own block, and only if that isn't air" {
  var world = World.new()
  world.set(-1, 0, 0, Block.air())
  expect world.chunks.is_empty()
  world.set(-1, 0, 0, block_of(:dirt))
  expect world.chunks.keys() == [place(-1, 0, 0)]
  expect world.chunk(place(-1, 0, 0))?.get(61, 0, 0) == block_of(:dirt)
}

test "the world reaches as far as an Int does" {
  far = each(Int.min_value(), Int.max_value())
  var world = World.new()
  world.set(far, far, far, block_of(:stone))
  expect world.get(far, far, far) == block_of(:stone)
  expect world.rebuild(ChunkPosition.of_block(far, far, far)).size == 6
  world.load(place(far, far, far), Chunk.new())
  expect world.unload(place(far, far, far)) is not none
}

const stone = Block.opaque(1)
const grass = Block.opaque(3)
const snow = Block.opaque(7)
const water = Block.glass(4)

// Returns an unlit world that has some blocks, and nothing marked.
fn world_with(blocks: List<((Int, Int, Int), Block)>) -> World {
  var world = World.new()
  for ((x, y, z), block) in blocks { world.set(x, y, z, block) }
  rebuild_all(edit world)
  world
}

test "unloading or rebuilding an empty place does nothing, and nor does a second rebuild" {
  var world = World.new()
  world.set(5, 5, 5, stone)
  cube = world.rebuild(place(0, 0, 0))
  expect cube.size == 6 and world.marked_chunks().is_empty()
  expect world.unload(place(1, 0, 0)) is none and world.marked_chunks().is_empty()
  expect world.rebuild(place(1, 0, 0)).is_empty() and world.marked_chunks().is_empty()
  expect world.rebuild(place(0, 0, 0)) == cube and world.marked_chunks().is_empty()
}

test "an unloaded chunk keeps its border until it's loaded somewhere else" {
  var world = world_with([((61, 5, 5), stone), ((62, 5, 5), stone)]), mesher = Mesher.new()
  chunk = try world.unload(place(0, 0, 0))
  expect chunk.get(62, 5, 5) == stone and mesher.mesh(chunk).size == 5
  world.load(place(5, 0, 0), chunk)
  expect world.get(371, 5, 5) == stone
  places = [0, 1, 5].map(x => place(x, 0, 0))
  expect Set.of(world.marked_chunks()) == Set.of(places)
  expect places.map(position => world.rebuild(position).size) == [0, 6, 6]
}

test "stone darkens the corners of glass, and glass doesn't darken stone's" {
  glass = Block.glass(2)
  var world = world_with([((10, 10, 10), glass), ((11, 11, 10), stone)])
  quads = world.rebuild(place(0, 0, 0))
  top = try quads.first_where(quad => quad.block() == glass and quad.direction() is :plus_y)
  under = try quads.first_where(quad => quad.block() == stone and quad.direction() is :minus_y)
  expect [0, 1, 2, 3].map(corner => top.darkness(corner)) == [0, 1, 0, 1]
  expect [0, 1, 2, 3].map(corner => under.darkness(corner)) == [0, 0, 0, 0]
}

test "a lawn turns to snow, and back again" {
  var world = world_with(List.filled_by(41 * 41, n => ((10 + n % 41, 30, 10 + n / 41), grass)))
  summer = world.rebuild(place(0, 0, 0))
  expect world.replace(grass, snow) == 1681
  expect world.marked_chunks() == [place(0, 0, 0)]
  winter = world.rebuild(place(0, 0, 0))
  expect winter.size == 6
  expect winter.first_where(quad => quad.direction() is :plus_y)?.word == 0x0200000729A4A78A
  expect world.replace(snow, grass) == 1681
  expect world.rebuild(place(0, 0, 0)) == summer
}

test "a replacement leaves other kinds alone, even glass of the same material" {
  var world =
    world_with([((10, 10, 10), grass), ((20, 10, 10), Block.glass(3)), ((30, 10, 10), stone)])
  expect world.replace(grass, snow) == 1
  expect [10, 20, 30].map(x => world.get(x, 10, 10)) == [snow, Block.glass(3), stone]
}

test "a replacement marks the chunks that held the old kind, and no distant one" {
  var world = world_with([((30, 30, 30), grass), ((-30, -30, -30), grass), ((650, 30, 30), stone)])
  expect world.replace(grass, snow) == 2
  expect Set.of(world.marked_chunks()) == Set.of([place(0, 0, 0), place(-1, -1, -1)])
}

test "a replacement counts a block once, and marks just the chunks that it touches" {
  (x, y, z) = (each(0, 30, 61), each(0, 30, 61), each(0, 30, 61))
  marked = marked_by((edit world) => {
    world.set(x, y, z, grass)
    rebuild_all(edit world)
    expect world.replace(grass, water) == 1
  })

  expect marked == marked_by_edit(x, y, z, :stone)
}

test "a replacement that changes nothing marks nothing" {
  var world = world_with([((10, 10, 10), grass)])
  expect world.replace(grass, grass) == 0
  expect world.replace(stone, snow) == 0
  expect world.marked_chunks().is_empty()
}

test "a chunk that's drained to air stays loaded" {
  var world =
    world_with(List.filled_by(125, n => ((20 + n % 5, 20 + n / 5 % 5, 20 + n / 25), water)))
  expect world.replace(water, Block.air()) == 125
  expect world.chunk(place(0, 0, 0)) is not none and world.marked_chunks() == [place(0, 0, 0)]
  expect world.rebuild(place(0, 0, 0)).is_empty()
}

test "blocks that come after a replacement stay as they're given" {
  var world = world_with([((10, 10, 10), grass)])
  expect world.replace(grass, snow) == 1
  world.set(20, 10, 10, grass)
  world.load(place(5, 0, 0), Chunk.filled_by((_, _, _) => grass))
  expect [world.get(10, 10, 10), world.get(20, 10, 10), world.get(340, 30, 30)]
    == [snow, grass, grass]
}

// The blocks around the point where eight chunks meet, and those chunks.
type Near = Int where -2 <= it <= 1
type Half = Int where -1 <= it <= 0

type Step =
  | set(Near, Near, Near, Kind)
  | replace(Kind, Kind)
  | load(Half, Half, Half, Kind)
  | unload(Half, Half, Half)
  | rebuild(Half, Half, Half)
  | rebuild_all

type Blocks = Map<(Int, Int, Int), Block>

fn is_in(at: (Int, Int, Int), position: ChunkPosition) -> Bool {
  place(at.0.floor_div(62), at.1.floor_div(62), at.2.floor_div(62)) == position
}

// Builds the chunk at a place, and its border, from scratch.
fn fresh_chunk(blocks: Blocks, position: ChunkPosition) -> Chunk {
  var chunk = Chunk.new()
  for (x, y, z), block in blocks {
    at = [x - 62 * position.x, y - 62 * position.y, z - 62 * position.z]
    if at.all(n => -1 <= n <= 62) { chunk.set(at[0], at[1], at[2], block) }
  }

  chunk
}

fn cube_of(block: Block) -> Blocks {
  Map.of_pairs(List.filled_by(64, n => ((n % 4 - 2, n / 4 % 4 - 2, n / 16 - 2), block)))
}

// The world has to count the blocks that change, and to mark just the chunks that they touch.
fn replace_in_both(edit world: World, edit blocks: Blocks, from: Block, to: Block) {
  (before, loaded) = (blocks, world.chunks.keys())
  for _, edit block in blocks {
    if block == from { block = to }
  }

  var marks = Set.of(world.marked_chunks())
  marks.extend(loaded.filter(at => fresh_chunk(blocks, at) != fresh_chunk(before, at)))
  expect world.replace(from, to) == blocks.count((at, block) => block != before[at])
  expect Set.of(world.marked_chunks()) == marks and world.chunks.keys() == loaded
}

test "a game that rebuilds what's marked never shows a stale mesh" (
  palette: Palette,
  steps: List<Step>,
) {
  set_time_limit(120s)

  var world = World.new(), mesher = Mesher.new()
  var blocks = Blocks(), shown = Map<ChunkPosition, List<Quad>>()
  for step in steps {
    match step {
      :set(x, y, z, kind) => {
        world.set(x, y, z, palette.block(kind))
        blocks[(x, y, z)] = palette.block(kind)
      }
      :replace(:air, _) => {}  // That panics, as test/bad_replace.sh shows.
      :replace(from, to) => {
        replace_in_both(edit world, edit blocks, palette.block(from), palette.block(to))
      }
      :load(x, y, z, kind) => {
        // The chunk comes with a border that may be wrong, which the world has to replace.
        world.load(place(x, y, z), fresh_chunk(cube_of(palette.block(kind)), place(x, y, z)))
        for at, block in cube_of(palette.block(kind)) {
          if is_in(at, place(x, y, z)) { blocks[at] = block }
        }
      }
      :unload(x, y, z) => {
        _ = world.unload(place(x, y, z))
        blocks.retain((at, _) => not is_in(at, place(x, y, z)))
      }
      :rebuild(x, y, z) => shown[place(x, y, z)] = world.rebuild(place(x, y, z))
      :rebuild_all => for position in world.marked_chunks() {
        shown[position] = world.rebuild(position)
      }
    }
  }

  for position in world.marked_chunks() { shown[position] = world.rebuild(position) }
  for n in 0..8 {
    position = place(n % 2 - 1, n / 2 % 2 - 1, n / 4 - 1)
    expect (shown.get(position) else []) == mesher.mesh(fresh_chunk(blocks, position))
  }

  for (x, y, z), _ in cube_of(Block.air()) {
    expect world.get(x, y, z) == (blocks.get((x, y, z)) else Block.air())
  }
}

// Rolling ground of two materials, with ponds, overhangs and a pane of ice, so that rectangles of
// every size cross the places that change.
fn landscape(x: Int, y: Int, z: Int) -> Kind {
  if y <= 45 { return :stone }
  if y >= 75 { return :air }
  ground = 58 + (x * x / 40 + z / 3 + x * z / 50).floor_mod(9)
  if z == 3 and 50 < y < 75 { return :ice }
  if (x / 3 + y / 4 + z / 5) % 7 == 0 and 45 < y < 70 and x.abs() < 9 { return :air }
  if y < ground {
    return if y < ground - 2 { :stone } else { :dirt }
  }

  if y < 61 { :water } else { :air }
}

// The eight chunks around the point (0, 62, 0).
fn landscape_place(n: Int) -> ChunkPosition { place(n % 2 - 1, n / 2 % 2, n / 4 - 1) }

fn landscape_chunk(palette: Palette, at: ChunkPosition) -> Chunk {
  blocks = Kind.all.map(kind => palette.block(kind))
  Chunk.filled_by((x, y, z) => blocks[Int(landscape(62 * at.x + x, 62 * at.y + y, 62 * at.z + z))])
}

// Fills a box that's near the point where the eight chunks meet, or at the far side of one.
fn fill_any_box(edit world: World, palette: Palette, edit rng: random.Rng) {
  block = palette.any_block(edit rng)
  corner = List.filled_by(3, _ => rng.below(16) - 8 + if rng.chance(0.1) { 50 } else { 0 })
  size = List.filled_by(3, _ => 1 + rng.below(if rng.chance(0.3) { 6 } else { 1 }))
  for x in 0..size[0] {
    for y in 0..size[1] {
      for z in 0..size[2] {
        world.set(corner[0] + x, 62 + corner[1] + y, corner[2] + z, block)
      }
    }
  }
}

test "a rebuild gives the very rectangles that meshing afresh does" (palette: Palette, seed: u32) {
  set_time_limit(120s)

  var world = World.new(), mesher = Mesher.new(), rng = random.new(seed)
  chunks = List.filled_by(8, n => landscape_chunk(palette, landscape_place(n)))
  for n, chunk in chunks { world.load(landscape_place(n), chunk) }
  for _ in 0..40 {
    match rng.below(13) {
      0 => _ = world.unload(landscape_place(rng.below(8)))
      1 => {
        n = rng.below(8)
        world.load(landscape_place(n), chunks[n])
      }
      2 => _ = world.replace(palette.block(Kind.all[1 + rng.below(4)]), palette.any_block(edit rng))
      else => fill_any_box(edit world, palette, edit rng)
    }

    // Some are left for later, so that changes of several kinds pile up.
    for position in world.marked_chunks() {
      if rng.chance(0.3) { continue }
      quads = world.rebuild(position)
      expect quads == mesher.mesh(world.chunk(position) else Chunk.new())
    }
  }
}

// Cubes of one size and of any kind, throughout a chunk. Those of size 1 make a crowded mesh.
fn chunk_of_cubes(size: Int, edit rng: random.Rng) -> Chunk {
  blocks = List.filled_by(64 * 64 * 64, _ => Palette.distant.any_block(edit rng))
  Chunk.filled_by((x, y, z) => blocks[((x + 1) / size * 64 + (y + 1) / size) * 64 + (z + 1) / size])
}

// Along one axis, the position of any of the blocks that touch the chunk at an offset.
fn any_touching(offset: Int, edit rng: random.Rng) -> Int {
  if offset < 0 { 0 } else if offset > 0 { 61 } else { rng.below(62) }
}

test "a rebuild is right wherever a block or a border changes, however crowded the chunks are" {
  set_time_limit(120s)

  (dx, dy, dz) = each(Direction.all).normal
  var world = World.new(), mesher = Mesher.new(), rng = random.new(dx + 2 * dy + 3 * dz + 3)
  size = each(1, 7)
  (home, beside) = (place(0, 0, 0), place(dx, dy, dz))
  var neighbor = chunk_of_cubes(size, edit rng)
  world.load(home, chunk_of_cubes(size, edit rng))
  for _ in 0..12 {
    (x, y, z) =
      (any_touching(-dx, edit rng), any_touching(-dy, edit rng), any_touching(-dz, edit rng))
    neighbor.set(
      x,
      y,
      z,
      if neighbor.get(x, y, z).is_opaque() { Block.air() } else { block_of(:stone) },
    )
    world.load(beside, neighbor)
    world.set(rng.below(62), rng.below(62), rng.below(62), Palette.distant.any_block(edit rng))

    // The neighbor is meshed afresh, so its blocks are left in the mesher that mends the other.
    for position in [beside, home] {
      expect world.rebuild(position) == mesher.mesh(world.chunk(position) else panic("it's loaded"))
    }
  }
}

// Two kinds of glass in a checkerboard, four layers deep. Its mesh takes 720 KiB.
fn crowded_chunk() -> Chunk {
  Chunk.filled_by((x, y, z) => if y < 4 { Block.glass(1 + ((x + y + z) & 1)) } else { Block.air() })
}

test "chunks that have been dug away don't keep the memory of their old meshes" {
  set_time_limit(120s)

  tasks.isolated(limits: tasks.Limits { memory: 6 << 20 }, () => {
    var world = World.new()
    chunk = crowded_chunk()
    for x in 0..30 {
      world.load(place(x, 0, 0), chunk)
      rebuild_all(edit world)
      for n in 0..4 * 62 * 62 {
        world.set(62 * x + n % 62, n / 3844, n / 62 % 62, Block.air())
      }

      expect world.rebuild(place(x, 0, 0)).is_empty()
    }
  })
}

// Ways for a few layers to gain or lose a great many rectangles. The two kinds make a checkerboard.
type Upheaval = fill(Half, Kind, Kind) | replace(Kind, Kind) | load(Half, Kind, Kind) | unload(Half)

fn checkered(palette: Palette, even: Kind, odd: Kind, x: Int, y: Int, z: Int) -> Block {
  if 0 <= y < 2 {
    palette.block(if (x + y + z) & 1 == 0 { even } else { odd })
  } else {
    Block.air()
  }
}

// Returns how many bytes that freed. It has to be called under a memory limit.
fn drop_chunks(edit world: World) -> Int {
  before = runtime.read(:memory_left) else panic("there's no limit")
  world.chunks.clear()
  (runtime.read(:memory_left) else panic("there's no limit")) - before
}

test "chunks take no more memory than new ones with the same blocks, whatever they held before" (
  palette: Palette,
  upheavals: [Upheaval; 5],
) {
  set_time_limit(120s)

  (used, needed) = tasks.isolated(limits: tasks.Limits { memory: 64 << 20 }, () => {
    var world = World.new(), fresh = World.new()
    for upheaval in upheavals {
      match upheaval {
        :fill(at, even, odd) => for n in 0..2 * 62 * 62 {
          (x, y, z) = (62 * at + n % 62, n / 3844, n / 62 % 62)
          world.set(x, y, z, checkered(palette, even, odd, x, y, z))
        }
        :replace(:air, _) => {}
        :replace(from, to) => _ = world.replace(palette.block(from), palette.block(to))
        :load(at, even, odd) => {
          chunk = Chunk.filled_by((x, y, z) => checkered(palette, even, odd, x, y, z))
          world.load(place(at, 0, 0), chunk)
        }
        :unload(at) => _ = world.unload(place(at, 0, 0))
      }

      rebuild_all(edit world)
    }

    for position, entry in world.chunks { fresh.load(position, entry.chunk) }
    rebuild_all(edit fresh)
    (drop_chunks(edit world), drop_chunks(edit fresh))
  })

  // A mesh that has been emptied keeps its index of planes, which takes under 2 KiB.
  expect used <= needed + 2 * 2048
}
