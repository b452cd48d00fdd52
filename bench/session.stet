// Times a game's session: it loads a view, walks, edits single blocks, digs holes and sees a
// winter.
//
// With the argument `check` it also hashes every rectangle, so that two builds can be compared.
// With `lit` the world is lit, and the game also places lamps and reads the light.
import random
import voxelmesh { Block, ChunkPosition, World, chunk_size }
import ./terrain { Column, brick, grass, ground_at, leaves, snow, window }

const view = 16
const levels = 4
const walk_length = 32
const edit_count = 30_000
const lamp_count = 4_000
const read_count = 100_000
const hole_count = 1_000
const hole_radius = 8

const torch = Block.glass(11)
const lantern = Block.opaque(12)

type Game {
  world: World,
  is_checking: Bool,
  rebuilds: Int = 0,
  quads: Int = 0,
  hash: u64 = 0,
  generating: Duration = 0s,
}

fn Game.load_column(edit self, x: Int, z: Int) {
  start = Clock.monotonic()
  column = Column.new(x, z)
  chunks = List.filled_by(levels, y => column.chunk(y))
  @generating += Clock.monotonic() - start
  for y, chunk in take chunks { @world.load(ChunkPosition { x, y, z }, chunk) }
}

// A game would hand each mesh to the GPU.
fn Game.rebuild_marked(edit self) {
  for position in @world.marked_chunks() {
    quads = @world.rebuild(position)
    @rebuilds += 1
    @quads += quads.size
    if @is_checking {
      for quad in quads {
        @hash = (@hash.rotate_left(5) ^ quad.word) *% 0x9e37_79b9_7f4a_7c15
      }
    }
  }
}

fn Game.load_view(edit self) {
  for x in 0..view {
    for z in 0..view { @load_column(x, z) }
  }

  @rebuild_marked()
}

fn Game.walk(edit self) {
  for x in 0..walk_length {
    for z in 0..view {
      for y in 0..levels { _ = @world.unload(ChunkPosition { x, y, z }) }
      @load_column(x + view, z)
      @rebuild_marked()
    }
  }
}

// Returns a block of the surface, somewhere in the view where the walk ended.
fn surface_spot(edit rng: random.Rng) -> (Int, Int, Int) {
  span = view * chunk_size - 2 * hole_radius
  x = walk_length * chunk_size + hole_radius + rng.below(span)
  z = hole_radius + rng.below(span)
  (x, ground_at(x, z), z)
}

fn Game.place_lamps(edit self, edit rng: random.Rng) {
  for n in 0..lamp_count {
    (x, ground, z) = surface_spot(edit rng)
    @world.set(x, ground + 1, z, if n % 2 == 0 { torch } else { lantern })
    @rebuild_marked()
  }
}

// Reads both lights at places that are a height above the ground.
fn Game.report_reads(self, name: Str, height: Int, edit rng: random.Rng) {
  spots = List.filled_by(read_count, _ => surface_spot(edit rng))
  start = Clock.monotonic()
  total =
    spots.sum(((x, y, z)) => @world.sunlight(x, y + height, z) + @world.lamplight(x, y + height, z))
  nanos = (Clock.monotonic() - start).micros() * 1000 / read_count
  Console.print("read {name}: {nanos} ns for both lights, which add up to {total}")
}

fn Game.edit_blocks(edit self, edit rng: random.Rng) {
  for n in 0..edit_count {
    (x, ground, z) = surface_spot(edit rng)
    y = ground - 1 + rng.below(4)
    placed = if n % 4 == 0 { window } else { brick }
    @world.set(x, y, z, if @world.get(x, y, z).is_air() { placed } else { Block.air() })
    @rebuild_marked()
  }
}

fn Game.dig_holes(edit self, edit rng: random.Rng) {
  for _ in 0..hole_count {
    (x, y, z) = surface_spot(edit rng)
    for dy in -hole_radius..=hole_radius {
      for dz in -hole_radius..=hole_radius {
        for dx in -hole_radius..=hole_radius {
          if dx * dx + dy * dy + dz * dz <= hole_radius * hole_radius {
            @world.set(x + dx, y + dy, z + dz, Block.air())
          }
        }
      }
    }

    @rebuild_marked()
  }
}

fn Game.report_replacement(edit self, name: Str, from: Block, to: Block) {
  start = Clock.monotonic()
  count = @world.replace(from, to)
  Console.print("{name}: {(Clock.monotonic() - start).micros()} microseconds for {count} blocks")
  @report("its rebuilds", (edit it) => it.rebuild_marked())
}

fn Game.report(edit self, name: Str, work: fn(edit Game)) {
  (@rebuilds, @quads, @generating) = (0, 0, 0s)
  start = Clock.monotonic()
  work(edit self)
  time = Clock.monotonic() - start
  Console.print("{name}: {time.ms()} ms, of which {@generating.ms()} ms made chunks")
  Console.print("  {@rebuilds} rebuilds, {@quads} rectangles, hash {@hash.hex(16)}")
}

fn main() {
  is_checking = Env.args().any(arg => arg == "check")
  is_lit = Env.args().any(arg => arg == "lit")
  world = if is_lit { World.lit(Map.of_pairs([(torch, 14), (lantern, 15)])) } else { World.new() }
  var game = Game { world, is_checking }, rng = random.new(1)
  game.report("load", (edit it) => it.load_view())
  game.report("walk", (edit it) => it.walk())
  if is_lit { game.report("lamps", (edit it) => it.place_lamps(edit rng)) }
  game.report("edit", (edit it) => it.edit_blocks(edit rng))
  game.report("dig", (edit it) => it.dig_holes(edit rng))
  if is_lit {
    game.report_reads("on the ground", 1, edit rng)
    game.report_reads("in the sky", 60, edit rng)
    game.report_reads("under the world", -200, edit rng)
  }

  game.report_replacement("grass to snow", grass, snow)
  game.report_replacement("leaves to air", leaves, Block.air())
}
