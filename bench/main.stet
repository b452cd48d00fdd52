// Times the mesher on chunks from the easiest to the hardest.
import random
import voxelmesh { Block, Chunk, ChunkPosition, Mesher, World, chunk_size }

const stone = Block.opaque(1)
const dirt = Block.opaque(2)
const grass = Block.opaque(3)
const water = Block.glass(4)

// Each row goes through several chunks, so that the processor can't learn one by heart.
const chunk_count = 16
const rounds = 15

fn stone_if(is_solid: Bool) -> Block {
  if is_solid { stone } else { Block.air() }
}

fn hills(x: Int, y: Int, z: Int) -> Block {
  (east, south) = (F64(x), F64(z))
  ground = 30.0
    + 9.0 * (east / 19.0 + 1.5 * (south / 23.0).sin()).sin()
    + 6.0 * (south / 11.0 + (east / 17.0).cos()).sin()
    + 1.5 * (east / 4.3).sin() * (south / 3.7).cos()

  depth = ground - F64(y)
  if depth < 0.0 {
    return if y < 24 { water } else { Block.air() }
  }

  if depth < 1.0 { grass } else if depth < 4.0 { dirt } else { stone }
}

fn caves(x: Int, y: Int, z: Int) -> Block {
  stone_if((F64(x) / 7.0).sin() + (F64(y) / 5.0 + F64(z) / 13.0).sin() + (F64(z) / 6.0).cos() < 0.9)
}

fn any_block(edit rng: random.Rng) -> Block {
  material = 1 + rng.below(0x7fff)
  if rng.chance(0.5) { Block.glass(material) } else { Block.opaque(material) }
}

fn chunks_of(block_at: fn(Int, Int, Int) -> Block) -> List<Chunk> {
  List.filled_by(chunk_count, n => Chunk.filled_by((x, y, z) => block_at(n * chunk_size + x, y, z)))
}

// Prints the median time of one call of `work`, which returns how many rectangles it made.
fn report(name: Str, work: fn(Int) -> Int) {
  var times = List<Duration>(), quads = 0
  for _ in 0..rounds {
    start = Clock.monotonic()
    for n in 0..chunk_count { quads += work(n) }
    times.push((Clock.monotonic() - start) / chunk_count)
  }

  micros = times.sorted()[rounds / 2].micros().with_commas()
  count = (quads / (rounds * chunk_count)).with_commas()
  Console.print("{name.pad_end(24)}{micros.pad_start(7)} us{count.pad_start(11)} rectangles")
}

fn report_meshing(name: Str, chunks: [Chunk]) {
  var mesher = Mesher.new()
  report("mesh {name}", n => mesher.mesh(chunks[n]).size)
}

fn rebuild_marked(edit world: World) -> Int {
  var quads = 0
  for position in world.marked_chunks() { quads += world.rebuild(position).size }
  quads
}

fn report_world(chunks: [Chunk]) {
  var world = World.new(), rng = random.new(2)
  report("unload and load hills", n => {
    _ = world.unload(ChunkPosition { x: n, y: 0, z: 0 })
    world.load(ChunkPosition { x: n, y: 0, z: 0 }, chunks[n])
    0
  })

  _ = rebuild_marked(edit world)
  report("edit and rebuild hills", n => {
    (x, y, z) =
      (n * chunk_size + rng.below(chunk_size), rng.below(chunk_size), rng.below(chunk_size))
    world.set(x, y, z, stone_if(world.get(x, y, z).is_air()))
    rebuild_marked(edit world)
  })
}

fn main() {
  var rng = random.new(1)
  landscape = chunks_of(hills)
  report_meshing("flat ground", chunks_of((_, y, _) => stone_if(y < 30)))
  report_meshing("hills and lakes", landscape)
  report_meshing("caves", chunks_of(caves))
  report_meshing("random noise", chunks_of((_, _, _) => stone_if(rng.chance(0.5))))

  // Every bit of a block varies in every layer, so no chunk takes more room.
  report_meshing("any block anywhere", chunks_of((_, _, _) => any_block(edit rng)))

  // Every face of every block is exposed and none can merge, so no chunk has more rectangles.
  report_meshing("two kinds of glass", chunks_of((x, y, z) => Block.glass(1 + ((x + y + z) & 1))))

  var mesher = Mesher.new()
  report("fill and mesh hills", n => {
    mesher.mesh(Chunk.filled_by((x, y, z) => landscape[n].get(x, y, z))).size
  })

  report("set every block of hills", n => {
    var chunk = Chunk.new()
    for y in 0..chunk_size {
      for z in 0..chunk_size {
        for x in 0..chunk_size { chunk.set(x, y, z, landscape[n].get(x, y, z)) }
      }
    }

    mesher.mesh(chunk).size
  })

  report("a world of one block", n => {
    var world = World.new()
    world.set(n, n, n, stone)
    rebuild_marked(edit world)
  })

  report_world(landscape)
}
