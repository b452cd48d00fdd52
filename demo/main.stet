// Builds an island with a glass-walled house, edits it, and prints it as a Wavefront OBJ model with
// a color at each vertex. What each rebuild did goes to standard error.
import voxelmesh { Block, Chunk, ChunkPosition, Direction, Quad, World, chunk_size }

table Paint | red: F64 | green: F64 | blue: F64 | is_glass: Bool {
  sand      | 0.90     | 0.82       | 0.58      | false
  grass     | 0.42     | 0.70       | 0.30      | false
  brick     | 0.76     | 0.36       | 0.28      | false
  water     | 0.25     | 0.55       | 0.85      | true
  window    | 0.80     | 0.93       | 0.98      | true
}

// Materials start at 1, since 0 is air.
fn Paint.block(self) -> Block {
  if @is_glass { Block.glass(Int(self) + 1) } else { Block.opaque(Int(self) + 1) }
}

fn Paint.of(block: Block) -> Paint { Paint.all[block.material() - 1] }

const sea_level = 5
const summit = 13

// The island is centered on the point where four chunks meet.
fn island(x: Int, y: Int, z: Int) -> Block {
  (east, south) = (F64(x), F64(z))
  distance = (east * east + south * south).sqrt() + 5.0 * (east / 9.0).sin() * (south / 7.0).cos()
  ground = (19.0 - distance / 3.0).to_int_clamped(0, summit)
  if y > ground {
    return if y <= sea_level { Paint.water.block() } else { Block.air() }
  }

  if y == ground and y > sea_level + 1 { Paint.grass.block() } else { Paint.sand.block() }
}

fn build_house(edit world: World) {
  for x in -8..=8 {
    for z in -6..=6 {
      (is_end, is_side) = (x.abs() == 8, z.abs() == 6)
      for height in 1..=7 {
        if height == 1 or height == 7 or (is_end and is_side) {
          world.set(x, summit + height, z, Paint.brick.block())
        } else if is_end or is_side {
          world.set(x, summit + height, z, Paint.window.block())
        }
      }
    }
  }
}

// A game would keep these on the GPU.
type Meshes = Map<ChunkPosition, List<Quad>>

// A game would call this once a frame.
fn rebuild(edit world: World, edit meshes: Meshes) {
  marked = world.marked_chunks()
  for position in marked { meshes[position] = world.rebuild(position) }

  quads = meshes.values().flatten()
  faces = quads.sum(quad => quad.width() * quad.height())
  Log.line("chunks rebuilt: {marked.size}, faces: {faces}, rectangles: {quads.size}")
}

table sunlight(direction: Direction) -> F64 {
  :plus_y             => 1.0
  :plus_z or :minus_z => 0.85
  :plus_x or :minus_x => 0.7
  :minus_y            => 0.55
}

fn print_quad(position: ChunkPosition, quad: Quad) {
  paint = Paint.of(quad.block())
  for vertex in quad.vertices() {
    x = position.x * chunk_size + vertex.x
    y = position.y * chunk_size + vertex.y
    z = position.z * chunk_size + vertex.z
    light = sunlight(quad.direction()) * (1.0 - 0.17 * F64(vertex.darkness))
    color = [paint.red, paint.green, paint.blue].map(part => (part * light).to_fixed(2))
    Console.print("v {x} {y} {z} {color.join(" ")}")
  }

  // These count back from the latest vertex.
  Console.print("f -4 -3 -2\nf -4 -2 -1")
}

fn main() {
  var world = World.new(), meshes = Meshes()
  for x in -1..=0 {
    for z in -1..=0 {
      chunk = Chunk.filled_by((dx, y, dz) => island(x * chunk_size + dx, y, z * chunk_size + dz))
      world.load(ChunkPosition { x, y: 0, z }, chunk)
    }
  }

  build_house(edit world)
  rebuild(edit world, edit meshes)

  // A chimney changes one chunk.
  world.set(4, summit + 8, 3, Paint.brick.block())
  rebuild(edit world, edit meshes)

  // The door is on a border, so it changes two.
  world.set(0, summit + 2, 6, Block.air())
  world.set(0, summit + 3, 6, Block.air())
  rebuild(edit world, edit meshes)

  // Glass comes last, so that it can be blended over what's behind it.
  for is_glass in [false, true] {
    Console.print(if is_glass { "o glass" } else { "o opaque" })
    for position, quads in meshes {
      for quad in quads {
        if quad.block().is_glass() == is_glass { print_quad(position, quad) }
      }
    }
  }
}
