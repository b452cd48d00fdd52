// A chunk's blocks, with a border of its neighbors' blocks.
import ./block { Block }
import ./layer { Layer, layer_area }
import ./quad { chunk_size }

// A position along one axis of a chunk or its border. -1 and chunk_size are in the border.
pub type Padded = Int where -1 <= it <= chunk_size

// Where a neighboring chunk lies along one axis.
pub type Offset = Int where -1 <= it <= 1

// A cube of chunk_size blocks each way, inside a border one block thick. The border is never drawn,
// but it hides faces and darkens corners.
pub type Chunk { internal readonly layers: List<Layer> } where layers.size == 64

pub Chunk is Equal

// Returns a chunk of air, with a border of air.
pub fn Chunk.new() -> Chunk { Chunk { layers: List.filled(64, Layer.air()) } }

// Returns a chunk that has `block_at(x, y, z)` at each position, including those of its border.
// This is much faster than setting the blocks one by one.
pub simd fn Chunk.filled_by(block_at: fn(Padded, Padded, Padded) -> Block) -> Chunk {
  var layers = List<Layer>(), blocks = [Block.air(); layer_area]
  layers.reserve_exact(64)
  for y in 0..64 {
    for z in 0..64 {
      for x in 0..64 { blocks[64 * z + x] = block_at(x - 1, y - 1, z - 1) }
    }

    layers.push(Layer.of(blocks))
  }

  Chunk { layers }
}

pub fn Chunk.get(self, x: Padded, y: Padded, z: Padded) -> Block {
  @layers[y + 1].get(x + 1, z + 1)
}

pub fn Chunk.set(edit self, x: Padded, y: Padded, z: Padded, block: Block) {
  @layers[y + 1].set(x + 1, z + 1, block)
}

// Copies into the border those of a neighbor's blocks that touch this chunk, and returns whether
// that changed anything. There are 26 neighbors, since those at the edges and corners darken
// corners too.
pub fn Chunk.copy_border(edit self, neighbor: Chunk, dx: Offset, dy: Offset, dz: Offset) -> Bool {
  require (dx, dy, dz) != (0, 0, 0)

  @fill_border(dx, dy, dz, (x, y, z) => {
    neighbor.get(x - dx * chunk_size, y - dy * chunk_size, z - dz * chunk_size)
  })
}

// Fills one neighbor's part of the border with air, and returns whether that changed anything.
pub fn Chunk.clear_border(edit self, dx: Offset, dy: Offset, dz: Offset) -> Bool {
  require (dx, dy, dz) != (0, 0, 0)

  @fill_border(dx, dy, dz, (_, _, _) => Block.air())
}

inline fn Chunk.fill_border(
  edit self,
  dx: Offset,
  dy: Offset,
  dz: Offset,
  block_at: fn(Padded, Padded, Padded) -> Block,
) -> Bool {
  var has_changed = false
  for y in span(dy).first..=span(dy).last {
    for z in span(dz).first..=span(dz).last {
      for x in span(dx).first..=span(dx).last {
        block = block_at(x, y, z)
        if @get(x, y, z) == block { continue }
        @set(x, y, z, block)
        has_changed = true
      }
    }
  }

  has_changed
}

data Span { first: Padded, last: Padded }

// The positions along one axis that belong to the chunk at an offset.
inline fn span(offset: Offset) -> Span {
  Span { first: max(offset * chunk_size, -1), last: min((offset + 1) * chunk_size - 1, chunk_size) }
}
