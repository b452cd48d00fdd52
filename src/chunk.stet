// A chunk's blocks, with a border of its neighbors' blocks, and the same again as columns of bits.
import masks
import ./block { Block }
import ./columns { Cell, Grid }
import ./quad { chunk_size }

// A position along one axis of a chunk or its border. -1 and chunk_size are in the border.
pub type Padded = Int where -1 <= it <= chunk_size

// Where a neighboring chunk lies along one axis.
pub type Offset = Int where -1 <= it <= 1

// All that the mesher needs in order to find and merge the faces of one horizontal layer, so that
// it only has to read one block for each rectangle. Bit x of word z is about the block at (x, z). A
// `differs` bit says that the next block along that axis isn't the same as this one, and is 0 where
// there's no next block.
internal data Layer {
  filled: Grid = [0; 64],
  opaque: Grid = [0; 64],
  differs_x: Grid = [0; 64],
  differs_y: Grid = [0; 64],
  differs_z: Grid = [0; 64],
}

const cell_count = 64 * 64 * 64

// A cube of chunk_size blocks each way, inside a border one block thick. The border is never drawn,
// but it hides faces and darkens corners.
pub type Chunk { blocks: List<Block>, internal readonly layers: List<Layer> }
  where blocks.size == cell_count and layers.size == 64

pub Chunk is Equal

// Returns a chunk of air, with a border of air.
pub fn Chunk.new() -> Chunk {
  Chunk { blocks: List.filled(cell_count, Block.air()), layers: List.filled(64, Layer {}) }
}

// Returns a chunk that has `block_at(x, y, z)` at each position, including those of its border.
// This is much faster than setting the blocks one by one.
pub fn Chunk.filled_by(block_at: fn(Padded, Padded, Padded) -> Block) -> Chunk {
  var blocks = List.filled(cell_count, Block.air())
  for y in 0..64 {
    for z in 0..64 {
      for x in 0..64 { blocks[index_of(x, y, z)] = block_at(x - 1, y - 1, z - 1) }
    }
  }

  layers = layers_of(blocks)
  Chunk { blocks, layers }
}

pub fn Chunk.get(self, x: Padded, y: Padded, z: Padded) -> Block { @cell(x + 1, y + 1, z + 1) }

pub fn Chunk.set(edit self, x: Padded, y: Padded, z: Padded, block: Block) {
  @set_cell(x + 1, y + 1, z + 1, block)
}

// Copies into the border those of a neighbor's blocks that touch this chunk, and returns whether
// that changed anything. There are 26 neighbors, since those at the edges and corners darken
// corners too.
pub fn Chunk.copy_border(edit self, neighbor: Chunk, dx: Offset, dy: Offset, dz: Offset) -> Bool {
  require (dx, dy, dz) != (0, 0, 0)

  @fill_border(dx, dy, dz, (x, y, z) => {
    neighbor.get(x - dx * chunk_size, y - dy * chunk_size, z - dz * chunk_size)
  })
}

// Fills one neighbor's part of the border with air, and returns whether that changed anything.
pub fn Chunk.clear_border(edit self, dx: Offset, dy: Offset, dz: Offset) -> Bool {
  require (dx, dy, dz) != (0, 0, 0)

  @fill_border(dx, dy, dz, (_, _, _) => Block.air())
}

inline fn Chunk.fill_border(
  edit self,
  dx: Offset,
  dy: Offset,
  dz: Offset,
  block_at: fn(Padded, Padded, Padded) -> Block,
) -> Bool {
  var has_changed = false
  for y in span(dy).first..=span(dy).last {
    for z in span(dz).first..=span(dz).last {
      for x in span(dx).first..=span(dx).last {
        block = block_at(x, y, z)
        if @get(x, y, z) == block { continue }
        @set(x, y, z, block)
        has_changed = true
      }
    }
  }

  has_changed
}

data Span { first: Padded, last: Padded }

// The positions along one axis that belong to the chunk at an offset.
inline fn span(offset: Offset) -> Span {
  Span { first: max(offset * chunk_size, -1), last: min((offset + 1) * chunk_size - 1, chunk_size) }
}

internal inline fn Chunk.cell(self, x: Cell, y: Cell, z: Cell) -> Block {
  @blocks[index_of(x, y, z)]
}

fn Chunk.set_cell(edit self, x: Cell, y: Cell, z: Cell, block: Block) {
  @blocks[index_of(x, y, z)] = block

  put_bit(edit @layers[y].filled[z], x, not block.is_air())
  put_bit(edit @layers[y].opaque[z], x, block.is_opaque())
  if x < 63 {
    put_bit(edit @layers[y].differs_x[z], x, @cell(x + 1, y, z) != block)
  }

  if y < 63 {
    put_bit(edit @layers[y].differs_y[z], x, @cell(x, y + 1, z) != block)
  }

  if z < 63 {
    put_bit(edit @layers[y].differs_z[z], x, @cell(x, y, z + 1) != block)
  }

  if x > 0 {
    put_bit(edit @layers[y].differs_x[z], x - 1, @cell(x - 1, y, z) != block)
  }

  if y > 0 {
    put_bit(edit @layers[y - 1].differs_y[z], x, @cell(x, y - 1, z) != block)
  }

  if z > 0 {
    put_bit(edit @layers[y].differs_z[z - 1], x, @cell(x, y, z - 1) != block)
  }
}

inline fn index_of(x: Cell, y: Cell, z: Cell) -> Int { (y * 64 + z) * 64 + x }

inline fn put_bit(edit column: u64, at: Cell, is_set: Bool) {
  column = (column & ~(u64(1) << at)) | (u64(Int(is_set)) << at)
}

simd fn layers_of(blocks: [Block]) -> List<Layer> {
  require blocks.size == cell_count

  var layers = List.filled(64, Layer {})
  for y in 0..64 {
    edit layer = layers[y]
    for z in 0..64 {
      at = index_of(0, y, z)
      layer.filled[z] = masks.bitmask_x64(x => not blocks[at + x].is_air())
      layer.opaque[z] = masks.bitmask_x64(x => blocks[at + x].is_opaque())
      if y < 63 {
        layer.differs_y[z] = differences(blocks, at, index_of(0, y + 1, z))
      }

      if z < 63 {
        layer.differs_z[z] = differences(blocks, at, index_of(0, y, z + 1))
      }

      // The last column has nothing after it, so it's compared with the blocks before it.
      layer.differs_x[z] = if at + 64 < cell_count {
        differences(blocks, at, at + 1) & (u64.max_value() >> 1)
      } else {
        differences(blocks, at - 1, at) >> 1
      }
    }
  }

  layers
}

// Compares two runs of 64 blocks, and returns a bit for each pair that differs.
inline fn differences(blocks: [Block], first: Size, second: Size) -> u64 {
  require first + 64 <= blocks.size, second + 64 <= blocks.size

  masks.bitmask_x64(x => blocks[first + x].bits != blocks[second + x].bits)
}
