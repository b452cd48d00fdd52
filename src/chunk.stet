// A chunk's blocks, with a border of its neighbors' blocks.
import ./block { Block }
import ./columns { Offset }
import ./layer { Layer, layer_area }
import ./quad { chunk_size }

// A position along one axis of a chunk or its border. -1 and chunk_size are in the border.
pub type Padded = Int where -1 <= it <= chunk_size

// A cube of chunk_size blocks each way, inside a border one block thick. The border is never drawn,
// but it hides faces and darkens corners.
pub type Chunk { internal readonly layers: List<Layer> } where layers.size == 64

pub Chunk is Equal

// Returns a chunk of air, with a border of air.
pub fn Chunk.new() -> Chunk { Chunk { layers: List.filled(64, Layer.air()) } }

// Returns a chunk that has `block_at(x, y, z)` at each position, including those of its border.
// This is much faster than setting the blocks one by one.
pub simd fn Chunk.filled_by(block_at: fn(Padded, Padded, Padded) -> Block) -> Chunk {
  var layers = List<Layer>(), blocks = [Block.air(); layer_area]
  layers.reserve_exact(64)
  for y in 0..64 {
    for z in 0..64 {
      for x in 0..64 { blocks[64 * z + x] = block_at(x - 1, y - 1, z - 1) }
    }

    layers.push(Layer.of(blocks))
  }

  Chunk { layers }
}

pub fn Chunk.get(self, x: Padded, y: Padded, z: Padded) -> Block {
  @layers[y + 1].get(x + 1, z + 1)
}

pub fn Chunk.set(edit self, x: Padded, y: Padded, z: Padded, block: Block) {
  _ = @change(x, y, z, block)
}

// Sets a block, and returns whether it was a different one before.
internal inline fn Chunk.change(edit self, x: Padded, y: Padded, z: Padded, block: Block) -> Bool {
  @layers[y + 1].set(x + 1, z + 1, block)
}

// Copies into the border those of a neighbor's blocks that touch this chunk, and returns whether
// that changed anything. There are 26 neighbors, since those at the edges and corners darken
// corners too.
pub fn Chunk.copy_border(edit self, neighbor: Chunk, dx: Offset, dy: Offset, dz: Offset) -> Bool {
  require (dx, dy, dz) != (0, 0, 0)

  @fill_border(neighbor, dx, dy, dz) != 0
}

// Fills one neighbor's part of the border with air, and returns whether that changed anything.
pub fn Chunk.clear_border(edit self, dx: Offset, dy: Offset, dz: Offset) -> Bool {
  require (dx, dy, dz) != (0, 0, 0)

  @fill_border(air, dx, dy, dz) != 0
}

internal const air = Chunk.new()

// Does the work of `copy_border`, and returns a bit for each layer that changed.
internal simd fn Chunk.fill_border(
  edit self,
  neighbor: Chunk,
  dx: Offset,
  dy: Offset,
  dz: Offset,
) -> u64 {
  var changed: u64 = 0
  for y in max(62 * dy + 1, 0)..min(62 * dy + 63, 64) {
    if @layers[y].copy_overlap(neighbor.layers[y - 62 * dy], dx, dz) { changed |= u64(1) << y }
  }

  changed
}

// Returns the layers that could have exposed faces, which is all but air and buried rock or water.
internal fn Chunk.layers_with_faces(self) -> u64 {
  var found: u64 = 0
  for y in 1..63 {
    is_hidden = @layers[y].only_block() is some(block)
      and (block.is_air() or (@layers[y - 1].only_block() == block == @layers[y + 1].only_block()))
    found |= u64(Int(not is_hidden)) << y
  }

  found
}
