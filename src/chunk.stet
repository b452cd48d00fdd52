// A chunk's blocks, with a border of its neighbors' blocks.
part proofs/replace_chunk

import ./block { Block, replaced }
import ./columns { has, overlaps }
import ./layer { Layer, layer_area, layer_differences, one_form, same_layer }
import ./positions { Inner, Offset, Padded, to_cell, to_padded }

// A cube of chunk_size blocks each way, inside a border one block thick. The border is never drawn,
// but it hides faces and darkens corners.
pub type Chunk { internal readonly layers: List<Layer> } where layers.size == 64
  claim every layer in @layers { layer.is_compact() }

pub Chunk is Equal

// Two chunks are equal exactly when their blocks and borders are.
pub proof fn equality_is_by_blocks(a: Chunk, b: Chunk) {
  claim (a == b) == a.has_blocks_of(b)

  if a.has_blocks_of(b) {
    prove every y in 0..64 { a.layers[y] == b.layers[y] } by { one_form(a.layers[y], b.layers[y]) }
  }
}

// Returns a chunk of air, with a border of air.
pub fn Chunk.new() -> Chunk {
  claim every x in 0..64 {
    every y in 0..64 {
      every z in 0..64 { result.cell(x, y, z) == 0 }
    }
  }

  Chunk { layers: List.filled(64, Layer.air()) }
}

// Returns a chunk that has `block_at(x, y, z)` at each position, including those of its border.
// This is much faster than setting the blocks one by one.
pub simd fn Chunk.filled_by(block_at: fn(Padded, Padded, Padded) -> Block) -> Chunk {
  var layers = List<Layer>(), blocks = [Block.air(); layer_area]
  layers.reserve_exact(64)
  for y in 0..64 {
    for z in 0..64 {
      for x in 0..64 {
        blocks[64 * z + x] = block_at(to_padded(x), to_padded(y), to_padded(z))
      }
    }

    layers.push(Layer.of(blocks))
  }

  Chunk { layers }
}

pub fn Chunk.get(self, x: Padded, y: Padded, z: Padded) -> Block {
  claim result.bits() == @cell(x + 1, y + 1, z + 1)

  @layers[to_cell(y)].get(to_cell(x), to_cell(z))
}

// Returns how many of the chunk's own blocks are of one kind.
internal simd fn Chunk.count_of(self, block: Block) -> Int {
  claim result == @tally(block)

  var count = 0
  for y in 1..63 { count += @layers[y].count_of(block) }
  count
}

pub fn Chunk.set(edit self, x: Padded, y: Padded, z: Padded, block: Block) {
  claim @is_edit_of(old self, x + 1, y + 1, z + 1, block.bits())

  _ = @change(x, y, z, block)
}

// Sets a block, and returns whether it was a different one before.
internal inline fn Chunk.change(edit self, x: Padded, y: Padded, z: Padded, block: Block) -> Bool {
  claim result == ((old self).cell(x + 1, y + 1, z + 1) != block.bits())
  claim @is_edit_of(old self, x + 1, y + 1, z + 1, block.bits())

  @layers[to_cell(y)].set(to_cell(x), to_cell(z), block)
}

// Turns every block of one kind into another, in the border too. Returns a bit for each layer that
// had any.
internal simd fn Chunk.replace(edit self, from: Block, to: Block) -> u64 {
  claim @is_replacement_of(old self, from, to)
  claim (result != 0) == (old self).holds(from)

  var found: u64 = 0
  for y in 0..64 {
    if @layers[y].replace(from, to) { found |= u64(1) << y }
  }

  found
}

// Copies into the border those of a neighbor's blocks that touch this chunk, and returns whether
// that changed anything. There are 26 neighbors, since those at the edges and corners darken
// corners too.
pub fn Chunk.copy_border(edit self, neighbor: Chunk, dx: Offset, dy: Offset, dz: Offset) -> Bool {
  require (dx, dy, dz) != (0, 0, 0)
  claim @has_border_of(old self, neighbor, dx, dy, dz)
  claim result or self == old self

  @fill_border(neighbor, dx, dy, dz) != 0
}

// Fills one neighbor's part of the border with air, and returns whether that changed anything.
pub fn Chunk.clear_border(edit self, dx: Offset, dy: Offset, dz: Offset) -> Bool {
  require (dx, dy, dz) != (0, 0, 0)
  claim @has_border_of(old self, air, dx, dy, dz)
  claim result or self == old self

  @fill_border(air, dx, dy, dz) != 0
}

internal const air = Chunk.new()

// Does the work of `copy_border`, and returns a bit for each layer that changed.
internal simd fn Chunk.fill_border(
  edit self,
  neighbor: Chunk,
  dx: Offset,
  dy: Offset,
  dz: Offset,
) -> u64 {
  claim @has_border_of(old self, neighbor, dx, dy, dz)
  claim every y in 0..64 { has(result, y) or @layers[y] == (old @layers)[y] }
  claim result != 0 or self == old self

  var changed: u64 = 0
  for y in max(62 * dy + 1, 0)..min(62 * dy + 63, 64) {
    invariant every at in 0..64 {
      (has(changed, at) and at < y and overlaps(dy, at)) or @layers[at] == (old @layers)[at]
    }

    if @layers[y].copy_overlap(neighbor.layers[y - 62 * dy], dx, dz) { changed |= u64(1) << y }
  }

  changed
}

// Returns the layers that could have exposed faces, which is all but air and buried rock or water.
internal fn Chunk.layers_with_faces(self) -> u64 {
  claim every y in 0..64 {
    if has(result, y) { 1 <= y <= 62 } else { y == 0 or y == 63 or @is_buried(y) }
  }

  var found: u64 = 0
  for y in 1..63 {
    invariant every at in 0..64 {
      if has(found, at) { 1 <= at < y } else { at == 0 or at >= y or @is_buried(at) }
    }

    is_hidden = @layers[y].only_block() is some(block)
      and (block.is_air() or (@layers[y - 1].only_block() == block == @layers[y + 1].only_block()))
    found |= u64(Int(not is_hidden)) << y
  }

  found
}

// Returns the y of the nearest of the chunk's own opaque blocks that's above a cell.
internal fn Chunk.opaque_above(self, x: Inner, y: Inner, z: Inner) -> Inner? {
  for at in y + 1..63 {
    if @layers[at].get(x, z).is_opaque() { return at }
  }

  none
}

// The same for the nearest that's below it.
internal fn Chunk.opaque_below(self, x: Inner, y: Inner, z: Inner) -> Inner? {
  for at in reverse 1..y {
    if @layers[at].get(x, z).is_opaque() { return at }
  }

  none
}

// The bits of the block in a cell, counting from 0 in the border. Claims are worded in these, and
// `get` returns them.
internal spec fn Chunk.cell(self, x: Int, y: Int, z: Int) -> u16 {
  if 0 <= y < 64 { @layers[y].bits_at(x, z) } else { 0 }
}

internal spec fn Chunk.has_blocks_of(self, other: Chunk) -> Bool {
  every x in 0..64 {
    every y in 0..64 {
      every z in 0..64 { @cell(x, y, z) == other.cell(x, y, z) }
    }
  }
}

// Whether one cell has some bits, and all the others are as they were.
internal spec fn Chunk.is_edit_of(
  self,
  before: Chunk,
  at_x: Int,
  at_y: Int,
  at_z: Int,
  bits: u16,
) -> Bool {
  every x in 0..64 {
    every y in 0..64 {
      every z in 0..64 {
        @cell(x, y, z)
          == if x == at_x and y == at_y and z == at_z { bits } else { before.cell(x, y, z) }
      }
    }
  }
}

// Whether the chunk or its border has a block of some kind.
internal spec fn Chunk.holds(self, block: Block) -> Bool {
  opaque

  any y in 0..64 { @layers[y].holds(block.bits()) }
}

// Whether each block of one kind has become another, and all the others are as they were.
internal spec fn Chunk.is_replacement_of(self, before: Chunk, from: Block, to: Block) -> Bool {
  opaque

  every x in 0..64 {
    every y in 0..64 {
      every z in 0..64 { @cell(x, y, z) == replaced(before.cell(x, y, z), from, to) }
    }
  }
}

// How many of the chunk's own blocks are of some kind.
internal spec fn Chunk.tally(self, block: Block) -> Int {
  opaque

  range_list(1, 63).sum(y => @layers[y].tally(block.bits()))
}

// How many of the chunk's own blocks aren't the same in another chunk.
internal spec fn Chunk.differences(self, other: Chunk) -> Int {
  opaque

  range_list(1, 63).sum(y => @layers[y].differences(other.layers[y]))
}

// Whether a neighbor's part of the border has its blocks, and all the others are as they were.
internal spec fn Chunk.has_border_of(
  self,
  before: Chunk,
  neighbor: Chunk,
  dx: Int,
  dy: Int,
  dz: Int,
) -> Bool {
  every x in 0..64 {
    every y in 0..64 {
      every z in 0..64 {
        @cell(x, y, z)
          == if overlaps(dx, x) and overlaps(dy, y) and overlaps(dz, z) {
            neighbor.cell(x - 62 * dx, y - 62 * dy, z - 62 * dz)
          } else {
            before.cell(x, y, z)
          }
      }
    }
  }
}

// Whether a layer is all air, or all one block that fills the layers above and below it too.
internal spec fn Chunk.is_buried(self, y: Int) -> Bool {
  own = @cell(0, y, 0)
  every z in 0..64 {
    every x in 0..64 {
      @cell(x, y, z) == own
        and (own == 0 or (@cell(x, y - 1, z) == own and @cell(x, y + 1, z) == own))
    }
  }
}
