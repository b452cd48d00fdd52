// One horizontal layer of a chunk and its border, 64 blocks each way.
//
// A layer is stored a bit at a time: for each of a block's 16 bits, there's a grid that says which
// blocks have it. A bit that's the same in every block needs no grid. So solid rock or sky takes no
// room, and rock with caves takes one bit for each block.
//
// This file has the storage, and its parts have the jobs that work on whole grids.
part layer/borders, layer/masks, layer/replace
part proofs/layer, proofs/borders, proofs/masks, proofs/replace_layer

import masks
import ./block { Block, replaced }
import ./columns {
  Grid, blend, each_bit, has, inner_bits, next_bit, overlap, overlaps, same_bits, same_block_bits,
}
import ./positions { Cell, Offset }

internal const layer_area = 64 * 64

// `common` has the bits that every block has, and `varying` those that only some have. Each of the
// latter has a grid, lowest first, in which bit x of word z is about the block at (x, z). No grid
// is ever all 0s or all 1s, so layers are equal exactly when their blocks are.
internal type Layer { common: u16, varying: u16, grids: List<Grid> }
  claim @common & @varying == 0
  claim @grids.size == @varying.count_ones()

pub Layer is Equal

// One of a block's bits, counting from the lowest.
internal type Bit = Int where 0 <= it < 16

const all_ones = u64.max_value()

// The grids of a bit that no block has, and of one that every block has.
const uniform_grids: [Grid; 2] = [[0; 64], [all_ones; 64]]

internal fn Layer.air() -> Layer {
  claim result.is_compact()
  claim every z in 0..64 {
    every x in 0..64 { result.bits_at(x, z) == 0 }
  }

  Layer { common: 0, varying: 0, grids: [] }
}

// Takes the blocks a row at a time, with x changing fastest.
internal simd fn Layer.of(blocks: [Block; layer_area]) -> Layer {
  claim result.is_compact()
  claim every z in 0..64 {
    every x in 0..64 { result.bits_at(x, z) == blocks[64 * z + x].bits() }
  }

  var common = u16.max_value(), present: u16 = 0
  for at, block in blocks {
    invariant every bit in 0..16 {
      has(common, bit) == every n in 0..at { has(blocks[n].bits(), bit) }
    }

    invariant every bit in 0..16 {
      has(present, bit) == any n in 0..at { has(blocks[n].bits(), bit) }
    }

    common &= block.bits()
    present |= block.bits()
  }

  varying = present & ~common
  var grids = List<Grid>()
  grids.reserve_exact(varying.count_ones())
  proof rank_of_next(varying, 0)
  each_bit(varying, bit => {
    invariant grids.size == rank(varying, bit)
    invariant every done in 0..min(bit, 16) {
      if has(varying, done) {
        rank(varying, done) < grids.size and is_grid_of(blocks, done, grids[rank(varying, done)])
      }
    }

    proof rank_of_next(varying, bit + 1)
    grids.push(grid_of_bit(blocks, bit))
  })

  layer = Layer { common, varying, grids }
  prove every bit in 0..16 {
    if has(varying, bit) {
      layer.grid_of(bit) == layer.grids[rank(varying, bit)]
        and is_grid_of(blocks, bit, layer.grids[rank(varying, bit)])
    }
  }

  proof holds_blocks(layer, blocks)
  layer
}

inline fn grid_of_bit(blocks: [Block; layer_area], bit: Bit) -> Grid {
  claim is_grid_of(blocks, bit, result)

  flag = flag_of(bit)
  var grid = [u64(0); 64]
  for z in 0..64 {
    grid[z] = masks.bitmask_x64(x => blocks[64 * z + x].bits() & flag == flag)
  }

  grid
}

// Adds the layer's blocks to a list, in the order that `Layer.of` takes them.
internal simd fn Layer.unpack(self, edit blocks: List<Block>) {
  claim blocks.size == old blocks.size + layer_area
  claim every n in 0..old blocks.size { blocks[n] == (old blocks)[n] }
  claim every n in 0..layer_area {
    blocks[old blocks.size + n].bits() == @bits_at(n % 64, n / 64)
  }

  var cells = [@common; layer_area]
  each_bit(@varying, bit => {
    invariant every n in 0..layer_area {
      every b in 0..16 {
        has(cells[n], b) == if b < bit { has(@grid_of(b)[n / 64], n % 64) } else { has(@common, b) }
      }
    }

    add_bit(edit cells, @grid(bit), bit)
  })

  prove every n in 0..layer_area { cells[n] == @bits_at(n % 64, n / 64) } by {
    same_block_bits(cells[n], @bits_at(n % 64, n / 64))
  }

  for bits in cells { blocks.push(Block(bits)) }
}

// Gives a bit to the cells that a grid has.
inline fn add_bit(edit cells: [u16; layer_area], grid: Grid, bit: Bit) {
  claim has_added(old cells, cells, grid, bit, layer_area)

  flag = flag_of(bit)
  for z, column in grid {
    for quarter in 0..4 {
      bits = u16.wrap(column >> (16 * quarter))
      for k in 0..16 {
        invariant has_added(old cells, cells, grid, bit, 64 * z + 16 * quarter + k)

        cells[64 * z + 16 * quarter + k] |= if bits & (u16(1) << k) != 0 { flag } else { 0 }
      }
    }
  }
}

// Returns the block that fills the layer, if only one does.
internal inline fn Layer.only_block(self) -> Block? {
  claim if result is some(block) {
    every z in 0..64 {
      every x in 0..64 { @bits_at(x, z) == block.bits() }
    }
  }

  prove if @varying == 0 {
    every z in 0..64 {
      every x in 0..64 { @bits_at(x, z) == @common }
    }
  } by {
    prove every z in 0..64 {
      every x in 0..64 { @bits_at(x, z) == @common }
    } by {
      same_block_bits(@bits_at(x, z), @common)
    }
  }

  if @varying == 0 { Block(@common) } else { none }
}

// Returns the blocks that are opaque.
internal inline fn Layer.opaque(self) -> Grid {
  var found = uniform_grids[Int(@common != 0)]
  for grid in @grids {
    for z in 0..64 { found[z] |= grid[z] }
  }

  glass = @grid(15)
  for z in 0..64 { found[z] &= ~glass[z] }
  found
}

internal inline fn Layer.get(self, x: Cell, z: Cell) -> Block {
  claim result.bits() == @bits_at(x, z)

  var bits = @common, flags = @varying
  spec var bit = next_bit(@varying, 0)
  proof rank_of_next(@varying, 0)
  proof lowest_flag(@varying, flags, 0)
  for at, grid in @grids {
    invariant 0 <= bit <= 64 and (bit == 64 or has(@varying, bit))
    invariant at == rank(@varying, bit) and is_rest(@varying, flags, bit)
    invariant every b in 0..16 {
      has(bits, b) == if b < bit { has(@grid_of(b)[z], x) } else { has(@common, b) }
    }

    proof take_flag(@varying, flags, bit, bits, grid[z], x)
    rest = flags & (flags -% 1)
    bits |= (flags ^ rest) * u16((grid[z] >> x) & 1)
    flags = rest
    proof rank_of_next(@varying, bit + 1)
    proof lowest_flag(@varying, flags, bit + 1)
    spec bit = next_bit(@varying, bit + 1)
  }

  proof same_block_bits(bits, @bits_at(x, z))
  Block(bits)
}

// Returns whether that changed anything.
internal inline fn Layer.set(edit self, x: Cell, z: Cell, block: Block) -> ignorable Bool {
  claim result == ((old self).bits_at(x, z) != block.bits())
  claim if (old self).is_compact() { @is_compact() }
  claim every row in 0..64 {
    every at in 0..64 {
      @bits_at(at, row)
        == if at == x and row == z { block.bits() } else { (old self).bits_at(at, row) }
    }
  }

  flipped = @get(x, z).bits() ^ block.bits()
  each_bit(flipped, bit => {
    invariant if (old self).is_compact() { @is_compact() }
    invariant every b in 0..16 {
      every row in 0..64 {
        every at in 0..64 {
          has(@grid_of(b)[row], at)
            == (has((old self).grid_of(b)[row], at)
              != (at == x and row == z and b < bit and has(flipped, b)))
        }
      }
    }

    prove has(flipped, bit)
      and every b in bit + 1..next_bit(flipped, bit + 1) { not has(flipped, b) }
    @flip(x, z, bit)
  })

  prove every row in 0..64 {
    every at in 0..64 {
      @bits_at(at, row)
        == if at == x and row == z { block.bits() } else { (old self).bits_at(at, row) }
    }
  } by {
    same_block_bits(
      @bits_at(at, row),
      if at == x and row == z { block.bits() } else { (old self).bits_at(at, row) },
    )
  }

  flipped != 0
}

inline fn Layer.flip(edit self, x: Cell, z: Cell, bit: Bit) {
  claim if (old self).is_compact() { @is_compact() }
  claim every b in 0..16 {
    every row in 0..64 {
      every at in 0..64 {
        has(@grid_of(b)[row], at)
          == (has((old self).grid_of(b)[row], at) != (at == x and row == z and b == bit))
      }
    }
  }

  if @varying & flag_of(bit) == 0 { @add_grid(bit) }
  spec before = self
  edit column = @grids[@index_of(bit)][z]
  column ^= u64(1) << x

  // No other bit shares that grid.
  prove every b in 0..16 { b == bit or @grid_of(b) == before.grid_of(b) }

  // In its own grid, just one cell has changed.
  prove every row in 0..64 {
    every at in 0..64 {
      has(@grid_of(bit)[row], at) == (has(before.grid_of(bit)[row], at) != (at == x and row == z))
    }
  }

  if column == 0 or column == all_ones { @drop_grid_if_uniform(bit) }
}

// Returns the bits in which a block of this layer could differ from one of the other.
inline fn Layer.may_differ_from(self, other: Layer) -> u16 {
  claim every bit in 0..16 {
    has(result, bit) or (@grid_of(bit) == other.grid_of(bit) and is_uniform(@grid_of(bit)))
  }

  @varying | other.varying | (@common ^ other.common)
}

inline fn flag_of(bit: Bit) -> u16 { u16(1) << bit }

inline fn Layer.index_of(self, bit: Bit) -> Int {
  claim result == rank(@varying, bit)

  (@varying & (flag_of(bit) - 1)).count_ones()
}

internal inline fn Layer.grid(self, bit: Bit) -> read Grid {
  claim result == @grid_of(bit)

  if @varying & flag_of(bit) == 0 {
    uniform_grids[Int(@common & flag_of(bit) != 0)]
  } else {
    @grids[@index_of(bit)]
  }
}

// Gives a bit to just the blocks that a grid has.
internal inline fn Layer.put_grid(edit self, bit: Bit, grid: Grid) {
  claim if (old self).is_compact() { @is_compact() }
  claim every b in 0..16 {
    @grid_of(b) == if b == bit { grid } else { (old self).grid_of(b) }
  }

  if @grid(bit) == grid { return }
  if @varying & flag_of(bit) == 0 { @add_grid(bit) }
  @grids[@index_of(bit)] = grid
  @drop_grid_if_uniform(bit)
}

// Gives a bit a grid, which the caller then has to change.
fn Layer.add_grid(edit self, bit: Bit) {
  proved require not has(@varying, bit)
  claim every b in 0..16 {
    @grid_of(b) == (old self).grid_of(b) and has(@varying, b) == (b == bit or has(old @varying, b))
  }

  (at, flag) = (@index_of(bit), flag_of(bit))
  proof rank_with(@varying, bit)
  @grids.reserve_exact(1)
  @grids.insert(at, uniform_grids[Int(@common & flag != 0)])
  @common &= ~flag
  @varying |= flag
}

fn Layer.drop_grid_if_uniform(edit self, bit: Bit) {
  proved require has(@varying, bit)
  claim every b in 0..16 {
    @grid_of(b) == (old self).grid_of(b)
      and has(@varying, b) == (has(old @varying, b) and not (b == bit and is_uniform(@grid_of(b))))
  }

  (at, flag) = (@index_of(bit), flag_of(bit))
  first = @grids[at][0]
  if (first != 0 and first != all_ones) or @grids[at].any(column => column != first) { return }
  proof rank_with(@varying & ~flag, bit)
  prove (@varying & ~flag) | flag == @varying
  @grids.remove(at)
  @grids.shrink_to_fit()
  @varying &= ~flag
  if first != 0 { @common |= flag }
}

internal inline fn Layer.prefetch(self) {
  for at in 0..@grids.size { @grids.prefetch(at) }
}
