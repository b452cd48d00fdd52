// One horizontal layer of a chunk and its border, 64 blocks each way.
//
// A layer is stored a bit at a time: for each of a block's 16 bits, there's a grid that says which
// blocks have it. A bit that's the same in every block needs no grid. So solid rock or sky takes no
// room, and rock with caves takes one bit for each block.
part proofs/layer, proofs/masks, proofs/replace_layer

import masks
import ./block { Block, replaced }
import ./columns {
  Grid, blend, each_bit, has, inner_bits, next_bit, overlap, overlaps, same_bits, same_block_bits,
}
import ./positions { Cell, Offset }

internal const layer_area = 64 * 64

// `common` has the bits that every block has, and `varying` those that only some have. Each of the
// latter has a grid, lowest first, in which bit x of word z is about the block at (x, z). No grid
// is ever all 0s or all 1s, so layers are equal exactly when their blocks are.
internal type Layer { common: u16, varying: u16, grids: List<Grid> }
  claim @common & @varying == 0
  claim @grids.size == @varying.count_ones()

pub Layer is Equal

// All that the mesher needs in order to find and merge the faces of one layer, so that it only has
// to read one block for each rectangle. A `differs` bit says that the next block along that axis
// isn't the same as this one, and means nothing where there's no next block.
internal data Masks {
  filled: Grid = [0; 64],
  opaque: Grid = [0; 64],
  differs_x: Grid = [0; 64],
  differs_y: Grid = [0; 64],
  differs_z: Grid = [0; 64],
}

// One of a block's bits, counting from the lowest.
internal type Bit = Int where 0 <= it < 16

const all_ones = u64.max_value()

// The grids of a bit that no block has, and of one that every block has.
const uniform_grids: [Grid; 2] = [[0; 64], [all_ones; 64]]

internal fn Layer.air() -> Layer {
  claim result.is_compact()
  claim every z in 0..64 {
    every x in 0..64 { result.bits_at(x, z) == 0 }
  }

  Layer { common: 0, varying: 0, grids: [] }
}

// Takes the blocks a row at a time, with x changing fastest.
internal simd fn Layer.of(blocks: [Block; layer_area]) -> Layer {
  claim result.is_compact()
  claim every z in 0..64 {
    every x in 0..64 { result.bits_at(x, z) == blocks[64 * z + x].bits() }
  }

  var common = u16.max_value(), present: u16 = 0
  for at, block in blocks {
    invariant every bit in 0..16 {
      has(common, bit) == every n in 0..at { has(blocks[n].bits(), bit) }
    }

    invariant every bit in 0..16 {
      has(present, bit) == any n in 0..at { has(blocks[n].bits(), bit) }
    }

    common &= block.bits()
    present |= block.bits()
  }

  varying = present & ~common
  var grids = List<Grid>()
  grids.reserve_exact(varying.count_ones())
  proof rank_of_next(varying, 0)
  each_bit(varying, bit => {
    invariant grids.size == rank(varying, bit)
    invariant every done in 0..min(bit, 16) {
      if has(varying, done) {
        rank(varying, done) < grids.size and is_grid_of(blocks, done, grids[rank(varying, done)])
      }
    }

    proof rank_of_next(varying, bit + 1)
    grids.push(grid_of_bit(blocks, bit))
  })

  layer = Layer { common, varying, grids }
  prove every bit in 0..16 {
    if has(varying, bit) {
      layer.grid_of(bit) == layer.grids[rank(varying, bit)]
        and is_grid_of(blocks, bit, layer.grids[rank(varying, bit)])
    }
  }

  proof holds_blocks(layer, blocks)
  layer
}

inline fn grid_of_bit(blocks: [Block; layer_area], bit: Bit) -> Grid {
  claim is_grid_of(blocks, bit, result)

  flag = flag_of(bit)
  var grid = [u64(0); 64]
  for z in 0..64 {
    grid[z] = masks.bitmask_x64(x => blocks[64 * z + x].bits() & flag == flag)
  }

  grid
}

// Adds the layer's blocks to a list, in the order that `Layer.of` takes them.
internal simd fn Layer.unpack(self, edit blocks: List<Block>) {
  claim blocks.size == old blocks.size + layer_area
  claim every n in 0..old blocks.size { blocks[n] == (old blocks)[n] }
  claim every n in 0..layer_area {
    blocks[old blocks.size + n].bits() == @bits_at(n % 64, n / 64)
  }

  var cells = [@common; layer_area]
  each_bit(@varying, bit => {
    invariant every n in 0..layer_area {
      every b in 0..16 {
        has(cells[n], b) == if b < bit { has(@grid_of(b)[n / 64], n % 64) } else { has(@common, b) }
      }
    }

    add_bit(edit cells, @grid(bit), bit)
  })

  prove every n in 0..layer_area { cells[n] == @bits_at(n % 64, n / 64) } by {
    same_block_bits(cells[n], @bits_at(n % 64, n / 64))
  }

  for bits in cells { blocks.push(Block(bits)) }
}

// Gives a bit to the cells that a grid has.
inline fn add_bit(edit cells: [u16; layer_area], grid: Grid, bit: Bit) {
  claim has_added(old cells, cells, grid, bit, layer_area)

  flag = flag_of(bit)
  for z, column in grid {
    for quarter in 0..4 {
      bits = u16.wrap(column >> (16 * quarter))
      for k in 0..16 {
        invariant has_added(old cells, cells, grid, bit, 64 * z + 16 * quarter + k)

        cells[64 * z + 16 * quarter + k] |= if bits & (u16(1) << k) != 0 { flag } else { 0 }
      }
    }
  }
}

// Returns the block that fills the layer, if only one does.
internal inline fn Layer.only_block(self) -> Block? {
  claim if result is some(block) {
    every z in 0..64 {
      every x in 0..64 { @bits_at(x, z) == block.bits() }
    }
  }

  prove if @varying == 0 {
    every z in 0..64 {
      every x in 0..64 { @bits_at(x, z) == @common }
    }
  } by {
    prove every z in 0..64 {
      every x in 0..64 { @bits_at(x, z) == @common }
    } by {
      same_block_bits(@bits_at(x, z), @common)
    }
  }

  if @varying == 0 { Block(@common) } else { none }
}

// Returns the blocks that are opaque.
internal inline fn Layer.opaque(self) -> Grid {
  var found = uniform_grids[Int(@common != 0)]
  for grid in @grids {
    for z in 0..64 { found[z] |= grid[z] }
  }

  glass = @grid(15)
  for z in 0..64 { found[z] &= ~glass[z] }
  found
}

// Returns false if a bit that's the same throughout the layer rules a block out.
internal inline fn Layer.may_hold(self, block: Block) -> Bool {
  claim result == every bit in 0..16 {
    has(@varying, bit) or has(block.bits(), bit) == has(@common, bit)
  } by bits

  block.bits() & ~@varying == @common
}

// Returns the cells that hold a block, which has to be one that this layer may hold.
internal inline fn Layer.cells_of(self, block: Block) -> Grid {
  claim if @may_hold(block) { @has_at(block.bits(), result) }

  var found = [all_ones; 64]
  each_bit(@varying, bit => {
    invariant every z in 0..64 {
      every x in 0..64 {
        has(found[z], x) == every b in 0..min(bit, 16) {
          not has(@varying, b) or has(@grid_of(b)[z], x) == has(block.bits(), b)
        }
      }
    }

    keep_matches(edit found, @grid(bit), block.bits() & flag_of(bit) != 0)
  })

  prove if @may_hold(block) {
    every z in 0..64 {
      every x in 0..64 { has(found[z], x) == (@bits_at(x, z) == block.bits()) }
    }
  } by {
    prove every z in 0..64 {
      every x in 0..64 { has(found[z], x) == (@bits_at(x, z) == block.bits()) }
    } by {
      same_block_bits(@bits_at(x, z), block.bits())
    }
  }

  found
}

// Keeps the cells in which a grid's bit is the one that's wanted.
inline fn keep_matches(edit found: Grid, grid: Grid, wanted: Bool) {
  claim every z in 0..64 {
    every x in 0..64 {
      has(found[z], x) == (has((old found)[z], x) and has(grid[z], x) == wanted)
    }
  }

  flipped = if wanted { 0 } else { all_ones }
  for z in 0..64 { found[z] &= grid[z] ^ flipped }
}

// Returns how many blocks are of one kind, leaving out the border's.
internal inline fn Layer.count_of(self, block: Block) -> Int {
  claim result == @tally(block.bits())

  if not @may_hold(block) {
    proof none_to_tally(self, block.bits())
    return 0
  }

  cells = @cells_of(block)
  var count = 0
  for z in 1..63 {
    proof ones_are_tally(self, block.bits(), cells[z], z, 63)
    count += (cells[z] & inner_bits).count_ones()
  }

  count
}

internal inline fn Layer.get(self, x: Cell, z: Cell) -> Block {
  claim result.bits() == @bits_at(x, z)

  var bits = @common, flags = @varying
  spec var bit = next_bit(@varying, 0)
  proof rank_of_next(@varying, 0)
  proof lowest_flag(@varying, flags, 0)
  for at, grid in @grids {
    invariant 0 <= bit <= 64 and (bit == 64 or has(@varying, bit))
    invariant at == rank(@varying, bit) and is_rest(@varying, flags, bit)
    invariant every b in 0..16 {
      has(bits, b) == if b < bit { has(@grid_of(b)[z], x) } else { has(@common, b) }
    }

    proof take_flag(@varying, flags, bit, bits, grid[z], x)
    rest = flags & (flags -% 1)
    bits |= (flags ^ rest) * u16((grid[z] >> x) & 1)
    flags = rest
    proof rank_of_next(@varying, bit + 1)
    proof lowest_flag(@varying, flags, bit + 1)
    spec bit = next_bit(@varying, bit + 1)
  }

  proof same_block_bits(bits, @bits_at(x, z))
  Block(bits)
}

// Returns whether that changed anything.
internal inline fn Layer.set(edit self, x: Cell, z: Cell, block: Block) -> ignorable Bool {
  claim result == ((old self).bits_at(x, z) != block.bits())
  claim if (old self).is_compact() { @is_compact() }
  claim every row in 0..64 {
    every at in 0..64 {
      @bits_at(at, row)
        == if at == x and row == z { block.bits() } else { (old self).bits_at(at, row) }
    }
  }

  flipped = @get(x, z).bits() ^ block.bits()
  each_bit(flipped, bit => {
    invariant if (old self).is_compact() { @is_compact() }
    invariant every b in 0..16 {
      every row in 0..64 {
        every at in 0..64 {
          has(@grid_of(b)[row], at)
            == (has((old self).grid_of(b)[row], at)
              != (at == x and row == z and b < bit and has(flipped, b)))
        }
      }
    }

    prove has(flipped, bit)
      and every b in bit + 1..next_bit(flipped, bit + 1) { not has(flipped, b) }
    @flip(x, z, bit)
  })

  prove every row in 0..64 {
    every at in 0..64 {
      @bits_at(at, row)
        == if at == x and row == z { block.bits() } else { (old self).bits_at(at, row) }
    }
  } by {
    same_block_bits(
      @bits_at(at, row),
      if at == x and row == z { block.bits() } else { (old self).bits_at(at, row) },
    )
  }

  flipped != 0
}

inline fn Layer.flip(edit self, x: Cell, z: Cell, bit: Bit) {
  claim if (old self).is_compact() { @is_compact() }
  claim every b in 0..16 {
    every row in 0..64 {
      every at in 0..64 {
        has(@grid_of(b)[row], at)
          == (has((old self).grid_of(b)[row], at) != (at == x and row == z and b == bit))
      }
    }
  }

  if @varying & flag_of(bit) == 0 { @add_grid(bit) }
  spec before = self
  edit column = @grids[@index_of(bit)][z]
  column ^= u64(1) << x

  // No other bit shares that grid.
  prove every b in 0..16 { b == bit or @grid_of(b) == before.grid_of(b) }

  // In its own grid, just one cell has changed.
  prove every row in 0..64 {
    every at in 0..64 {
      has(@grid_of(bit)[row], at) == (has(before.grid_of(bit)[row], at) != (at == x and row == z))
    }
  }

  if column == 0 or column == all_ones { @drop_grid_if_uniform(bit) }
}

// Turns every block of one kind into another, and returns whether there were any.
internal inline fn Layer.replace(edit self, from: Block, to: Block) -> Bool {
  claim if (old self).is_compact() { @is_compact() }
  claim result == (old self).holds(from.bits())
  claim every z in 0..64 {
    every x in 0..64 {
      @bits_at(x, z) == replaced((old self).bits_at(x, z), from, to)
    }
  }

  if not @may_hold(from) { return false }
  cells = @cells_of(from)
  if cells == uniform_grids[0] { return false }
  flipped = from.bits() ^ to.bits()
  each_bit(flipped, bit => {
    invariant every b in 0..16 {
      if b < bit and has(flipped, b) {
        is_flip((old self).grid_of(b), cells, @grid_of(b))
      } else {
        @grid_of(b) == (old self).grid_of(b)
      }
    }

    @flip_cells(cells, bit)
  })

  prove every z in 0..64 {
    every x in 0..64 {
      @bits_at(x, z) == replaced((old self).bits_at(x, z), from, to)
    }
  } by {
    replaced_block(old self, self, cells, from, to, x, z)
  }

  proof some_cell(cells)
  true
}

inline fn Layer.flip_cells(edit self, cells: Grid, bit: Bit) {
  claim if (old self).is_compact() { @is_compact() }
  claim is_flip((old self).grid_of(bit), cells, @grid_of(bit))
  claim every b in 0..16 { b == bit or @grid_of(b) == (old self).grid_of(b) }

  var grid = copy @grid(bit)
  for z in 0..64 { grid[z] ^= cells[z] }
  @put_grid(bit, grid)
}

// Copies the blocks that lie in this layer's square from a layer that's `dx` and `dz` chunks away,
// leaving out that one's border. Returns whether that changed anything.
internal inline fn Layer.copy_overlap(edit self, source: Layer, dx: Offset, dz: Offset) -> Bool {
  claim result or identical(self, old self)
  claim if (old self).is_compact() { @is_compact() }
  claim every z in 0..64 {
    every x in 0..64 {
      @bits_at(x, z)
        == if overlaps(dx, x) and overlaps(dz, z) {
          source.bits_at(x - 62 * dx, z - 62 * dz)
        } else {
          (old self).bits_at(x, z)
        }
    }
  }

  var has_changed = false
  spec differing = @may_differ_from(source)
  each_bit(@may_differ_from(source), bit => {
    invariant every b in 0..16 {
      if b < bit and has(differing, b) {
        is_copy((old self).grid_of(b), source.grid_of(b), @grid_of(b), dx, dz)
      } else {
        @grid_of(b) == (old self).grid_of(b)
      }
    }

    if @copy_grid(source.grid(bit), bit, dx, dz) { has_changed = true }
  })

  prove every b in 0..16 {
    is_copy((old self).grid_of(b), source.grid_of(b), @grid_of(b), dx, dz)
  } by {
    uniform_is_copy(@grid_of(b), dx, dz)
  }

  prove every z in 0..64 {
    every x in 0..64 {
      @bits_at(x, z)
        == if overlaps(dx, x) and overlaps(dz, z) {
          source.bits_at(x - 62 * dx, z - 62 * dz)
        } else {
          (old self).bits_at(x, z)
        }
    }
  } by {
    copied_block(old self, source, self, dx, dz, x, z)
  }

  has_changed
}

// Does that for one bit.
inline fn Layer.copy_grid(edit self, from: Grid, bit: Bit, dx: Offset, dz: Offset) -> Bool {
  claim result or identical(self, old self)
  claim if (old self).is_compact() { @is_compact() }
  claim is_copy((old self).grid_of(bit), from, @grid_of(bit), dx, dz)
  claim every b in 0..16 { b == bit or @grid_of(b) == (old self).grid_of(b) }

  if not overlap_differs(@grid(bit), from, dx, dz) { return false }
  if @varying & flag_of(bit) == 0 { @add_grid(bit) }
  copy_rows(edit @grids[@index_of(bit)], from, dx, dz)
  @drop_grid_if_uniform(bit)
  true
}

inline fn overlap_differs(own: Grid, from: Grid, dx: Offset, dz: Offset) -> Bool {
  claim result or is_copy(own, from, own, dx, dz)

  var changes: u64 = 0
  each_overlapping_row(dz, z => {
    invariant every row in 0..min(z, 64) {
      every x in 0..64 {
        if overlaps(dz, row) and overlaps(dx, x) and not has(changes, x) {
          has(own[row], x) == has(from[row - 62 * dz], x - 62 * dx)
        }
      }
    }

    changes |= own[z] ^ aligned(from[z - 62 * dz], dx)
  })

  changes & overlap(dx) != 0
}

inline fn copy_rows(edit to: Grid, from: Grid, dx: Offset, dz: Offset) {
  claim is_copy(old to, from, to, dx, dz)

  each_overlapping_row(dz, z => {
    to[z] = blend(overlap(dx), aligned(from[z - 62 * dz], dx), to[z])
  })
}

// Moves a neighbor's column to where it lies in this chunk.
inline fn aligned(column: u64, dx: Offset) -> u64 {
  claim every x in 0..64 {
    if overlaps(dx, x) { has(result, x) == has(column, x - 62 * dx) }
  } by bits

  column.rotate_left((62 * dx) & 63)
}

inline fn each_overlapping_row(dz: Offset, visit: fn(Int)) {
  if dz < 0 {
    visit(0)
  } else if dz > 0 {
    visit(63)
  } else {
    for z in 1..63 { visit(z) }
  }
}

// Works out this layer's masks, which compare it with the layer above too.
internal simd fn Layer.find_masks(self, above: Layer, edit out: Masks) {
  claim out.describe(self, above)

  (base, glass) = (if @common == 0 { u64(0) } else { all_ones }, @grid(15))

  // A quarter of the columns at a time, so that the totals stay in registers.
  for quarter in 0..4 {
    invariant every z in 0..16 * quarter { out.has_totals(@grids, base, glass, z) }

    at = 16 * quarter
    var filled = [base; 16], differs_x = [u64(0); 16], differs_z = [u64(0); 16]
    for done, grid in @grids {
      invariant every k in 0..16 { filled[k] == union(@grids, done, base, :filled, at + k) }
      invariant every k in 0..16 { differs_x[k] == union(@grids, done, 0, :differs_x, at + k) }
      invariant every k in 0..16 { differs_z[k] == union(@grids, done, 0, :differs_z, at + k) }

      for k in 0..16 { filled[k] |= grid[at + k] }
      for k in 0..16 { differs_x[k] |= grid[at + k] ^ (grid[at + k] >> 1) }
      for k in 0..16 { differs_z[k] |= grid[at + k] ^ grid[(at + k + 1) % 64] }
    }

    store_quarter(edit out.filled, at, k => filled[k])
    store_quarter(edit out.opaque, at, k => filled[k] & ~glass[at + k])
    store_quarter(edit out.differs_x, at, k => differs_x[k])
    store_quarter(edit out.differs_z, at, k => differs_z[k])
  }

  @compare(above, edit out.differs_y)
  prove every z in 0..64 {
    every x in 0..64 { out.describe_cell(self, x, z) }
  } by {
    totals_describe(self, out, x, z)
  }
}

inline fn store_quarter(edit grid: Grid, at: Int, word_at: fn(masks.Lane16) -> u64) {
  require 0 <= at <= 48
  claim every z in 0..64 {
    grid[z] == if at <= z < at + 16 { word_at(z - at) } else { (old grid)[z] }
  }

  for k in 0..16 { grid[at + k] = word_at(k) }
}

// Finds the blocks that aren't the same in another layer.
inline fn Layer.compare(self, other: Layer, edit differs: Grid) {
  claim every z in 0..64 {
    every x in 0..64 {
      has(differs[z], x) == (@bits_at(x, z) != other.bits_at(x, z))
    }
  }

  differs = [0; 64]
  each_bit(@may_differ_from(other), bit => {
    invariant every z in 0..64 {
      every x in 0..64 {
        has(differs[z], x)
          == any b in 0..min(bit, 16) { has(@grid_of(b)[z], x) != has(other.grid_of(b)[z], x) }
      }
    }

    add_differences(edit differs, @grid(bit), other.grid(bit))
  })

  prove every z in 0..64 {
    every x in 0..64 {
      has(differs[z], x) == (@bits_at(x, z) != other.bits_at(x, z))
    }
  } by {
    blocks_differ(self, x, z, other, x, z)
  }
}

inline fn add_differences(edit differs: Grid, own: Grid, other: Grid) {
  claim every z in 0..64 {
    every x in 0..64 {
      has(differs[z], x) == (has((old differs)[z], x) or has(own[z], x) != has(other[z], x))
    }
  }

  for z in 0..64 { differs[z] |= own[z] ^ other[z] }
}

// Returns the bits in which a block of this layer could differ from one of the other.
inline fn Layer.may_differ_from(self, other: Layer) -> u16 {
  claim every bit in 0..16 {
    has(result, bit) or (@grid_of(bit) == other.grid_of(bit) and is_uniform(@grid_of(bit)))
  }

  @varying | other.varying | (@common ^ other.common)
}

inline fn flag_of(bit: Bit) -> u16 { u16(1) << bit }

inline fn Layer.index_of(self, bit: Bit) -> Int {
  claim result == rank(@varying, bit)

  (@varying & (flag_of(bit) - 1)).count_ones()
}

internal inline fn Layer.grid(self, bit: Bit) -> read Grid {
  claim result == @grid_of(bit)

  if @varying & flag_of(bit) == 0 {
    uniform_grids[Int(@common & flag_of(bit) != 0)]
  } else {
    @grids[@index_of(bit)]
  }
}

// Gives a bit to just the blocks that a grid has.
internal inline fn Layer.put_grid(edit self, bit: Bit, grid: Grid) {
  claim if (old self).is_compact() { @is_compact() }
  claim every b in 0..16 {
    @grid_of(b) == if b == bit { grid } else { (old self).grid_of(b) }
  }

  if @grid(bit) == grid { return }
  if @varying & flag_of(bit) == 0 { @add_grid(bit) }
  @grids[@index_of(bit)] = grid
  @drop_grid_if_uniform(bit)
}

// Gives a bit a grid, which the caller then has to change.
fn Layer.add_grid(edit self, bit: Bit) {
  proved require not has(@varying, bit)
  claim every b in 0..16 {
    @grid_of(b) == (old self).grid_of(b) and has(@varying, b) == (b == bit or has(old @varying, b))
  }

  (at, flag) = (@index_of(bit), flag_of(bit))
  proof rank_with(@varying, bit)
  @grids.reserve_exact(1)
  @grids.insert(at, uniform_grids[Int(@common & flag != 0)])
  @common &= ~flag
  @varying |= flag
}

fn Layer.drop_grid_if_uniform(edit self, bit: Bit) {
  proved require has(@varying, bit)
  claim every b in 0..16 {
    @grid_of(b) == (old self).grid_of(b)
      and has(@varying, b) == (has(old @varying, b) and not (b == bit and is_uniform(@grid_of(b))))
  }

  (at, flag) = (@index_of(bit), flag_of(bit))
  first = @grids[at][0]
  if (first != 0 and first != all_ones) or @grids[at].any(column => column != first) { return }
  proof rank_with(@varying & ~flag, bit)
  prove (@varying & ~flag) | flag == @varying
  @grids.remove(at)
  @grids.shrink_to_fit()
  @varying &= ~flag
  if first != 0 { @common |= flag }
}

internal inline fn Layer.prefetch(self) {
  for at in 0..@grids.size { @grids.prefetch(at) }
}
