// One horizontal layer of a chunk and its border, 64 blocks each way.
//
// A layer is stored a bit at a time: for each of a block's 16 bits, there's a grid that says which
// blocks have it. A bit that's the same in every block needs no grid. So solid rock or sky takes no
// room, and rock with caves takes one bit for each block.
import masks
import ./block { Block, glass_bit }
import ./columns { Cell, Grid, Offset, overlap }

internal const layer_area = 64 * 64

// `common` has the bits that every block has, and `varying` those that only some have. Each of the
// latter has a grid, lowest first, in which bit x of word z is about the block at (x, z). No grid
// is ever all 0s or all 1s, so layers are equal exactly when their blocks are.
internal type Layer { common: u16, varying: u16, grids: List<Grid> }

pub Layer is Equal

// All that the mesher needs in order to find and merge the faces of one layer, so that it only has
// to read one block for each rectangle. A `differs` bit says that the next block along that axis
// isn't the same as this one, and means nothing where there's no next block.
internal data Masks {
  filled: Grid = [0; 64],
  opaque: Grid = [0; 64],
  differs_x: Grid = [0; 64],
  differs_y: Grid = [0; 64],
  differs_z: Grid = [0; 64],
}

const all_ones = u64.max_value()

// The grids of a bit that no block has, and of one that every block has.
const uniform_grids: [Grid; 2] = [[0; 64], [all_ones; 64]]

internal fn Layer.air() -> Layer { Layer { common: 0, varying: 0, grids: [] } }

// Takes the blocks a row at a time, with x changing fastest.
internal simd fn Layer.of(blocks: [Block; layer_area]) -> Layer {
  var common = u16.max_value(), present: u16 = 0
  for block in blocks {
    common &= block.bits()
    present |= block.bits()
  }

  var layer = Layer { common, varying: present & ~common, grids: [] }
  layer.grids.reserve_exact(layer.varying.count_ones())
  each_flag(layer.varying, flag => {
    var grid = [u64(0); 64]
    for z in 0..64 {
      grid[z] = masks.bitmask_x64(x => blocks[64 * z + x].bits() & flag == flag)
    }

    layer.grids.push(grid)
  })

  layer
}

// Adds the layer's blocks to a list, in the order that `Layer.of` takes them.
internal simd fn Layer.unpack(self, edit blocks: List<Block>) {
  var cells = [@common; layer_area]
  each_flag(@varying, flag => {
    for z, column in @grid(flag) {
      for quarter in 0..4 {
        bits = u16.wrap(column >> (16 * quarter))
        for k in 0..16 {
          cells[64 * z + 16 * quarter + k] |= if bits & (u16(1) << k) != 0 { flag } else { 0 }
        }
      }
    }
  })

  for bits in cells { blocks.push(Block(bits)) }
}

// Returns the block that fills the layer, if only one does.
internal inline fn Layer.only_block(self) -> Block? {
  if @varying == 0 { Block(@common) } else { none }
}

internal inline fn Layer.get(self, x: Cell, z: Cell) -> Block {
  var bits = @common, flags = @varying
  for grid in @grids {
    rest = flags & (flags -% 1)
    bits |= (flags ^ rest) * u16((grid[z] >> x) & 1)
    flags = rest
  }

  Block(bits)
}

// Returns whether that changed anything.
internal inline fn Layer.set(edit self, x: Cell, z: Cell, block: Block) -> ignorable Bool {
  claim result == ((old self).get(x, z) != block)

  flipped = @get(x, z).bits() ^ block.bits()
  each_flag(flipped, flag => {
    if @varying & flag == 0 { @add_grid(flag) }
    edit column = @grids[@index_of(flag)][z]
    column ^= u64(1) << x
    if column == 0 or column == all_ones { @drop_grid_if_uniform(flag) }
  })

  flipped != 0
}

// Copies the blocks that lie in this layer's square from a layer that's `dx` and `dz` chunks away,
// leaving out that one's border. Returns whether that changed anything.
internal inline fn Layer.copy_overlap(edit self, source: Layer, dx: Offset, dz: Offset) -> Bool {
  (xs, turn) = (overlap(dx), (62 * dx) & 63)
  var has_changed = false
  each_flag(@may_differ_from(source), flag => {
    (own, from) = (@grid(flag), source.grid(flag))
    var changes: u64 = 0
    each_overlapping_row(dz, (z, from_z) => changes |= own[z] ^ from[from_z].rotate_left(turn))
    if changes & xs == 0 { return }
    if @varying & flag == 0 { @add_grid(flag) }
    edit to = @grids[@index_of(flag)]
    each_overlapping_row(dz, (z, from_z) => to[z] ^= (to[z] ^ from[from_z].rotate_left(turn)) & xs)
    @drop_grid_if_uniform(flag)
    has_changed = true
  })

  has_changed
}

inline fn each_overlapping_row(dz: Offset, visit: fn(Cell, Cell)) {
  if dz < 0 {
    visit(0, 62)
  } else if dz > 0 {
    visit(63, 1)
  } else {
    for z in 1..63 { visit(z, z) }
  }
}

// Works out this layer's masks, which compare it with the layer above too.
internal simd fn Layer.find_masks(self, above: Layer, edit out: Masks) {
  (base, glass) = (if @common == 0 { u64(0) } else { all_ones }, @grid(glass_bit))

  // A quarter of the columns at a time, so that the totals stay in registers.
  for quarter in 0..4 {
    at = 16 * quarter
    var filled = [base; 16], differs_x = [u64(0); 16], differs_z = [u64(0); 16]
    for grid in @grids {
      for k in 0..16 { filled[k] |= grid[at + k] }
      for k in 0..16 { differs_x[k] |= grid[at + k] ^ (grid[at + k] >> 1) }
      for k in 0..16 { differs_z[k] |= grid[at + k] ^ grid[(at + k + 1) % 64] }
    }

    for k in 0..16 { out.filled[at + k] = filled[k] }
    for k in 0..16 { out.opaque[at + k] = filled[k] & ~glass[at + k] }
    for k in 0..16 { out.differs_x[at + k] = differs_x[k] }
    for k in 0..16 { out.differs_z[at + k] = differs_z[k] }
  }

  out.differs_y = [0; 64]
  each_flag(@may_differ_from(above), flag => {
    (own, other) = (@grid(flag), above.grid(flag))
    for z in 0..64 { out.differs_y[z] |= own[z] ^ other[z] }
  })
}

// Returns the bits in which a block of this layer could differ from one of the other.
inline fn Layer.may_differ_from(self, other: Layer) -> u16 {
  @varying | other.varying | (@common ^ other.common)
}

// A flag is one of a block's bits, as a mask.
inline fn each_flag(bits: u16, visit: fn(u16)) {
  var remaining = bits
  while remaining != 0 {
    decreases remaining

    rest = remaining & (remaining - 1)
    visit(remaining ^ rest)
    remaining = rest
  }
}

inline fn Layer.index_of(self, flag: u16) -> Int { (@varying & (flag - 1)).count_ones() }

inline fn Layer.grid(self, flag: u16) -> read Grid {
  if @varying & flag == 0 {
    uniform_grids[Int(@common & flag != 0)]
  } else {
    @grids[@index_of(flag)]
  }
}

// Gives a bit a grid, which the caller then has to change.
fn Layer.add_grid(edit self, flag: u16) {
  @grids.reserve_exact(1)
  @grids.insert(@index_of(flag), uniform_grids[Int(@common & flag != 0)])
  @common &= ~flag
  @varying |= flag
}

fn Layer.drop_grid_if_uniform(edit self, flag: u16) {
  at = @index_of(flag)
  first = @grids[at][0]
  if (first != 0 and first != all_ones) or @grids[at].any(column => column != first) { return }
  @grids.remove(at)
  @grids.shrink_to_fit()
  @varying &= ~flag
  if first != 0 { @common |= flag }
}

internal inline fn Layer.prefetch(self) {
  for at in 0..@grids.size { @grids.prefetch(at) }
}
