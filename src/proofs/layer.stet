// What a layer's grids mean.
part of layer

// The 16 bits of the block at (x, z).
internal spec fn Layer.bits_at(self, x: Int, z: Int) -> u16 {
  opaque

  claim every bit in 0..16 {
    has(result, bit) == (0 <= z < 64 and has(@grid_of(bit)[z], x))
  }

  masks.bitmask_x16(bit => 0 <= z < 64 and has(@grid_of(bit)[z], x))
}

// Whether each grid that's stored is needed.
internal spec fn Layer.is_compact(self) -> Bool {
  every bit in 0..16 {
    if has(@varying, bit) { not is_uniform(@grid_of(bit)) }
  }
}

spec fn Layer.grid_of(self, bit: Int) -> Grid {
  opaque

  claim has(@varying, bit) or every z in 0..64 {
    result[z] == if has(@common, bit) { all_ones } else { 0 }
  }

  if has(@varying, bit) {
    @grids[rank(@varying, bit)]
  } else if has(@common, bit) {
    [all_ones; 64]
  } else {
    [0; 64]
  }
}

spec fn is_uniform(grid: Grid) -> Bool {
  (grid[0] == 0 or grid[0] == all_ones) and every z in 0..64 { grid[z] == grid[0] }
}

// The bits that are lower than one.
spec fn below(bits: u16, bit: Int) -> u16 {
  if bit <= 0 { 0 } else if bit >= 16 { bits } else { bits & ((u16(1) << bit) - 1) }
}

// The place of a bit's grid.
spec fn rank(varying: u16, bit: Int) -> Int {
  opaque

  claim 0 <= result <= varying.count_ones()
  claim if has(varying, bit) { result < varying.count_ones() }

  below(varying, bit).count_ones()
}

proof fn rank_rises(varying: u16, a: Int, b: Int) {
  about rank(varying, a), rank(varying, b)
  claim if 0 <= a < b <= 16 { rank(varying, a) + Int(has(varying, a)) <= rank(varying, b) }
}

proof fn rank_steps(varying: u16, bit: Cell) {
  claim rank(varying, bit + 1) == rank(varying, bit) + Int(has(varying, bit)) by bits
}

proof fn rank_of_next(varying: u16, from: Int) {
  require 0 <= from <= 64
  claim rank(varying, next_bit(varying, from))
    == if from == 0 { 0 } else { rank(varying, from - 1) + Int(has(varying, from - 1)) }
  claim rank(varying, 64) == varying.count_ones()

  prove every bit in 0..64 {
    rank(varying, bit + 1) == rank(varying, bit) + Int(has(varying, bit))
  }

  prove every bit in from..next_bit(varying, from) + 1 { rank(varying, bit) == rank(varying, from) }
}

// Whether `flags` has just the varying bits from one on.
spec fn is_rest(varying: u16, flags: u16, from: Int) -> Bool {
  every b in 0..16 { has(flags, b) == (b >= from and has(varying, b)) }
}

proof fn lowest_flag(varying: u16, flags: u16, from: Int) {
  require 0 <= from <= 64, is_rest(varying, flags, from)
  claim is_rest(varying, flags, next_bit(varying, from))
}

// One step of `Layer.get`.
proof fn take_flag(varying: u16, flags: u16, bit: Bit, bits: u16, column: u64, x: Cell) {
  spec rest = flags & (flags -% 1)

  require is_rest(varying, flags, bit), has(varying, bit)

  claim is_rest(varying, rest, bit + 1) by bits
  claim flags ^ rest == flag_of(bit) by bits
  claim (column >> x) & 1 == Int(has(column, x)) by bits
  claim every b in 0..16 { has(bits | flag_of(bit), b) == (b == bit or has(bits, b)) } by bits
}

proof fn rank_with(varying: u16, bit: Bit) {
  require not has(varying, bit)
  claim (varying | flag_of(bit)).count_ones() == varying.count_ones() + 1 by bits
  claim every b in 0..16 {
    rank(varying | flag_of(bit), b) == rank(varying, b) + Int(bit < b)
  } by bits
}

spec fn is_grid_of(blocks: [Block; layer_area], bit: Int, grid: Grid) -> Bool {
  opaque

  every z in 0..64 {
    every x in 0..64 { has(grid[z], x) == has(blocks[64 * z + x].bits(), bit) }
  }
}

// Whether the first cells have been given a bit wherever a grid has it.
spec fn has_added(
  before: [u16; layer_area],
  after: [u16; layer_area],
  grid: Grid,
  bit: Bit,
  count: Int,
) -> Bool {
  every n in 0..layer_area {
    after[n]
      == if n < count and has(grid[n / 64], n % 64) { before[n] | flag_of(bit) } else { before[n] }
  }
}

spec fn is_copy(before: Grid, from: Grid, after: Grid, dx: Offset, dz: Offset) -> Bool {
  opaque

  every z in 0..64 {
    every x in 0..64 {
      has(after[z], x)
        == if overlaps(dx, x) and overlaps(dz, z) {
          has(from[z - 62 * dz], x - 62 * dx)
        } else {
          has(before[z], x)
        }
    }
  }
}

proof fn holds_blocks(layer: Layer, blocks: [Block; layer_area]) {
  require every bit in 0..16 {
    has(layer.common, bit) == every n in 0..layer_area { has(blocks[n].bits(), bit) }
  }

  require every bit in 0..16 {
    (has(layer.common, bit) or has(layer.varying, bit))
      == any n in 0..layer_area { has(blocks[n].bits(), bit) }
  }

  require every bit in 0..16 {
    if has(layer.varying, bit) { is_grid_of(blocks, bit, layer.grid_of(bit)) }
  }

  claim layer.is_compact()
  claim every z in 0..64 {
    every x in 0..64 { layer.bits_at(x, z) == blocks[64 * z + x].bits() }
  }

  prove every bit in 0..16 { is_grid_of(blocks, bit, layer.grid_of(bit)) }
  prove every bit in 0..16 {
    every n in 0..layer_area {
      has(blocks[n].bits(), bit) == has(layer.grid_of(bit)[n / 64], n % 64)
    }
  }

  prove every z in 0..64 {
    every x in 0..64 { layer.bits_at(x, z) == blocks[64 * z + x].bits() }
  } by {
    same_block_bits(layer.bits_at(x, z), blocks[64 * z + x].bits())
  }
}

proof fn uniform_is_copy(grid: Grid, dx: Offset, dz: Offset) {
  claim if is_uniform(grid) { is_copy(grid, grid, grid, dx, dz) }
}

proof fn copied_block(
  before: Layer,
  source: Layer,
  after: Layer,
  dx: Offset,
  dz: Offset,
  x: Cell,
  z: Cell,
) {
  spec wanted = if overlaps(dx, x) and overlaps(dz, z) {
    source.bits_at(x - 62 * dx, z - 62 * dz)
  } else {
    before.bits_at(x, z)
  }

  require every b in 0..16 {
    is_copy(before.grid_of(b), source.grid_of(b), after.grid_of(b), dx, dz)
  }

  claim after.bits_at(x, z) == wanted

  same_block_bits(after.bits_at(x, z), wanted)
}
