// What a layer's grids mean, and why equal blocks make equal layers.
part of layer

// The 16 bits of the block at (x, z).
internal spec fn Layer.bits_at(self, x: Int, z: Int) -> u16 {
  opaque

  claim every bit in 0..16 {
    has(result, bit) == (0 <= z < 64 and has(@grid_of(bit)[z], x))
  }

  masks.bitmask_x16(bit => 0 <= z < 64 and has(@grid_of(bit)[z], x))
}

// Whether each grid that's stored is needed.
internal spec fn Layer.is_compact(self) -> Bool {
  every bit in 0..16 {
    if has(@varying, bit) { not is_uniform(@grid_of(bit)) }
  }
}

spec fn Layer.grid_of(self, bit: Int) -> Grid {
  opaque

  claim has(@varying, bit) or every z in 0..64 {
    result[z] == if has(@common, bit) { all_ones } else { 0 }
  }

  if has(@varying, bit) {
    @grids[rank(@varying, bit)]
  } else if has(@common, bit) {
    [all_ones; 64]
  } else {
    [0; 64]
  }
}

spec fn is_uniform(grid: Grid) -> Bool {
  (grid[0] == 0 or grid[0] == all_ones) and every z in 0..64 { grid[z] == grid[0] }
}

// The bits that are lower than one.
spec fn below(bits: u16, bit: Int) -> u16 {
  if bit <= 0 { 0 } else if bit >= 16 { bits } else { bits & ((u16(1) << bit) - 1) }
}

// The place of a bit's grid.
spec fn rank(varying: u16, bit: Int) -> Int {
  opaque

  claim 0 <= result <= varying.count_ones()
  claim if has(varying, bit) { result < varying.count_ones() }

  below(varying, bit).count_ones()
}

proof fn rank_rises(varying: u16, a: Int, b: Int) {
  about rank(varying, a), rank(varying, b)
  claim if 0 <= a < b <= 16 { rank(varying, a) + Int(has(varying, a)) <= rank(varying, b) }
}

proof fn rank_steps(varying: u16, bit: Cell) {
  claim rank(varying, bit + 1) == rank(varying, bit) + Int(has(varying, bit)) by bits
}

proof fn rank_of_next(varying: u16, from: Int) {
  require 0 <= from <= 64
  claim rank(varying, next_bit(varying, from))
    == if from == 0 { 0 } else { rank(varying, from - 1) + Int(has(varying, from - 1)) }
  claim rank(varying, 64) == varying.count_ones()

  prove every bit in 0..64 {
    rank(varying, bit + 1) == rank(varying, bit) + Int(has(varying, bit))
  }

  prove every bit in from..next_bit(varying, from) + 1 { rank(varying, bit) == rank(varying, from) }
}

// Whether `flags` has just the varying bits from one on.
spec fn is_rest(varying: u16, flags: u16, from: Int) -> Bool {
  every b in 0..16 { has(flags, b) == (b >= from and has(varying, b)) }
}

proof fn lowest_flag(varying: u16, flags: u16, from: Int) {
  require 0 <= from <= 64, is_rest(varying, flags, from)
  claim is_rest(varying, flags, next_bit(varying, from))
}

// One step of `Layer.get`.
proof fn take_flag(varying: u16, flags: u16, bit: Bit, bits: u16, column: u64, x: Cell) {
  spec rest = flags & (flags -% 1)

  require is_rest(varying, flags, bit), has(varying, bit)

  claim is_rest(varying, rest, bit + 1) by bits
  claim flags ^ rest == flag_of(bit) by bits
  claim (column >> x) & 1 == Int(has(column, x)) by bits
  claim every b in 0..16 { has(bits | flag_of(bit), b) == (b == bit or has(bits, b)) } by bits
}

proof fn rank_with(varying: u16, bit: Bit) {
  require not has(varying, bit)
  claim (varying | flag_of(bit)).count_ones() == varying.count_ones() + 1 by bits
  claim every b in 0..16 {
    rank(varying | flag_of(bit), b) == rank(varying, b) + Int(bit < b)
  } by bits
}

spec fn is_grid_of(blocks: [Block; layer_area], bit: Int, grid: Grid) -> Bool {
  opaque

  every z in 0..64 {
    every x in 0..64 { has(grid[z], x) == has(blocks[64 * z + x].bits(), bit) }
  }
}

// Whether the first cells have been given a bit wherever a grid has it.
spec fn has_added(
  before: [u16; layer_area],
  after: [u16; layer_area],
  grid: Grid,
  bit: Bit,
  count: Int,
) -> Bool {
  every n in 0..layer_area {
    after[n]
      == if n < count and has(grid[n / 64], n % 64) { before[n] | flag_of(bit) } else { before[n] }
  }
}

proof fn holds_blocks(layer: Layer, blocks: [Block; layer_area]) {
  require every bit in 0..16 {
    has(layer.common, bit) == every n in 0..layer_area { has(blocks[n].bits(), bit) }
  }

  require every bit in 0..16 {
    (has(layer.common, bit) or has(layer.varying, bit))
      == any n in 0..layer_area { has(blocks[n].bits(), bit) }
  }

  require every bit in 0..16 {
    if has(layer.varying, bit) { is_grid_of(blocks, bit, layer.grid_of(bit)) }
  }

  claim layer.is_compact()
  claim every z in 0..64 {
    every x in 0..64 { layer.bits_at(x, z) == blocks[64 * z + x].bits() }
  }

  prove every bit in 0..16 { is_grid_of(blocks, bit, layer.grid_of(bit)) }
  prove every bit in 0..16 {
    every n in 0..layer_area {
      has(blocks[n].bits(), bit) == has(layer.grid_of(bit)[n / 64], n % 64)
    }
  }

  prove every z in 0..64 {
    every x in 0..64 { layer.bits_at(x, z) == blocks[64 * z + x].bits() }
  } by {
    same_block_bits(layer.bits_at(x, z), blocks[64 * z + x].bits())
  }
}

// There's only one compact layer that has the same blocks as another.
internal proof fn one_form(a: Layer, b: Layer) {
  require a.is_compact(), b.is_compact()
  require every z in 0..64 {
    every x in 0..64 { a.bits_at(x, z) == b.bits_at(x, z) }
  }

  claim a == b

  prove every bit in 0..16 { a.grid_of(bit) == b.grid_of(bit) } by { same_grid(a, b, bit) }

  same_block_bits(a.varying, b.varying)
  prove every bit in 0..16 {
    not (has(a.common, bit) and has(a.varying, bit))
      and not (has(b.common, bit) and has(b.varying, bit))
  }

  same_grids(a, b, 16)
}

proof fn same_grid(a: Layer, b: Layer, bit: Bit) {
  require every z in 0..64 {
    every x in 0..64 { a.bits_at(x, z) == b.bits_at(x, z) }
  }

  claim a.grid_of(bit) == b.grid_of(bit)

  prove every z in 0..64 { a.grid_of(bit)[z] == b.grid_of(bit)[z] } by {
    same_bits(a.grid_of(bit)[z], b.grid_of(bit)[z])
  }
}

proof fn same_grids(a: Layer, b: Layer, bits: Int) {
  require 0 <= bits <= 16,
    a.varying == b.varying,
    every bit in 0..16 { a.grid_of(bit) == b.grid_of(bit) }
  decreases bits
  claim every at in 0..rank(a.varying, bits) { a.grids[at] == b.grids[at] }

  if bits > 0 {
    same_grids(a, b, bits - 1)
    rank_steps(a.varying, bits - 1)
    prove if has(a.varying, bits - 1) {
      a.grids[rank(a.varying, bits - 1)] == a.grid_of(bits - 1)
        and b.grids[rank(a.varying, bits - 1)] == b.grid_of(bits - 1)
    }
  }
}
