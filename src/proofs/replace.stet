// Why finding and replacing a layer's blocks of one kind is right.
part of layer

// Whether any block has some bits, even in the border.
internal spec fn Layer.holds(self, bits: u16) -> Bool {
  any z in 0..64 {
    any x in 0..64 { @bits_at(x, z) == bits }
  }
}

// Whether a grid has just the cells whose blocks have some bits.
spec fn Layer.has_at(self, bits: u16, cells: Grid) -> Bool {
  every z in 0..64 {
    every x in 0..64 { has(cells[z], x) == (@bits_at(x, z) == bits) }
  }
}

spec fn is_flip(before: Grid, cells: Grid, after: Grid) -> Bool {
  opaque

  every z in 0..64 {
    every x in 0..64 { has(after[z], x) == (has(before[z], x) != has(cells[z], x)) }
  }
}

proof fn some_cell(cells: Grid) {
  require cells != uniform_grids[0]
  claim any z in 0..64 {
    any x in 0..64 { has(cells[z], x) }
  }

  prove every z in 0..64 {
    cells[z] == 0 or any x in 0..64 { has(cells[z], x) }
  } by {
    same_bits(cells[z], 0)
  }
}

proof fn replaced_block(
  before: Layer,
  after: Layer,
  cells: Grid,
  from: Block,
  to: Block,
  x: Cell,
  z: Cell,
) {
  require before.has_at(from.bits(), cells)
  require every b in 0..16 {
    if has(from.bits() ^ to.bits(), b) {
      is_flip(before.grid_of(b), cells, after.grid_of(b))
    } else {
      after.grid_of(b) == before.grid_of(b)
    }
  }

  claim after.bits_at(x, z) == replaced(before.bits_at(x, z), from, to)

  same_block_bits(after.bits_at(x, z), replaced(before.bits_at(x, z), from, to))
}
