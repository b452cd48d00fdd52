// Why finding and replacing a layer's blocks of one kind is right.
part of layer

// Whether any block has some bits, even in the border.
internal spec fn Layer.holds(self, bits: u16) -> Bool {
  any z in 0..64 {
    any x in 0..64 { @bits_at(x, z) == bits }
  }
}

// Whether a grid has just the cells whose blocks have some bits.
spec fn Layer.has_at(self, bits: u16, cells: Grid) -> Bool {
  every z in 0..64 {
    every x in 0..64 { has(cells[z], x) == (@bits_at(x, z) == bits) }
  }
}

spec fn is_flip(before: Grid, cells: Grid, after: Grid) -> Bool {
  opaque

  every z in 0..64 {
    every x in 0..64 { has(after[z], x) == (has(before[z], x) != has(cells[z], x)) }
  }
}

proof fn some_cell(cells: Grid) {
  require cells != uniform_grids[0]
  claim any z in 0..64 {
    any x in 0..64 { has(cells[z], x) }
  }

  prove every z in 0..64 {
    cells[z] == 0 or any x in 0..64 { has(cells[z], x) }
  }
}

proof fn replaced_block(
  before: Layer,
  after: Layer,
  cells: Grid,
  from: Block,
  to: Block,
  x: Cell,
  z: Cell,
) {
  require before.has_at(from.bits(), cells)
  require every b in 0..16 {
    if has(from.bits() ^ to.bits(), b) {
      is_flip(before.grid_of(b), cells, after.grid_of(b))
    } else {
      after.grid_of(b) == before.grid_of(b)
    }
  }

  claim after.bits_at(x, z) == replaced(before.bits_at(x, z), from, to)

  same_block_bits(after.bits_at(x, z), replaced(before.bits_at(x, z), from, to))
}

// How many blocks have some bits, leaving out the border's.
internal spec fn Layer.tally(self, bits: u16) -> Int {
  opaque

  range_list(1, 63).sum(z => @row_tally(bits, z))
}

spec fn Layer.row_tally(self, bits: u16, z: Int) -> Int {
  opaque

  range_list(1, 63).count(x => @bits_at(x, z) == bits)
}

// How many blocks aren't the same in another layer, leaving out the border's.
internal spec fn Layer.differences(self, other: Layer) -> Int {
  opaque

  range_list(1, 63).sum(z => @row_differences(other, z))
}

spec fn Layer.row_differences(self, other: Layer, z: Int) -> Int {
  opaque

  range_list(1, 63).count(x => @bits_at(x, z) != other.bits_at(x, z))
}

proof fn none_to_tally(layer: Layer, bits: u16) {
  require not layer.holds(bits)
  claim layer.tally(bits) == 0

  prove every z in 1..63 { layer.row_tally(bits, z) == 0 }
}

// The bits of a row that are past the border and before `end`.
spec fn inner_before(row: u64, end: Cell) -> u64 { row & inner_bits & ((u64(1) << end) - 1) }

proof fn one_more_bit(row: u64, at: Cell) {
  require 1 <= at <= 62
  claim inner_before(row, at + 1).count_ones()
    == inner_before(row, at).count_ones() + Int(has(row, at)) by bits
}

proof fn ones_are_tally(layer: Layer, bits: u16, row: u64, z: Cell, end: Cell) {
  require end >= 1, every x in 0..64 { has(row, x) == (layer.bits_at(x, z) == bits) }
  decreases end
  claim inner_before(row, end).count_ones()
    == range_list(1, end).count(x => layer.bits_at(x, z) == bits)
  claim if end == 63 { (row & inner_bits).count_ones() == layer.row_tally(bits, z) }

  if end > 1 {
    ones_are_tally(layer, bits, row, z, end - 1)
    one_more_bit(row, end - 1)
  }
}

// The blocks that a replacement changes are those of the old kind.
internal proof fn layer_differences(before: Layer, after: Layer, from: Block, to: Block) {
  require from != to
  require every z in 0..64 {
    every x in 0..64 {
      after.bits_at(x, z) == replaced(before.bits_at(x, z), from, to)
    }
  }

  claim after.differences(before) == before.tally(from.bits())

  prove every z in 1..63 {
    after.row_differences(before, z) == before.row_tally(from.bits(), z)
  }
}

internal proof fn same_layer(layer: Layer) {
  claim layer.differences(layer) == 0

  prove every z in 1..63 { layer.row_differences(layer, z) == 0 }
}
