// Finds, counts and replaces a layer's blocks of one kind.
part of layer

// Returns false if a bit that's the same throughout the layer rules a block out.
internal inline fn Layer.may_hold(self, block: Block) -> Bool {
  claim result == every bit in 0..16 {
    has(@varying, bit) or has(block.bits(), bit) == has(@common, bit)
  } by bits

  block.bits() & ~@varying == @common
}

// Returns the cells that hold a block, which has to be one that this layer may hold.
internal inline fn Layer.cells_of(self, block: Block) -> Grid {
  claim if @may_hold(block) { @has_at(block.bits(), result) }

  var found = [all_ones; 64]
  each_bit(@varying, bit => {
    invariant every z in 0..64 {
      every x in 0..64 {
        has(found[z], x) == every b in 0..min(bit, 16) {
          not has(@varying, b) or has(@grid_of(b)[z], x) == has(block.bits(), b)
        }
      }
    }

    keep_matches(edit found, @grid(bit), block.bits() & flag_of(bit) != 0)
  })

  prove if @may_hold(block) {
    every z in 0..64 {
      every x in 0..64 { has(found[z], x) == (@bits_at(x, z) == block.bits()) }
    }
  } by {
    prove every z in 0..64 {
      every x in 0..64 { has(found[z], x) == (@bits_at(x, z) == block.bits()) }
    } by {
      same_block_bits(@bits_at(x, z), block.bits())
    }
  }

  found
}

// Keeps the cells in which a grid's bit is the one that's wanted.
inline fn keep_matches(edit found: Grid, grid: Grid, wanted: Bool) {
  claim every z in 0..64 {
    every x in 0..64 {
      has(found[z], x) == (has((old found)[z], x) and has(grid[z], x) == wanted)
    }
  }

  flipped = if wanted { 0 } else { all_ones }
  for z in 0..64 { found[z] &= grid[z] ^ flipped }
}

// Returns how many blocks are of one kind, leaving out the border's.
internal inline fn Layer.count_of(self, block: Block) -> Int {
  claim result == @tally(block.bits())

  if not @may_hold(block) {
    proof none_to_tally(self, block.bits())
    return 0
  }

  cells = @cells_of(block)
  var count = 0
  for z in 1..63 {
    proof ones_are_tally(self, block.bits(), cells[z], z, 63)
    count += (cells[z] & inner_bits).count_ones()
  }

  count
}

// Turns every block of one kind into another, and returns whether there were any.
internal inline fn Layer.replace(edit self, from: Block, to: Block) -> Bool {
  claim if (old self).is_compact() { @is_compact() }
  claim result == (old self).holds(from.bits())
  claim every z in 0..64 {
    every x in 0..64 {
      @bits_at(x, z) == replaced((old self).bits_at(x, z), from, to)
    }
  }

  if not @may_hold(from) { return false }
  cells = @cells_of(from)
  if cells == uniform_grids[0] { return false }
  flipped = from.bits() ^ to.bits()
  each_bit(flipped, bit => {
    invariant every b in 0..16 {
      if b < bit and has(flipped, b) {
        is_flip((old self).grid_of(b), cells, @grid_of(b))
      } else {
        @grid_of(b) == (old self).grid_of(b)
      }
    }

    @flip_cells(cells, bit)
  })

  prove every z in 0..64 {
    every x in 0..64 {
      @bits_at(x, z) == replaced((old self).bits_at(x, z), from, to)
    }
  } by {
    replaced_block(old self, self, cells, from, to, x, z)
  }

  proof some_cell(cells)
  true
}

inline fn Layer.flip_cells(edit self, cells: Grid, bit: Bit) {
  claim if (old self).is_compact() { @is_compact() }
  claim is_flip((old self).grid_of(bit), cells, @grid_of(bit))
  claim every b in 0..16 { b == bit or @grid_of(b) == (old self).grid_of(b) }

  var grid = copy @grid(bit)
  for z in 0..64 { grid[z] ^= cells[z] }
  @put_grid(bit, grid)
}
