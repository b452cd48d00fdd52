// Turns a layer into the masks that the mesher reads.
part of layer

// All that the mesher needs in order to find and merge the faces of one layer, so that it only has
// to read one block for each rectangle. A `differs` bit says that the next block along that axis
// isn't the same as this one, and means nothing where there's no next block.
internal data Masks {
  filled: Grid = [0; 64],
  opaque: Grid = [0; 64],
  differs_x: Grid = [0; 64],
  differs_y: Grid = [0; 64],
  differs_z: Grid = [0; 64],
}

// Works out this layer's masks, which compare it with the layer above too.
internal simd fn Layer.find_masks(self, above: Layer, edit out: Masks) {
  claim out.describe(self, above)

  (base, glass) = (if @common == 0 { u64(0) } else { all_ones }, @grid(15))

  // A quarter of the columns at a time, so that the totals stay in registers.
  for quarter in 0..4 {
    invariant every z in 0..16 * quarter { out.has_totals(@grids, base, glass, z) }

    at = 16 * quarter
    var filled = [base; 16], differs_x = [u64(0); 16], differs_z = [u64(0); 16]
    for done, grid in @grids {
      invariant every k in 0..16 { filled[k] == union(@grids, done, base, :filled, at + k) }
      invariant every k in 0..16 { differs_x[k] == union(@grids, done, 0, :differs_x, at + k) }
      invariant every k in 0..16 { differs_z[k] == union(@grids, done, 0, :differs_z, at + k) }

      for k in 0..16 { filled[k] |= grid[at + k] }
      for k in 0..16 { differs_x[k] |= grid[at + k] ^ (grid[at + k] >> 1) }
      for k in 0..16 { differs_z[k] |= grid[at + k] ^ grid[(at + k + 1) % 64] }
    }

    store_quarter(edit out.filled, at, k => filled[k])
    store_quarter(edit out.opaque, at, k => filled[k] & ~glass[at + k])
    store_quarter(edit out.differs_x, at, k => differs_x[k])
    store_quarter(edit out.differs_z, at, k => differs_z[k])
  }

  @compare(above, edit out.differs_y)
  prove every z in 0..64 {
    every x in 0..64 { out.describe_cell(self, x, z) }
  } by {
    totals_describe(self, out, x, z)
  }
}

inline fn store_quarter(edit grid: Grid, at: Int, word_at: fn(masks.Lane16) -> u64) {
  require 0 <= at <= 48
  claim every z in 0..64 {
    grid[z] == if at <= z < at + 16 { word_at(z - at) } else { (old grid)[z] }
  }

  for k in 0..16 { grid[at + k] = word_at(k) }
}

// Finds the blocks that aren't the same in another layer.
inline fn Layer.compare(self, other: Layer, edit differs: Grid) {
  claim every z in 0..64 {
    every x in 0..64 {
      has(differs[z], x) == (@bits_at(x, z) != other.bits_at(x, z))
    }
  }

  differs = [0; 64]
  each_bit(@may_differ_from(other), bit => {
    invariant every z in 0..64 {
      every x in 0..64 {
        has(differs[z], x)
          == any b in 0..min(bit, 16) { has(@grid_of(b)[z], x) != has(other.grid_of(b)[z], x) }
      }
    }

    add_differences(edit differs, @grid(bit), other.grid(bit))
  })

  prove every z in 0..64 {
    every x in 0..64 {
      has(differs[z], x) == (@bits_at(x, z) != other.bits_at(x, z))
    }
  } by {
    blocks_differ(self, x, z, other, x, z)
  }
}

inline fn add_differences(edit differs: Grid, own: Grid, other: Grid) {
  claim every z in 0..64 {
    every x in 0..64 {
      has(differs[z], x) == (has((old differs)[z], x) or has(own[z], x) != has(other[z], x))
    }
  }

  for z in 0..64 { differs[z] |= own[z] ^ other[z] }
}
