// Copies a neighbor's blocks into a layer's border.
part of layer

// Copies the blocks that lie in this layer's square from a layer that's `dx` and `dz` chunks away,
// leaving out that one's border. Returns whether that changed anything.
internal inline fn Layer.copy_overlap(edit self, source: Layer, dx: Offset, dz: Offset) -> Bool {
  claim result or identical(self, old self)
  claim if (old self).is_compact() { @is_compact() }
  claim every z in 0..64 {
    every x in 0..64 {
      @bits_at(x, z)
        == if overlaps(dx, x) and overlaps(dz, z) {
          source.bits_at(x - 62 * dx, z - 62 * dz)
        } else {
          (old self).bits_at(x, z)
        }
    }
  }

  var has_changed = false
  spec differing = @may_differ_from(source)
  each_bit(@may_differ_from(source), bit => {
    invariant every b in 0..16 {
      if b < bit and has(differing, b) {
        is_copy((old self).grid_of(b), source.grid_of(b), @grid_of(b), dx, dz)
      } else {
        @grid_of(b) == (old self).grid_of(b)
      }
    }

    if @copy_grid(source.grid(bit), bit, dx, dz) { has_changed = true }
  })

  prove every b in 0..16 {
    is_copy((old self).grid_of(b), source.grid_of(b), @grid_of(b), dx, dz)
  } by {
    uniform_is_copy(@grid_of(b), dx, dz)
  }

  prove every z in 0..64 {
    every x in 0..64 {
      @bits_at(x, z)
        == if overlaps(dx, x) and overlaps(dz, z) {
          source.bits_at(x - 62 * dx, z - 62 * dz)
        } else {
          (old self).bits_at(x, z)
        }
    }
  } by {
    copied_block(old self, source, self, dx, dz, x, z)
  }

  has_changed
}

// Does that for one bit.
inline fn Layer.copy_grid(edit self, from: Grid, bit: Bit, dx: Offset, dz: Offset) -> Bool {
  claim result or identical(self, old self)
  claim if (old self).is_compact() { @is_compact() }
  claim is_copy((old self).grid_of(bit), from, @grid_of(bit), dx, dz)
  claim every b in 0..16 { b == bit or @grid_of(b) == (old self).grid_of(b) }

  if not overlap_differs(@grid(bit), from, dx, dz) { return false }
  if @varying & flag_of(bit) == 0 { @add_grid(bit) }
  copy_rows(edit @grids[@index_of(bit)], from, dx, dz)
  @drop_grid_if_uniform(bit)
  true
}

inline fn overlap_differs(own: Grid, from: Grid, dx: Offset, dz: Offset) -> Bool {
  claim result or is_copy(own, from, own, dx, dz)

  var changes: u64 = 0
  each_overlapping_row(dz, z => {
    invariant every row in 0..min(z, 64) {
      every x in 0..64 {
        if overlaps(dz, row) and overlaps(dx, x) and not has(changes, x) {
          has(own[row], x) == has(from[row - 62 * dz], x - 62 * dx)
        }
      }
    }

    changes |= own[z] ^ aligned(from[z - 62 * dz], dx)
  })

  changes & overlap(dx) != 0
}

inline fn copy_rows(edit to: Grid, from: Grid, dx: Offset, dz: Offset) {
  claim is_copy(old to, from, to, dx, dz)

  each_overlapping_row(dz, z => {
    to[z] = blend(overlap(dx), aligned(from[z - 62 * dz], dx), to[z])
  })
}

// Moves a neighbor's column to where it lies in this chunk.
inline fn aligned(column: u64, dx: Offset) -> u64 {
  claim every x in 0..64 {
    if overlaps(dx, x) { has(result, x) == has(column, x - 62 * dx) }
  } by bits

  column.rotate_left((62 * dx) & 63)
}

inline fn each_overlapping_row(dz: Offset, visit: fn(Int)) {
  if dz < 0 {
    visit(0)
  } else if dz > 0 {
    visit(63)
  } else {
    for z in 1..63 { visit(z) }
  }
}
