// Why copying a neighbor's grids copies its blocks.
part of layer

spec fn is_copy(before: Grid, from: Grid, after: Grid, dx: Offset, dz: Offset) -> Bool {
  opaque

  every z in 0..64 {
    every x in 0..64 {
      has(after[z], x)
        == if overlaps(dx, x) and overlaps(dz, z) {
          has(from[z - 62 * dz], x - 62 * dx)
        } else {
          has(before[z], x)
        }
    }
  }
}

proof fn uniform_is_copy(grid: Grid, dx: Offset, dz: Offset) {
  claim if is_uniform(grid) { is_copy(grid, grid, grid, dx, dz) }
}

proof fn copied_block(
  before: Layer,
  source: Layer,
  after: Layer,
  dx: Offset,
  dz: Offset,
  x: Cell,
  z: Cell,
) {
  spec wanted = if overlaps(dx, x) and overlaps(dz, z) {
    source.bits_at(x - 62 * dx, z - 62 * dz)
  } else {
    before.bits_at(x, z)
  }

  require every b in 0..16 {
    is_copy(before.grid_of(b), source.grid_of(b), after.grid_of(b), dx, dz)
  }

  claim after.bits_at(x, z) == wanted

  same_block_bits(after.bits_at(x, z), wanted)
}
