// Why a layer's masks are right.
part of layer

// Whether these are the masks of a layer, with another above it.
internal spec fn Masks.describe(self, layer: Layer, above: Layer) -> Bool {
  every z in 0..64 {
    every x in 0..64 {
      @describe_cell(layer, x, z)
        and has(@differs_y[z], x) == (layer.bits_at(x, z) != above.bits_at(x, z))
    }
  }
}

internal spec fn Masks.describe_cell(self, layer: Layer, x: Cell, z: Cell) -> Bool {
  own = layer.bits_at(x, z)
  has(@filled[z], x) == (own != 0)
    and has(@opaque[z], x) == (0 < own < 0x8000)
    and (x == 63 or has(@differs_x[z], x) == (own != layer.bits_at(x + 1, z)))
    and (z == 63 or has(@differs_z[z], x) == (own != layer.bits_at(x, z + 1)))
}

type Total = filled | differs_x | differs_z

spec fn term(grid: Grid, total: Total, z: Cell) -> u64 {
  match total {
    :filled => grid[z]
    :differs_x => grid[z] ^ (grid[z] >> 1)
    :differs_z => grid[z] ^ grid[(z + 1) % 64]
  }
}

// What `find_masks` has gathered for one column from the first grids.
spec fn union(grids: [Grid], count: Int, base: u64, total: Total, z: Cell) -> u64 {
  require 0 <= count <= grids.size
  decreases count

  if count == 0 {
    base
  } else {
    union(grids, count - 1, base, total, z) | term(grids[count - 1], total, z)
  }
}

spec fn Masks.has_totals(self, grids: [Grid], base: u64, glass: Grid, z: Cell) -> Bool {
  @filled[z] == union(grids, grids.size, base, :filled, z)
    and @opaque[z] == @filled[z] & ~glass[z]
    and @differs_x[z] == union(grids, grids.size, 0, :differs_x, z)
    and @differs_z[z] == union(grids, grids.size, 0, :differs_z, z)
}

proof fn union_has(layer: Layer, bits: Int, base: u64, total: Total, x: Cell, z: Cell) {
  spec found = union(layer.grids, rank(layer.varying, bits), base, total, z)

  require 0 <= bits <= 16
  decreases bits

  claim has(found, x)
    == (has(base, x) or any b in 0..bits {
      has(layer.varying, b) and has(term(layer.grid_of(b), total, z), x)
    })

  if bits > 0 {
    union_has(layer, bits - 1, base, total, x, z)
    rank_steps(layer.varying, bits - 1)
    if has(layer.varying, bits - 1) {
      (earlier, added) = (
        union(layer.grids, rank(layer.varying, bits - 1), base, total, z),
        term(layer.grid_of(bits - 1), total, z),
      )
      prove found == earlier | added
      prove has(found, x) == (has(earlier, x) or has(added, x))
    }
  }
}

proof fn blocks_differ(a: Layer, ax: Cell, az: Cell, b: Layer, bx: Cell, bz: Cell) {
  claim (a.bits_at(ax, az) != b.bits_at(bx, bz))
    == any bit in 0..16 { has(a.grid_of(bit)[az], ax) != has(b.grid_of(bit)[bz], bx) }
}

proof fn union_finds_differences(
  layer: Layer,
  total: Total,
  x: Cell,
  z: Cell,
  next_x: Cell,
  next_z: Cell,
) {
  require (total is :differs_x and next_x == x + 1 and next_z == z)
    or (total is :differs_z and next_x == x and next_z == z + 1)
  claim has(union(layer.grids, layer.grids.size, 0, total, z), x)
    == (layer.bits_at(x, z) != layer.bits_at(next_x, next_z))

  union_has(layer, 16, 0, total, x, z)
  blocks_differ(layer, x, z, layer, next_x, next_z)
  prove every b in 0..16 {
    has(term(layer.grid_of(b), total, z), x)
      == (has(layer.grid_of(b)[z], x) != has(layer.grid_of(b)[next_z], next_x))
  }
}

proof fn union_finds_blocks(layer: Layer, x: Cell, z: Cell) {
  spec base = if layer.common == 0 { u64(0) } else { all_ones }

  claim has(union(layer.grids, layer.grids.size, base, :filled, z), x) == (layer.bits_at(x, z) != 0)

  union_has(layer, 16, base, :filled, x, z)
  same_block_bits(layer.bits_at(x, z), 0)
  same_block_bits(layer.common, 0)
  prove every b in 0..16 {
    not has(0, b) and not (has(layer.common, b) and has(layer.varying, b))
  }
}

proof fn totals_describe(layer: Layer, out: Masks, x: Cell, z: Cell) {
  require out.has_totals(
    layer.grids,
    if layer.common == 0 { u64(0) } else { all_ones },
    layer.grid_of(15),
    z,
  )
  claim out.describe_cell(layer, x, z)

  union_finds_blocks(layer, x, z)
  if x < 63 { union_finds_differences(layer, :differs_x, x, z, x + 1, z) }
  if z < 63 { union_finds_differences(layer, :differs_z, x, z, x, z + 1) }
  prove has(layer.bits_at(x, z), 15) == (layer.bits_at(x, z) >= 0x8000)
}
