// An endless landscape, four chunks high: rock, then rock with caves, then hills and lakes with
// trees and a few glass houses, and then sky.
import voxelmesh { Block, Chunk, chunk_size }

pub const stone = Block.opaque(1)
const dirt = Block.opaque(2)
pub const grass = Block.opaque(3)
const sand = Block.opaque(4)
pub const snow = Block.opaque(5)
const wood = Block.opaque(6)
pub const leaves = Block.opaque(7)
pub const brick = Block.opaque(8)
const water = Block.glass(9)
pub const window = Block.glass(10)

const lake_level = 2 * chunk_size + 18
const snow_line = 2 * chunk_size + 40

fn hash(x: Int, z: Int) -> Int {
  mixed = (u64.wrap(x) *% 0x9e37_79b9_7f4a_7c15) ^ (u64.wrap(z) *% 0xc2b2_ae3d_27d4_eb4f)
  Int(((mixed ^ (mixed >> 29)) *% 0xbf58_476d_1ce4_e5b9) >> 48)
}

// Smooth noise from 0 to 1, with a bump about every 2^scale blocks.
inline fn noise(x: Int, z: Int, scale: Int) -> F64 {
  (i, j, size) = (x >> scale, z >> scale, 1 << scale)
  (u, v) = (ease(F64(x - i * size) / F64(size)), ease(F64(z - j * size) / F64(size)))
  near = F64(hash(i, j)) * (1.0 - u) + F64(hash(i + 1, j)) * u
  far = F64(hash(i, j + 1)) * (1.0 - u) + F64(hash(i + 1, j + 1)) * u
  (near * (1.0 - v) + far * v) / 65_536.0
}

fn ease(t: F64) -> F64 { t * t * (3.0 - 2.0 * t) }

// Returns the y of the highest block of earth.
pub fn ground_at(x: Int, z: Int) -> Int {
  height = 4.0 + 34.0 * noise(x, z, 6) + 10.0 * noise(x, z, 4)
  2 * chunk_size + height.to_int_clamped(0, chunk_size)
}

// What stands on one square of the map. `cover` fills from `low` up to `high`, under its `cap`.
data Plot { ground: Int, top: Block, cover: Block, cap: Block, low: Int, high: Int }

fn bare_plot(ground: Int) -> Plot {
  top = if ground <= lake_level + 1 { sand } else if ground >= snow_line { snow } else { grass }
  Plot { ground, top, cover: water, cap: water, low: ground + 1, high: lake_level }
}

// The plots of a column of chunks and its border, with the place of the column's first block.
pub type Column { x: Int, z: Int, plots: List<Plot> }

pub fn Column.new(chunk_x: Int, chunk_z: Int) -> Column {
  (x, z) = (chunk_x * chunk_size, chunk_z * chunk_size)
  plots = List.filled_by(64 * 64, n => bare_plot(ground_at(x + n % 64 - 1, z + n / 64 - 1)))
  var column = Column { x, z, plots }
  for n in 0..8 {
    luck = hash(x + n, z)
    column.plant_tree(2 + luck % 58, 2 + luck / 58 % 58)
  }

  if hash(x, z + 1) % 8 == 0 { column.build_house(20, 20) }
  column
}

fn Column.plot(self, x: Int, z: Int) -> edit Plot { @plots[(z + 1) * 64 + x + 1] }

fn Column.plant_tree(edit self, x: Int, z: Int) {
  Plot { ground, top, .. } = @plot(x, z)
  if top != grass { return }
  for dz in -2..=2 {
    for dx in -2..=2 {
      edit plot = @plot(x + dx, z + dz)
      (plot.cover, plot.cap) = (if (dx, dz) == (0, 0) { wood } else { leaves }, leaves)
      plot.low = if (dx, dz) == (0, 0) { ground + 1 } else { ground + 4 }
      plot.high = ground + 8 - max(dx.abs() + dz.abs(), 1)
    }
  }
}

fn Column.build_house(edit self, x: Int, z: Int) {
  floor = max(@plot(x, z).ground, lake_level + 1)
  for dz in 0..12 {
    for dx in 0..16 {
      (is_end, is_side) = (dx == 0 or dx == 15, dz == 0 or dz == 11)
      cover = if is_end and is_side {
        brick
      } else if is_end or is_side {
        window
      } else {
        Block.air()
      }

      @plot(x + dx, z + dz) = Plot {
        ground: floor,
        top: brick,
        cover,
        cap: brick,
        low: floor + 1,
        high: floor + 8,
      }
    }
  }
}

// Returns the chunk at a level from 0 to 3.
pub fn Column.chunk(self, level: Int) -> Chunk {
  match level {
    0 => Chunk.filled_by((_, _, _) => stone)
    1 => @caves()
    2 => Chunk.filled_by((x, y, z) => surface_block(@plot(x, z), 2 * chunk_size + y))
    else => Chunk.filled_by((_, _, _) => Block.air())
  }
}

fn surface_block(plot: Plot, y: Int) -> Block {
  if y < plot.ground - 3 { return stone }
  if y < plot.ground { return dirt }
  if y == plot.ground { return plot.top }
  if y > plot.high or y < plot.low { return Block.air() }
  if y == plot.high { plot.cap } else { plot.cover }
}

// There's a cave wherever three sheets of noise, one across each axis, are all high together.
fn Column.caves(self) -> Chunk {
  over_xz = sheet((x, z) => noise(@x + x, @z + z, 4))
  over_xy = sheet((x, y) => noise(@x + x, y + 1000, 4) - F64((y - 30).abs()) / 100.0)
  over_zy = sheet((z, y) => noise(@z + z, y + 2000, 4))
  Chunk.filled_by((x, y, z) => {
    openness = over_xz[(z + 1) * 64 + x + 1] + over_xy[(y + 1) * 64 + x + 1]
    if openness + over_zy[(y + 1) * 64 + z + 1] > 1.75 { Block.air() } else { stone }
  })
}

fn sheet(value_at: fn(Int, Int) -> F64) -> List<F32> {
  List.filled_by(64 * 64, n => F32(value_at(n % 64 - 1, n / 64 - 1)))
}
