// Notes where a chunk has changed since it was last meshed, and works out which faces that could
// have affected.
import ./columns { Cell, Offset, inner_bits, overlap }
import ./quad { Direction }

// The cells whose x, y and z are each in a set, with a bit for each Cell. That can be more cells
// than were put in, which only costs time.
internal data Region { xs: u64 = 0, ys: u64 = 0, zs: u64 = 0 }

// A change to the border is wide and thin, so there's a region for each axis that it can face
// along. One region for two sides would cover the whole chunk.
internal data Changes { edits: Region = Region {}, borders: [Region; 3] = [Region {}; 3] }

internal inline fn Changes.add_edit(edit self, x: Cell, y: Cell, z: Cell) {
  @edits.add(u64(1) << x, u64(1) << y, u64(1) << z)
}

// Notes that one neighbor's part of the border has changed in the layers `ys`.
internal fn Changes.add_border(edit self, dx: Offset, dz: Offset, ys: u64) {
  axis = if dx != 0 { 0 } else if dz != 0 { 2 } else { 1 }
  @borders[axis].add(overlap(dx), ys, overlap(dz))
}

inline fn Region.add(edit self, xs: u64, ys: u64, zs: u64) {
  @xs |= xs
  @ys |= ys
  @zs |= zs
}

// Returns the planes that could look different now. A face depends on its own block, and on the
// nine in front of it.
internal fn Changes.stale_planes(self, direction: Direction) -> u64 {
  var found: u64 = 0
  for region in [@edits, @borders[0], @borders[1], @borders[2]] {
    depths = match direction {
      :plus_x | :minus_x => region.xs
      :plus_y | :minus_y => region.ys
      :plus_z | :minus_z => region.zs
    }

    found |= depths
      | if direction is :plus_x | :plus_y | :plus_z { depths >> 1 } else { depths <<% 1 }
  }

  found & inner_bits
}
