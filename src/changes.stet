// Notes where a chunk has changed since it was last meshed, and works out which faces that could
// have affected.
import ./columns { Grid, each_bit, has, inner_bits, overlap, widened }
import ./directions { Direction }
import ./positions { Cell, Offset }
import ./survey { RowSets }

// The cells whose x, y and z are each in a set, with a bit for each Cell. That can be more cells
// than were put in, which only costs time.
internal data Region { xs: u64 = 0, ys: u64 = 0, zs: u64 = 0 }

internal const whole_chunk = Region { xs: inner_bits, ys: inner_bits, zs: inner_bits }

// A change to the border is wide and thin, so there's a region for each axis that it can face
// along. One region for two sides would cover the whole chunk.
internal data Changes { edits: Region = Region {}, borders: [Region; 3] = [Region {}; 3] }

internal inline fn Changes.add_edit(edit self, x: Cell, y: Cell, z: Cell) {
  @edits.add(u64(1) << x, u64(1) << y, u64(1) << z)
}

// Notes that one neighbor's part of the border has changed in the layers `ys`.
internal fn Changes.add_border(edit self, dx: Offset, dz: Offset, ys: u64) {
  axis = if dx != 0 { 0 } else if dz != 0 { 2 } else { 1 }
  @borders[axis].add(overlap(dx), ys, overlap(dz))
}

internal inline fn Region.add(edit self, xs: u64, ys: u64, zs: u64) {
  @xs |= xs
  @ys |= ys
  @zs |= zs
}

internal inline fn Region.includes(self, x: Cell, y: Cell, z: Cell) -> Bool {
  (@xs >> x) & (@ys >> y) & (@zs >> z) & 1 == 1
}

// Returns the rows in which a face could have come, gone or changed its look. A face depends on its
// own block and the one in front of it, and its shading on the eight around that one. `relit` has
// the cells whose light has changed.
internal inline fn Changes.stale_rows(
  self,
  relit: Region,
  rows_with_faces: fn(Region) -> RowSets,
) -> RowSets {
  var stale = [[u64(0); 64]; 6]
  for direction in Direction.all {
    (planes, rows, _) = @edits.seen_from(direction)
    add_rows(edit stale[Int(direction)], planes, rows)
    add_rows(edit stale[Int(direction)], behind(planes, direction), widened(rows))
  }

  // A side of the border is beside nearly every row, but it only shades the faces that touch it.
  for border in @borders {
    if border.ys == 0 { continue }
    touching = rows_with_faces(border.widened())
    for direction in Direction.all {
      (planes, rows, across) = border.seen_from(direction)
      fronted = behind(planes, direction)

      // Only the faces that look straight at the border can come or go.
      if across & inner_bits != 0 { add_rows(edit stale[Int(direction)], fronted, rows) }
      add_planes(edit stale[Int(direction)], fronted, touching[Int(direction)])
    }
  }

  // Light changes the look of the faces that are there, and makes none come or go.
  if relit.ys != 0 {
    touching = rows_with_faces(relit.widened())
    for direction in Direction.all {
      fronted = behind(relit.seen_from(direction).0, direction)
      add_planes(edit stale[Int(direction)], fronted, touching[Int(direction)])
    }
  }

  stale
}

inline fn add_rows(edit found: Grid, planes: u64, rows: u64) {
  each_bit(planes & inner_bits, plane => found[plane] |= rows & inner_bits)
}

// Adds the rows that another set has in some planes.
inline fn add_planes(edit found: Grid, planes: u64, other: Grid) {
  for plane, rows in other {
    found[plane] |= if (planes >> plane) & 1 == 1 { rows } else { 0 }
  }
}

// Returns the planes whose faces look straight at the cells of some others.
inline fn behind(planes: u64, direction: Direction) -> u64 {
  if direction.is_plus() { planes >> 1 } else { planes <<% 1 }
}

// Returns the planes that a region is in, their rows, and the bits of those rows.
inline fn Region.seen_from(self, direction: Direction) -> (u64, u64, u64) {
  direction.from_xyz(@xs, @ys, @zs)
}

inline fn Region.widened(self) -> Region {
  Region { xs: widened(@xs), ys: widened(@ys), zs: widened(@zs) }
}

internal spec fn Region.has(self, x: Int, y: Int, z: Int) -> Bool {
  has(@xs, x) and has(@ys, y) and has(@zs, z)
}

internal spec fn Region.has_face(
  self,
  direction: Direction,
  plane: Int,
  row: Int,
  bit: Int,
) -> Bool {
  match direction {
    :plus_x | :minus_x => @has(plane, row, bit)
    :plus_y | :minus_y => @has(bit, plane, row)
    :plus_z | :minus_z => @has(bit, row, plane)
  }
}
