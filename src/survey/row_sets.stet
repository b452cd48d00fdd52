// Finds which of a chunk's rows have any exposed faces.
part of survey

// For each direction, a word for each plane, with a bit for each of its rows.
internal type RowSets = [Grid; 6]

// Returns the rows that have an exposed face within a region, and perhaps some that have one
// elsewhere. Most of a chunk is usually rock or sky, and this lets the rest of the work skip it.
internal simd fn Survey.rows_with_faces(edit self, chunk: Chunk, within: Region) -> RowSets {
  proved require @is_of(chunk)
  claim @is_of(chunk) and has_rows_of(result, chunk, within)

  ys = within.ys & chunk.layers_with_faces()
  @find_masks(chunk, widened(ys))

  var rows = [[u64(0); 64]; 6]
  var pending = ys
  while pending != 0 {
    invariant every at in 1..min(pending.trailing_zeros(), 63) {
      if has(ys, at) { has_rows_in_layer(rows, chunk, within, at) }
    }

    decreases pending

    proof visit_next(ys, pending)
    y = pending.trailing_zeros()
    found = layer_rows(@flat, chunk, within, y)
    for direction in 0..6 { rows[direction][y] = found[direction] }
    pending &= pending - 1
  }

  spec by_layer = rows
  prove every y in 1..63 { has_rows_in_layer(rows, chunk, within, y) } by {
    if not has(ys, y) { skipped_layer(rows, chunk, within, y) }
  }

  // A layer is one plane of floors, but it has a row in every plane of walls.
  turn(edit rows[Int(Direction.plus_x)])
  turn(edit rows[Int(Direction.minus_x)])
  turn(edit rows[Int(Direction.plus_z)])
  turn(edit rows[Int(Direction.minus_z)])
  proof rows_are_turned(by_layer, rows, chunk, within)
  rows
}

inline fn turn(edit grid: Grid) {
  claim is_transposed(old grid, grid)

  from = copy grid
  transpose(from, edit grid)
}

// For each direction, returns the x or the z of each of a layer's exposed faces.
inline fn layer_rows(layers: [Masks], _chunk: Chunk, within: Region, y: Inner) -> [u64; 6] {
  require layers.size == 64
  proved require every at in y - 1..y + 2 { is_flat(layers[at], _chunk, at) }
  claim has_layer_rows(
    result[0],
    result[1],
    result[2],
    result[3],
    result[4],
    result[5],
    _chunk,
    within,
    y,
  )

  (layer, xs, zs) = (layers[y], within.xs, within.zs & inner_bits)
  east =
    bits_within(xs, zs, z => exposed_to_next(layer.filled[z], layer.differs_x[z], layer.opaque[z]))
  west = bits_within(
    xs,
    zs,
    z => exposed_to_previous(layer.filled[z], layer.differs_x[z], layer.opaque[z]),
  )
  up = nonempty_columns(zs, z => xs & floor_faces(layers, y, z, y + 1))
  down = nonempty_columns(zs, z => xs & floor_faces(layers, y, z, y - 1))
  south = nonempty_columns(zs, z => xs & wall_faces(layer, z, z + 1))
  north = nonempty_columns(zs, z => xs & wall_faces(layer, z, z - 1))
  prove every z in 1..63 {
    every x in 1..63 {
      has_cell_rows(east, west, up, down, south, north, _chunk, within, x, y, z)
    }
  } by {
    faces_of_cell(layers, _chunk, within, x, y, z)
  }

  [east, west, up, down, south, north]
}

inline fn bits_within(xs: u64, zs: u64, column_at: fn(Inner) -> u64) -> u64 {
  claim every z in 1..63 {
    every x in 0..64 {
      if has(zs, z) and has(xs, x) and has(column_at(z), x) { has(result, x) }
    }
  }

  found = union_of(zs, column_at)
  xs & found
}

inline fn nonempty_columns(zs: u64, column_at: fn(Inner) -> u64) -> u64 {
  claim every z in 1..63 {
    if has(zs, z) and column_at(z) != 0 { has(result, z) }
  }

  prove every z in 1..63 { has(u64(1) << z, z) } by bits
  zs & union_of(zs, z => if column_at(z) != 0 { u64(1) << z } else { 0 })
}

// Returns the bits of the words at `zs`, and perhaps of others. Beside a border there's often only
// one, and otherwise it's quickest to work them all out, in vectors.
inline fn union_of(zs: u64, word_at: fn(Inner) -> u64) -> u64 {
  claim every z in 1..63 {
    every k in 0..64 {
      if has(zs, z) and has(word_at(z), k) { has(result, k) }
    }
  }

  prove every z in 1..63 {
    if zs.is_power_of_two() and has(zs, z) { z == zs.trailing_zeros() }
  } by bits

  if zs.is_power_of_two() { return word_at(zs.trailing_zeros()) }
  var found: u64 = 0
  for z in 1..63 {
    invariant every done in 1..z {
      every k in 0..64 {
        if has(word_at(done), k) { has(found, k) }
      }
    }

    found |= word_at(z)
  }

  found
}
