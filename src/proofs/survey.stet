// Why the rows that a survey gives are those of the chunk.
part of survey

// Whether each layer that's said to be ready is this chunk's.
internal spec fn Survey.is_of(self, chunk: Chunk) -> Bool {
  (every y in 0..64 {
    if has(@has_flat, y) { is_flat(@flat[y], chunk, y) }
  })
    and (every y in 0..64 {
      if has(@has_turned, y) { has_columns(@turned[y], chunk, true, y) }
    })
    and (every y in 0..64 {
      if has(@has_turned_opaque, y) { is_opaque_grid(@turned[y].opaque, chunk, true, y) }
    })
    and every y in 1..63 {
      if has(@has_turned, y) { has_around(@has_turned_opaque, y) }
    }
}

internal spec fn Survey.is_ready(self, direction: Direction, plane: Int, at: Int) -> Bool {
  match direction {
    :plus_x | :minus_x => has(@has_turned, at)
    :plus_y | :minus_y => has_around(@has_flat, plane)
    :plus_z | :minus_z => has_around(@has_flat, at)
  }
}

spec fn has_around(ys: u64, y: Int) -> Bool { has(ys, y - 1) and has(ys, y) and has(ys, y + 1) }

// The cell that one bit of a layer's masks is about.
spec fn cell_of(chunk: Chunk, is_turned: Bool, y: Int, word: Int, bit: Int) -> u16 {
  if is_turned { chunk.cell(word, y, bit) } else { chunk.cell(bit, y, word) }
}

spec fn is_opaque_grid(grid: Grid, chunk: Chunk, is_turned: Bool, y: Int) -> Bool {
  opaque

  every word in 0..64 {
    every bit in 0..64 {
      has(grid[word], bit) == is_opaque(cell_of(chunk, is_turned, y, word, bit))
    }
  }
}

spec fn are_columns(
  filled: Grid,
  across: Grid,
  up: Grid,
  along: Grid,
  chunk: Chunk,
  is_turned: Bool,
  y: Int,
) -> Bool {
  opaque

  every word in 0..64 {
    every bit in 0..64 {
      own = cell_of(chunk, is_turned, y, word, bit)
      has(filled[word], bit) == (own != 0)
        and (bit == 63
          or has(across[word], bit) == (own != cell_of(chunk, is_turned, y, word, bit + 1)))
        and (y == 63 or has(up[word], bit) == (own != cell_of(chunk, is_turned, y + 1, word, bit)))
        and (word == 63
          or has(along[word], bit) == (own != cell_of(chunk, is_turned, y, word + 1, bit)))
    }
  }
}

inline spec fn has_columns(masks: Masks, chunk: Chunk, is_turned: Bool, y: Int) -> Bool {
  are_columns(masks.filled, masks.differs_x, masks.differs_y, masks.differs_z, chunk, is_turned, y)
}

spec fn is_flat(masks: Masks, chunk: Chunk, y: Int) -> Bool {
  opaque

  has_columns(masks, chunk, false, y) and is_opaque_grid(masks.opaque, chunk, false, y)
}

proof fn flat_parts(masks: Masks, chunk: Chunk, y: Int) {
  about is_flat(masks, chunk, y)
  claim is_flat(masks, chunk, y)
    == (has_columns(masks, chunk, false, y) and is_opaque_grid(masks.opaque, chunk, false, y))
}

proof fn found_masks_are_flat(masks: Masks, chunk: Chunk, y: Cell) {
  require masks.describe(chunk.layers[y], chunk.layers[min(y + 1, 63)])
  claim is_flat(masks, chunk, y)
}

spec fn is_transposed(from: Grid, to: Grid) -> Bool {
  every i in 0..64 {
    every j in 0..64 { has(to[i], j) == has(from[j], i) }
  }
}

spec fn is_turn_of(flat: Masks, turned: Masks) -> Bool {
  is_transposed(flat.filled, turned.filled)
    and is_transposed(flat.differs_x, turned.differs_z)
    and is_transposed(flat.differs_y, turned.differs_y)
    and is_transposed(flat.differs_z, turned.differs_x)
}

proof fn turned_columns(flat: Masks, turned: Masks, chunk: Chunk, y: Cell) {
  require is_flat(flat, chunk, y), is_turn_of(flat, turned)
  claim has_columns(turned, chunk, true, y)
}

proof fn turned_opaque(flat: Masks, turned: Grid, chunk: Chunk, y: Cell) {
  require is_flat(flat, chunk, y), is_transposed(flat.opaque, turned)
  claim is_opaque_grid(turned, chunk, true, y)
}

proof fn opaque_column(grid: Grid, chunk: Chunk, is_turned: Bool, y: Int, word: Cell) {
  require is_opaque_grid(grid, chunk, is_turned, y)
  claim every bit in 0..64 {
    has(grid[word], bit) == is_opaque(cell_of(chunk, is_turned, y, word, bit))
  }
}

proof fn one_cell(masks: Masks, chunk: Chunk, is_turned: Bool, y: Int, word: Cell, bit: Cell) {
  spec own = cell_of(chunk, is_turned, y, word, bit)

  require has_columns(masks, chunk, is_turned, y)

  claim has(masks.filled[word], bit) == (own != 0)
  claim bit == 63
    or has(masks.differs_x[word], bit) == (own != cell_of(chunk, is_turned, y, word, bit + 1))
  claim y == 63
    or has(masks.differs_y[word], bit) == (own != cell_of(chunk, is_turned, y + 1, word, bit))
  claim word == 63
    or has(masks.differs_z[word], bit) == (own != cell_of(chunk, is_turned, y, word + 1, bit))
}

spec fn is_blocked_row(column: u64, plane: Plane, at: Int) -> Bool {
  every i in 0..64 { has(column, i) == plane.is_blocked(at, i) }
}

// Whether a row has the right faces, and says rightly which of its blocks differ.
spec fn has_cell(row: Row, plane: Plane, at: Int, i: Int) -> Bool {
  has(row.faces, i) == plane.is_exposed(at, i)
    and (not has(row.faces, i)
      or (has(row.differs_across, i) == (plane.block(at, i) != plane.block(at, i + 1))
        and has(row.differs_along, i) == (plane.block(at, i) != plane.block(at + 1, i))))
}

proof fn row_is_right(row: Row, plane: Plane, at: Inner, before: u64, middle: u64, after: u64) {
  require plane.light is none, every i in 0..64 { has_cell(row, plane, at, i) }
  require row.faces == 0 or row.shading == Shading.new(before, middle, after)
  require is_blocked_row(before, plane, at - 1),
    is_blocked_row(middle, plane, at),
    is_blocked_row(after, plane, at + 1)
  claim row.is_of(plane, at)

  prove every i in 1..63 {
    if plane.is_exposed(at, i) { row.shading.of_face(i) == plane.shading(at, i) }
  } by {
    prove has_cell(row, plane, at, i) and not plane.is_blocked(at, i)
  }
}

proof fn wall_is_right(layers: [Masks], plane: Plane, is_turned: Bool, y: Inner, row: Row) {
  spec front = plane.front()

  require layers.size == 64, 1 <= plane.at <= 62, row == wall_row(layers, y, plane.at, front)
  require plane.light is none
  require if is_turned {
    plane.direction is :plus_x | :minus_x
  } else {
    plane.direction is :plus_z | :minus_z
  }

  require has_columns(layers[y], plane.chunk, is_turned, y)
  require every at in y - 1..y + 2 {
    is_opaque_grid(layers[at].opaque, plane.chunk, is_turned, at)
  }

  claim row.is_of(plane, y)

  prove every at in y - 1..y + 2 { is_blocked_row(layers[at].opaque[front], plane, at) } by {
    opaque_column(layers[at].opaque, plane.chunk, is_turned, at, front)
  }

  opaque_column(layers[y].opaque, plane.chunk, is_turned, y, front)
  prove every i in 0..64 { has_cell(row, plane, y, i) } by {
    one_cell(layers[y], plane.chunk, is_turned, y, plane.at, i)
  }
}

proof fn floor_is_right(layers: [Masks], plane: Plane, z: Inner, row: Row) {
  spec (y, front) = (plane.at, plane.front())

  require layers.size == 64, 1 <= y <= 62, row == floor_row(layers, y, z, front)
  require plane.light is none, plane.direction is :plus_y | :minus_y
  require every at in y - 1..y + 2 { is_flat(layers[at], plane.chunk, at) }

  claim row.is_of(plane, z)

  grid = layers[front].opaque
  prove every at in z - 1..z + 2 { is_blocked_row(grid[at], plane, at) } by {
    opaque_column(grid, plane.chunk, false, front, at)
  }

  opaque_column(grid, plane.chunk, false, front, z)
  prove every i in 0..64 { has_cell(row, plane, z, i) } by {
    one_cell(layers[y], plane.chunk, false, y, z, i)
    one_cell(layers[y - 1], plane.chunk, false, y - 1, z, i)
  }
}

spec fn is_picked(layers: [Masks], y: Inner, x: Inner, front: Cell, row: Row) -> Bool {
  require layers.size == 64

  layer = layers[y]
  row.faces == exposed(
    pick(layer.filled, x),
    pick(layer.differs_x, min(x, front)),
    pick(layer.opaque, front),
  )
    and (row.faces == 0
      or (row.differs_across == pick(layer.differs_z, x)
        and row.differs_along == pick(layer.differs_y, x)
        and row.shading == Shading.new(
          pick(layers[y - 1].opaque, front),
          pick(layer.opaque, front),
          pick(layers[y + 1].opaque, front),
        )))
}

proof fn picked_is_right(layers: [Masks], plane: Plane, y: Inner, row: Row) {
  spec (x, front) = (plane.at, plane.front())

  require layers.size == 64, 1 <= x <= 62, is_picked(layers, y, x, front, row)
  require plane.light is none, plane.direction is :plus_x | :minus_x
  require every at in y - 1..y + 2 { is_flat(layers[at], plane.chunk, at) }

  claim row.is_of(plane, y)

  prove every at in y - 1..y + 2 {
    every i in 0..64 {
      has(pick(layers[at].opaque, front), i) == plane.is_blocked(at, i)
    }
  } by {
    opaque_column(layers[at].opaque, plane.chunk, false, at, i)
  }

  prove every i in 0..64 { has_cell(row, plane, y, i) } by {
    opaque_column(layers[y].opaque, plane.chunk, false, y, i)
    one_cell(layers[y], plane.chunk, false, y, i, x)
  }

  row_is_right(
    row,
    plane,
    y,
    pick(layers[y - 1].opaque, front),
    pick(layers[y].opaque, front),
    pick(layers[y + 1].opaque, front),
  )
}

// Whether a row is in the sets wherever it has an exposed face within a region.
internal spec fn has_rows_of(rows: RowSets, chunk: Chunk, within: Region) -> Bool {
  opaque

  every direction: Direction {
    every plane in 1..63 {
      every at in 1..63 {
        every i in 1..63 {
          if within.has_face(direction, plane, at, i)
              and Plane { chunk, direction, at: plane }.is_exposed(at, i) {
            has(rows[Int(direction)][plane], at)
          }
        }
      }
    }
  }
}

spec fn has_cell_rows(
  east: u64,
  west: u64,
  up: u64,
  down: u64,
  south: u64,
  north: u64,
  chunk: Chunk,
  within: Region,
  x: Int,
  y: Int,
  z: Int,
) -> Bool {
  not within.has(x, y, z)
    or ((has(east, x) or not shows(chunk, :plus_x, x, y, z))
      and (has(west, x) or not shows(chunk, :minus_x, x, y, z))
      and (has(up, z) or not shows(chunk, :plus_y, x, y, z))
      and (has(down, z) or not shows(chunk, :minus_y, x, y, z))
      and (has(south, z) or not shows(chunk, :plus_z, x, y, z))
      and (has(north, z) or not shows(chunk, :minus_z, x, y, z)))
}

spec fn has_layer_rows(
  east: u64,
  west: u64,
  up: u64,
  down: u64,
  south: u64,
  north: u64,
  chunk: Chunk,
  within: Region,
  y: Int,
) -> Bool {
  opaque

  every z in 1..63 {
    every x in 1..63 {
      has_cell_rows(east, west, up, down, south, north, chunk, within, x, y, z)
    }
  }
}

// The same, of the sets as they are before the walls' are turned, with a word for each layer.
inline spec fn has_rows_in_layer(rows: RowSets, chunk: Chunk, within: Region, y: Inner) -> Bool {
  has_layer_rows(
    rows[0][y],
    rows[1][y],
    rows[2][y],
    rows[3][y],
    rows[4][y],
    rows[5][y],
    chunk,
    within,
    y,
  )
}

proof fn faces_of_cell(
  layers: [Masks],
  chunk: Chunk,
  within: Region,
  x: Inner,
  y: Inner,
  z: Inner,
) {
  spec (layer, xs) = (layers[y], within.xs)

  require layers.size == 64, every at in y - 1..y + 2 { is_flat(layers[at], chunk, at) }

  claim has(within.zs & inner_bits, z) == has(within.zs, z)
  claim shows(chunk, :plus_x, x, y, z)
    == has(exposed_to_next(layer.filled[z], layer.differs_x[z], layer.opaque[z]), x)
  claim shows(chunk, :minus_x, x, y, z)
    == has(exposed_to_previous(layer.filled[z], layer.differs_x[z], layer.opaque[z]), x)
  claim if has(xs, x) and shows(chunk, :plus_y, x, y, z) {
    xs & floor_faces(layers, y, z, y + 1) != 0
  }

  claim if has(xs, x) and shows(chunk, :minus_y, x, y, z) {
    xs & floor_faces(layers, y, z, y - 1) != 0
  }

  claim if has(xs, x) and shows(chunk, :plus_z, x, y, z) { xs & wall_faces(layer, z, z + 1) != 0 }
  claim if has(xs, x) and shows(chunk, :minus_z, x, y, z) { xs & wall_faces(layer, z, z - 1) != 0 }

  one_cell(layer, chunk, false, y, z, x)
  one_cell(layer, chunk, false, y, z, x - 1)
  one_cell(layer, chunk, false, y, z - 1, x)
  one_cell(layers[y - 1], chunk, false, y - 1, z, x)
  opaque_column(layer.opaque, chunk, false, y, z - 1)
  opaque_column(layer.opaque, chunk, false, y, z + 1)
  share_bit(xs, floor_faces(layers, y, z, y + 1), x)
  share_bit(xs, floor_faces(layers, y, z, y - 1), x)
  share_bit(xs, wall_faces(layer, z, z + 1), x)
  share_bit(xs, wall_faces(layer, z, z - 1), x)
}

proof fn share_bit(a: u64, b: u64, at: Cell) {
  claim if has(a, at) and has(b, at) { a & b != 0 } by bits
}

internal proof fn buried_shows_nothing(chunk: Chunk, y: Int) {
  require chunk.is_buried(y)
  claim every direction: Direction {
    every x in 1..63 {
      every z in 1..63 { not shows(chunk, direction, x, y, z) }
    }
  }
}

proof fn skipped_layer(rows: RowSets, chunk: Chunk, within: Region, y: Inner) {
  require not has(within.ys, y) or chunk.is_buried(y)
  claim has_rows_in_layer(rows, chunk, within, y)
}

proof fn rows_are_turned(flat: RowSets, rows: RowSets, chunk: Chunk, within: Region) {
  require every y in 1..63 { has_rows_in_layer(flat, chunk, within, y) }

  require is_transposed(flat[0], rows[0]),
    is_transposed(flat[1], rows[1]),
    flat[2] == rows[2],
    flat[3] == rows[3],
    is_transposed(flat[4], rows[4]),
    is_transposed(flat[5], rows[5])
  claim has_rows_of(rows, chunk, within)

  prove every direction: Direction {
    every plane in 1..63 {
      every at in 1..63 {
        every i in 1..63 {
          if within.has_face(direction, plane, at, i)
              and Plane { chunk, direction, at: plane }.is_exposed(at, i) {
            has(rows[Int(direction)][plane], at)
          }
        }
      }
    }
  } by {
    (x, y, z) = if direction is :plus_x | :minus_x {
      (plane, at, i)
    } else if direction is :plus_y | :minus_y {
      (i, plane, at)
    } else {
      (i, at, plane)
    }

    unfold has_layer_rows(
      flat[0][y],
      flat[1][y],
      flat[2][y],
      flat[3][y],
      flat[4][y],
      flat[5][y],
      chunk,
      within,
      y,
    )
  }
}
