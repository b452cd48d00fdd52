// Finds a chunk's exposed faces and their shading, a row at a time.
//
// A plane is all the faces that have one direction and one position along it. Each of its rows has
// to be one word. Columns run along x, so that's already so for the faces that look along y or z.
// For those that look along x, a layer is first turned to exchange x and z.
part proofs/survey

import ./changes { Region }
import ./chunk { Chunk }
import ./columns {
  Grid, combined, first_bit, visit_next, exposed, exposed_to_next, exposed_to_previous, has,
  inner_bits, transpose, widened,
}
import ./directions { Direction }
import ./layer { Masks }
import ./merge { Row }
import ./positions { Cell, Inner }
import ./rules { Plane, is_opaque, shows }
import ./shading { Shading }

// The masks of one chunk's layers. They're only worked out when they're asked for, since an edit
// needs few of them, and the rest are left over from earlier chunks. Each `has` word has a bit for
// each layer that's ready.
internal type Survey {
  flat: List<Masks>,
  turned: List<Masks>,
  has_flat: u64 = 0,
  has_turned: u64 = 0,
  has_turned_opaque: u64 = 0,
  // How many rows `lone_row` has picked out of each layer.
  rows_picked: [u8; 64] = [0; 64],
} where flat.size == 64 and turned.size == 64

internal fn Survey.new() -> Survey {
  Survey { flat: List.filled(64, Masks {}), turned: List.filled(64, Masks {}) }
}

// Forgets the last chunk.
internal fn Survey.reset(edit self) {
  claim every chunk: Chunk { @is_of(chunk) }

  (@has_flat, @has_turned, @has_turned_opaque, @rows_picked) = (0, 0, 0, [0; 64])
}

// Gets ready for `row` to be called for some rows of a plane.
internal inline fn Survey.prepare(
  edit self,
  chunk: Chunk,
  direction: Direction,
  plane: Inner,
  rows: u64,
) {
  proved require @is_of(chunk)
  claim @is_of(chunk)
  claim every at in 1..63 {
    if has(rows, at) { @is_ready(direction, plane, at) }
  }

  if direction is :plus_x | :minus_x {
    proof combined(rows, @has_turned)
    if rows & ~@has_turned != 0 { @turn_layers(chunk, rows & ~@has_turned) }
  } else {
    // The layers above and below hide faces and darken corners.
    needed = widened(if direction is :plus_y | :minus_y { u64(1) << plane } else { rows })
    proof combined(needed, @has_flat)
    prove has(u64(1) << plane, plane) by bits
    if needed & ~@has_flat != 0 { @find_masks(chunk, needed) }
  }
}

fn Survey.find_masks(edit self, chunk: Chunk, ys: u64) {
  proved require @is_of(chunk)
  claim @is_of(chunk)
  claim every y in 0..64 { has(@has_flat, y) == (has(old @has_flat, y) or has(ys, y)) }
  claim @has_turned == old @has_turned and @has_turned_opaque == old @has_turned_opaque

  proof combined(ys, @has_flat)
  wanted = ys & ~@has_flat
  var pending = wanted
  while pending != 0 {
    invariant every at in 0..64 {
      if has(@has_flat, at) or (at < pending.trailing_zeros() and has(ys, at)) {
        is_flat(@flat[at], chunk, at)
      }
    }

    decreases pending

    proof visit_next(wanted, pending)
    y = pending.trailing_zeros()
    chunk.layers[y].find_masks(chunk.layers[min(y + 1, 63)], edit @flat[y])
    proof found_masks_are_flat(@flat[y], chunk, y)
    pending &= pending - 1
  }

  @has_flat |= ys
}

fn Survey.turn_layers(edit self, chunk: Chunk, ys: u64) {
  proved require @is_of(chunk)
  claim @is_of(chunk)
  claim every y in 0..64 {
    has(@has_turned, y) == (has(old @has_turned, y) or has(ys, y))
  }

  @find_masks(chunk, widened(ys))
  var pending = ys
  while pending != 0 {
    invariant every at in 0..64 {
      if has(@has_turned, at) or (at < pending.trailing_zeros() and has(ys, at)) {
        has_columns(@turned[at], chunk, true, at)
      }
    }

    decreases pending

    proof visit_next(ys, pending)
    y = pending.trailing_zeros()
    turn_columns(@flat[y], edit @turned[y])
    proof turned_columns(@flat[y], @turned[y], chunk, y)
    pending &= pending - 1
  }

  spec near = widened(ys)
  proof combined(near, @has_turned_opaque)
  proof combined(@has_turned_opaque, near)
  proof combined(@has_turned, ys)

  missing = widened(ys) & ~@has_turned_opaque
  var unturned = missing
  proof first_bit(missing)
  while unturned != 0 {
    invariant every at in 0..64 {
      if has(@has_turned_opaque, at) or (at < unturned.trailing_zeros() and has(near, at)) {
        is_opaque_grid(@turned[at].opaque, chunk, true, at)
      }
    }

    decreases unturned

    proof visit_next(missing, unturned)
    y = unturned.trailing_zeros()
    transpose(@flat[y].opaque, edit @turned[y].opaque)
    proof turned_opaque(@flat[y], @turned[y].opaque, chunk, y)
    unturned &= unturned - 1
  }

  @has_turned |= ys
  @has_turned_opaque |= widened(ys)
}

// Turns all of a layer's masks but `opaque`, which more layers need.
inline fn turn_columns(flat: Masks, edit turned: Masks) {
  claim is_turn_of(flat, turned) and turned.opaque == old turned.opaque

  transpose(flat.filled, edit turned.filled)
  transpose(flat.differs_x, edit turned.differs_z)
  transpose(flat.differs_y, edit turned.differs_y)
  transpose(flat.differs_z, edit turned.differs_x)
}

// For each direction, a word for each plane, with a bit for each of its rows.
internal type RowSets = [Grid; 6]

// Returns the rows that have an exposed face within a region, and perhaps some that have one
// elsewhere. Most of a chunk is usually rock or sky, and this lets the rest of the work skip it.
internal simd fn Survey.rows_with_faces(edit self, chunk: Chunk, within: Region) -> RowSets {
  proved require @is_of(chunk)
  claim @is_of(chunk) and has_rows_of(result, chunk, within)

  ys = within.ys & chunk.layers_with_faces()
  @find_masks(chunk, widened(ys))

  var rows = [[u64(0); 64]; 6]
  var pending = ys
  while pending != 0 {
    invariant every at in 1..min(pending.trailing_zeros(), 63) {
      if has(ys, at) { has_rows_in_layer(rows, chunk, within, at) }
    }

    decreases pending

    proof visit_next(ys, pending)
    y = pending.trailing_zeros()
    found = layer_rows(@flat, chunk, within, y)
    for direction in 0..6 { rows[direction][y] = found[direction] }
    pending &= pending - 1
  }

  spec by_layer = rows
  prove every y in 1..63 { has_rows_in_layer(rows, chunk, within, y) } by {
    if not has(ys, y) { skipped_layer(rows, chunk, within, y) }
  }

  // A layer is one plane of floors, but it has a row in every plane of walls.
  turn(edit rows[Int(Direction.plus_x)])
  turn(edit rows[Int(Direction.minus_x)])
  turn(edit rows[Int(Direction.plus_z)])
  turn(edit rows[Int(Direction.minus_z)])
  proof rows_are_turned(by_layer, rows, chunk, within)
  rows
}

inline fn turn(edit grid: Grid) {
  claim is_transposed(old grid, grid)

  from = copy grid
  transpose(from, edit grid)
}

// For each direction, returns the x or the z of each of a layer's exposed faces.
inline fn layer_rows(layers: [Masks], _chunk: Chunk, within: Region, y: Inner) -> [u64; 6] {
  require layers.size == 64
  proved require every at in y - 1..y + 2 { is_flat(layers[at], _chunk, at) }
  claim has_layer_rows(
    result[0],
    result[1],
    result[2],
    result[3],
    result[4],
    result[5],
    _chunk,
    within,
    y,
  )

  (layer, xs, zs) = (layers[y], within.xs, within.zs & inner_bits)
  east =
    bits_within(xs, zs, z => exposed_to_next(layer.filled[z], layer.differs_x[z], layer.opaque[z]))
  west = bits_within(
    xs,
    zs,
    z => exposed_to_previous(layer.filled[z], layer.differs_x[z], layer.opaque[z]),
  )
  up = nonempty_columns(zs, z => xs & floor_faces(layers, y, z, y + 1))
  down = nonempty_columns(zs, z => xs & floor_faces(layers, y, z, y - 1))
  south = nonempty_columns(zs, z => xs & wall_faces(layer, z, z + 1))
  north = nonempty_columns(zs, z => xs & wall_faces(layer, z, z - 1))
  prove every z in 1..63 {
    every x in 1..63 {
      has_cell_rows(east, west, up, down, south, north, _chunk, within, x, y, z)
    }
  } by {
    faces_of_cell(layers, _chunk, within, x, y, z)
  }

  [east, west, up, down, south, north]
}

inline fn bits_within(xs: u64, zs: u64, column_at: fn(Inner) -> u64) -> u64 {
  claim every z in 1..63 {
    every x in 0..64 {
      if has(zs, z) and has(xs, x) and has(column_at(z), x) { has(result, x) }
    }
  }

  found = union_of(zs, column_at)
  xs & found
}

inline fn nonempty_columns(zs: u64, column_at: fn(Inner) -> u64) -> u64 {
  claim every z in 1..63 {
    if has(zs, z) and column_at(z) != 0 { has(result, z) }
  }

  prove every z in 1..63 { has(u64(1) << z, z) } by bits
  zs & union_of(zs, z => if column_at(z) != 0 { u64(1) << z } else { 0 })
}

// Returns the bits of the words at `zs`, and perhaps of others. Beside a border there's often only
// one, and otherwise it's quickest to work them all out, in vectors.
inline fn union_of(zs: u64, word_at: fn(Inner) -> u64) -> u64 {
  claim every z in 1..63 {
    every k in 0..64 {
      if has(zs, z) and has(word_at(z), k) { has(result, k) }
    }
  }

  prove every z in 1..63 {
    if zs.is_power_of_two() and has(zs, z) { z == zs.trailing_zeros() }
  } by bits

  if zs.is_power_of_two() { return word_at(zs.trailing_zeros()) }
  var found: u64 = 0
  for z in 1..63 {
    invariant every done in 1..z {
      every k in 0..64 {
        if has(word_at(done), k) { has(found, k) }
      }
    }

    found |= word_at(z)
  }

  found
}

// Returns a row that has been prepared.
internal inline fn Survey.row(
  self,
  _chunk: Chunk,
  direction: Direction,
  plane: Inner,
  at: Inner,
) -> Row {
  proved require @is_of(_chunk) and @is_ready(direction, plane, at)
  claim result.is_of(Plane { chunk: _chunk, direction, at: plane }, at)

  front = direction.front_of(plane)
  row = match direction {
    :plus_x | :minus_x => wall_row(@turned, at, plane, front)
    :plus_y | :minus_y => floor_row(@flat, plane, at, front)
    :plus_z | :minus_z => wall_row(@flat, at, plane, front)
  }

  proof {
    faces = Plane { chunk: _chunk, direction, at: plane }
    if direction is :plus_x | :minus_x { wall_is_right(@turned, faces, true, at, row) }
    if direction is :plus_y | :minus_y { floor_is_right(@flat, faces, at, row) }
    if direction is :plus_z | :minus_z { wall_is_right(@flat, faces, false, at, row) }
  }

  row
}

// Turning a layer takes about as long as picking this many rows out of it.
const rows_per_turn = 6

// Returns any row, and prepares no more than is worthwhile for it.
internal inline fn Survey.lone_row(
  edit self,
  chunk: Chunk,
  direction: Direction,
  plane: Inner,
  at: Inner,
) -> Row {
  proved require @is_of(chunk)
  claim @is_of(chunk) and result.is_of(Plane { chunk, direction, at: plane }, at)

  prove has(u64(1) << at, at) by bits
  if direction is :plus_x | :minus_x and @rows_picked[at] < rows_per_turn {
    @rows_picked[at] += 1
    @prepare(chunk, :plus_z, plane, u64(1) << at)
    row = picked_row(@flat, at, plane, direction.front_of(plane))
    proof picked_is_right(@flat, Plane { chunk, direction, at: plane }, at, row)
    return row
  }

  @prepare(chunk, direction, plane, u64(1) << at)
  @row(chunk, direction, plane, at)
}

// Returns a row of faces that look along x from layers that aren't turned, by picking a bit out of
// each of their columns.
simd fn picked_row(layers: [Masks], y: Inner, x: Inner, front: Cell) -> Row {
  require layers.size == 64
  claim is_picked(layers, y, x, front, result)

  layer = layers[y]
  middle = pick(layer.opaque, front)
  faces = exposed(pick(layer.filled, x), pick(layer.differs_x, min(x, front)), middle)
  if faces == 0 {
    return Row { faces, differs_across: 0, differs_along: 0, shading: Shading.new(0, 0, 0) }
  }

  Row {
    faces,
    differs_across: pick(layer.differs_z, x),
    differs_along: pick(layer.differs_y, x),
    shading: Shading.new(
      pick(layers[y - 1].opaque, front),
      middle,
      pick(layers[y + 1].opaque, front),
    ),
  }
}

// Returns bit x of each word of a grid.
inline fn pick(grid: Grid, x: Cell) -> u64 {
  claim every z in 0..64 { has(result, z) == has(grid[z], x) }

  var lanes = [u64(0); 8]
  for v in 0..8 {
    for k in 0..8 {
      lanes[k] |= if grid[8 * v + k] & (u64(1) << x) != 0 { u64(1) << (8 * v + k) } else { 0 }
    }
  }

  var found: u64 = 0
  for k in 0..8 { found |= lanes[k] }
  found
}

// The rows of a floor or a ceiling follow one another along z.
inline fn floor_row(layers: [Masks], y: Inner, z: Inner, front: Int) -> Row {
  require layers.size == 64, front == y - 1 or front == y + 1

  opaque = layers[front].opaque
  Row {
    faces: floor_faces(layers, y, z, front),
    differs_across: layers[y].differs_x[z],
    differs_along: layers[y].differs_z[z],
    shading: Shading.new(opaque[z - 1], opaque[z], opaque[z + 1]),
  }
}

// The rows of a wall follow one another along y.
inline fn wall_row(layers: [Masks], y: Inner, z: Inner, front: Int) -> Row {
  require layers.size == 64, front == z - 1 or front == z + 1

  Row {
    faces: wall_faces(layers[y], z, front),
    differs_across: layers[y].differs_x[z],
    differs_along: layers[y].differs_y[z],
    shading: Shading.new(
      layers[y - 1].opaque[front],
      layers[y].opaque[front],
      layers[y + 1].opaque[front],
    ),
  }
}

// The faces that the column at (y, z) shows to the one above or below it, in the layer `front`.
inline fn floor_faces(layers: [Masks], y: Inner, z: Inner, front: Int) -> u64 {
  require layers.size == 64, front == y - 1 or front == y + 1

  exposed(layers[y].filled[z], layers[min(y, front)].differs_y[z], layers[front].opaque[z])
}

// The faces that column z of a layer shows to the column `front` beside it.
inline fn wall_faces(layer: Masks, z: Inner, front: Int) -> u64 {
  require front == z - 1 or front == z + 1

  exposed(layer.filled[z], layer.differs_z[min(z, front)], layer.opaque[front])
}
