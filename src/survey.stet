// Finds a chunk's exposed faces and their shading, a row at a time.
//
// A plane is all the faces that have one direction and one position along it. Each of its rows has
// to be one word. Columns run along x, so that's already so for the faces that look along y or z.
// For those that look along x, a layer is first turned to exchange x and z.
import ./changes { Region }
import ./chunk { Chunk }
import ./columns {
  Cell, Grid, Inner, each_bit, exposed, exposed_to_next, exposed_to_previous, inner_bits, transpose,
  widened,
}
import ./layer { Masks }
import ./merge { Row }
import ./quad { Direction }
import ./shading { Shading }

// The masks of one chunk's layers. They're only worked out when they're asked for, since an edit
// needs few of them, and the rest are left over from earlier chunks. Each `has` word has a bit for
// each layer that's ready.
internal type Survey {
  flat: List<Masks>,
  turned: List<Masks>,
  has_flat: u64 = 0,
  has_turned: u64 = 0,
  has_turned_opaque: u64 = 0,
  // How many rows `lone_row` has picked out of each layer.
  rows_picked: [u8; 64] = [0; 64],
} where flat.size == 64 and turned.size == 64

internal fn Survey.new() -> Survey {
  Survey { flat: List.filled(64, Masks {}), turned: List.filled(64, Masks {}) }
}

// Forgets the last chunk.
internal fn Survey.reset(edit self) {
  (@has_flat, @has_turned, @has_turned_opaque, @rows_picked) = (0, 0, 0, [0; 64])
}

// Gets ready for `row` to be called for some rows of a plane.
internal inline fn Survey.prepare(
  edit self,
  chunk: Chunk,
  direction: Direction,
  plane: Inner,
  rows: u64,
) {
  if direction is :plus_x | :minus_x {
    if rows & ~@has_turned != 0 { @turn_layers(chunk, rows & ~@has_turned) }
  } else {
    // The layers above and below hide faces and darken corners.
    needed = widened(if direction is :plus_y | :minus_y { u64(1) << plane } else { rows })
    if needed & ~@has_flat != 0 { @find_masks(chunk, needed) }
  }
}

fn Survey.find_masks(edit self, chunk: Chunk, ys: u64) {
  each_bit(ys & ~@has_flat, y => {
    chunk.layers[y].find_masks(chunk.layers[min(y + 1, 63)], edit @flat[y])
  })

  @has_flat |= ys
}

fn Survey.turn_layers(edit self, chunk: Chunk, ys: u64) {
  @find_masks(chunk, widened(ys))
  each_bit(ys, y => {
    transpose(@flat[y].filled, edit @turned[y].filled)
    transpose(@flat[y].differs_x, edit @turned[y].differs_z)
    transpose(@flat[y].differs_y, edit @turned[y].differs_y)
    transpose(@flat[y].differs_z, edit @turned[y].differs_x)
  })

  each_bit(
    widened(ys) & ~@has_turned_opaque,
    y => transpose(@flat[y].opaque, edit @turned[y].opaque),
  )
  @has_turned |= ys
  @has_turned_opaque |= widened(ys)
}

// For each direction, a word for each plane, with a bit for each of its rows.
internal type RowSets = [Grid; 6]

// Returns the rows that have an exposed face within a region, and perhaps some that have one
// elsewhere. Most of a chunk is usually rock or sky, and this lets the rest of the work skip it.
internal simd fn Survey.rows_with_faces(edit self, chunk: Chunk, within: Region) -> RowSets {
  ys = within.ys & chunk.layers_with_faces()
  @find_masks(chunk, widened(ys))

  var rows = [[u64(0); 64]; 6]
  (layers, xs, zs) = (@flat[..], within.xs, within.zs & inner_bits)
  each_bit(ys, y => {
    layer = layers[y]
    rows[Int(Direction.plus_x)][y] =
      xs & union_of(zs, z => exposed_to_next(layer.filled[z], layer.differs_x[z], layer.opaque[z]))
    rows[Int(Direction.minus_x)][y] = xs
      & union_of(zs, z => exposed_to_previous(layer.filled[z], layer.differs_x[z], layer.opaque[z]))
    rows[Int(Direction.plus_y)][y] =
      nonempty_columns(zs, z => xs & floor_faces(layers, y, z, y + 1))
    rows[Int(Direction.minus_y)][y] =
      nonempty_columns(zs, z => xs & floor_faces(layers, y, z, y - 1))
    rows[Int(Direction.plus_z)][y] = nonempty_columns(zs, z => xs & wall_faces(layer, z, z + 1))
    rows[Int(Direction.minus_z)][y] = nonempty_columns(zs, z => xs & wall_faces(layer, z, z - 1))
  })

  // A layer is one plane of floors, but it has a row in every plane of walls.
  for direction in [Direction.plus_x, :minus_x, :plus_z, :minus_z] {
    by_layer = rows[Int(direction)]
    transpose(by_layer, edit rows[Int(direction)])
  }

  rows
}

inline fn nonempty_columns(zs: u64, column_at: fn(Inner) -> u64) -> u64 {
  zs & union_of(zs, z => if column_at(z) != 0 { u64(1) << z } else { 0 })
}

// Returns the bits of the words at `zs`, and perhaps of others. Beside a border there's often only
// one, and otherwise it's quickest to work them all out, in vectors.
inline fn union_of(zs: u64, word_at: fn(Inner) -> u64) -> u64 {
  if zs.is_power_of_two() { return word_at(zs.trailing_zeros()) }
  var found: u64 = 0
  for z in 1..63 { found |= word_at(z) }
  found
}

// Returns a row that has been prepared.
internal inline fn Survey.row(self, direction: Direction, plane: Inner, at: Inner) -> Row {
  front = if direction is :plus_x | :plus_y | :plus_z { plane + 1 } else { plane - 1 }
  match direction {
    :plus_x | :minus_x => wall_row(@turned, at, plane, front)
    :plus_y | :minus_y => floor_row(@flat, plane, at, front)
    :plus_z | :minus_z => wall_row(@flat, at, plane, front)
  }
}

// Turning a layer takes about as long as picking this many rows out of it.
const rows_per_turn = 6

// Returns any row, and prepares no more than is worthwhile for it.
internal inline fn Survey.lone_row(
  edit self,
  chunk: Chunk,
  direction: Direction,
  plane: Inner,
  at: Inner,
) -> Row {
  if direction is :plus_x | :minus_x and @rows_picked[at] < rows_per_turn {
    @rows_picked[at] += 1
    @prepare(chunk, :plus_z, plane, u64(1) << at)
    return picked_row(@flat, at, plane, direction is :plus_x)
  }

  @prepare(chunk, direction, plane, u64(1) << at)
  @row(direction, plane, at)
}

// Returns a row of faces that look along x from layers that aren't turned, by picking a bit out of
// each of their columns.
simd fn picked_row(layers: [Masks], y: Inner, x: Inner, is_plus: Bool) -> Row {
  require layers.size == 64

  layer = layers[y]
  front = if is_plus { x + 1 } else { x - 1 }
  middle = pick(layer.opaque, front)
  faces = exposed(pick(layer.filled, x), pick(layer.differs_x, min(x, front)), middle)
  if faces == 0 {
    return Row { faces, differs_across: 0, differs_along: 0, shading: Shading.new(0, 0, 0) }
  }

  Row {
    faces,
    differs_across: pick(layer.differs_z, x),
    differs_along: pick(layer.differs_y, x),
    shading: Shading.new(
      pick(layers[y - 1].opaque, front),
      middle,
      pick(layers[y + 1].opaque, front),
    ),
  }
}

// Returns bit x of each word of a grid.
inline fn pick(grid: Grid, x: Cell) -> u64 {
  var lanes = [u64(0); 8]
  for v in 0..8 {
    for k in 0..8 {
      lanes[k] |= if grid[8 * v + k] & (u64(1) << x) != 0 { u64(1) << (8 * v + k) } else { 0 }
    }
  }

  var found: u64 = 0
  for k in 0..8 { found |= lanes[k] }
  found
}

// The rows of a floor or a ceiling follow one another along z.
inline fn floor_row(layers: [Masks], y: Inner, z: Inner, front: Int) -> Row {
  require layers.size == 64, front == y - 1 or front == y + 1

  opaque = layers[front].opaque
  Row {
    faces: floor_faces(layers, y, z, front),
    differs_across: layers[y].differs_x[z],
    differs_along: layers[y].differs_z[z],
    shading: Shading.new(opaque[z - 1], opaque[z], opaque[z + 1]),
  }
}

// The rows of a wall follow one another along y.
inline fn wall_row(layers: [Masks], y: Inner, z: Inner, front: Int) -> Row {
  require layers.size == 64, front == z - 1 or front == z + 1

  Row {
    faces: wall_faces(layers[y], z, front),
    differs_across: layers[y].differs_x[z],
    differs_along: layers[y].differs_y[z],
    shading: Shading.new(
      layers[y - 1].opaque[front],
      layers[y].opaque[front],
      layers[y + 1].opaque[front],
    ),
  }
}

// The faces that the column at (y, z) shows to the one above or below it, in the layer `front`.
inline fn floor_faces(layers: [Masks], y: Inner, z: Inner, front: Int) -> u64 {
  require layers.size == 64, front == y - 1 or front == y + 1

  exposed(layers[y].filled[z], layers[min(y, front)].differs_y[z], layers[front].opaque[z])
}

// The faces that column z of a layer shows to the column `front` beside it.
inline fn wall_faces(layer: Masks, z: Inner, front: Int) -> u64 {
  require front == z - 1 or front == z + 1

  exposed(layer.filled[z], layer.differs_z[min(z, front)], layer.opaque[front])
}
