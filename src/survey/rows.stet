// Reads one row's faces and shading out of the masks.
part of survey

// Returns a row that has been prepared.
internal inline fn Survey.row(
  self,
  _chunk: Chunk,
  direction: Direction,
  plane: Inner,
  at: Inner,
) -> Row {
  proved require @is_of(_chunk) and @is_ready(direction, plane, at)
  claim result.is_of(Plane { chunk: _chunk, direction, at: plane }, at)

  front = direction.front_of(plane)
  row = match direction {
    :plus_x | :minus_x => wall_row(@turned, at, plane, front)
    :plus_y | :minus_y => floor_row(@flat, plane, at, front)
    :plus_z | :minus_z => wall_row(@flat, at, plane, front)
  }

  proof {
    faces = Plane { chunk: _chunk, direction, at: plane }
    if direction is :plus_x | :minus_x { wall_is_right(@turned, faces, true, at, row) }
    if direction is :plus_y | :minus_y { floor_is_right(@flat, faces, at, row) }
    if direction is :plus_z | :minus_z { wall_is_right(@flat, faces, false, at, row) }
  }

  row
}

// Turning a layer takes about as long as picking this many rows out of it.
const rows_per_turn = 6

// Returns any row, and prepares no more than is worthwhile for it.
internal inline fn Survey.lone_row(
  edit self,
  chunk: Chunk,
  direction: Direction,
  plane: Inner,
  at: Inner,
) -> Row {
  proved require @is_of(chunk)
  claim @is_of(chunk) and result.is_of(Plane { chunk, direction, at: plane }, at)

  prove has(u64(1) << at, at) by bits
  if direction is :plus_x | :minus_x and @rows_picked[at] < rows_per_turn {
    @rows_picked[at] += 1
    @prepare(chunk, :plus_z, plane, u64(1) << at)
    row = picked_row(@flat, at, plane, direction.front_of(plane))
    proof picked_is_right(@flat, Plane { chunk, direction, at: plane }, at, row)
    return row
  }

  @prepare(chunk, direction, plane, u64(1) << at)
  @row(chunk, direction, plane, at)
}

// Returns a row of faces that look along x from layers that aren't turned, by picking a bit out of
// each of their columns.
simd fn picked_row(layers: [Masks], y: Inner, x: Inner, front: Cell) -> Row {
  require layers.size == 64
  claim is_picked(layers, y, x, front, result)

  layer = layers[y]
  middle = pick(layer.opaque, front)
  faces = exposed(pick(layer.filled, x), pick(layer.differs_x, min(x, front)), middle)
  if faces == 0 {
    return Row { faces, differs_across: 0, differs_along: 0, shading: Shading.new(0, 0, 0) }
  }

  Row {
    faces,
    differs_across: pick(layer.differs_z, x),
    differs_along: pick(layer.differs_y, x),
    shading: Shading.new(
      pick(layers[y - 1].opaque, front),
      middle,
      pick(layers[y + 1].opaque, front),
    ),
  }
}

// Returns bit x of each word of a grid.
inline fn pick(grid: Grid, x: Cell) -> u64 {
  claim every z in 0..64 { has(result, z) == has(grid[z], x) }

  var lanes = [u64(0); 8]
  for v in 0..8 {
    for k in 0..8 {
      lanes[k] |= if grid[8 * v + k] & (u64(1) << x) != 0 { u64(1) << (8 * v + k) } else { 0 }
    }
  }

  var found: u64 = 0
  for k in 0..8 { found |= lanes[k] }
  found
}

// The rows of a floor or a ceiling follow one another along z.
inline fn floor_row(layers: [Masks], y: Inner, z: Inner, front: Int) -> Row {
  require layers.size == 64, front == y - 1 or front == y + 1

  opaque = layers[front].opaque
  Row {
    faces: floor_faces(layers, y, z, front),
    differs_across: layers[y].differs_x[z],
    differs_along: layers[y].differs_z[z],
    shading: Shading.new(opaque[z - 1], opaque[z], opaque[z + 1]),
  }
}

// The rows of a wall follow one another along y.
inline fn wall_row(layers: [Masks], y: Inner, z: Inner, front: Int) -> Row {
  require layers.size == 64, front == z - 1 or front == z + 1

  Row {
    faces: wall_faces(layers[y], z, front),
    differs_across: layers[y].differs_x[z],
    differs_along: layers[y].differs_y[z],
    shading: Shading.new(
      layers[y - 1].opaque[front],
      layers[y].opaque[front],
      layers[y + 1].opaque[front],
    ),
  }
}
