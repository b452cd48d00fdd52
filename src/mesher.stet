// Finds a chunk's exposed faces, and merges them a plane at a time.
//
// A plane is all the faces that have one direction and one position along it. Each of its rows has
// to be one word. Columns run along x, so that's already so for the faces that look along y or z.
// For those that look along x, the layers that have any are first turned to exchange x and z.
import ./changes { Changes }
import ./chunk { Chunk }
import ./columns { Grid, Inner, each_bit, exposed, exposed_to_next, exposed_to_previous, transpose }
import ./layer { Layer, Masks }
import ./merge { Openings, Row, merge_plane }
import ./quad { Direction, Quad }
import ./shading { Shading }

// The working memory for meshing. Keep one for each thread, and use it for every chunk.
pub type Mesher { flat: List<Masks>, turned: List<Masks>, quads: List<Quad> }
  where flat.size == 64 and turned.size == 64

pub fn Mesher.new() -> Mesher {
  Mesher { flat: List.filled(64, Masks {}), turned: List.filled(64, Masks {}), quads: [] }
}

// A chunk's rectangles, kept so that the next mesh only has to redo what has changed. Those of
// plane p in direction d begin at starts[62 * d + p - 1], and one more item has the end.
internal data Mesh { quads: List<Quad> = [], starts: List<u32> = [] }

const plane_count = 6 * 62

// Returns the rectangles that cover a chunk's exposed faces, grouped by direction in the order of
// Direction.all.
pub fn Mesher.mesh(edit self, chunk: Chunk) -> List<Quad> {
  var mesh = Mesh {}
  @update(edit mesh, chunk, Changes {})
  mesh.quads
}

// Brings a mesh up to date. It has to be a new one, or that of the chunk before its `changes`.
internal fn Mesher.update(edit self, edit mesh: Mesh, chunk: Chunk, changes: Changes) {
  busy = layers_with_faces(chunk.layers)
  needed = busy | (busy <<% 1) | (busy >> 1)
  for y in 0..64 {
    if (needed >> y) & 1 == 1 {
      chunk.layers[y].find_masks(chunk.layers[min(y + 1, 63)], edit @flat[y])
    }
  }

  rows = rows_with_faces(@flat, busy)
  turn_layers(@flat, rows, edit @turned)
  @quads.clear()
  var starts = List.filled(plane_count + 1, u32(0))
  add_quads(chunk, @flat, @turned, rows, mesh, changes, edit @quads, edit starts)
  starts[plane_count] = u32(@quads.size)

  // The list that grew is kept, so the mesh's takes one allocation of the right size.
  mesh = if @quads.is_empty() { Mesh {} } else { Mesh { quads: copy @quads, starts } }
}

// Returns the layers that could have exposed faces, which is all but air and buried rock or water.
fn layers_with_faces(layers: [Layer]) -> u64 {
  require layers.size == 64

  var found: u64 = 0
  for y in 1..63 {
    is_hidden = layers[y].only_block() is some(block)
      and (block.is_air() or (layers[y - 1].only_block() == block == layers[y + 1].only_block()))
    found |= u64(Int(not is_hidden)) << y
  }

  found
}

// For each direction, a word for each plane, with a bit for each row that has an exposed face. Most
// of a chunk is usually rock or sky, and this lets the rest of the work skip it.
type RowSets = [Grid; 6]

simd fn rows_with_faces(layers: [Masks], busy: u64) -> RowSets {
  require layers.size == 64

  var rows = [[u64(0); 64]; 6]
  each_bit(busy, y => {
    layer = layers[y]
    var plus_x: u64 = 0, minus_x: u64 = 0
    for z in 1..63 {
      plus_x |= exposed_to_next(layer.filled[z], layer.differs_x[z], layer.opaque[z])
      minus_x |= exposed_to_previous(layer.filled[z], layer.differs_x[z], layer.opaque[z])
    }

    rows[Int(Direction.plus_x)][y] = plus_x
    rows[Int(Direction.minus_x)][y] = minus_x
    rows[Int(Direction.plus_y)][y] = nonempty_columns(z => floor_faces(layers, y, z, y + 1))
    rows[Int(Direction.minus_y)][y] = nonempty_columns(z => floor_faces(layers, y, z, y - 1))
    rows[Int(Direction.plus_z)][y] = nonempty_columns(z => wall_faces(layer, z, z + 1))
    rows[Int(Direction.minus_z)][y] = nonempty_columns(z => wall_faces(layer, z, z - 1))
  })

  // A layer is one plane of floors, but it has a row in every plane of walls.
  for direction in [Direction.plus_x, :minus_x, :plus_z, :minus_z] {
    transpose(edit rows[Int(direction)])
  }

  rows
}

inline fn nonempty_columns(column_at: fn(Inner) -> u64) -> u64 {
  var found: u64 = 0
  for z in 1..63 {
    found |= if column_at(z) != 0 { u64(1) << z } else { 0 }
  }

  found
}

// Exchanges x and z in the layers that have faces that look along x. The rest of `turned` is
// left over from earlier chunks, and is never read.
fn turn_layers(layers: [Masks], rows: RowSets, edit turned: [Masks]) {
  require layers.size == 64, turned.size == 64

  var with_faces: u64 = 0
  for x in 0..64 {
    with_faces |= rows[Int(Direction.plus_x)][x] | rows[Int(Direction.minus_x)][x]
  }

  each_bit(with_faces, y => {
    turn(layers[y].filled, edit turned[y].filled)
    turn(layers[y].differs_x, edit turned[y].differs_z)
    turn(layers[y].differs_y, edit turned[y].differs_y)
    turn(layers[y].differs_z, edit turned[y].differs_x)
  })

  // Corners are darkened by the layers above and below too, which may be in the border.
  shading_layers = with_faces | (with_faces <<% 1) | (with_faces >> 1)
  for y in 0..64 {
    if (shading_layers >> y) & 1 == 1 { turn(layers[y].opaque, edit turned[y].opaque) }
  }
}

inline fn turn(from: Grid, edit to: Grid) {
  to = from
  transpose(edit to)
}

simd fn add_quads(
  chunk: Chunk,
  flat: [Masks],
  turned: [Masks],
  rows: RowSets,
  earlier: Mesh,
  changes: Changes,
  edit quads: List<Quad>,
  edit starts: [u32],
) {
  require flat.size == 64, turned.size == 64

  add_planes(chunk, turned, rows, :plus_x, earlier, changes, edit quads, edit starts)
  add_planes(chunk, turned, rows, :minus_x, earlier, changes, edit quads, edit starts)
  add_planes(chunk, flat, rows, :plus_y, earlier, changes, edit quads, edit starts)
  add_planes(chunk, flat, rows, :minus_y, earlier, changes, edit quads, edit starts)
  add_planes(chunk, flat, rows, :plus_z, earlier, changes, edit quads, edit starts)
  add_planes(chunk, flat, rows, :minus_z, earlier, changes, edit quads, edit starts)
}

// This is inlined so that each direction gets its own code, with no tests of the direction in it.
inline fn add_planes(
  chunk: Chunk,
  layers: [Masks],
  rows: RowSets,
  direction: Direction,
  earlier: Mesh,
  changes: Changes,
  edit quads: List<Quad>,
  edit starts: [u32],
) {
  require layers.size == 64

  var openings = Openings {}
  stale = changes.stale_planes(direction)
  for plane in 1..63 {
    index = 62 * Int(direction) + plane - 1
    starts[index] = u32(quads.size)
    if not earlier.starts.is_empty() and (stale >> plane) & 1 == 0 {
      quads.extend(earlier.quads[earlier.starts[index]..earlier.starts[index + 1]])
      continue
    }

    front = if direction is :plus_x | :plus_y | :plus_z { plane + 1 } else { plane - 1 }
    merge_plane(
      rows[Int(direction)][plane],
      edit openings,
      edit quads,
      at => if direction is :plus_y | :minus_y {
        floor_row(layers, plane, at, front)
      } else {
        wall_row(layers, at, plane, front)
      },
      (at, start, width, shading) => {
        (x, y, z) = match direction {
          :plus_x | :minus_x => (plane, at, start)
          :plus_y | :minus_y => (start, plane, at)
          :plus_z | :minus_z => (start, at, plane)
        }

        Quad.new(x - 1, y - 1, z - 1, width, 1, direction, chunk.layers[y].get(x, z), shading)
      },
    )
  }
}

// The rows of a floor or a ceiling follow one another along z.
inline fn floor_row(layers: [Masks], y: Inner, z: Inner, front: Int) -> Row {
  require layers.size == 64, front == y - 1 or front == y + 1

  opaque = layers[front].opaque
  Row {
    faces: floor_faces(layers, y, z, front),
    differs_across: layers[y].differs_x[z],
    differs_along: layers[y].differs_z[z],
    shading: Shading.new(opaque[z - 1], opaque[z], opaque[z + 1]),
  }
}

// The rows of a wall follow one another along y.
inline fn wall_row(layers: [Masks], y: Inner, z: Inner, front: Int) -> Row {
  require layers.size == 64, front == z - 1 or front == z + 1

  Row {
    faces: wall_faces(layers[y], z, front),
    differs_across: layers[y].differs_x[z],
    differs_along: layers[y].differs_y[z],
    shading: Shading.new(
      layers[y - 1].opaque[front],
      layers[y].opaque[front],
      layers[y + 1].opaque[front],
    ),
  }
}

// The faces that the column at (y, z) shows to the one above or below it, in the layer `front`.
inline fn floor_faces(layers: [Masks], y: Inner, z: Inner, front: Int) -> u64 {
  require layers.size == 64, front == y - 1 or front == y + 1

  exposed(layers[y].filled[z], layers[min(y, front)].differs_y[z], layers[front].opaque[z])
}

// The faces that column z of a layer shows to the column `front` beside it.
inline fn wall_faces(layer: Masks, z: Inner, front: Int) -> u64 {
  require front == z - 1 or front == z + 1

  exposed(layer.filled[z], layer.differs_z[min(z, front)], layer.opaque[front])
}
