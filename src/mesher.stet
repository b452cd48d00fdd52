// Meshes a chunk a plane at a time, either afresh or by mending its last mesh.
import masks
import ./block { Block }
import ./changes { Changes, Region, whole_chunk }
import ./chunk { Chunk }
import ./columns { Inner, each_bit }
import ./merge { Openings, mend_plane, merge_plane }
import ./quad { Direction, Length, Quad }
import ./survey { RowSets, Survey }

// The working memory for meshing. Keep one for each thread, and use it for every chunk.
pub type Mesher { survey: Survey, quads: List<Quad> }

pub fn Mesher.new() -> Mesher { Mesher { survey: Survey.new(), quads: [] } }

// A chunk's rectangles, and where each plane's begin, so that the mesh can be mended. `starts` has
// one more item for the end, or else is empty if there are no rectangles.
internal data Mesh { quads: List<Quad> = [], starts: List<u32> = [] }

const plane_count = 6 * 62

inline fn index_of(direction: Direction, plane: Inner) -> Int { 62 * Int(direction) + plane - 1 }

// Returns the rectangles that cover a chunk's exposed faces, grouped by direction in the order of
// Direction.all.
pub fn Mesher.mesh(edit self, chunk: Chunk) -> List<Quad> { @mesh_afresh(chunk).quads }

// Brings a mesh up to date. It has to be a new one, or that of the chunk before its `changes`.
internal fn Mesher.update(edit self, edit mesh: Mesh, chunk: Chunk, changes: Changes) {
  if mesh.quads.is_empty() { mesh = @mesh_afresh(chunk) } else { @mend(edit mesh, chunk, changes) }
}

simd fn Mesher.mesh_afresh(edit self, chunk: Chunk) -> Mesh {
  if chunk.layers_with_faces() == 0 { return Mesh {} }
  @survey.reset()
  @quads.clear()
  rows = @survey.rows_with_faces(chunk, whole_chunk)
  var starts = List.filled(plane_count + 1, u32(0))
  @add_planes(chunk, rows, :plus_x, edit starts)
  @add_planes(chunk, rows, :minus_x, edit starts)
  @add_planes(chunk, rows, :plus_y, edit starts)
  @add_planes(chunk, rows, :minus_y, edit starts)
  @add_planes(chunk, rows, :plus_z, edit starts)
  @add_planes(chunk, rows, :minus_z, edit starts)

  // The list that grew is kept, so the mesh's takes one allocation of the right size.
  if @quads.is_empty() { Mesh {} } else { Mesh { quads: copy @quads, starts } }
}

// This is inlined so that each direction gets its own code, with no tests of the direction in it.
inline fn Mesher.add_planes(
  edit self,
  chunk: Chunk,
  rows: RowSets,
  direction: Direction,
  edit starts: [u32],
) {
  var openings = Openings {}
  for plane in 1..63 {
    if rows[Int(direction)][plane] != 0 {
      @survey.prepare(chunk, direction, plane, rows[Int(direction)][plane])
      merge_plane(
        rows[Int(direction)][plane],
        edit openings,
        edit @quads,
        at => @survey.row(direction, plane, at),
        (at, start, width, shading) => new_quad(chunk, direction, plane, at, start, width, shading),
      )
    }

    starts[index_of(direction, plane) + 1] = u32(@quads.size)
  }
}

// A mesh that's being copied from an earlier one. All the planes before `next_plane` are done, and
// `copied` of the earlier rectangles were in those.
data Mending { quads: List<Quad>, next_plane: Int = 0, copied: Int = 0 }

// Copies the planes before `end` that are yet to be done, and moves their starts and the next one.
inline fn Mending.keep_planes(edit self, edit mesh: Mesh, end: Int) {
  until = Int(mesh.starts[end])
  shift = u32.wrap(@quads.size - @copied)
  @quads.extend(mesh.quads[@copied..until])
  for edit start in mesh.starts[@next_plane..end + 1] { start = start +% shift }
  (@next_plane, @copied) = (end + 1, until)
}

simd fn Mesher.mend(edit self, edit mesh: Mesh, chunk: Chunk, changes: Changes) {
  @survey.reset()
  stale = changes.stale_rows(region => @survey.rows_with_faces(chunk, region))
  var mending = Mending { quads: @quads.take() }
  mending.quads.clear()
  @mend_planes(edit mesh, edit mending, chunk, stale, :plus_x)
  @mend_planes(edit mesh, edit mending, chunk, stale, :minus_x)
  @mend_planes(edit mesh, edit mending, chunk, stale, :plus_y)
  @mend_planes(edit mesh, edit mending, chunk, stale, :minus_y)
  @mend_planes(edit mesh, edit mending, chunk, stale, :plus_z)
  @mend_planes(edit mesh, edit mending, chunk, stale, :minus_z)
  if mending.next_plane > 0 {
    mending.keep_planes(edit mesh, plane_count)
    mesh.quads.clear()
    mesh.quads.reserve_exact(mending.quads.size)
    mesh.quads.extend(mending.quads)
  }

  @quads = mending.quads
}

inline fn Mesher.mend_planes(
  edit self,
  edit mesh: Mesh,
  edit mending: Mending,
  chunk: Chunk,
  stale: RowSets,
  direction: Direction,
) {
  var openings = Openings {}
  rows = stale[Int(direction)]
  each_bit(masks.bitmask_x64(plane => rows[plane] != 0), plane => {
    index = index_of(direction, plane)
    mending.keep_planes(edit mesh, index)
    end = Int(mesh.starts[index + 1])
    mend_plane(
      rows[plane],
      mesh.quads[mending.copied..end],
      edit openings,
      edit mending.quads,
      at => {
        @survey.prepare(chunk, direction, plane, u64(1) << at)
        @survey.row(direction, plane, at)
      },
      (at, start, width, shading) => new_quad(chunk, direction, plane, at, start, width, shading),
      quad => place_of(quad, direction),
    )

    mending.copied = end
  })
}

// Returns a rectangle that's one row high.
inline fn new_quad(
  chunk: Chunk,
  direction: Direction,
  plane: Inner,
  at: Inner,
  start: Inner,
  width: Length,
  shading: u8,
) -> Quad {
  (x, y, z) = match direction {
    :plus_x | :minus_x => (plane, at, start)
    :plus_y | :minus_y => (start, plane, at)
    :plus_z | :minus_z => (start, at, plane)
  }

  Quad.new(x - 1, y - 1, z - 1, width, 1, direction, chunk.layers[y].get(x, z), shading)
}

// Returns a rectangle's first row, and its first bit in that row.
inline fn place_of(quad: Quad, direction: Direction) -> (Inner, Inner) {
  match direction {
    :plus_x | :minus_x => (quad.y() + 1, quad.z() + 1)
    :plus_y | :minus_y => (quad.z() + 1, quad.x() + 1)
    :plus_z | :minus_z => (quad.y() + 1, quad.x() + 1)
  }
}
