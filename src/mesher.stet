// Meshes a chunk a plane at a time, either afresh or by mending its last mesh.
part proofs/mesher

import masks
import ./block { Block }
import ./changes { Changes, Region, whole_chunk }
import ./chunk { Chunk }
import ./columns { Grid, each_bit, has, widened }
import ./directions { Direction }
import ./light { Light }
import ./merge { Openings, Source, bare_plane, is_bare, is_unpacked, mend_plane, merge_plane }
import ./mesh { Ends, Mesh, Side }
import ./positions { Inner }
import ./quad { Quad }
import ./rules { Plane, chunk_mesh, planes_mesh, sides_mesh }
import ./survey { RowSets, Survey, has_rows_of }

// The working memory for meshing. Keep one for each thread, and use it for every chunk.
pub type Mesher {
  survey: Survey,
  quads: List<Quad>,
  // All the blocks of the chunk that's being meshed, if it's crowded.
  unpacked: List<Block> = [],
}

// Reading a block takes a step for each of its layer's grids. Once a chunk has this many
// rectangles, it's likely to be quicker to unpack them all.
const crowded_count = 20_000

pub fn Mesher.new() -> Mesher { Mesher { survey: Survey.new(), quads: [] } }

// Returns the rectangles that cover a chunk's exposed faces, grouped by direction in the order of
// Direction.all.
pub fn Mesher.mesh(edit self, chunk: Chunk) -> List<Quad> {
  claim result == chunk_mesh(chunk, none)

  _ = @merge_unlit(chunk)

  // The list that grew is kept, so the caller's takes one allocation of the right size.
  copy @quads
}

// Brings a mesh up to date. It has to be a new one, or that of the chunk before its `changes`, and
// before the light changed in the cells `relit`.
internal fn Mesher.update(
  edit self,
  edit mesh: Mesh,
  chunk: Chunk,
  changes: Changes,
  light: read Light? = none,
  relit: Region = Region {},
) {
  if not mesh.sides.is_empty() { return @mend(edit mesh, chunk, changes, light, relit) }
  all_ends = if light is some(lit) { @merge_lit(chunk, lit) } else { @merge_unlit(chunk) }
  if @quads.is_empty() { return }
  mesh.sides.reserve_exact(6)
  var start = 0
  for ends in all_ends {
    mesh.sides.push(Side.new(@quads[start..start + ends[62]], ends))
    start += ends[62]
  }
}

// Each of these two gets its own copy of the code, since even testing for light makes an unlit mesh
// take a third longer.
simd fn Mesher.merge_unlit(edit self, chunk: Chunk) -> [Ends; 6] {
  claim @quads == chunk_mesh(chunk, none)

  @merge_all(chunk, none)
}

simd fn Mesher.merge_lit(edit self, chunk: Chunk, light: Light) -> [Ends; 6] {
  claim @quads == chunk_mesh(chunk, light)

  @merge_all(chunk, light)
}

// Puts all of a chunk's rectangles in `quads`, and returns where each plane ends in its side.
inline fn Mesher.merge_all(edit self, chunk: Chunk, light: read Light?) -> [Ends; 6] {
  claim @quads == chunk_mesh(chunk, light)

  @quads.clear()
  var ends = [[u32(0); 64]; 6]
  if chunk.layers_with_faces() == 0 {
    proof buried_chunk(chunk, light, 6)
    return ends
  }

  @survey.reset()
  @unpacked.clear()
  rows = @survey.rows_with_faces(chunk, whole_chunk)
  @merge_side(chunk, light, rows, :plus_x, edit ends)
  @merge_side(chunk, light, rows, :minus_x, edit ends)
  @merge_side(chunk, light, rows, :plus_y, edit ends)
  @merge_side(chunk, light, rows, :minus_y, edit ends)
  @merge_side(chunk, light, rows, :plus_z, edit ends)
  @merge_side(chunk, light, rows, :minus_z, edit ends)
  ends
}

// This is inlined so that each direction gets its own code, with no tests of the direction in it.
inline fn Mesher.merge_side(
  edit self,
  chunk: Chunk,
  light: read Light?,
  with_faces: RowSets,
  direction: Direction,
  edit ends: [Ends; 6],
) {
  proved require @is_reading(chunk) and has_rows_of(with_faces, chunk, whole_chunk)
  proved require @quads == sides_mesh(chunk, light, Int(direction))
  claim @is_reading(chunk) and @quads == sides_mesh(chunk, light, Int(direction) + 1)

  var openings = Openings {}
  first = @quads.size

  // A side's rectangles are those of its 62 planes, in order.
  proof side_follows(chunk, light, direction)
  for plane in 1..63 {
    invariant @is_reading(chunk)
      and @quads == old @quads + planes_mesh(chunk, light, direction, plane - 1)

    rows = with_faces[Int(direction)][plane]
    proof plane_follows(chunk, light, with_faces, direction, plane)
    if rows != 0 {
      if @quads.size > crowded_count and @unpacked.is_empty() { unpack(chunk, edit @unpacked) }
      @survey.prepare(chunk, direction, plane, rows)
      source = Source { chunk, light, unpacked: @unpacked, direction, plane }
      merge_plane(source, @survey, rows, edit openings, edit @quads)
    }

    ends[Int(direction)][plane] = u32(@quads.size - first)
  }
}

inline fn unpack(chunk: Chunk, edit blocks: List<Block>) {
  proved require blocks.is_empty()
  claim is_unpacked(blocks, chunk)

  for y, layer in chunk.layers {
    invariant blocks.size == 4096 * y

    layer.unpack(edit blocks)
  }
}

simd fn Mesher.mend(
  edit self,
  edit mesh: Mesh,
  chunk: Chunk,
  changes: Changes,
  light: read Light?,
  relit: Region,
) {
  @survey.reset()
  stale = changes.stale_rows(relit, region => @survey.rows_with_faces(chunk, region))

  // An edit's chunk is seldom in the cache, and it's quicker to ask for all its parts at once.
  for direction, side in mesh.sides {
    planes = planes_of(stale[direction])
    if planes != 0 { side.prefetch(planes.trailing_zeros()) }
  }

  each_bit(widened(widened(changes.edits.ys)), y => chunk.layers[y].prefetch())
  @mend_side(edit mesh, chunk, light, stale, :plus_x)
  @mend_side(edit mesh, chunk, light, stale, :minus_x)
  @mend_side(edit mesh, chunk, light, stale, :plus_y)
  @mend_side(edit mesh, chunk, light, stale, :minus_y)
  @mend_side(edit mesh, chunk, light, stale, :plus_z)
  @mend_side(edit mesh, chunk, light, stale, :minus_z)
}

// Replaces all the planes from the first stale one to the last.
inline fn Mesher.mend_side(
  edit self,
  edit mesh: Mesh,
  chunk: Chunk,
  light: read Light?,
  stale: RowSets,
  direction: Direction,
) {
  rows = stale[Int(direction)]
  planes = planes_of(rows)
  if planes == 0 { return }

  edit side = mesh.sides[Int(direction)]
  var openings = Openings {}, ends = [u32(0); 64]
  (first, last) = (planes.trailing_zeros(), planes.bit_width() - 1)
  @quads.clear()
  for plane in first..=last {
    source = Source { chunk, light, unpacked: [], direction, plane }
    mend_plane(
      rows[plane],
      side.plane(plane),
      edit openings,
      edit @quads,
      at => source.lit_row(at, @survey.lone_row(chunk, direction, plane, at)),
      source,
    )

    ends[plane] = u32(@quads.size)
  }

  side.replace_planes(first, last, @quads, ends)
}

// Returns the planes that have any rows in a set.
inline fn planes_of(rows: Grid) -> u64 { masks.bitmask_x64(plane => rows[plane] != 0) }
