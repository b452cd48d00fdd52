// Why the planes' rectangles add up to the chunk's mesh.
part of mesher

spec fn Mesher.is_reading(self, chunk: Chunk) -> Bool {
  @survey.is_of(chunk) and (@unpacked.size == 0 or is_unpacked(@unpacked, chunk))
}

proof fn side_follows(chunk: Chunk, light: Light?, direction: Direction) {
  claim sides_mesh(chunk, light, 0).size == 0 and planes_mesh(chunk, light, direction, 0).size == 0
  claim sides_mesh(chunk, light, Int(direction) + 1)
    == sides_mesh(chunk, light, Int(direction)) + planes_mesh(chunk, light, direction, 62)
}

proof fn plane_follows(
  chunk: Chunk,
  light: Light?,
  with_faces: RowSets,
  direction: Direction,
  at: Inner,
) {
  spec plane = Plane { chunk, direction, at, light }
  spec rows = with_faces[Int(direction)][at]

  require has_rows_of(with_faces, chunk, whole_chunk)

  claim planes_mesh(chunk, light, direction, at)
    == planes_mesh(chunk, light, direction, at - 1) + plane.mesh()
  claim every row in 1..63 { has(rows, row) or is_bare(plane, row) }
  claim rows != 0 or plane.mesh().size == 0

  prove every i in 1..63 {
    has(whole_chunk.xs, i) and has(whole_chunk.ys, i) and has(whole_chunk.zs, i)
  } by bits

  prove every row in 1..63 {
    every i in 1..63 {
      if plane.is_exposed(row, i) { has(rows, row) }
    }
  }

  if rows == 0 { bare_plane(plane) }
}

proof fn buried_planes(chunk: Chunk, light: Light?, direction: Direction, count: Int) {
  require every y in 1..63 { chunk.is_buried(y) }
  decreases max(count, 0)
  claim planes_mesh(chunk, light, direction, count).size == 0

  if count > 0 {
    plane = Plane { chunk, direction, at: count, light }
    buried_planes(chunk, light, direction, count - 1)

    bare_plane(plane)
  }
}

proof fn buried_chunk(chunk: Chunk, light: Light?, count: Int) {
  require 0 <= count <= 6, every y in 1..63 { chunk.is_buried(y) }
  decreases count
  claim sides_mesh(chunk, light, count).size == 0

  if count > 0 {
    buried_chunk(chunk, light, count - 1)
    buried_planes(chunk, light, Direction.all[count - 1], 62)
  }
}
