// The spec's rules about faces, in words that claims can use. None of this is compiled, and it
// looks only at a chunk's cells and their light.
part proofs/cover, proofs/greedy, proofs/splits

import masks
import ./chunk { Chunk }
import ./columns { has, inner_bits, same_bits }
import ./directions { Direction }
import ./levels { Levels }
import ./light { Light }
import ./merge { faces_of_runs, runs_within }
import ./quad { Quad }

internal spec fn is_opaque(bits: u16) -> Bool { 0 < bits < 0x8000 }

// Whether the block in a cell shows a face that way. The border's blocks show none.
internal spec fn shows(chunk: Chunk, direction: Direction, x: Int, y: Int, z: Int) -> Bool {
  own = chunk.cell(x, y, z)
  in_front = match direction {
    :plus_x => chunk.cell(x + 1, y, z)
    :minus_x => chunk.cell(x - 1, y, z)
    :plus_y => chunk.cell(x, y + 1, z)
    :minus_y => chunk.cell(x, y - 1, z)
    :plus_z => chunk.cell(x, y, z + 1)
    :minus_z => chunk.cell(x, y, z - 1)
  }

  1 <= x <= 62
    and 1 <= y <= 62
    and 1 <= z <= 62
    and own != 0
    and in_front != own
    and not is_opaque(in_front)
}

// The faces that have one direction, and one position along it. Its rows follow one another along
// a rectangle's height, and a row's bits along its width. An unlit chunk has no `light`.
internal spec data Plane { chunk: Chunk, direction: Direction, at: Int, light: Light? = none }

internal spec fn Plane.is_exposed(self, row: Int, bit: Int) -> Bool {
  match @direction {
    :plus_x | :minus_x => shows(@chunk, @direction, @at, row, bit)
    :plus_y | :minus_y => shows(@chunk, @direction, bit, @at, row)
    :plus_z | :minus_z => shows(@chunk, @direction, bit, row, @at)
  }
}

internal spec fn Plane.cell(self, depth: Int, row: Int, bit: Int) -> u16 {
  match @direction {
    :plus_x | :minus_x => @chunk.cell(depth, row, bit)
    :plus_y | :minus_y => @chunk.cell(bit, depth, row)
    :plus_z | :minus_z => @chunk.cell(bit, row, depth)
  }
}

internal spec fn Plane.block(self, row: Int, bit: Int) -> u16 { @cell(@at, row, bit) }

internal spec fn Plane.front(self) -> Int {
  if @direction is :plus_x | :plus_y | :plus_z { @at + 1 } else { @at - 1 }
}

internal spec fn Plane.is_blocked(self, row: Int, bit: Int) -> Bool {
  opaque

  is_opaque(@cell(@front(), row, bit))
}

// The rule for one corner. Two sides close it off, whatever lies between them.
internal spec fn by_rule(side: Bool, other_side: Bool, between: Bool) -> Int {
  if side and other_side { 3 } else { Int(side) + Int(other_side) + Int(between) }
}

// The darkness of the corner that a face shares with the one at `other_row` and `other_bit`.
internal spec fn Plane.darkness(self, row: Int, bit: Int, other_row: Int, other_bit: Int) -> Int {
  by_rule(
    @is_blocked(row, other_bit),
    @is_blocked(other_row, bit),
    @is_blocked(other_row, other_bit),
  )
}

// All four corners of a face, as a Quad stores them.
internal spec fn Plane.shading(self, row: Int, bit: Int) -> Int {
  opaque

  claim 0 <= result < 256

  @darkness(row, bit, row - 1, bit - 1)
    + 4 * @darkness(row, bit, row - 1, bit + 1)
    + 16 * @darkness(row, bit, row + 1, bit - 1)
    + 64 * @darkness(row, bit, row + 1, bit + 1)
}

// The level in the cell that's in front of a face.
spec fn Plane.in_front(self, levels: Levels, row: Int, bit: Int) -> Int {
  match @direction {
    :plus_x | :minus_x => levels.at(@front(), row, bit)
    :plus_y | :minus_y => levels.at(bit, @front(), row)
    :plus_z | :minus_z => levels.at(bit, row, @front())
  }
}

// The halved sunlight that a face carries.
spec fn Plane.sunlight(self, row: Int, bit: Int) -> Int {
  if @light is some(light) { @in_front(light.sun, row, bit) / 2 } else { 0 }
}

spec fn Plane.lamplight(self, row: Int, bit: Int) -> Int {
  if @light is some(light) { @in_front(light.lamp, row, bit) } else { 0 }
}

// Both of those as one number.
internal spec fn Plane.face_light(self, row: Int, bit: Int) -> Int {
  opaque

  claim 0 <= result < 128 and (result == 0 or @light is not none)

  16 * @sunlight(row, bit) + @lamplight(row, bit)
}

// Whether two faces have the same block and the same light.
internal spec fn Plane.is_alike(self, row: Int, bit: Int, other_row: Int, other_bit: Int) -> Bool {
  @block(row, bit) == @block(other_row, other_bit)
    and @face_light(row, bit) == @face_light(other_row, other_bit)
}

// A face's block, light and shading as one number, or 0 if it's hidden.
internal spec fn Plane.look(self, row: Int, bit: Int) -> Int {
  opaque

  claim 0 <= result < 1 << 31
  claim result == 0 or (1 <= row <= 62 and 1 <= bit <= 62 and 1 <= @at <= 62)

  if @is_exposed(row, bit) {
    32_768 * Int(@block(row, bit)) + 256 * @face_light(row, bit) + @shading(row, bit)
  } else {
    0
  }
}

// The plane, the row and the bit of a rectangle's first face, if it has this direction.
internal spec fn first_face(quad: Quad, direction: Direction) -> (Int, Int, Int) {
  match direction {
    :plus_x | :minus_x => (quad.x() + 1, quad.y() + 1, quad.z() + 1)
    :plus_y | :minus_y => (quad.y() + 1, quad.z() + 1, quad.x() + 1)
    :plus_z | :minus_z => (quad.z() + 1, quad.y() + 1, quad.x() + 1)
  }
}

spec fn covers(quad: Quad, plane: Plane, row: Int, bit: Int) -> Bool {
  opaque

  (at, top, left) = first_face(quad, plane.direction)
  quad.direction_number() == Int(plane.direction)
    and at == plane.at
    and top <= row < top + quad.height()
    and left <= bit < left + quad.width()
}

// Whether one rectangle looks like another, and lies along the whole of its far edge.
spec fn can_join(a: Quad, b: Quad, direction: Direction) -> Bool {
  (at, top, left) = first_face(a, direction)
  a.direction_number() == Int(direction)
    and b.direction_number() == Int(direction)
    and a.block_bits() == b.block_bits()
    and a.shading() == b.shading()
    and a.sunlight() == b.sunlight()
    and a.lamplight() == b.lamplight()
    and ((first_face(b, direction) == (at, top, left + a.width()) and a.height() == b.height())
      or (first_face(b, direction) == (at, top + a.height(), left) and a.width() == b.width()))
}

// Every exposed face is covered by exactly one rectangle, and no other face is covered.
internal proof fn faces_are_covered_once(plane: Plane, row: Int, bit: Int) {
  claim cover_count(chunk_mesh(plane.chunk, plane.light), plane, row, bit)
    == Int(plane.is_exposed(row, bit))

  sides_cover(plane, row, bit, 6)
}

spec fn cover_count(quads: [Quad], plane: Plane, row: Int, bit: Int) -> Int {
  quads.count(quad => covers(quad, plane, row, bit))
}

// Each face under a rectangle has its block, its shading and its light.
internal proof fn merged_faces_match(plane: Plane, row: Int, bit: Int, quad: Quad) {
  require chunk_mesh(plane.chunk, plane.light).has(quad), covers(quad, plane, row, bit)
  claim quad.block_bits() == plane.block(row, bit) and quad.shading() == plane.shading(row, bit)
  claim quad.sunlight() == plane.sunlight(row, bit)
    and quad.lamplight() == plane.lamplight(row, bit)

  from_plane(plane.chunk, plane.light, plane.direction, quad)
  n = place_in(plane, quad)

  // The face is under the plane's nth rectangle.
  covers_by_place(plane, plane, n, row, bit)
  quad_fields(plane, n)
  covered_face(plane, n, row, bit)

  // So it looks like that rectangle's first face.
  same_look(plane, row, bit, plane.row_of(n), plane.bit_of(n))
}

// No two rectangles could be joined into one.
internal proof fn none_can_join(
  chunk: Chunk,
  light: Light?,
  direction: Direction,
  a: Quad,
  b: Quad,
) {
  require chunk_mesh(chunk, light).has(a), chunk_mesh(chunk, light).has(b)
  claim not can_join(a, b, direction)

  if can_join(a, b, direction) {
    plane = Plane { chunk, direction, at: first_face(a, direction).0, light }
    from_plane(chunk, light, direction, a)

    // Rectangles that could be joined are in the same plane.
    from_plane(chunk, light, direction, b)
    quad_fields(plane, place_in(plane, a))
    quad_fields(plane, place_in(plane, b))
    are_apart(plane, place_in(plane, a), place_in(plane, b))
  }
}
