// Why the greedy method's rectangles keep the rules.
part of rules

internal proof fn same_look(plane: Plane, row: Int, bit: Int, other_row: Int, other_bit: Int) {
  claim (plane.look(row, bit) != 0) == plane.is_exposed(row, bit)
  claim (plane.look(row, bit) != 0 and plane.look(row, bit) == plane.look(other_row, other_bit))
    == (plane.is_exposed(row, bit)
      and plane.is_exposed(other_row, other_bit)
      and plane.is_alike(row, bit, other_row, other_bit)
      and plane.shading(row, bit) == plane.shading(other_row, other_bit))
}

internal proof fn quad_fields(plane: Plane, n: Int) {
  spec (quad, row, bit) = (plane.quad(n), plane.row_of(n), plane.bit_of(n))

  require 0 <= n < plane.total()

  claim quad.direction_number() == Int(plane.direction)
  claim first_face(quad, plane.direction) == (plane.at, row, bit)
  claim quad.width() == plane.width(row, bit) and quad.height() == plane.end_of(n) - row
  claim quad.block_bits() == plane.block(row, bit) and quad.shading() == plane.shading(row, bit)
  claim quad.sunlight() == plane.face_light(row, bit) / 16
    and quad.lamplight() == plane.face_light(row, bit) % 16

  listed(plane, n)
}

spec fn Plane.is_under(self, n: Int, row: Int, bit: Int) -> Bool {
  @row_of(n) <= row < @end_of(n) and @bit_of(n) <= bit < @bit_of(n) + @width(@row_of(n), @bit_of(n))
}

proof fn covers_by_place(own: Plane, plane: Plane, n: Int, row: Int, bit: Int) {
  require 0 <= n < own.total()
  claim covers(own.quad(n), plane, row, bit)
    == (own.direction == plane.direction and own.at == plane.at and own.is_under(n, row, bit))

  quad_fields(own, n)
}

// The start of the run that a face is in.
spec fn Plane.start_of(self, row: Int, bit: Int) -> Int {
  opaque

  decreases max(bit, 0)
  claim result <= bit and not @links(row, result - 1)
  claim every i in result..bit { @links(row, i) }

  if bit > 0 and @links(row, bit - 1) { @start_of(row, bit - 1) } else { bit }
}

// Only one rectangle can cover a face, and the face looks like it.
proof fn covered_face(plane: Plane, n: Int, row: Int, bit: Int) {
  require 0 <= n < plane.total(), plane.is_under(n, row, bit)
  claim plane.look(row, bit) != 0
    and plane.look(row, bit) == plane.look(plane.row_of(n), plane.bit_of(n))
  claim n == plane.owner(row, plane.start_of(row, bit))

  owns(plane, n, row)
  run_is_uniform(plane, row, plane.bit_of(n))
  split_at(plane, row, plane.bit_of(n))
}

proof fn exposed_face(plane: Plane, row: Int, bit: Int) {
  spec start = plane.start_of(row, bit)
  spec n = plane.owner(row, start)

  require plane.look(row, bit) != 0

  claim 0 <= n < plane.total() and plane.is_under(n, row, bit)

  split_at(plane, row, start)
  has_owner(plane, row, start)
  owns(plane, n, row)
}

proof fn first_cover(own: Plane, plane: Plane, row: Int, bit: Int, count: Int) {
  spec is_covered =
    own.direction == plane.direction and own.at == plane.at and own.look(row, bit) != 0

  require 0 <= count <= own.total()
  decreases count

  claim cover_count(own.mesh()[..count], plane, row, bit)
    == Int(is_covered and own.owner(row, own.start_of(row, bit)) < count)

  if is_covered { exposed_face(own, row, bit) }
  if count > 0 {
    first_cover(own, plane, row, bit, count - 1)
    covers_by_place(own, plane, count - 1, row, bit)
    if own.is_under(count - 1, row, bit) { covered_face(own, count - 1, row, bit) }
  }
}

proof fn planes_cover(plane: Plane, direction: Direction, row: Int, bit: Int, count: Int) {
  decreases max(count, 0)
  claim cover_count(planes_mesh(plane.chunk, plane.light, direction, count), plane, row, bit)
    == Int(direction == plane.direction and plane.at <= count and plane.look(row, bit) != 0)

  if count > 0 {
    own = Plane { chunk: plane.chunk, direction, at: count, light: plane.light }
    planes_cover(plane, direction, row, bit, count - 1)
    first_cover(own, plane, row, bit, own.total())
    if own.look(row, bit) != 0 { exposed_face(own, row, bit) }
  }
}

proof fn sides_cover(plane: Plane, row: Int, bit: Int, count: Int) {
  require 0 <= count <= 6
  decreases count
  claim cover_count(sides_mesh(plane.chunk, plane.light, count), plane, row, bit)
    == Int(Int(plane.direction) < count and plane.is_exposed(row, bit))

  same_look(plane, row, bit, row, bit)
  if count > 0 {
    sides_cover(plane, row, bit, count - 1)
    planes_cover(plane, Direction.all[count - 1], row, bit, 62)
  }
}

spec fn place_in(plane: Plane, quad: Quad) -> Int {
  plane.count(first_face(quad, plane.direction).1, first_face(quad, plane.direction).2)
}

// Whether a rectangle is in the list of the plane that it lies in.
spec fn is_listed(chunk: Chunk, light: Light?, direction: Direction, quad: Quad) -> Bool {
  opaque

  plane = Plane { chunk, direction, at: first_face(quad, direction).0, light }
  quad.direction_number() != Int(direction)
    or (place_in(plane, quad) < plane.total() and quad == plane.quad(place_in(plane, quad)))
}

proof fn planes_are_listed(
  chunk: Chunk,
  light: Light?,
  own: Direction,
  direction: Direction,
  count: Int,
) {
  decreases max(count, 0)
  claim every quad in planes_mesh(chunk, light, own, count) {
    is_listed(chunk, light, direction, quad)
  }

  if count > 0 {
    plane = Plane { chunk, direction: own, at: count, light }
    planes_are_listed(chunk, light, own, direction, count - 1)
    prove every n in 0..plane.total() { is_listed(chunk, light, direction, plane.quad(n)) } by {
      listed(plane, n)
    }
  }
}

proof fn sides_are_listed(chunk: Chunk, light: Light?, direction: Direction, count: Int) {
  require 0 <= count <= 6
  decreases count
  claim every quad in sides_mesh(chunk, light, count) { is_listed(chunk, light, direction, quad) }

  if count > 0 {
    sides_are_listed(chunk, light, direction, count - 1)
    planes_are_listed(chunk, light, Direction.all[count - 1], direction, 62)
  }
}

proof fn from_plane(chunk: Chunk, light: Light?, direction: Direction, quad: Quad) {
  spec plane = Plane { chunk, direction, at: first_face(quad, direction).0, light }

  require chunk_mesh(chunk, light).has(quad), quad.direction_number() == Int(direction)

  claim place_in(plane, quad) < plane.total() and quad == plane.quad(place_in(plane, quad))

  sides_are_listed(chunk, light, direction, 6)
}

// Of two rectangles that look alike, the second would have been part of the first.
proof fn are_apart(plane: Plane, n: Int, m: Int) {
  spec (row, bit, other_row, other_bit) =
    (plane.row_of(n), plane.bit_of(n), plane.row_of(m), plane.bit_of(m))
  spec width = plane.width(row, bit)

  require 0 <= n < plane.total(), 0 <= m < plane.total()
  require plane.is_alike(row, bit, other_row, other_bit),
    plane.shading(row, bit) == plane.shading(other_row, other_bit)

  claim not (other_row == row and other_bit == bit + width)
  claim not (other_row == plane.end_of(n)
    and other_bit == bit
    and plane.width(other_row, bit) == width)

  listed(plane, n)
  listed(plane, m)
  run_is_uniform(plane, row, bit)
  run_is_uniform(plane, other_row, other_bit)
  if other_row == row and other_bit == bit + width { split_at(plane, row, other_bit - 1) }

  if other_row == plane.end_of(n) and other_bit == bit and plane.width(other_row, bit) == width {
    owns(plane, n, other_row - 1)
    run_is_uniform(plane, other_row - 1, bit)
    run_grows(plane, other_row, bit)
  }
}
