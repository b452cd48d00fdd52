// The rectangles of the greedy method, as a model for claims. None of this is compiled.
//
// The mesher is proved to return just these, and these are proved to keep the spec's rules. So a
// reader who wants to know what's promised can skip the model.
part of rules

// Whether a face is the first of a rectangle.
internal spec fn Plane.begins(self, row: Int, bit: Int) -> Bool {
  @starts(row, bit) and not @grows(row, bit)
}

// The row just after the rectangle that has a run here.
internal spec fn Plane.end(self, row: Int, bit: Int) -> Int {
  opaque

  decreases max(63 - row, 0)
  claim row < result and (result <= 63 or row >= 63)
  claim every at in row + 1..result { @grows(at, bit) }
  claim result >= 63 or not @grows(result, bit)

  if row < 62 and @grows(row + 1, bit) { @end(row + 1, bit) } else { row + 1 }
}

// The first row of that rectangle.
internal spec fn Plane.top(self, row: Int, bit: Int) -> Int {
  opaque

  decreases max(row, 0)
  claim result <= row and (result <= 0 or not @grows(result, bit))
  claim every at in result + 1..row + 1 { @grows(at, bit) }

  if row > 0 and @grows(row, bit) { @top(row - 1, bit) } else { row }
}

// The first faces of the rectangles, up to one place. A face's key is 64 * row + bit.
spec fn Plane.keys(self, limit: Int) -> [Int] {
  opaque

  decreases max(limit, 0)

  if limit <= 0 { return [] }
  key = limit - 1
  if @begins(key / 64, key % 64) { @keys(key) + [key] } else { @keys(key) }
}

// The number of rectangles that begin before a face.
internal spec fn Plane.count(self, row: Int, bit: Int) -> Int {
  opaque

  claim result >= 0

  @keys(64 * row + bit).size
}

internal spec fn Plane.total(self) -> Int { @count(63, 0) }

// The first row of the rectangle at a place in the plane's list.
internal spec fn Plane.row_of(self, n: Int) -> Int {
  opaque

  (@keys(64 * 63).get(n) else 0) / 64
}

internal spec fn Plane.bit_of(self, n: Int) -> Int {
  opaque

  (@keys(64 * 63).get(n) else 0) % 64
}

internal spec fn Plane.end_of(self, n: Int) -> Int { @end(@row_of(n), @bit_of(n)) }

// The place of the rectangle that has a run here.
internal spec fn Plane.owner(self, row: Int, bit: Int) -> Int { @count(@top(row, bit), bit) }

internal spec fn Plane.rectangle(self, row: Int, bit: Int, height: Int) -> Quad {
  width = @width(row, bit)
  if not (1 <= @at <= 62
      and 1 <= row <= 62
      and 1 <= bit <= 62
      and width <= 62
      and 1 <= height <= 62) {
    return Quad.packed(0, 0, 0, 1, 1, :plus_x, 0, 0, 0)
  }

  (x, y, z) = match @direction {
    :plus_x | :minus_x => (@at, row, bit)
    :plus_y | :minus_y => (bit, @at, row)
    :plus_z | :minus_z => (bit, row, @at)
  }

  Quad.packed(
    x - 1,
    y - 1,
    z - 1,
    width,
    height,
    @direction,
    @block(row, bit),
    u8(@shading(row, bit)),
    @face_light(row, bit),
  )
}

internal spec fn Plane.quad(self, n: Int) -> Quad {
  opaque

  @rectangle(@row_of(n), @bit_of(n), @end_of(n) - @row_of(n))
}

// The plane's rectangles, in order of their first rows and then their first bits.
internal spec fn Plane.mesh(self) -> [Quad] {
  opaque

  claim result.size == @total() and every n in 0..result.size { result[n] == @quad(n) }

  range_list(0, @total()).map(n => @quad(n))
}

proof fn keys_grow(plane: Plane, low: Int, high: Int) {
  require low <= high
  decreases high - low
  claim plane.keys(low).size <= plane.keys(high).size
  claim every n in 0..plane.keys(low).size { plane.keys(high)[n] == plane.keys(low)[n] }

  if low < high { keys_grow(plane, low, high - 1) }
}

proof fn key_at(plane: Plane, limit: Int, n: Int) {
  spec key = plane.keys(limit)[n]

  require 0 <= n < plane.keys(limit).size
  decreases max(limit, 0)

  claim 0 <= key < limit and plane.begins(key / 64, key % 64) and plane.keys(key).size == n

  if n < plane.keys(limit - 1).size { key_at(plane, limit - 1, n) }
}

internal proof fn count_steps(plane: Plane, row: Int, bit: Int) {
  require 0 <= row, 0 <= bit < 64
  claim plane.count(row, bit + 1) == plane.count(row, bit) + Int(plane.begins(row, bit))
  claim plane.count(row, 64) == plane.count(row + 1, 0) and plane.count(0, 0) == 0
}

internal proof fn count_grows(plane: Plane, row: Int, bit: Int, later_row: Int, later_bit: Int) {
  claim if 64 * row + bit <= 64 * later_row + later_bit {
    plane.count(row, bit) <= plane.count(later_row, later_bit)
  }

  if 64 * row + bit <= 64 * later_row + later_bit {
    keys_grow(plane, 64 * row + bit, 64 * later_row + later_bit)
  }
}

// The rectangle at a place in the list begins where it says.
internal proof fn listed(plane: Plane, n: Int) {
  spec (row, bit) = (plane.row_of(n), plane.bit_of(n))

  require 0 <= n < plane.total()

  claim plane.begins(row, bit) and plane.count(row, bit) == n
  claim 1 <= row <= 62 and 1 <= bit and bit + plane.width(row, bit) <= 63 and 1 <= plane.at <= 62

  key_at(plane, 64 * 63, n)
  run_is_uniform(plane, row, bit)
}

// Each rectangle that begins is in the list.
internal proof fn found(plane: Plane, row: Int, bit: Int) {
  spec n = plane.count(row, bit)

  require plane.begins(row, bit)

  claim n < plane.total() and plane.row_of(n) == row and plane.bit_of(n) == bit

  run_is_uniform(plane, row, bit)
  unfold plane.keys(64 * row + bit + 1)
  keys_grow(plane, 64 * row + bit + 1, 64 * 63)
}

// The list is in order.
internal proof fn is_before(plane: Plane, n: Int, row: Int, bit: Int) {
  require 0 <= n < plane.total()
  claim (n < plane.count(row, bit)) == (64 * plane.row_of(n) + plane.bit_of(n) < 64 * row + bit)
  claim 1 <= plane.row_of(n) <= 62 and 1 <= plane.bit_of(n) <= 62

  listed(plane, n)
  count_grows(plane, row, bit, plane.row_of(n), plane.bit_of(n))
  count_grows(plane, plane.row_of(n), plane.bit_of(n) + 1, row, bit)
}

// Each run belongs to a rectangle.
internal proof fn has_owner(plane: Plane, row: Int, bit: Int) {
  spec n = plane.owner(row, bit)

  require plane.starts(row, bit)

  claim 0 <= n < plane.count(row + 1, 0) and n < plane.total() and plane.bit_of(n) == bit
  claim plane.row_of(n) == plane.top(row, bit) and plane.end_of(n) == plane.end(row, bit)

  top = plane.top(row, bit)
  run_is_uniform(plane, row, bit)
  if top < row { growing_run(plane, top + 1, bit) }
  found(plane, top, bit)
  is_before(plane, n, row + 1, 0)
}

// A rectangle has a run in each of its rows, and they're all alike.
internal proof fn owns(plane: Plane, n: Int, row: Int) {
  spec (top, bit) = (plane.row_of(n), plane.bit_of(n))

  require 0 <= n < plane.total(), top <= row < plane.end_of(n)
  decreases row - top

  claim plane.starts(row, bit) and plane.top(row, bit) == top and plane.owner(row, bit) == n
  claim plane.width(row, bit) == plane.width(top, bit)
    and plane.look(row, bit) == plane.look(top, bit)

  listed(plane, n)
  if row > top {
    owns(plane, n, row - 1)
    growing_run(plane, row, bit)
  }
}

// The rectangles of a direction's first planes.
internal spec fn planes_mesh(
  chunk: Chunk,
  light: Light?,
  direction: Direction,
  count: Int,
) -> [Quad] {
  opaque

  decreases max(count, 0)

  if count <= 0 {
    []
  } else {
    planes_mesh(chunk, light, direction, count - 1)
      + Plane { chunk, direction, at: count, light }.mesh()
  }
}

// The rectangles of the first directions.
internal spec fn sides_mesh(chunk: Chunk, light: Light?, count: Int) -> [Quad] {
  opaque

  decreases max(count, 0)

  if count <= 0 or count > 6 {
    []
  } else {
    sides_mesh(chunk, light, count - 1) + planes_mesh(chunk, light, Direction.all[count - 1], 62)
  }
}

internal spec fn chunk_mesh(chunk: Chunk, light: Light?) -> [Quad] { sides_mesh(chunk, light, 6) }
