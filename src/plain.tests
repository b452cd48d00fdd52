// The spec's rules, a face at a time. This looks only at a chunk's blocks and light, and never at
// its columns.
import ./block { Block }
import ./chunk { Chunk }
import ./directions { Direction }
import ./quad { Quad }

pub type Point = (Int, Int, Int)

pub data Face { at: Point, direction: Direction }

pub data Look { block: Block, darkness: List<Int>, sunlight: Int, lamplight: Int }

pub fn moved(from: Point, step: Point, times: Int = 1) -> Point {
  (from.0 + times * step.0, from.1 + times * step.1, from.2 + times * step.2)
}

fn block_at(chunk: Chunk, at: Point) -> Block { chunk.get(at.0, at.1, at.2) }

fn hides(in_front: Block, block: Block) -> Bool {
  in_front.is_opaque()
    or (in_front.is_glass() and block.is_glass() and in_front.material() == block.material())
}

const corners = [0, 1, 2, 3]

fn darkness(chunk: Chunk, face: Face, corner: Int) -> Int {
  columns = if corner % 2 == 0 { -1 } else { 1 }
  rows = if corner < 2 { -1 } else { 1 }
  side = is_opaque_in_front(chunk, face_from(face, columns, 0))
  other_side = is_opaque_in_front(chunk, face_from(face, 0, rows))
  between = is_opaque_in_front(chunk, face_from(face, columns, rows))
  if side and other_side { 3 } else { Int(side) + Int(other_side) + Int(between) }
}

fn is_opaque_in_front(chunk: Chunk, face: Face) -> Bool {
  block_at(chunk, moved(face.at, face.direction.normal)).is_opaque()
}

// Returns the exposed faces in order of y, then z, then x. `light_at` returns a cell's sunlight and
// lamplight.
pub fn exposed_faces(chunk: Chunk, light_at: fn(Point) -> (Int, Int)) -> Map<Face, Look> {
  var faces = Map<Face, Look>()
  for y in 0..62 {
    for z in 0..62 {
      for x in 0..62 {
        block = chunk.get(x, y, z)
        if block.is_air() { continue }
        for direction in Direction.all {
          if hides(block_at(chunk, moved((x, y, z), direction.normal)), block) { continue }
          face = Face { at: (x, y, z), direction }
          (sunlight, lamplight) = light_at(moved(face.at, direction.normal))
          faces[face] = Look {
            block,
            darkness: corners.map(at => darkness(chunk, face, at)),
            sunlight: sunlight / 2,
            lamplight,
          }
        }
      }
    }
  }

  faces
}

// Returns each face under each rectangle, with the look that the rectangle gives it.
pub fn covered_faces(quads: [Quad]) -> List<(Face, Look)> {
  var covered = List<(Face, Look)>()
  for quad in quads {
    for row in 0..quad.height() {
      for column in 0..quad.width() {
        covered.push((face_from(first_face(quad), column, row), look_of(quad)))
      }
    }
  }

  covered
}

// The textbook greedy mesher. From the first face that's left, it makes a rectangle as wide as it
// can, and then as tall as it can.
pub fn greedy_mesh(faces: Map<Face, Look>) -> List<Quad> {
  var left = copy faces, quads = List<Quad>()
  for first, look in faces {
    if not left.has(first) { continue }
    var width = 1, height = 1
    while left.get(face_from(first, width, 0)) == look { width += 1 }
    while is_row_left(left, face_from(first, 0, height), width, look) { height += 1 }
    for row in 0..height {
      for column in 0..width { _ = left.swap_remove(face_from(first, column, row)) }
    }

    (x, y, z) = first.at
    shading = corners.sum(corner => look.darkness[corner] * 4.pow(corner))
    light = 16 * look.sunlight + look.lamplight
    quads.push(Quad.new(x, y, z, width, height, first.direction, look.block, u8(shading), light))
  }

  quads
}

fn is_row_left(left: Map<Face, Look>, first: Face, width: Int, look: Look) -> Bool {
  every column in 0..width { left.get(face_from(first, column, 0)) == look }
}

fn face_from(first: Face, columns: Int, rows: Int) -> Face {
  direction = first.direction
  Face { at: moved(moved(first.at, direction.across, columns), direction.along, rows), direction }
}

// Whether two rectangles that look the same share the whole of an edge.
pub fn has_joinable_pair(quads: [Quad]) -> Bool {
  by_first_face = Map.of(quads, quad => (first_face(quad), quad))
  quads.any(quad => {
    beside = by_first_face.get(face_from(first_face(quad), quad.width(), 0))
    beyond = by_first_face.get(face_from(first_face(quad), 0, quad.height()))
    (beside is some(next) and look_of(next) == look_of(quad) and next.height() == quad.height())
      or (beyond is some(next) and look_of(next) == look_of(quad) and next.width() == quad.width())
  })
}

fn first_face(quad: Quad) -> Face {
  Face { at: (quad.x(), quad.y(), quad.z()), direction: quad.direction() }
}

fn look_of(quad: Quad) -> Look {
  Look {
    block: quad.block(),
    darkness: corners.map(corner => quad.darkness(corner)),
    sunlight: quad.sunlight(),
    lamplight: quad.lamplight(),
  }
}
