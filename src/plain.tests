// The spec's rules, a face at a time. This looks only at a chunk's blocks, and never at its
// columns.
import ./block { Block }
import ./chunk { Chunk }
import ./quad { Direction, Quad }

pub type Point = (Int, Int, Int)

pub data Face { at: Point, direction: Direction }

pub data Look { block: Block }

pub fn moved(from: Point, step: Point, times: Int = 1) -> Point {
  (from.0 + times * step.0, from.1 + times * step.1, from.2 + times * step.2)
}

fn block_at(chunk: Chunk, at: Point) -> Block { chunk.get(at.0, at.1, at.2) }

fn hides(in_front: Block, block: Block) -> Bool {
  in_front.is_opaque()
    or (in_front.is_glass() and block.is_glass() and in_front.material() == block.material())
}

// Returns the exposed faces in order of y, then z, then x.
pub fn exposed_faces(chunk: Chunk) -> Map<Face, Look> {
  var faces = Map<Face, Look>()
  for y in 0..62 {
    for z in 0..62 {
      for x in 0..62 {
        block = chunk.get(x, y, z)
        if block.is_air() { continue }
        for direction in Direction.all {
          if hides(block_at(chunk, moved((x, y, z), direction.normal)), block) { continue }
          faces[Face { at: (x, y, z), direction }] = Look { block }
        }
      }
    }
  }

  faces
}

// Returns each face under each rectangle, with the look that the rectangle gives it.
pub fn covered_faces(quads: [Quad]) -> List<(Face, Look)> {
  var covered = List<(Face, Look)>()
  for quad in quads {
    direction = quad.direction()
    for row in 0..quad.height() {
      row_start = moved((quad.x(), quad.y(), quad.z()), direction.along, row)
      for column in 0..quad.width() {
        face = Face { at: moved(row_start, direction.across, column), direction }
        covered.push((face, Look { block: quad.block() }))
      }
    }
  }

  covered
}
