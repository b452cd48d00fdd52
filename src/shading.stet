// Darkens the corners of a whole row of faces at once.
//
// A corner is darkened by the three opaque blocks that can touch it in front of its face. The
// fourth place there is straight in front of the face, and is never opaque if the face is exposed.
// So the darkness depends only on the point, and all the faces that meet there can share it.
import ./columns { has }
import ./positions { Inner }
import ./rules { by_rule }

// The darkness of the points along one edge of a row, as its low and high bits. Bit i is the point
// between blocks i - 1 and i.
type Edge { low: u64, high: u64 }

// The near edge has corners 0 and 1 of each face, and the far edge has corners 2 and 3.
internal type Shading { near: Edge, far: Edge }

// Takes the opaque blocks in front of the previous row, this row and the next.
internal inline fn Shading.new(before: u64, middle: u64, after: u64) -> Shading {
  claim every i in 1..63 {
    if not has(middle, i) {
      darkness(result.near, i) == by_rule(has(middle, i - 1), has(before, i), has(before, i - 1))
        and darkness(result.near, i + 1)
          == by_rule(has(middle, i + 1), has(before, i), has(before, i + 1))
        and darkness(result.far, i) == by_rule(has(middle, i - 1), has(after, i), has(after, i - 1))
        and darkness(result.far, i + 1)
          == by_rule(has(middle, i + 1), has(after, i), has(after, i + 1))
    }
  } by bits

  Shading { near: edge_between(before, middle), far: edge_between(middle, after) }
}

// Counts the opaque blocks around each point, except that two on a diagonal count as three.
inline fn edge_between(near: u64, far: u64) -> Edge {
  near_left = near <<% 1
  far_left = far <<% 1
  diagonal = (near_left & far) | (near & far_left)
  Edge {
    low: diagonal | (near_left ^ near ^ far_left ^ far),
    high: diagonal | ((near_left | far) & (near | far_left)),
  }
}

// Returns one face's four corners, as a Quad stores them.
internal inline fn Shading.of_face(self, at: Inner) -> u8 {
  claim result
    == darkness(@near, at)
      + 4 * darkness(@near, at + 1)
      + 16 * darkness(@far, at)
      + 64 * darkness(@far, at + 1) by bits

  // The low bits go in one byte and the high bits in another. Then they're spaced out and woven.
  lows = ((@near.low >> at) & 3) | (((@far.low >> at) & 3) << 4)
  highs = ((@near.high >> at) & 3) | (((@far.high >> at) & 3) << 4)
  pairs = lows | (highs << 8)
  spaced = (pairs | (pairs << 1)) & 0x5555
  u8.wrap(spaced | (spaced >> 7))
}

// Returns the faces whose shading isn't that of the next face in the row.
internal inline fn Shading.differs_across(self) -> u64 {
  claim every i in 1..62 { has(result, i) == (@of_face(i) != @of_face(i + 1)) } by bits

  changes = @near.changes() | @far.changes()
  changes | (changes >> 1)
}

// Returns the faces whose near and far edges differ. Faces in neighboring rows share an edge, so
// they have the same shading exactly when neither is one of these.
internal inline fn Shading.slopes_along(self) -> u64 {
  claim every i in 1..63 { has(result, i) == (@of_face(i) & 15 != @of_face(i) >> 4) } by bits

  changes = (@near.low ^ @far.low) | (@near.high ^ @far.high)
  changes | (changes >> 1)
}

// Returns the points whose darkness isn't that of the next one.
inline fn Edge.changes(self) -> u64 { (@low ^ (@low >> 1)) | (@high ^ (@high >> 1)) }

// A face's shading comes from the opaque blocks that are in front of it and its neighbors.
internal proof fn shading_of_face(before: u64, middle: u64, after: u64, i: Inner) {
  require not has(middle, i)
  claim Shading.new(before, middle, after).of_face(i)
    == by_rule(has(middle, i - 1), has(before, i), has(before, i - 1))
      + 4 * by_rule(has(middle, i + 1), has(before, i), has(before, i + 1))
      + 16 * by_rule(has(middle, i - 1), has(after, i), has(after, i - 1))
      + 64 * by_rule(has(middle, i + 1), has(after, i), has(after, i + 1)) by bits
}

spec fn darkness(edge: Edge, at: Int) -> Int {
  Int(has(edge.low, at)) + 2 * Int(has(edge.high, at))
}
