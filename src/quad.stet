// A rectangle of merged faces, packed into one word.
import ./block { Block }
import ./directions { Direction }
import ./positions { Coordinate, chunk_size }

// The number of faces along one edge of a rectangle.
pub type Length = Int where 1 <= it <= chunk_size

// Bit 0 is set at the far end of a rectangle's width, and bit 1 at the far end of its height.
pub type Corner = Int where 0 <= it < 4

// 0 is a corner in the open, and 3 is one in a nook.
pub type Darkness = Int where 0 <= it <= 3

// How bright a cell's sunlight or lamplight is.
pub type Level = Int where 0 <= it <= 15

// The light that a face carries: 16 times its halved sunlight, plus its lamplight.
internal type FaceLight = Int where 0 <= it < 128

const height_bits: u64 = 63 << 24

// The word's layout is in README.md, for shaders to rely on. Many shaders have no numbers wider
// than 32 bits, so only the sunlight, which takes the bits that were left, is in both halves.
pub type Quad { pub readonly word: u64 }

pub Quad is Equal

// x, y and z are those of the rectangle's lowest block. `shading` has two bits for each Corner.
internal inline fn Quad.new(
  x: Coordinate,
  y: Coordinate,
  z: Coordinate,
  width: Length,
  height: Length,
  direction: Direction,
  block: Block,
  shading: u8,
  light: FaceLight = 0,
) -> Quad {
  claim result.x() == x and result.y() == y and result.z() == z
  claim result.width() == width and result.height() == height
  claim result.direction() == direction
  claim result.block() == block
  claim result.shading() == shading
  claim result.sunlight() == light / 16 and result.lamplight() == light % 16
  claim result == Quad.packed(x, y, z, width, height, direction, block.bits(), shading, light)

  low = u64(x) | (u64(y) << 6) | (u64(z) << 12) | (u64(width) << 18) | (u64(height) << 24)
  high = u64(block.bits()) | (u64(shading) << 16) | (u64(Int(direction)) << 24)
  Quad { word: low | (high << 32) | light_bits(light) }
}

inline fn light_bits(light: FaceLight) -> u64 {
  (lamplight, sunlight) = (u64(light) & 15, u64(light) >> 4)
  (lamplight << 59) | ((sunlight & 3) << 30) | ((sunlight >> 2) << 63)
}

internal inline fn Quad.set_height(edit self, height: Length) {
  claim @height() == height
  claim (@word ^ old @word) & ~height_bits == 0
  claim @shape() == (old self).shape()

  @word = (@word & ~height_bits) | (u64(height) << 24)
}

pub fn Quad.x(self) -> Int { Int(@word & 63) }

pub fn Quad.y(self) -> Int { Int((@word >> 6) & 63) }

pub fn Quad.z(self) -> Int { Int((@word >> 12) & 63) }

pub fn Quad.width(self) -> Int { Int((@word >> 18) & 63) }

pub fn Quad.height(self) -> Int { Int((@word >> 24) & 63) }

pub fn Quad.block(self) -> Block { Block(u16.wrap(@word >> 32)) }

// Returns the darkness of all four corners, with corner 0 in the lowest two bits.
pub fn Quad.shading(self) -> u8 { u8.wrap(@word >> 48) }

pub fn Quad.darkness(self, corner: Corner) -> Darkness { Int((@shading() >> (2 * corner)) & 3) }

pub fn Quad.direction(self) -> Direction { Direction.all[Int((@word >> 56) & 7)] }

// Returns the sunlight in front of the rectangle, halved and rounded down, so from 0 to 7.
pub fn Quad.sunlight(self) -> Int { Int(((@word >> 30) & 3) | ((@word >> 63) << 2)) }

pub fn Quad.lamplight(self) -> Level { Int((@word >> 59) & 15) }

// A corner of a rectangle. Block (x, y, z) fills the space from there to (x + 1, y + 1, z + 1).
pub data Vertex { x: Int, y: Int, z: Int, darkness: Darkness }

// Returns the corners counterclockwise as seen from outside, with right-handed axes. Draw them as
// the triangles 0, 1, 2 and 0, 2, 3. Those share the lighter diagonal, so that a dark corner looks
// the same whichever corner it is.
pub fn Quad.vertices(self) -> [Vertex; 4] {
  claim every corner in 0..4 {
    any vertex in result {
      (vertex.x, vertex.y, vertex.z) == @corner_point(corner)
        and vertex.darkness == @darkness(corner)
    }
  }

  is_mirrored = @direction() is :plus_x | :plus_y | :minus_z
  (a, c) = (@vertex(0), @vertex(3))
  (b, d) = if is_mirrored { (@vertex(2), @vertex(1)) } else { (@vertex(1), @vertex(2)) }
  if a.darkness + c.darkness <= b.darkness + d.darkness { [a, b, c, d] } else { [b, c, d, a] }
}

fn Quad.vertex(self, corner: Corner) -> Vertex {
  direction = @direction()
  (normal, across, along) = (direction.normal, direction.across, direction.along)
  width = if corner & 1 == 0 { 0 } else { @width() }
  height = if corner & 2 == 0 { 0 } else { @height() }
  Vertex {
    x: @x() + max(normal.0, 0) + width * across.0 + height * along.0,
    y: @y() + max(normal.1, 0) + width * across.1 + height * along.1,
    z: @z() + max(normal.2, 0) + width * across.2 + height * along.2,
    darkness: @darkness(corner),
  }
}

// Where a corner has to be drawn, if the rectangle is to lie on the outside of its blocks.
spec fn Quad.corner_point(self, corner: Int) -> (Int, Int, Int) {
  (x, y, z) = (@x(), @y(), @z())
  (width, height) =
    (if corner % 2 == 0 { 0 } else { @width() }, if corner < 2 { 0 } else { @height() })
  match @direction() {
    :plus_x => (x + 1, y + height, z + width)
    :minus_x => (x, y + height, z + width)
    :plus_y => (x + width, y + 1, z + height)
    :minus_y => (x + width, y, z + height)
    :plus_z => (x + width, y + height, z + 1)
    :minus_z => (x + width, y + height, z)
  }
}

// The rectangle that has these fields, for claims to name.
internal spec fn Quad.packed(
  x: Coordinate,
  y: Coordinate,
  z: Coordinate,
  width: Length,
  height: Length,
  direction: Direction,
  bits: u16,
  shading: u8,
  light: FaceLight,
) -> Quad {
  opaque

  claim result.x() == x and result.y() == y and result.z() == z
  claim result.width() == width and result.height() == height
  claim result.direction_number() == Int(direction)
  claim result.block_bits() == bits and result.shading() == shading
  claim result.sunlight() == light / 16 and result.lamplight() == light % 16

  low = u64(x) | (u64(y) << 6) | (u64(z) << 12) | (u64(width) << 18) | (u64(height) << 24)
  high = u64(bits) | (u64(shading) << 16) | (u64(Int(direction)) << 24)
  Quad { word: low | (high << 32) | light_bits(light) }
}

internal spec fn Quad.block_bits(self) -> u16 { u16.wrap(@word >> 32) }

internal spec fn Quad.direction_number(self) -> Int { Int((@word >> 56) & 7) }

// All of the word but its height.
internal spec fn Quad.shape(self) -> u64 {
  opaque

  @word & ~height_bits
}

internal proof fn shape_and_height(a: Quad, b: Quad) {
  claim if a.shape() == b.shape() and a.height() == b.height() { a == b } by bits
}

internal proof fn shape_ignores_height(
  x: Coordinate,
  y: Coordinate,
  z: Coordinate,
  width: Length,
  height: Length,
  direction: Direction,
  bits: u16,
  shading: u8,
  light: FaceLight,
) {
  claim Quad.packed(x, y, z, width, height, direction, bits, shading, light).shape()
    == Quad.packed(x, y, z, width, 1, direction, bits, shading, light).shape()
}
