// What fills one cell of the world.

// Your own number for a kind of block. It has 15 bits, and 0 stands for air.
pub type Material = Int where 1 <= it <= 0x7fff

internal const glass_bit: u16 = 0x8000

// Air, an opaque block or glass. A block says for itself whether it's glass, so that a whole row
// can be sorted into kinds without a lookup for each.
//
// It's a number and not a record, because the compiler then folds a caller's constant blocks into
// its code. That lets it vectorize a simple generator in `Chunk.filled_by`, for ten times the
// speed. So a caller can make one from any 16 bits, and the `where` refuses the only ones that
// aren't a block, which are glass with no material.
pub type Block = distinct u16 where u16(it) != glass_bit

internal inline fn Block.bits(self) -> u16 { u16(self) }

pub fn Block.air() -> Block { Block(0) }

// A block that hides the faces that it touches, and darkens the corners beside it.
pub fn Block.opaque(material: Material) -> Block {
  claim result.is_opaque() and result.material() == material

  Block(u16(material))
}

// A block that can be seen through, such as a window or water. It hides only the faces of the same
// glass, and darkens nothing.
pub fn Block.glass(material: Material) -> Block {
  claim result.is_glass() and result.material() == material

  Block(glass_bit | u16(material))
}

pub fn Block.is_air(self) -> Bool { @bits() == 0 }

pub fn Block.is_opaque(self) -> Bool { 0 < @bits() < glass_bit }

pub fn Block.is_glass(self) -> Bool { @bits() >= glass_bit }

// Returns the block's material, or 0 for air.
pub fn Block.material(self) -> Int { @bits() & ~glass_bit }

// What a replacement has to make of a block's bits.
internal spec fn replaced(bits: u16, from: Block, to: Block) -> u16 {
  if bits == from.bits() { to.bits() } else { bits }
}

claim every block: Block {
  Int(block.is_air()) + Int(block.is_opaque()) + Int(block.is_glass()) == 1
}

// However a block was made, it's air or has a material.
claim every block: Block {
  if block.is_air() { block.material() == 0 } else { 1 <= block.material() <= 32_767 }
}

// There's only one way to write each block, so comparing their bits compares the blocks.
claim every a: Block {
  every b: Block {
    (a == b) == (a.material() == b.material() and a.is_glass() == b.is_glass())
  }
}
