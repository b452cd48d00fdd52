// Blocks and positions that the tests draw from. There are few of each, so that they often meet.
import random
import ./block { Block, Material }

// Ice has stone's number, to show that glass and an opaque block are never taken for each other.
pub type Kind = air | stone | dirt | ice | water

pub table block_of(kind: Kind) -> Block {
  :air   => Block.air()
  :stone => Block.opaque(1)
  :dirt  => Block.opaque(0x7fff)
  :ice   => Block.glass(1)
  :water => Block.glass(0x7fff)
}

// One of a material's bits.
pub type Bit = Int where 0 <= it < 15

// Which blocks the kinds stand for. In those above, fourteen bits always vary together, so code
// that lost one of them would go unnoticed. In a `close` palette, dirt differs from stone in just
// one bit, and so does water from ice.
pub type Palette = distant | close(Material, Bit, Bit)

pub fn Palette.block(self, kind: Kind) -> Block {
  :close(material, dirt_bit, water_bit) = self else return block_of(kind)
  match kind {
    :air => Block.air()
    :stone => Block.opaque(material)
    :dirt => Block.opaque(flipped(material, dirt_bit))
    :ice => Block.glass(material)
    :water => Block.glass(flipped(material, water_bit))
  }
}

// No material is 0, so one whose only bit is flipped gets another in its place.
fn flipped(material: Material, bit: Bit) -> Material {
  if material == 1 << bit { 1 << ((bit + 1) % 15) } else { material ^ (1 << bit) }
}

pub fn Palette.any_block(self, edit rng: random.Rng) -> Block { @block(Kind.all[rng.below(5)]) }

// The positions at each end of an axis, including the border's, and a pair in the middle.
pub type Spot = Int where 0 <= it < 8

pub const spots = [-1, 0, 1, 30, 31, 60, 61, 62]
