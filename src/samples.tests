// Blocks and positions that the tests draw from. There are few of each, so that they often meet.
import ./block { Block }

// Ice has stone's number, to show that glass and an opaque block are never taken for each other.
pub type Kind = air | stone | dirt | ice | water

pub table block_of(kind: Kind) -> Block {
  :air   => Block.air()
  :stone => Block.opaque(1)
  :dirt  => Block.opaque(0x7fff)
  :ice   => Block.glass(1)
  :water => Block.glass(0x7fff)
}

// The positions at each end of an axis, including the border's, and a pair in the middle.
pub type Spot = Int where 0 <= it < 8

pub const spots = [-1, 0, 1, 30, 31, 60, 61, 62]
