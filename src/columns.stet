// Work on columns of 64 blocks, each of which is one word with a bit for each block.

// A position along one axis of a chunk, counting from 0 in its border.
internal type Cell = Int where 0 <= it < 64

// A Cell that isn't in the border.
internal type Inner = Int where 1 <= it <= 62

internal const inner_bits: u64 = 0x7fff_ffff_ffff_fffe

// Where a neighboring chunk lies along one axis.
pub type Offset = Int where -1 <= it <= 1

// Returns the cells along one axis that belong to the chunk at an offset.
internal inline fn overlap(offset: Offset) -> u64 {
  if offset < 0 { 1 } else if offset > 0 { 1 << 63 } else { inner_bits }
}

// A square of 64 by 64 bits.
internal type Grid = [u64; 64]

// Returns the blocks that show a face to the column in front of them. `differs` compares the two
// columns. Blocks that are the same hide each other, which is all that glass needs.
internal inline fn exposed(filled: u64, differs: u64, opaque_in_front: u64) -> u64 {
  claim every i in 0..64 {
    has(result, i)
      == (1 <= i <= 62 and has(filled, i) and has(differs, i) and not has(opaque_in_front, i))
  } by bits

  filled & differs & ~opaque_in_front & inner_bits
}

// Returns the blocks that show a face to the next block of their own column.
internal inline fn exposed_to_next(filled: u64, differs: u64, opaque: u64) -> u64 {
  claim every i in 0..64 {
    has(result, i)
      == (1 <= i <= 62 and has(filled, i) and has(differs, i) and not has(opaque, i + 1))
  } by bits

  exposed(filled, differs, opaque >> 1)
}

// Returns the blocks that show a face to the previous block of their own column.
internal inline fn exposed_to_previous(filled: u64, differs: u64, opaque: u64) -> u64 {
  claim every i in 0..64 {
    has(result, i)
      == (1 <= i <= 62 and has(filled, i) and has(differs, i - 1) and not has(opaque, i - 1))
  } by bits

  exposed(filled, differs <<% 1, opaque <<% 1)
}

// Returns the cells of a column together with those on either side of them.
internal inline fn widened(column: u64) -> u64 { column | (column <<% 1) | (column >> 1) }

// Visits the bits that are set, lowest first.
internal inline fn each_cell(column: u64, visit: fn(Cell)) {
  var remaining = column
  while remaining != 0 {
    decreases remaining

    visit(remaining.trailing_zeros())
    remaining &= remaining - 1
  }
}

// The same, for a column whose bits in the border are clear.
internal inline fn each_bit(column: u64, visit: fn(Inner)) { each_cell(column, at => visit(at)) }

// A grid as eight vectors.
type Vectors = [[u64; 8]; 8]

// Exchanges bit i of word j with bit j of word i, by swapping ever smaller squares.
internal simd fn transpose(from: Grid, edit to: Grid) {
  var vectors = [[u64(0); 8]; 8]
  for v in 0..8 {
    for k in 0..8 { vectors[v][k] = from[8 * v + k] }
  }

  swap_vectors<4>(edit vectors, 0x0000_0000_ffff_ffff)
  swap_vectors<2>(edit vectors, 0x0000_ffff_0000_ffff)
  swap_vectors<1>(edit vectors, 0x00ff_00ff_00ff_00ff)

  // The last three rounds pair words that are in the same vector, so they use shuffles.
  for v in 0..8 {
    swap_lanes<4>(edit vectors[v], 0x0f0f_0f0f_0f0f_0f0f)
    swap_lanes<2>(edit vectors[v], 0x3333_3333_3333_3333)
    swap_lanes<1>(edit vectors[v], 0x5555_5555_5555_5555)
    for k in 0..8 { to[8 * v + k] = vectors[v][k] }
  }
}

// In each square of 16n by 16n bits, swaps the two quarters that are off the diagonal.
inline fn swap_vectors<n>(edit vectors: Vectors, low_halves: u64) {
  for pair in 0..4 {
    v = pair / n * 2 * n + pair % n
    for k in 0..8 {
      (first, second) = (vectors[v][k], vectors[v + n][k])
      vectors[v][k] = blend(low_halves, first, second <<% (8 * n))
      vectors[v + n][k] = blend(low_halves, first >> (8 * n), second)
    }
  }
}

// The same for squares of 2n by 2n bits.
inline fn swap_lanes<n>(edit words: [u64; 8], low_halves: u64) {
  var partners = [u64(0); 8]
  for k in 0..8 { partners[k] = words[k ^ n] }
  for k in 0..8 {
    kept = if k & n == 0 { low_halves } else { ~low_halves }
    words[k] = blend(kept, words[k], partners[k].rotate_left(if k & n == 0 { n } else { 64 - n }))
  }
}

inline fn blend(mask: u64, inside: u64, outside: u64) -> u64 { (inside & mask) | (outside & ~mask) }

internal spec fn has(column: u64, at: Int) -> Bool { 0 <= at < 64 and (column >> at) & 1 == 1 }
