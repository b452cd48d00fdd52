// Work on columns of 64 blocks, each of which is one word with a bit for each block.
part proofs/columns

import ./positions { Cell, Offset }

internal const inner_bits: u64 = 0x7fff_ffff_ffff_fffe

// Returns the cells along one axis that belong to the chunk at an offset.
internal inline fn overlap(offset: Offset) -> u64 {
  claim every at in 0..64 { has(result, at) == overlaps(offset, at) } by bits

  if offset < 0 { 1 } else if offset > 0 { 1 << 63 } else { inner_bits }
}

internal spec fn overlaps(offset: Int, at: Int) -> Bool {
  if offset < 0 { at == 0 } else if offset > 0 { at == 63 } else { 1 <= at <= 62 }
}

// A square of 64 by 64 bits.
internal type Grid = [u64; 64]

// Returns bit x of word z.
internal inline fn is_in(grid: Grid, x: Cell, z: Cell) -> Bool { (grid[z] >> x) & 1 == 1 }

// Returns the blocks that show a face to the column in front of them. `differs` compares the two
// columns. Blocks that are the same hide each other, which is all that glass needs.
internal inline fn exposed(filled: u64, differs: u64, opaque_in_front: u64) -> u64 {
  claim every i in 0..64 {
    has(result, i)
      == (1 <= i <= 62 and has(filled, i) and has(differs, i) and not has(opaque_in_front, i))
  } by bits

  filled & differs & ~opaque_in_front & inner_bits
}

// Returns the blocks that show a face to the next block of their own column.
internal inline fn exposed_to_next(filled: u64, differs: u64, opaque: u64) -> u64 {
  claim every i in 0..64 {
    has(result, i)
      == (1 <= i <= 62 and has(filled, i) and has(differs, i) and not has(opaque, i + 1))
  } by bits

  exposed(filled, differs, opaque >> 1)
}

// Returns the blocks that show a face to the previous block of their own column.
internal inline fn exposed_to_previous(filled: u64, differs: u64, opaque: u64) -> u64 {
  claim every i in 0..64 {
    has(result, i)
      == (1 <= i <= 62 and has(filled, i) and has(differs, i - 1) and not has(opaque, i - 1))
  } by bits

  exposed(filled, differs <<% 1, opaque <<% 1)
}

// Returns the cells of a column together with those on either side of them.
internal inline fn widened(column: u64) -> u64 {
  claim every i in 0..64 {
    has(result, i) == (has(column, i - 1) or has(column, i) or has(column, i + 1))
  } by bits

  column | (column <<% 1) | (column >> 1)
}

// Visits the bits that are set, lowest first. A visit takes a plain Int, since an invariant can
// only name that kind of parameter.
//
// This loop is proved whatever a closure has captured, so a caller whose visits have to meet a
// `proved require` writes the loop out instead.
internal inline fn each_bit(column: u64, visit: fn(Int)) {
  var remaining = column
  proof first_bit(column)
  while remaining != 0 {
    invariant remaining == bits_from(column, remaining.trailing_zeros())
    decreases remaining

    proof visit_next(column, remaining)
    visit(remaining.trailing_zeros())
    remaining &= remaining - 1
  }
}

// A grid as eight vectors.
type Vectors = [[u64; 8]; 8]

// Exchanges bit i of word j with bit j of word i, by swapping ever smaller squares.
internal simd fn transpose(from: Grid, edit to: Grid) {
  claim every i in 0..64 {
    every j in 0..64 { has(to[i], j) == has(from[j], i) }
  }

  var vectors = [[u64(0); 8]; 8]
  for v in 0..8 {
    invariant every u in 0..v {
      every k in 0..8 { vectors[u][k] == from[8 * u + k] }
    }

    for k in 0..8 { vectors[v][k] = from[8 * v + k] }
  }

  spec first = vectors
  swap_vectors<4>(edit vectors, 0x0000_0000_ffff_ffff)
  spec second = vectors
  swap_vectors<2>(edit vectors, 0x0000_ffff_0000_ffff)
  spec third = vectors
  swap_vectors<1>(edit vectors, 0x00ff_00ff_00ff_00ff)
  spec halfway = vectors
  prove every v in 0..8 {
    every k in 0..8 {
      every j in 0..64 {
        has(halfway[v][k], j) == has(from[j / 8 * 8 + k], 8 * v + j % 8)
      }
    }
  } by {
    bytes_move(first, second, third, halfway, v, k, j)
  }

  // The last three rounds pair words that are in the same vector, so they use shuffles.
  for v in 0..8 {
    invariant every i in 0..8 * v {
      every j in 0..64 {
        has(to[i], j) == has(halfway[i / 8][j % 8], j / 8 * 8 + i % 8)
      }
    }

    swap_bits(edit vectors[v])
    for k in 0..8 { to[8 * v + k] = vectors[v][k] }
  }
}

// Transposes the 8 by 8 bits in each byte of the words.
inline fn swap_bits(edit words: [u64; 8]) {
  claim every k in 0..8 {
    every j in 0..64 { has(words[k], j) == has((old words)[j % 8], j / 8 * 8 + k) }
  } by bits

  swap_lanes<4>(edit words, 0x0f0f_0f0f_0f0f_0f0f)
  swap_lanes<2>(edit words, 0x3333_3333_3333_3333)
  swap_lanes<1>(edit words, 0x5555_5555_5555_5555)
}

// In each square of 16n by 16n bits, swaps the two quarters that are off the diagonal.
inline fn swap_vectors<n>(edit vectors: Vectors, low_halves: u64) {
  proved require is_swap_mask(low_halves, n)
  claim is_round(old vectors, vectors, n)

  for pair in 0..4 {
    invariant every u in 0..8 {
      every i in 0..8 {
        vectors[u][i]
          == if u / (2 * n) * n + u % n < pair {
            swapped((old vectors)[u][i], (old vectors)[u ^ n][i], u & n == 0, 8 * n, low_halves)
          } else {
            (old vectors)[u][i]
          }
      }
    }

    v = pair / n * 2 * n + pair % n
    spec before = vectors
    for k in 0..8 {
      invariant every u in 0..8 {
        every i in 0..8 {
          vectors[u][i]
            == if i < k and (u == v or u == v + n) {
              swapped(before[u][i], before[u ^ n][i], u == v, 8 * n, low_halves)
            } else {
              before[u][i]
            }
        }
      }

      (first, second) = (vectors[v][k], vectors[v + n][k])
      vectors[v][k] = blend(low_halves, first, second <<% (8 * n))
      vectors[v + n][k] = blend(low_halves, first >> (8 * n), second)
    }
  }

  prove every v in 0..8 {
    every k in 0..8 {
      is_swap((old vectors)[v][k], (old vectors)[v ^ n][k], vectors[v][k], v & n == 0, 8 * n)
    }
  } by {
    swapped_bits((old vectors)[v][k], (old vectors)[v ^ n][k], v & n == 0, n, low_halves)
  }
}

// The same for squares of 2n by 2n bits.
inline fn swap_lanes<n>(edit words: [u64; 8], low_halves: u64) {
  var partners = [u64(0); 8]
  for k in 0..8 { partners[k] = words[k ^ n] }
  for k in 0..8 {
    kept = if k & n == 0 { low_halves } else { ~low_halves }
    words[k] = blend(kept, words[k], partners[k].rotate_left(if k & n == 0 { n } else { 64 - n }))
  }
}

internal inline fn blend(mask: u64, inside: u64, outside: u64) -> u64 {
  claim every i in 0..64 {
    has(result, i) == if has(mask, i) { has(inside, i) } else { has(outside, i) }
  } by bits

  (inside & mask) | (outside & ~mask)
}

internal spec fn has(column: u64, at: Int) -> Bool {
  opaque

  0 <= at < 64 and (column >> at) & 1 == 1
}

// The first bit that's set at or after a place, or 64 if there's none.
internal spec fn next_bit(column: u64, from: Int) -> Int {
  opaque

  claim 0 <= result <= 64 and (from > 64 or from <= result)
  claim result == 64 or has(column, result)
  claim every k in from..result { not has(column, k) }

  bits_from(column, from).trailing_zeros()
}

internal proof fn same_bits(a: u64, b: u64) {
  claim a == b or any k in 0..64 { has(a, k) != has(b, k) }
}

internal proof fn same_block_bits(a: u16, b: u16) {
  claim a == b or any k in 0..16 { has(a, k) != has(b, k) }
}

// What the operators do to each bit, for proofs that have too much else to look at.
internal proof fn combined(a: u64, b: u64) {
  claim every k in 0..64 { has(a | b, k) == (has(a, k) or has(b, k)) } by bits
  claim every k in 0..64 { has(a & b, k) == (has(a, k) and has(b, k)) } by bits
  claim every k in 0..64 { has(a & ~b, k) == (has(a, k) and not has(b, k)) } by bits
  claim every k in 0..64 { not has(0, k) } by bits
}
