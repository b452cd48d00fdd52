// Why `each_bit` and `transpose` are right.
part of columns

internal spec fn bits_from(column: u64, from: Int) -> u64 {
  if from <= 0 { column } else if from >= 64 { 0 } else { column & ~((u64(1) << from) - 1) }
}

internal proof fn first_bit(column: u64) {
  claim column.trailing_zeros() == next_bit(column, 0)
  claim column == bits_from(column, column.trailing_zeros()) by bits
}

// What it does to take the lowest of the bits that remain of a column.
internal proof fn visit_next(column: u64, remaining: u64) {
  spec at = remaining.trailing_zeros()
  spec rest = remaining & (remaining -% 1)

  require remaining != 0, remaining == bits_from(column, at)

  claim at < 64 and has(column, at) by bits
  claim rest == remaining & (remaining - 1)
  claim rest == bits_from(column, rest.trailing_zeros()) by bits
  claim rest.trailing_zeros() == next_bit(column, at + 1)

  prove rest == bits_from(column, at + 1) by bits
}

// What `swap_vectors` makes of one word.
spec fn swapped(own: u64, partner: u64, is_first: Bool, shift: Cell, mask: u64) -> u64 {
  if is_first { blend(mask, own, partner <<% shift) } else { blend(mask, partner >> shift, own) }
}

spec fn is_swap_mask(mask: u64, n: Int) -> Bool {
  (n == 4 and mask == 0x0000_0000_ffff_ffff)
    or (n == 2 and mask == 0x0000_ffff_0000_ffff)
    or (n == 1 and mask == 0x00ff_00ff_00ff_00ff)
}

// Whether a word has kept half of its bits, and taken the others from its partner.
spec fn is_swap(own: u64, partner: u64, now: u64, is_first: Bool, size: Cell) -> Bool {
  every j in 0..64 {
    has(now, j) == if is_first == (j & size == 0) { has(own, j) } else { has(partner, j ^ size) }
  }
}

proof fn swapped_bits(own: u64, partner: u64, is_first: Bool, n: Cell, mask: u64) {
  require is_swap_mask(mask, n)
  claim is_swap(own, partner, swapped(own, partner, is_first, 8 * n, mask), is_first, 8 * n) by bits
}

spec fn is_round(before: Vectors, after: Vectors, n: Int) -> Bool {
  (n == 1 or n == 2 or n == 4) and every v in 0..8 {
    every k in 0..8 {
      is_swap(before[v][k], before[v ^ n][k], after[v][k], v & n == 0, 8 * n)
    }
  }
}

// Each of the first three rounds exchanges one bit of a vector's number with one of a byte's.
proof fn bytes_move(a: Vectors, b: Vectors, c: Vectors, d: Vectors, v: Cell, k: Cell, j: Cell) {
  require v < 8, k < 8, is_round(a, b, 4), is_round(b, c, 2), is_round(c, d, 1)
  claim has(d[v][k], j) == has(a[j / 8][k], 8 * v + j % 8)

  (v1, j1) = if (v & 1 == 0) == (j & 8 == 0) { (v, j) } else { (v ^ 1, j ^ 8) }
  (v2, j2) = if (v1 & 2 == 0) == (j1 & 16 == 0) { (v1, j1) } else { (v1 ^ 2, j1 ^ 16) }
  (v3, j3) = if (v2 & 4 == 0) == (j2 & 32 == 0) { (v2, j2) } else { (v2 ^ 4, j2 ^ 32) }
  prove 0 <= v1 < 8
    and 0 <= v2 < 8
    and 0 <= j1 < 64
    and 0 <= j2 < 64
    and v3 == j / 8
    and j3 == 8 * v + j % 8 by bits

  // Follow the bit back through the last round,
  prove has(d[v][k], j) == has(c[v1][k], j1)

  // and then through the other two.
  prove has(c[v1][k], j1) == has(b[v2][k], j2) and has(b[v2][k], j2) == has(a[v3][k], j3)
}
