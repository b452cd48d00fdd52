import ./samples { Spot, spots }

test "levels read back what was set" (edits: List<(Spot, Spot, Spot, Level)>) {
  var levels = Levels.dark(), expected = Map<(Int, Int, Int), Int>()
  for (x, y, z, level) in edits {
    levels.set(spots[x] + 1, spots[y] + 1, spots[z] + 1, level)
    expected[(x, y, z)] = level
  }

  for n in 0..512 {
    (x, y, z) = (n % 8, n / 8 % 8, n / 64)
    expect levels.get(spots[x] + 1, spots[y] + 1, spots[z] + 1) == (expected.get((x, y, z)) else 0)
  }

  expect levels.is_dark() == expected.all((_, level) => level == 0)
}

test "a grid replaces one bit of one layer" {
  var levels = Levels.dark(), grid = [u64(0); 64]
  levels.set(1, 5, 2, 0b0101)
  grid[3] = 0b10
  levels.put_grid(5, 2, grid, [0; 64])
  expect (levels.get(1, 5, 2), levels.get(1, 5, 3), levels.get(1, 6, 3)) == (0b0001, 0b0100, 0)
  expect levels.grid(5, 2) == grid

  for bit in 0..4 { levels.put_grid(5, bit, [0; 64], [0; 64]) }
  expect levels.is_dark()
}

test "a bit that only varies among unread cells takes no room" {
  (low_half, high_half) = ([u64(0xffff_ffff); 64], [~u64(0xffff_ffff); 64])
  var levels = Levels.dark()
  levels.put_grid(5, 1, low_half, low_half)
  expect levels.is_dark()
  levels.put_grid(5, 1, low_half, high_half)
  expect levels.layers[5].only_block() == Block(2)
}
