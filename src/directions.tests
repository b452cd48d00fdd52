test "a direction's planes, rows and bits run along its normal, its height and its width" {
  direction = each(Direction.all)
  expect direction.to_xyz(if direction.is_plus() { 1 } else { -1 }, 0, 0) == direction.normal
  expect direction.to_xyz(0, 1, 0) == direction.along
  expect direction.to_xyz(0, 0, 1) == direction.across
  (x, y, z) = direction.to_xyz(1, 2, 3)
  expect direction.from_xyz(x, y, z) == (1, 2, 3)
}
