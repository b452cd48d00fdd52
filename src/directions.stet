// The six ways that a face can look, and the axes that go with each.
//
// The faces that have one direction lie in planes. A plane's rows follow one another along a
// rectangle's height, and a row's bits along its width. src/rules.stet says the same for itself.
import ./positions { Cell, Inner }

// The way that a face looks. Each has a step out of the face, and the steps along a rectangle's
// width and height. If y is up, a wall's height is always upright.
pub table Direction | normal: (Int, Int, Int) | across: (Int, Int, Int) | along: (Int, Int, Int) {
  plus_x            | (1, 0, 0)               | (0, 0, 1)               | (0, 1, 0)
  minus_x           | (-1, 0, 0)              | (0, 0, 1)               | (0, 1, 0)
  plus_y            | (0, 1, 0)               | (1, 0, 0)               | (0, 0, 1)
  minus_y           | (0, -1, 0)              | (1, 0, 0)               | (0, 0, 1)
  plus_z            | (0, 0, 1)               | (1, 0, 0)               | (0, 1, 0)
  minus_z           | (0, 0, -1)              | (1, 0, 0)               | (0, 1, 0)
}

internal inline fn Direction.is_plus(self) -> Bool { self is :plus_x | :plus_y | :plus_z }

// Returns the plane of cells that a plane's faces look straight at.
internal inline fn Direction.front_of(self, plane: Inner) -> Cell {
  if @is_plus() { plane + 1 } else { plane - 1 }
}

// Puts what's given for x, y and z in the order of plane, row and bit.
internal inline fn Direction.from_xyz<T: Plain>(self, x: T, y: T, z: T) -> (T, T, T) {
  match self {
    :plus_x | :minus_x => (x, y, z)
    :plus_y | :minus_y => (y, z, x)
    :plus_z | :minus_z => (z, y, x)
  }
}

// Puts what's given for a plane, a row and a bit in the order of x, y and z.
internal inline fn Direction.to_xyz<T: Plain>(self, plane: T, row: T, bit: T) -> (T, T, T) {
  match self {
    :plus_x | :minus_x => (plane, row, bit)
    :plus_y | :minus_y => (bit, plane, row)
    :plus_z | :minus_z => (bit, row, plane)
  }
}
