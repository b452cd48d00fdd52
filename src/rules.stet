// The spec's rules about faces, in words that claims can use. None of this is compiled, and it
// looks only at a chunk's cells.
import ./chunk { Chunk }
import ./quad { Direction }

internal spec fn is_opaque(bits: u16) -> Bool { 0 < bits < 0x8000 }

// Whether the block in a cell shows a face that way. The border's blocks show none.
internal spec fn shows(chunk: Chunk, direction: Direction, x: Int, y: Int, z: Int) -> Bool {
  own = chunk.cell(x, y, z)
  in_front = match direction {
    :plus_x => chunk.cell(x + 1, y, z)
    :minus_x => chunk.cell(x - 1, y, z)
    :plus_y => chunk.cell(x, y + 1, z)
    :minus_y => chunk.cell(x, y - 1, z)
    :plus_z => chunk.cell(x, y, z + 1)
    :minus_z => chunk.cell(x, y, z - 1)
  }

  1 <= x <= 62
    and 1 <= y <= 62
    and 1 <= z <= 62
    and own != 0
    and in_front != own
    and not is_opaque(in_front)
}

// The faces that have one direction, and one position along it. Its rows follow one another along
// a rectangle's height, and a row's bits along its width.
internal spec data Plane { chunk: Chunk, direction: Direction, at: Int }

internal spec fn Plane.is_exposed(self, row: Int, bit: Int) -> Bool {
  match @direction {
    :plus_x | :minus_x => shows(@chunk, @direction, @at, row, bit)
    :plus_y | :minus_y => shows(@chunk, @direction, bit, @at, row)
    :plus_z | :minus_z => shows(@chunk, @direction, bit, row, @at)
  }
}

internal spec fn Plane.cell(self, depth: Int, row: Int, bit: Int) -> u16 {
  match @direction {
    :plus_x | :minus_x => @chunk.cell(depth, row, bit)
    :plus_y | :minus_y => @chunk.cell(bit, depth, row)
    :plus_z | :minus_z => @chunk.cell(bit, row, depth)
  }
}

internal spec fn Plane.block(self, row: Int, bit: Int) -> u16 { @cell(@at, row, bit) }

internal spec fn Plane.front(self) -> Int {
  if @direction is :plus_x | :plus_y | :plus_z { @at + 1 } else { @at - 1 }
}

internal spec fn Plane.is_blocked(self, row: Int, bit: Int) -> Bool {
  opaque

  is_opaque(@cell(@front(), row, bit))
}

// The rule for one corner. Two sides close it off, whatever lies between them.
internal spec fn by_rule(side: Bool, other_side: Bool, between: Bool) -> Int {
  if side and other_side { 3 } else { Int(side) + Int(other_side) + Int(between) }
}

// The darkness of the corner that a face shares with the one at `other_row` and `other_bit`.
internal spec fn Plane.darkness(self, row: Int, bit: Int, other_row: Int, other_bit: Int) -> Int {
  by_rule(
    @is_blocked(row, other_bit),
    @is_blocked(other_row, bit),
    @is_blocked(other_row, other_bit),
  )
}

// All four corners of a face, as a Quad stores them.
internal spec fn Plane.shading(self, row: Int, bit: Int) -> Int {
  opaque

  claim 0 <= result < 256

  @darkness(row, bit, row - 1, bit - 1)
    + 4 * @darkness(row, bit, row - 1, bit + 1)
    + 16 * @darkness(row, bit, row + 1, bit - 1)
    + 64 * @darkness(row, bit, row + 1, bit + 1)
}

// A face's block and shading as one number, or 0 if it's hidden.
internal spec fn Plane.look(self, row: Int, bit: Int) -> Int {
  opaque

  claim 0 <= result < 1 << 24
  claim result == 0 or (1 <= row <= 62 and 1 <= bit <= 62 and 1 <= @at <= 62)

  if @is_exposed(row, bit) { 256 * Int(@block(row, bit)) + @shading(row, bit) } else { 0 }
}
