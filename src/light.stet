// The light in a chunk and its border, as the mesher reads it.
import ./levels { Levels }
import ./positions { Cell }
import ./quad { FaceLight }

// No face looks at an opaque cell, so the levels there mean nothing.
internal data Light { sun: Levels = Levels.dark(), lamp: Levels = Levels.dark() }

// Returns the light of the faces that look at a cell.
internal inline fn Light.facing(self, x: Cell, y: Cell, z: Cell) -> FaceLight {
  16 * (@sun.get(x, y, z) / 2) + @lamp.get(x, y, z)
}
