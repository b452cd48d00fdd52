// A level of light or glow for each cell of a chunk and its border.
import ./block { Block }
import ./columns { Grid }
import ./layer { Layer }
import ./positions { Cell }
import ./quad { Level }

// One of a level's bits, counting from the lowest.
internal type LevelBit = Int where 0 <= it < 4

// A level is stored as if it were a block with those bits, so a bit that's the same throughout a
// layer takes no room. There are no layers at all if every level is 0.
internal type Levels { layers: List<Layer> } where layers.size == 0 or layers.size == 64

const dark_layer = Layer.air()

internal fn Levels.dark() -> Levels { Levels { layers: [] } }

internal inline fn Levels.is_dark(self) -> Bool { @layers.is_empty() }

internal inline fn Levels.get(self, x: Cell, y: Cell, z: Cell) -> Level {
  claim result == @at(x, y, z)

  if @is_dark() { 0 } else { Int(@layers[y].get(x, z).bits()) }
}

internal fn Levels.set(edit self, x: Cell, y: Cell, z: Cell, level: Level) {
  @edit_layer(y, (edit layer) => layer.set(x, z, Block(u16(level))))
}

// Returns the cells of a layer whose levels have a bit.
internal inline fn Levels.grid(self, y: Cell, bit: LevelBit) -> read Grid {
  if @is_dark() { dark_layer.grid(bit) } else { @layers[y].grid(bit) }
}

// Visits some rows of a layer, once for each level but 0 that a row has, with that level's cells.
internal inline fn Levels.each_level(
  self,
  y: Cell,
  start: Int,
  end: Int,
  visit: fn(Cell, Level, u64),
) {
  if @is_dark() or @layers[y] == dark_layer { return }
  (ones, twos, fours, eights) = (@grid(y, 0), @grid(y, 1), @grid(y, 2), @grid(y, 3))
  for z in start..end {
    var left = ones[z] | twos[z] | fours[z] | eights[z]
    while left != 0 {
      level = @get(left.trailing_zeros(), y, z)
      var cells = left
      for bit, row in [ones[z], twos[z], fours[z], eights[z]] {
        cells &= if (level >> bit) & 1 == 1 { row } else { ~row }
      }

      visit(z, level, cells)
      left &= ~cells
    }
  }
}

// Replaces one bit of a layer's levels. The `unread` cells get whatever takes the least room, so
// that rock under an open sky, say, takes none.
internal inline fn Levels.put_grid(edit self, y: Cell, bit: LevelBit, grid: Grid, unread: Grid) {
  var ones: u64 = 0, zeros: u64 = 0
  for z in 0..64 {
    ones |= grid[z] & ~unread[z]
    zeros |= ~grid[z] & ~unread[z]
  }

  if ones == 0 and @is_dark() { return }
  kept: Grid = if ones == 0 { [0; 64] } else if zeros == 0 { [u64.max_value(); 64] } else { grid }
  @edit_layer(y, (edit layer) => layer.put_grid(bit, kept))
}

inline fn Levels.edit_layer(edit self, y: Cell, change: fn(edit Layer)) {
  if @is_dark() { @layers = List.filled(64, dark_layer) }
  change(edit @layers[y])
  if @layers[y] == dark_layer and @layers.all(layer => layer == dark_layer) { @layers = [] }
}

// The level in a cell. Claims are worded in these, and `get` returns them.
internal spec fn Levels.at(self, x: Int, y: Int, z: Int) -> Int {
  opaque

  claim 0 <= result <= 15

  if 0 <= y < @layers.size { Int(@layers[y].bits_at(x, z)) % 16 } else { 0 }
}
