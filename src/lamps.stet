// Which blocks give light, and how much.
import ./block { Block }
import ./chunk { Chunk }
import ./columns { Grid, inner_bits }
import ./layer { Layer }
import ./levels { Levels }
import ./quad { Level }

// The lamplight that a lamp has in its own cell.
pub type Glow = Int where 1 <= it <= 15

internal type Lamps { glows: Map<Block, Glow> }

const border: Grid = border_of_layer()

fn border_of_layer() -> Grid {
  var cells = [~inner_bits; 64]
  (cells[0], cells[63]) = (u64.max_value(), u64.max_value())
  cells
}

internal fn Lamps.new(glows: Map<Block, Glow>) -> Lamps {
  if glows.has(Block.air()) { panic("air can't be a lamp") }
  Lamps { glows }
}

// Returns 0 for a block that isn't a lamp.
internal fn Lamps.glow_of(self, block: Block) -> Level { @glows.get(block) else 0 }

// Returns the glow of each of a chunk's own blocks. The levels in its border mean nothing.
internal simd fn Lamps.glows_in(self, chunk: Chunk) -> Levels {
  var glows = Levels.dark()
  if @glows.is_empty() { return glows }
  for y in 1..63 {
    for bit, grid in @glow_grids(chunk.layers[y]) { glows.put_grid(y, bit, grid, border) }
  }

  glows
}

// Turns a chunk's glows into those that it will have once its blocks of one kind have become
// another. Unlike `glows_in`, this takes no longer if the chunk has many kinds.
internal simd fn Lamps.replace_glows(
  self,
  chunk: Chunk,
  from: Block,
  to: Block,
  edit glows: Levels,
) {
  flipped = @glow_of(from) ^ @glow_of(to)
  for y in 1..63 {
    if not chunk.layers[y].may_hold(from) { continue }
    cells = chunk.layers[y].cells_of(from)
    if cells.all(row => row == 0) { continue }
    for bit in 0..4 {
      if (flipped >> bit) & 1 == 0 { continue }

      // Glows that were left in the border would do no harm, but they'd slow each read of the
      // light.
      var grid = copy glows.grid(y, bit)
      for z in 0..64 { grid[z] = (grid[z] ^ cells[z]) & ~border[z] }
      glows.put_grid(y, bit, grid, border)
    }
  }
}

// Returns a grid for each bit of the glows. A layer seldom has many kinds of block, so this takes a
// whole kind at a time, and it doesn't matter how many lamps there are.
inline fn Lamps.glow_grids(self, layer: Layer) -> [Grid; 4] {
  var grids = [[u64(0); 64]; 4], done = border
  for row in 1..63 {
    while done[row] != u64.max_value() {
      block = layer.get((~done[row]).trailing_zeros(), row)
      (cells, glow) = (layer.cells_of(block), @glow_of(block))
      for z in 0..64 { done[z] |= cells[z] }
      for bit in 0..4 {
        if (glow >> bit) & 1 == 0 { continue }
        for z in 0..64 { grids[bit][z] |= cells[z] }
      }
    }
  }

  grids
}
