// Which blocks give light, and how much.
import ./block { Block }
import ./chunk { Chunk }
import ./columns { Grid, blend, each_bit, inner_bits }
import ./layer { Layer }
import ./levels { Levels }
import ./quad { Level }

// The lamplight that a lamp has in its own cell.
pub type Glow = Int where 1 <= it <= 15

internal type Lamps { glows: Map<Block, Glow> }

const border: Grid = border_of_layer()

fn border_of_layer() -> Grid {
  var cells = [~inner_bits; 64]
  (cells[0], cells[63]) = (u64.max_value(), u64.max_value())
  cells
}

internal fn Lamps.new(glows: Map<Block, Glow>) -> Lamps {
  if glows.has(Block.air()) { panic("air can't be a lamp") }
  Lamps { glows }
}

// Returns 0 for a block that isn't a lamp.
internal fn Lamps.glow_of(self, block: Block) -> Level { @glows.get(block) else 0 }

// Returns the glow of each of a chunk's own blocks. The levels in its border mean nothing.
internal simd fn Lamps.glows_in(self, chunk: Chunk) -> Levels {
  var glows = Levels.dark()
  if @glows.is_empty() { return glows }
  for y in 1..63 {
    for bit, grid in @glow_grids(chunk.layers[y]) { glows.put_grid(y, bit, grid, border) }
  }

  glows
}

// Brings a chunk's glows up to date after its blocks of one kind have become another, in some of
// its layers. Unlike `glows_in`, this takes no longer if the chunk has many kinds.
internal simd fn Lamps.replace_glows(
  self,
  chunk: Chunk,
  layers: u64,
  from: Block,
  to: Block,
  edit glows: Levels,
) {
  glow = @glow_of(to)
  flipped = @glow_of(from) ^ glow
  each_bit(layers & inner_bits, y => {
    // This includes the blocks that were of the new kind already, but they have its glow anyway.
    cells = chunk.layers[y].cells_of(to)
    for bit in 0..4 {
      if (flipped >> bit) & 1 == 0 { continue }
      wanted = if (glow >> bit) & 1 == 1 { u64.max_value() } else { 0 }

      // Glows that were left in the border would do no harm, but they'd slow each read of the
      // light.
      var grid = copy glows.grid(y, bit)
      for z in 0..64 { grid[z] = blend(cells[z], wanted, grid[z]) & ~border[z] }
      glows.put_grid(y, bit, grid, border)
    }
  })
}

// Returns a grid for each bit of the glows. A layer seldom has many kinds of block, so this takes a
// whole kind at a time, and it doesn't matter how many lamps there are.
inline fn Lamps.glow_grids(self, layer: Layer) -> [Grid; 4] {
  var grids = [[u64(0); 64]; 4], done = border
  for row in 1..63 {
    while done[row] != u64.max_value() {
      block = layer.get((~done[row]).trailing_zeros(), row)
      (cells, glow) = (layer.cells_of(block), @glow_of(block))
      for z in 0..64 { done[z] |= cells[z] }
      for bit in 0..4 {
        if (glow >> bit) & 1 == 0 { continue }
        for z in 0..64 { grids[bit][z] |= cells[z] }
      }
    }
  }

  grids
}
