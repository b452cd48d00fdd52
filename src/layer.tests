import ./samples { Kind, Palette, Spot, block_of, spots }

fn layer_with(block_at: fn(Cell, Cell) -> Block) -> Layer {
  var blocks = [Block.air(); layer_area]
  for n in 0..layer_area { blocks[n] = block_at(n % 64, n / 64) }
  Layer.of(blocks)
}

test "only the bits that vary take any room" {
  var layer = layer_with((_, _) => Block.opaque(5))
  expect layer.grids.is_empty() and layer.only_block() == Block.opaque(5)
  layer.set(3, 4, Block.opaque(7))
  expect layer.grids.size == 1 and layer.only_block() is none
  layer.set(3, 4, Block.opaque(5))
  expect layer.grids.is_empty()
}

test "a layer can hold a different block in every cell" {
  layer = layer_with((x, z) => Block(u16(x * 1024 + z * 16 + (x + z + 1) % 16)))
  expect layer.grids.size == 16
  for x in 0..64 {
    for z in 0..64 {
      expect layer.get(x, z).bits() == x * 1024 + z * 16 + (x + z + 1) % 16
    }
  }
}

test "a column has a bit for each block" {
  var layer = Layer.air(), own = Masks {}, below = Masks {}
  layer.set(1, 7, block_of(:stone))
  layer.set(2, 7, block_of(:stone))
  layer.set(3, 7, block_of(:ice))
  layer.find_masks(Layer.air(), edit own)
  Layer.air().find_masks(layer, edit below)
  expect (own.filled[7], own.opaque[7], own.differs_x[7]) == (0b1110, 0b0110, 0b1101)
  expect (own.differs_z[6], own.differs_z[7], own.differs_z[8]) == (0b1110, 0b1110, 0)
  expect (below.differs_y[7], own.differs_y[7]) == (0b1110, 0b1110)
}

test "edits leave the same layer as building afresh" (
  palette: Palette,
  first: Kind,
  edits: List<(Spot, Spot, Kind)>,
) {
  var layer = layer_with((_, _) => palette.block(first))
  var blocks = [palette.block(first); layer_area]
  for (x, z, kind) in edits {
    layer.set(spots[x] + 1, spots[z] + 1, palette.block(kind))
    blocks[64 * (spots[z] + 1) + spots[x] + 1] = palette.block(kind)
  }

  expect layer == Layer.of(blocks)
  expect every n in 0..layer_area { layer.get(n % 64, n / 64) == blocks[n] }
}

test "unpacking gives back the blocks" {
  layer = layer_with((x, z) => Block.glass(0x4000 + x * z))
  var blocks = List<Block>()
  layer.unpack(edit blocks)
  expect blocks == List.filled_by(layer_area, n => Block.glass(0x4000 + n % 64 * (n / 64)))
}
