import random
import ./samples { Kind, Spot, block_of, spots }

test "a new chunk is all air" {
  expect Chunk.new() == Chunk.filled_by((_, _, _) => Block.air())
}

test "each block is found where it was put" {
  chunk = Chunk.filled_by(numbered)
  expect chunk.get(-1, -1, -1).material() == 889
  expect chunk.get(1, 2, 3).material() == 1321
  expect chunk.get(62, 62, 62).material() == 7882
}

test "a column has a bit for each block" {
  var chunk = Chunk.new()
  chunk.set(0, 4, 6, block_of(:stone))
  chunk.set(1, 4, 6, block_of(:stone))
  chunk.set(2, 4, 6, block_of(:ice))
  layer = chunk.layers[5]
  expect (layer.filled[7], layer.opaque[7], layer.differs_x[7]) == (0b1110, 0b0110, 0b1101)
  expect (layer.differs_z[6], layer.differs_z[7], layer.differs_z[8]) == (0b1110, 0b1110, 0)
  expect (chunk.layers[4].differs_y[7], layer.differs_y[7]) == (0b1110, 0b1110)
}

test "edits leave the same columns as building afresh" (edits: List<(Spot, Spot, Spot, Kind)>) {
  var chunk = Chunk.new()
  for (x, y, z, kind) in edits {
    chunk.set(spots[x], spots[y], spots[z], block_of(kind))
    expect chunk.get(spots[x], spots[y], spots[z]) == block_of(kind)
  }

  expect chunk.layers == layers_of(chunk.blocks)
}

test "overwriting every block leaves nothing of the old ones" {
  var rng = random.new(1)
  var chunk = Chunk.filled_by((_, _, _) => block_of(Kind.all[rng.below(5)]))
  wanted = Chunk.filled_by((_, _, _) => block_of(Kind.all[rng.below(5)]))
  for x in -1..=62 {
    for y in -1..=62 {
      for z in -1..=62 { chunk.set(x, y, z, wanted.get(x, y, z)) }
    }
  }

  expect chunk == wanted
}

test "a border takes the blocks that touch it, and the rest of the chunk is left alone" {
  (dx, dy, dz) = each((1, 0, 0), (0, -1, 0), (0, 0, 1), (-1, 1, 0), (1, -1, -1))
  neighbor = Chunk.filled_by(numbered)
  var chunk = Chunk.new()
  expect chunk.copy_border(neighbor, dx, dy, dz)
  expect chunk == Chunk.filled_by((x, y, z) => {
    is_neighbors = (x.floor_div(62), y.floor_div(62), z.floor_div(62)) == (dx, dy, dz)
    if is_neighbors { numbered(x - 62 * dx, y - 62 * dy, z - 62 * dz) } else { Block.air() }
  })

  expect not chunk.copy_border(neighbor, dx, dy, dz)
  expect chunk.clear_border(dx, dy, dz)
  expect chunk == Chunk.new()
}

fn numbered(x: Int, y: Int, z: Int) -> Block { Block.opaque(1000 + x + 10 * y + 100 * z) }
