// Why the blocks that a replacement changes in a chunk are as many as were of the old kind.
part of chunk

internal proof fn same_chunk(chunk: Chunk) {
  claim chunk.differences(chunk) == 0

  prove every y in 1..63 { chunk.layers[y].differences(chunk.layers[y]) == 0 } by {
    same_layer(chunk.layers[y])
  }
}

internal proof fn chunk_differences(before: Chunk, after: Chunk, from: Block, to: Block) {
  require from != to, after.is_replacement_of(before, from, to)
  claim after.differences(before) == before.tally(from)

  prove every y in 1..63 {
    after.layers[y].differences(before.layers[y]) == before.layers[y].tally(from.bits())
  } by {
    prove every z in 0..64 {
      every x in 0..64 {
        after.cell(x, y, z) == replaced(before.cell(x, y, z), from, to)
      }
    }

    layer_differences(before.layers[y], after.layers[y], from, to)
  }
}
