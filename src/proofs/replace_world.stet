// Why a replacement changes the blocks that it should, and counts them.
part of world

proof fn no_differences(chunks: Chunks) {
  claim differences(chunks, chunks) == 0

  prove every position in chunks.keys() { differences_at(chunks, chunks, position) == 0 } by {
    same_chunk(chunks[position].chunk)
  }
}

proof fn replacement_differences(before: Chunks, after: Chunks, from: Block, to: Block) {
  require from != to, are_replaced(before, after, from, to, before.size)
  claim differences(before, after) == tally(before, from, before.size)

  first_differences(before, after, from, to, before.size)
}

proof fn first_differences(before: Chunks, after: Chunks, from: Block, to: Block, end: Int) {
  require from != to, are_replaced(before, after, from, to, before.size), 0 <= end <= before.size
  decreases end
  claim before.keys()[..end].sum(position => differences_at(before, after, position))
    == tally(before, from, end)

  if end > 0 {
    first_differences(before, after, from, to, end - 1)
    chunk_differences(before.value_at(end - 1).chunk, after.value_at(end - 1).chunk, from, to)
  }
}

proof fn blocks_are_replaced(before: World, after: World, from: Block, to: Block) {
  require not from.is_air(), are_replaced(before.chunks, after.chunks, from, to, before.chunks.size)
  claim after.is_replacement_of(before, from, to)
}
