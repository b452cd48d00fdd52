// Turns one kind of block into another throughout the loaded chunks. A lit world does this through
// `Lighting.replace`, which adds the light.
import ./block { Block }
import ./chunk { Chunk }
import ./entry { Chunks }
import ./positions { ChunkPosition }

// How many blocks a replacement changed, and the chunks to mark, some perhaps more than once.
internal data Replacement { count: Int, marks: List<ChunkPosition> }

// Visits each chunk whose own blocks have changed, and not just its border's, with a bit for each
// layer that did. That's straight after the change, while the chunk is still in the cache.
internal inline fn replace_blocks(
  edit chunks: Chunks,
  from: Block,
  to: Block,
  visit: fn(ChunkPosition, Chunk, u64),
) -> Replacement {
  claim result.is_of(old chunks, chunks, from, to)

  var total = 0, marks = List<ChunkPosition>()
  for slot in 0..chunks.size {
    // The chunks before this slot are done, and the rest are as they were.
    invariant are_replaced(old chunks, chunks, from, to, slot)
    invariant total == tally(old chunks, from, slot)

    position = chunks.key_at(slot)
    edit entry = chunks.value_at(slot)
    count = entry.chunk.count_of(from)
    total += count

    // A border is a copy of the neighbors' blocks, so the same replacement keeps it up to date.
    layers = entry.replace(from, to)
    if layers == 0 { continue }
    marks.push(position)
    if count > 0 { visit(position, entry.chunk, layers) }
  }

  Replacement { count: total, marks }
}

// Whether the chunks have had a replacement, and this has its count and its marks.
internal spec fn Replacement.is_of(
  self,
  before: Chunks,
  after: Chunks,
  from: Block,
  to: Block,
) -> Bool {
  are_replaced(before, after, from, to, before.size)
    and @count == tally(before, from, before.size)
    and (every position, entry in before {
      if entry.chunk.holds(from) { @marks.has(position) }
    })
    and (@marks.size == 0 or not lacks(before, from))
}

// Whether no chunk has a block of some kind, even in its border.
internal spec fn lacks(chunks: Chunks, block: Block) -> Bool {
  every _, entry in chunks { not entry.chunk.holds(block) }
}

// How many blocks are of some kind, in the chunks up to a slot.
internal spec fn tally(chunks: Chunks, block: Block, end: Int) -> Int {
  range_list(0, end).sum(slot => tally_at(chunks, block, slot))
}

spec fn tally_at(chunks: Chunks, block: Block, slot: Int) -> Int {
  if 0 <= slot < chunks.size { chunks.value_at(slot).chunk.tally(block) } else { 0 }
}

// Whether the chunks up to a slot have had a replacement, and the rest are as they were.
internal spec fn are_replaced(
  before: Chunks,
  after: Chunks,
  from: Block,
  to: Block,
  end: Int,
) -> Bool {
  after.size == before.size and every slot in 0..before.size {
    after.key_at(slot) == before.key_at(slot)
      and if slot < end {
        after.value_at(slot).chunk.is_replacement_of(before.value_at(slot).chunk, from, to)
      } else {
        identical(after.value_at(slot).chunk, before.value_at(slot).chunk)
      }
  }
}
