// The terms in which a World's claims are worded. None of this is compiled.
part of world

// Whether a block is in the chunk at this place, or touches it at a face, an edge or a corner.
spec fn encloses(position: ChunkPosition, x: Int, y: Int, z: Int) -> Bool {
  -1 <= x - 62 * position.x <= 62
    and -1 <= y - 62 * position.y <= 62
    and -1 <= z - 62 * position.z <= 62
}

// The bits that the chunk at a place has for a block of the world, inside it or in its border.
spec fn World.cell(self, position: ChunkPosition, x: Int, y: Int, z: Int) -> u16 {
  entry = @chunks.get(position) else return 0
  entry.chunk.cell(x - 62 * position.x + 1, y - 62 * position.y + 1, z - 62 * position.z + 1)
}

// The bits that a block's own chunk has for it.
spec fn World.block_at(self, x: Int, y: Int, z: Int) -> u16 {
  @cell(ChunkPosition.of_block(x, y, z), x, y, z)
}

// Whether the chunk at a place has been given a block, and is marked.
spec fn World.has_edit(
  self,
  position: ChunkPosition,
  x: Int,
  y: Int,
  z: Int,
  block: Block,
) -> Bool {
  @cell(position, x, y, z) == block.bits() and @marked.has(position)
}

// Whether that's so for each loaded chunk that has the block inside it or in its border.
spec fn World.has_edit_in_holders(self, x: Int, y: Int, z: Int, block: Block) -> Bool {
  every position: ChunkPosition {
    if @chunks.has(position) and encloses(position, x, y, z) { @has_edit(position, x, y, z, block) }
  }
}

// The same for each loaded chunk that these holders name.
spec fn World.has_edits(
  self,
  xs: [Holder],
  ys: [Holder],
  zs: [Holder],
  x: Int,
  y: Int,
  z: Int,
  block: Block,
) -> Bool {
  every position: ChunkPosition {
    if @chunks.has(position)
        and xs.any(holder => holder.0 == position.x)
        and ys.any(holder => holder.0 == position.y)
        and zs.any(holder => holder.0 == position.z) {
      @has_edit(position, x, y, z, block)
    }
  }
}

// Whether every place that was marked still is.
spec fn World.has_marks_of(self, before: World) -> Bool {
  every position: ChunkPosition {
    if before.marked.has(position) { @marked.has(position) }
  }
}

// Whether each block of one kind has become another, and all the others are as they were.
spec fn World.is_replacement_of(self, before: World, from: Block, to: Block) -> Bool {
  every x: Int {
    every y: Int {
      every z: Int {
        @block_at(x, y, z) == replaced(before.block_at(x, y, z), from, to)
      }
    }
  }
}

// How many of the loaded chunks' own blocks aren't what they were.
spec fn differences(before: Chunks, after: Chunks) -> Int {
  opaque

  before.keys().sum(position => differences_at(before, after, position))
}

spec fn differences_at(before: Chunks, after: Chunks, position: ChunkPosition) -> Int {
  (after.get(position)?.chunk else air).differences(before.get(position)?.chunk else air)
}
