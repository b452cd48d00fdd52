// Many chunks, with their borders kept up to date, and a note of which ones need rebuilding.
part world/terms, proofs/replace_world

import ./block { Block, replaced }
import ./changes { Region }
import ./chunk { Chunk, air, chunk_differences, same_chunk }
import ./entry { Chunks, Entry }
import ./lamps { Glow, Lamps }
import ./lighting { Lighting }
import ./mesher { Mesher }
import ./positions {
  ChunkPosition, Holder, holders, is_at_edge, local, local_inner, neighbor_offsets,
}
import ./quad { Level, Quad }
import ./replacement { are_replaced, lacks, replace_blocks, tally }
import ./rules { is_opaque }

// Wherever there's no chunk, the world is air.
pub type World {
  chunks: Chunks,
  marked: Set<ChunkPosition>,
  mesher: Mesher,
  lighting: Lighting? = none,
  // Edits come in runs, so this guess at the next one's place in `chunks` saves most lookups.
  last_edited: Size = 0,
}

// Returns a world without light.
pub fn World.new() -> World { World { chunks: Map(), marked: Set(), mesher: Mesher.new() } }

// Returns a world with sunlight, and with lamplight from each kind of block in `lamps`. It panics
// if air is one of them.
pub fn World.lit(lamps: Map<Block, Glow>) -> World {
  World { ..World.new(), lighting: Lighting.new(Lamps.new(lamps)) }
}

pub fn World.chunk(self, position: ChunkPosition) -> read Chunk? {
  entry = try @chunks.get(position)
  entry.chunk
}

pub fn World.get(self, x: Int, y: Int, z: Int) -> Block {
  claim result.bits() == @block_at(x, y, z)

  slot = @slot_of(ChunkPosition.of_block(x, y, z)) else return Block.air()
  @chunks.value_at(slot).chunk.get(local(x), local(y), local(z))
}

// Returns a cell's sunlight, from 0 to 15. It's right whether or not the marked chunks have been
// rebuilt. It panics in an unlit world.
pub fn World.sunlight(self, x: Int, y: Int, z: Int) -> Level {
  claim if is_opaque(@block_at(x, y, z)) { result == 0 }

  home = ChunkPosition.of_block(x, y, z)
  @light().sunlight(@chunks, home, local_inner(x), local_inner(y), local_inner(z))
}

// The same for its lamplight.
pub fn World.lamplight(self, x: Int, y: Int, z: Int) -> Level {
  home = ChunkPosition.of_block(x, y, z)
  @light().lamplight(@chunks, home, local_inner(x), local_inner(y), local_inner(z))
}

fn World.light(self) -> read Lighting { @lighting else panic("an unlit world has no light") }

inline fn World.slot_of(self, position: ChunkPosition) -> Int? {
  is_guessed = @last_edited < @chunks.size and @chunks.key_at(@last_edited) == position
  if is_guessed { @last_edited } else { @chunks.position(position) }
}

// Changes a block, and marks its chunk and each neighbor that has it in its border, and any chunk
// whose light it may change. If the block has no chunk, it gets one of air.
pub simd fn World.set(edit self, x: Int, y: Int, z: Int, block: Block) {
  claim @block_at(x, y, z) == block.bits()
  claim if (old self).block_at(x, y, z) != block.bits() { @has_edit_in_holders(x, y, z, block) }
  claim @has_marks_of(old self)
  claim if (old self).block_at(x, y, z) == block.bits() { identical(@marked, old @marked) }

  // Only light needs the block that was there, and reading it would slow an unlit world's edits.
  if @lighting is none { return @store(x, y, z, block) }
  before = @get(x, y, z)
  @store(x, y, z, block)
  if before != block { @note_light_edit(x, y, z, before) }
}

fn World.note_light_edit(edit self, x: Int, y: Int, z: Int, before: Block) {
  claim identical(@chunks, old @chunks) and @has_marks_of(old self)

  edit lighting = @lighting else return
  home = ChunkPosition.of_block(x, y, z)
  chunk = @chunks[home].chunk
  @marked.extend(
    lighting.note_edit(home, chunk, local_inner(x), local_inner(y), local_inner(z), before)
  )
}

// Does all of `set` that isn't about light.
inline fn World.store(edit self, x: Int, y: Int, z: Int, block: Block) {
  claim @block_at(x, y, z) == block.bits() and @has_marks_of(old self)
  claim if (old self).block_at(x, y, z) != block.bits() { @has_edit_in_holders(x, y, z, block) }
  claim if (old self).block_at(x, y, z) == block.bits() { identical(@marked, old @marked) }

  home = ChunkPosition.of_block(x, y, z)
  slot = @slot_of(home) else {
    if block.is_air() { return }
    @load(home, Chunk.new())
    return @set_in_holders(x, y, z, block)
  }

  @last_edited = slot
  if not @chunks.value_at(slot).set(local(x), local(y), local(z), block) { return }
  if is_at_edge(x) or is_at_edge(y) or is_at_edge(z) {
    @set_in_holders(x, y, z, block)
  } else if @marked.is_empty() or @marked.key_at(@marked.size - 1) != home {
    // A run of edits finds its chunk at the end of the marks, with no need to hash it.
    @marked.add(home)
  }
}

// Sets a block in every chunk that has it inside or in its border, and marks them.
fn World.set_in_holders(edit self, x: Int, y: Int, z: Int, block: Block) {
  claim @has_edit_in_holders(x, y, z, block)
  claim every position: ChunkPosition { @chunks.has(position) == (old @chunks).has(position) }
  claim @has_marks_of(old self)

  (xs, ys, zs) = (holders(x), holders(y), holders(z))
  for i, (chunk_x, at_x) in xs {
    invariant @has_edits(xs[..i], ys, zs, x, y, z, block)

    for j, (chunk_y, at_y) in ys {
      // The earlier xs are done, and so are this x's earlier ys.
      invariant @has_edits(xs[..i], ys, zs, x, y, z, block)
        and @has_edits([xs[i]], ys[..j], zs, x, y, z, block)

      for k, (chunk_z, at_z) in zs {
        invariant @has_edits(xs[..i], ys, zs, x, y, z, block)
          and @has_edits([xs[i]], ys[..j], zs, x, y, z, block)
        invariant @has_edits([xs[i]], [ys[j]], zs[..k], x, y, z, block)

        position = ChunkPosition { x: chunk_x, y: chunk_y, z: chunk_z }
        edit entry = @chunks.get(position) else continue
        _ = entry.set(at_x, at_y, at_z, block)
        @marked.add(position)
      }
    }
  }
}

// Turns every loaded block of one kind into another, and returns how many it changed. It marks each
// chunk that had one inside it or in its border, and any chunk whose light that may change. It
// panics if `from` is air.
pub fn World.replace(edit self, from: Block, to: Block) -> Int {
  claim @is_replacement_of(old self, from, to)
  claim result == differences(old @chunks, @chunks)
  claim every position: ChunkPosition { @chunks.has(position) == (old @chunks).has(position) }
  claim every position, entry in old @chunks {
    if from != to and entry.chunk.holds(from) { @marked.has(position) }
  }

  claim @has_marks_of(old self)
  claim if from == to or lacks(old @chunks, from) { identical(@marked, old @marked) }

  if from.is_air() { panic("air can't be replaced") }
  if from == to {
    proof no_differences(@chunks)
    return 0
  }

  replacement = if edit @lighting is some(lighting) {
    lighting.replace(edit @chunks, from, to)
  } else {
    replace_blocks(edit @chunks, from, to, (_, _, _) => {})
  }

  @marked.extend(replacement.marks)
  proof replacement_differences(old @chunks, @chunks, from, to)
  proof blocks_are_replaced(old self, self, from, to)
  replacement.count
}

// Puts a chunk in the world, in place of any that was there, and gives it its neighbors' borders.
// It's marked, and so is each neighbor whose border that changes, and any chunk whose light it may.
pub fn World.load(edit self, position: ChunkPosition, take chunk: Chunk) {
  claim @chunks.has(position) and @marked.has(position) and @has_marks_of(old self)

  for (dx, dy, dz) in neighbor_offsets {
    if position.beside(dx, dy, dz) is some(beside) and edit @chunks.get(beside) is some(neighbor) {
      _ = chunk.copy_border(neighbor.chunk, dx, dy, dz)
      if neighbor.copy_border(chunk, -dx, -dy, -dz) { @marked.add(beside) }
    } else {
      _ = chunk.clear_border(dx, dy, dz)
    }
  }

  if edit @lighting is some(lighting) { @marked.extend(lighting.load(position, chunk)) }
  @chunks[position] = Entry.new(chunk)
  @marked.add(position)
}

// Takes a chunk out of the world, and marks the others as `load` does. Its own place is marked too,
// and rebuilds as no rectangles, so that its old mesh isn't left on the screen.
pub fn World.unload(edit self, position: ChunkPosition) -> Chunk? {
  claim if (old @chunks).has(position) { @marked.has(position) }
  claim not @chunks.has(position) and @has_marks_of(old self)

  entry = try @chunks.swap_remove(position)
  @marked.add(position)
  if edit @lighting is some(lighting) { @marked.extend(lighting.unload(position)) }
  for (dx, dy, dz) in neighbor_offsets {
    if position.beside(dx, dy, dz) is some(beside) and edit @chunks.get(beside) is some(neighbor) {
      if neighbor.copy_border(air, -dx, -dy, -dz) { @marked.add(beside) }
    }
  }

  entry.chunk
}

// Returns the places that need rebuilding, in no particular order. Each stays marked until it's
// rebuilt, so a game can do the nearest first and leave the rest for a later frame.
pub fn World.marked_chunks(self) -> List<ChunkPosition> {
  claim every position: ChunkPosition { result.has(position) == @marked.has(position) }

  @marked.keys()
}

// Returns a chunk's rectangles, and clears its mark.
pub fn World.rebuild(edit self, position: ChunkPosition) -> List<Quad> {
  claim every other: ChunkPosition {
    @marked.has(other) == (other != position and (old @marked).has(other))
  }

  _ = @marked.swap_remove(position)
  slot = @chunks.position(position) else return []
  relit = if edit @lighting is some(lighting) {
    lighting.refresh(@chunks, position)
  } else {
    Region {}
  }

  @chunks.value_at(slot).rebuild(edit @mesher, @lighting?.light_of(position), relit)
}
