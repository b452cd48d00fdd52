// What a lit world keeps beside its blocks. A cell is given as a chunk's place and a position in
// it, since a chunk can be loaded where its blocks' own positions wouldn't fit in an Int.
import ./block { Block }
import ./chunk { Chunk, air }
import ./columns { Grid, Inner }
import ./lamps { Lamps }
import ./levels { Levels }
import ./quad { Level }
import ./sky { Sky, roof_of }
import ./window { Span, Window }
import ./world { ChunkPosition, Chunks }

// `glows` only has the chunks with lamps in them.
internal type Lighting { lamps: Lamps, sky: Sky, glows: Map<ChunkPosition, Levels> }

internal fn Lighting.new(take lamps: Lamps) -> Lighting {
  Lighting { lamps, sky: Sky.new(), glows: Map() }
}

// Notes a chunk that has been put at a place.
internal fn Lighting.load(edit self, position: ChunkPosition, chunk: Chunk) {
  @put_glows(position, @lamps.glows_in(chunk))
  _ = @sky.put(position, roof_of(chunk))
}

internal fn Lighting.unload(edit self, position: ChunkPosition) {
  @glows.swap_remove(position)
  _ = @sky.remove(position)
}

// Notes that one of a chunk's blocks has changed from `before`.
internal fn Lighting.note_edit(
  edit self,
  position: ChunkPosition,
  chunk: Chunk,
  x: Inner,
  y: Inner,
  z: Inner,
  before: Block,
) {
  block = chunk.layers[y].get(x, z)
  glow = @lamps.glow_of(block)
  if glow != @lamps.glow_of(before) {
    var glows = @glows.swap_remove(position) else Levels.dark()
    glows.set(x, y, z, glow)
    @put_glows(position, glows)
  }

  if block.is_opaque() == before.is_opaque() { return }
  if opaque_above(chunk, x, y, z) is none and opaque_below(chunk, x, y, z) is none {
    var roof = copy @sky.roof(position)
    roof[z] ^= u64(1) << x
    _ = @sky.put(position, roof)
  }
}

fn Lighting.put_glows(edit self, position: ChunkPosition, take glows: Levels) {
  if glows.is_dark() { @glows.swap_remove(position) } else { @glows[position] = glows }
}

// Returns the y of the nearest of a chunk's own opaque blocks that's above a cell.
fn opaque_above(chunk: Chunk, x: Inner, y: Inner, z: Inner) -> Inner? {
  for at in y + 1..63 {
    if chunk.layers[at].get(x, z).is_opaque() { return at }
  }

  none
}

fn opaque_below(chunk: Chunk, x: Inner, y: Inner, z: Inner) -> Inner? {
  for at in reverse 1..y {
    if chunk.layers[at].get(x, z).is_opaque() { return at }
  }

  none
}

fn is_in(grid: Grid, x: Inner, z: Inner) -> Bool { (grid[z] >> x) & 1 == 1 }

internal fn Lighting.sunlight(
  self,
  chunks: Chunks,
  position: ChunkPosition,
  x: Inner,
  y: Inner,
  z: Inner,
) -> Level {
  chunk = chunks.get(position)?.chunk else air
  if chunk.layers[y].get(x, z).is_opaque() { return 0 }

  // Most of the cells that a game asks about are under the open sky.
  is_roofed = is_in(@sky.roof(position), x, z) and opaque_above(chunk, x, y, z) is not none
  if not is_roofed and not is_in(@sky.shade_over(position), x, z) { return 15 }

  var window = Window.around(Span.at(x), Span.at(y), Span.at(z))
  @add_blocks(chunks, position, edit window)
  window.sunlight().get(x, y, z)
}

internal fn Lighting.lamplight(
  self,
  chunks: Chunks,
  position: ChunkPosition,
  x: Inner,
  y: Inner,
  z: Inner,
) -> Level {
  block = (chunks.get(position)?.chunk else air).layers[y].get(x, z)
  if block.is_opaque() { return @lamps.glow_of(block) }

  var window = Window.around(Span.at(x), Span.at(y), Span.at(z))
  @add_glows(position, edit window)
  if not window.has_lamps() { return 0 }
  @add_blocks(chunks, position, edit window)
  window.lamplight().get(x, y, z)
}

fn Lighting.add_blocks(self, chunks: Chunks, home: ChunkPosition, edit window: Window) {
  for (dx, dy, dz) in window.chunk_offsets() {
    position = home.beside(dx, dy, dz) else continue
    window.add_shade(@sky.shade_over(position), dx, dy, dz)
    if chunks.get(position) is some(entry) { window.add_blocks(entry.chunk, dx, dy, dz) }
  }
}

fn Lighting.add_glows(self, home: ChunkPosition, edit window: Window) {
  for (dx, dy, dz) in window.chunk_offsets() {
    if home.beside(dx, dy, dz) is some(position) and @glows.get(position) is some(glows) {
      window.add_glows(glows, dx, dy, dz)
    }
  }
}
