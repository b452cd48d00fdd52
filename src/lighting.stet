// What a lit world keeps beside its blocks. This is the only part of the light that a World calls,
// and the others fit together like this:
//
// - levels.stet stores a number from 0 to 15 for each cell of a chunk, as Levels.
// - lamps.stet says which blocks glow, and gives a chunk's glows as Levels. Lamplight starts there.
// - sky.stet says which columns have an opaque block over them. Sunlight starts in the others.
// - window.stet spreads both lights from those starts, to find the light in a box of cells.
// - light.stet has the outcome for a chunk, as Levels for each light. The mesher reads only this.
//
// The glows and the sky are always up to date, but light is only spread when it's needed. A change
// just notes which of it is stale, and a rebuild or a read works that out again. Each of those
// three jobs has its own part.
//
// A cell is given as a chunk's place and a position in it, since a chunk can be loaded where its
// blocks' own positions wouldn't fit in an Int.
part lighting/noting, lighting/refreshing, lighting/reading

import ./block { Block }
import ./changes { Region }
import ./chunk { Chunk, air }
import ./columns { is_in }
import ./entry { Chunks }
import ./lamps { Lamps }
import ./levels { Levels }
import ./light { Light }
import ./positions { ChunkPosition, Inner }
import ./quad { Level }
import ./replacement { Replacement, lacks, replace_blocks }
import ./shaft { Shaft }
import ./sky { NewRoof, Sky, no_roof, roof_of }
import ./window { Span, Window }

// A chunk's light as it was when it was last rebuilt, and the cells in which it may have changed.
type Kept { light: Light = Light {}, stale: Region = Region { xs: ~0, ys: ~0, zs: ~0 } }

// `glows` only has the chunks with lamps in them, and `kept` those that may have had faces when
// they were last rebuilt. Any other light is worked out when it's asked for.
internal type Lighting {
  lamps: Lamps,
  sky: Sky,
  glows: Map<ChunkPosition, Levels>,
  kept: Map<ChunkPosition, Kept>,
}

internal fn Lighting.new(take lamps: Lamps) -> Lighting {
  Lighting { lamps, sky: Sky.new(), glows: Map(), kept: Map() }
}

// Gives a window the blocks that are in it, and the shade that falls on it. Its positions are those
// of the chunk at `home`.
fn Lighting.add_blocks(self, chunks: Chunks, home: ChunkPosition, edit window: Window) {
  for (dx, dy, dz) in window.chunk_offsets() {
    position = home.beside(dx, dy, dz) else continue
    window.add_shade(@sky.shade_over(position), dx, dy, dz)
    if chunks.get(position) is some(entry) { window.add_blocks(entry.chunk, dx, dy, dz) }
  }
}

// The same for the lamps that are in it.
fn Lighting.add_glows(self, home: ChunkPosition, edit window: Window) {
  for (dx, dy, dz) in window.chunk_offsets() {
    if home.beside(dx, dy, dz) is some(position) and @glows.get(position) is some(glows) {
      window.add_glows(glows, dx, dy, dz)
    }
  }
}
