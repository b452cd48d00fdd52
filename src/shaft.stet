// The cells that a change lights or shades directly, before any light spreads from them.
import ./positions { ChunkPosition, Inner, chunk_size }
import ./window { Span }

// One layer of the world, as a chunk's y and a layer of that chunk.
internal data Height { chunk_y: Int, y: Inner }

// A box of cells in one stack of chunks, which includes its top and its bottom. A shadow can make
// it many chunks deep.
internal data Shaft { chunk_x: Int, chunk_z: Int, xs: Span, zs: Span, top: Height, bottom: Height }

internal inline fn Shaft.of_cell(position: ChunkPosition, x: Inner, y: Inner, z: Inner) -> Shaft {
  height = Height { chunk_y: position.y, y }
  Shaft {
    chunk_x: position.x,
    chunk_z: position.z,
    xs: Span.at(x),
    zs: Span.at(z),
    top: height,
    bottom: height,
  }
}

// Returns all of a chunk, and of those beneath it down to the one whose y is `lowest`.
internal inline fn Shaft.of_chunk(position: ChunkPosition, lowest: Int) -> Shaft {
  all_inner = Span { start: 1, end: 63 }
  Shaft {
    chunk_x: position.x,
    chunk_z: position.z,
    xs: all_inner,
    zs: all_inner,
    top: Height { chunk_y: position.y, y: 62 },
    bottom: Height { chunk_y: lowest, y: 1 },
  }
}

internal inline fn Shaft.top_chunk(self) -> ChunkPosition {
  ChunkPosition { x: @chunk_x, y: @top.chunk_y, z: @chunk_z }
}

// Returns the shaft's layers as the Cells of the chunk at some y, continued beyond that chunk.
internal inline fn Shaft.ys_from(self, chunk_y: Int) -> Span {
  Span { start: @bottom.seen_from(chunk_y), end: @top.seen_from(chunk_y) + 1 }
}

// This counts two chunks up or down at most, since those are out of light's reach already.
inline fn Height.seen_from(self, chunk_y: Int) -> Int {
  @y + chunk_size * @chunk_y.saturating_sub(chunk_y).clamp(-2, 2)
}
