// The ways of saying where a block is, and how to get from one to another.
//
// A block of the world has an Int on each axis, which splits into a ChunkPosition and a place in
// that chunk. A chunk is 62 blocks each way, and has a copy of its neighbors' nearest blocks as its
// border. Callers count from the chunk's first block. The code counts from the border, so that a
// place is also an index into a list, or the number of a bit in a word:
//
//                                 border   the chunk's own blocks   border
//   For callers     Padded          -1           0 to 61              62
//                   Coordinate                   0 to 61
//   For the code    Cell             0           1 to 62              63
//                   Inner                        1 to 62
//
// Spec functions do this arithmetic for themselves, so that they share no slip with the code.

// The number of blocks along each edge of a chunk. With a neighbor's block at each end, a column
// fills a 64-bit word.
pub const chunk_size = 62

// A position along one axis of a chunk or its border. -1 and chunk_size are in the border.
pub type Padded = Int where -1 <= it <= chunk_size

// A Padded that isn't in the border.
pub type Coordinate = Int where 0 <= it < chunk_size

// A position along one axis of a chunk or its border, counting from 0 in the border.
internal type Cell = Int where 0 <= it < 64

// A Cell that isn't in the border.
internal type Inner = Int where 1 <= it <= 62

internal inline fn to_cell(at: Padded) -> Cell { at + 1 }

internal inline fn to_padded(at: Cell) -> Padded { at - 1 }

internal inline fn to_inner(at: Coordinate) -> Inner { at + 1 }

internal inline fn to_coordinate(at: Inner) -> Coordinate { at - 1 }

// Returns where a block of the world is in its own chunk.
internal fn local(at: Int) -> Coordinate { at.floor_mod(chunk_size) }

internal fn local_inner(at: Int) -> Inner { to_inner(local(at)) }

// Whether a block of the world is at an end of its chunk, and so is in a neighbor's border too.
internal inline fn is_at_edge(at: Int) -> Bool { local(at) == 0 or local(at) == chunk_size - 1 }

// Along one axis, a chunk that has a block inside it or in its border, and the block's position
// there.
internal type Holder = (Int, Padded)

internal fn holders(at: Int) -> List<Holder> {
  claim every chunk: Int {
    result.any(holder => holder.0 == chunk) == (-1 <= at - chunk * chunk_size <= chunk_size)
  }

  claim every holder in result { holder.0 * chunk_size + holder.1 == at }

  home = at.floor_div(chunk_size)
  if local(at) == 0 { return [(home, 0), (home - 1, chunk_size)] }
  if local(at) == chunk_size - 1 { return [(home, chunk_size - 1), (home + 1, -1)] }
  [(home, local(at))]
}

// A chunk's place, counted in chunks. Its first block is at chunk_size times this.
pub data ChunkPosition { x: Int, y: Int, z: Int }

pub fn ChunkPosition.of_block(x: Int, y: Int, z: Int) -> ChunkPosition {
  claim 0 <= x - 62 * result.x < 62 and 0 <= y - 62 * result.y < 62 and 0 <= z - 62 * result.z < 62

  ChunkPosition {
    x: x.floor_div(chunk_size),
    y: y.floor_div(chunk_size),
    z: z.floor_div(chunk_size),
  }
}

// This is none only beyond the largest or the smallest Int, where there can be no chunk.
internal fn ChunkPosition.beside(self, dx: Offset, dy: Offset, dz: Offset) -> ChunkPosition? {
  ChunkPosition { x: try @x.checked_add(dx), y: try @y.checked_add(dy), z: try @z.checked_add(dz) }
}

// Where a neighboring chunk lies along one axis.
pub type Offset = Int where -1 <= it <= 1

internal const neighbor_offsets: List<(Offset, Offset, Offset)> = all_neighbor_offsets()

fn all_neighbor_offsets() -> List<(Offset, Offset, Offset)> {
  var offsets = List<(Offset, Offset, Offset)>()
  for dx in -1..=1 {
    for dy in -1..=1 {
      for dz in -1..=1 {
        if (dx, dy, dz) != (0, 0, 0) { offsets.push((dx, dy, dz)) }
      }
    }
  }

  offsets
}
