// What a World keeps for each loaded chunk. Every change goes through here, so that it's noted for
// the next rebuild.
import ./block { Block }
import ./changes { Changes, Region }
import ./chunk { Chunk }
import ./light { Light }
import ./mesh { Mesh }
import ./mesher { Mesher }
import ./positions { ChunkPosition, Offset, Padded, to_cell }
import ./quad { Quad }

// A loaded chunk, with its latest mesh and what has changed since then.
internal type Entry {
  internal readonly chunk: Chunk,
  mesh: Mesh = Mesh {},
  internal readonly changes: Changes = Changes {},
}

internal type Chunks = Map<ChunkPosition, Entry>

internal inline fn Entry.new(take chunk: Chunk) -> Entry { Entry { chunk } }

// Returns whether that changed anything.
internal inline fn Entry.set(edit self, x: Padded, y: Padded, z: Padded, block: Block) -> Bool {
  has_changed = @chunk.change(x, y, z, block)
  if has_changed { @changes.add_edit(to_cell(x), to_cell(y), to_cell(z)) }
  has_changed
}

// Returns whether that changed anything.
internal fn Entry.copy_border(
  edit self,
  neighbor: Chunk,
  dx: Offset,
  dy: Offset,
  dz: Offset,
) -> Bool {
  layers = @chunk.fill_border(neighbor, dx, dy, dz)
  if layers != 0 { @changes.add_border(dx, dz, layers) }
  layers != 0
}

// Returns a bit for each layer that had any of the old kind, even in the border.
internal fn Entry.replace(edit self, from: Block, to: Block) -> u64 {
  claim @chunk.is_replacement_of(old @chunk, from, to) and (result != 0) == (old @chunk).holds(from)

  layers = @chunk.replace(from, to)

  // A kind is usually all over its chunk, and then it's quicker to mesh afresh than to mend.
  if layers != 0 { @mesh = Mesh {} }
  layers
}

// Brings the mesh up to date, and returns its rectangles. `relit` has the cells whose light has
// changed since the last time.
internal inline fn Entry.rebuild(
  edit self,
  edit mesher: Mesher,
  light: read Light?,
  relit: Region,
) -> List<Quad> {
  mesher.update(edit @mesh, @chunk, @changes, light, relit)
  @changes = Changes {}
  @mesh.quads()
}
