# voxelmesh
A binary greedy mesher for block worlds. It finds a chunk's exposed faces 64 blocks at a time, and merges those with the same material and corner shading into rectangles of one word each. A World mends a mesh only where it has changed, so rebuilding a chunk of hilly ground after an edit takes about 10 microseconds. A lit World adds sunlight and lamplight, for about 0.3 ms an edit on hills. An edit costs more where its shadow falls through many chunks.

Add it with `stet add DIR local/voxelmesh`, where DIR is this folder.

```stet
import local/voxelmesh { Block, World }

fn main() {
  var world = World.new()
  for x in 0..100 { world.set(x, 0, 0, Block.opaque(1)) }

  // Do this once a frame. The beam crosses a border, so two chunks are marked.
  for position in world.marked_chunks() {
    quads = world.rebuild(position)
    Console.print("chunk {position.x} has {quads.size} rectangles")  // Each has 5.
  }
}
```

demo/main.stet builds an island, edits it, and prints a model that Blender or MeshLab can open: `stet build demo/main.stet -o tmp/demo && tmp/demo > tmp/island.obj`.

## The calls
A chunk is 62 blocks each way, so that a column and a neighbor's block at each end fill 64 bits. It takes 2 KiB, and 512 bytes for each bit that varies among the blocks of each horizontal layer. That's nothing for sky or solid rock, 32 KiB for caves, about 70 KiB for hills of ten materials, and 512 KiB at most. So number your materials from 1 with no gaps, which is quicker too. A World also keeps each chunk's latest mesh, at 8 bytes a rectangle. A Mesher, and so a World, has under 1 MiB of working memory, and also keeps room for the largest mesh that it has made, which is 16 MiB at most.

| Call | What it does |
|-|-|
| `Block.air()`, `Block.opaque(material)`, `Block.glass(material)` | Makes a block. A material is your own number, from 1 to 32,767. Glass is anything that can be seen through. A Block is a `distinct u16`, with the bits that it has in the word below. So `Block(n)` and arithmetic work on those bits and not on a material: `Block(40000)` is `Block.glass(7232)`. |
| `world.get(x, y, z)`, `world.set(x, y, z, block)` | Reads or edits a block anywhere. An edit marks its chunk, and each loaded neighbor that the block touches. |
| `world.replace(from, to)` | Turns every loaded block of one kind into another, such as grass into snow, and returns how many it changed. It marks the chunks that held them, and each loaded neighbor that they touch. `to` may be air, but **it panics if `from` is air.** Blocks that are set or loaded later stay as they're given. |
| `Chunk.filled_by((x, y, z) => block)` | Makes a whole chunk at once. Positions run from -1 to 62, and those two are the neighbors' border. It's fastest if the closure only chooses among `const` blocks by comparing numbers, since that's vectorized. |
| `world.load(position, chunk)`, `world.unload(position)` | Adds or removes a chunk, and updates the borders on both sides. Where there's no chunk, there's air. **Loading replaces whatever was in that place, earlier edits included,** so load a chunk before you set blocks in it. |
| `world.marked_chunks()`, `world.rebuild(position)` | Lists the chunks whose meshes are out of date, and returns a new mesh for one. |
| `World.lit(lamps)`, `world.sunlight(x, y, z)`, `world.lamplight(x, y, z)` | Makes a lit world, and reads a cell's light. See below. |
| `mesher.mesh(chunk)` | Meshes a chunk without a World or light, for your own storage or threads. Keep a `Mesher.new()` for each thread, and keep borders up to date with `chunk.set` or `chunk.copy_border`. |
| `quad.vertices()` | Returns four corners to draw, with their darkness. Add `chunk_size` times the chunk's position to place them. |

A face is hidden by an opaque block, or by the same glass. A corner's darkness is the number of opaque blocks that touch it in front of its face, from 0 to 3, but it's 3 whenever both of the two at its sides are there. Glass darkens nothing.

## Light
`World.lit` takes a glow from 1 to 15 for each kind of block that's a lamp, opaque or glass. For no lamps, pass `Map()`.

```stet
import local/voxelmesh { Block, World }

const torch = Block.glass(2)

fn main() {
  var world = World.lit(Map.of_pairs([(torch, 14)]))
  world.set(0, 0, 0, Block.opaque(1))
  world.set(0, 3, 0, torch)

  // To shade a creature that stands on the stone. This needs no rebuild.
  Console.print("sun {world.sunlight(0, 1, 0)}, lamp {world.lamplight(0, 1, 0)}")  // 15 and 12

  for position in world.marked_chunks() {
    for quad in world.rebuild(position) {
      Console.print("sun {quad.sunlight()}, lamp {quad.lamplight()}")  // The stone's top has 7 and 12.
    }
  }
}
```

Every cell has a sunlight and a lamplight, each from 0 to 15. They're kept apart, so a shader can dim the sun at night with no rebuilding.
- A cell with no opaque block in it or anywhere above it (+y) has sunlight 15. A lamp's cell has at least its glow.
- Each light spreads to the six cells beside it, losing 1 at each step, and a cell has the brightest that reaches it. It never enters an opaque block. It passes through glass, and through places with no chunk.
- A face carries the lamplight of the cell in front of it, and that cell's sunlight halved and rounded down. Faces merge only if those match too.
- An edit, a load or an unload also marks each loaded chunk whose light it may change. Those are within 15 blocks of it, or of the space beneath it, however far down.
- A replacement only changes light if the two kinds differ in glow, or just one is opaque. Then it marks as if each chunk that held the old kind had been loaded again, even for a single torch.

A World from `World.new()` is unlit. Its rectangles carry 0 for both lights, and asking it for a cell's light panics.

## The word
Upload each `quad.word` as it is and unpack it in a shader, or read it by the methods below. A mesh is sorted by direction, so that those which face away from the camera can be skipped together.

| Bits | Method | Meaning |
|-|-|-|
| 0-5, 6-11, 12-17 | `x()`, `y()`, `z()` | The rectangle's lowest block, from 0 to 61 |
| 18-23 | `width()` | 1 to 62 faces along x, or along z if it faces along x |
| 24-29 | `height()` | 1 to 62 faces along y, or along z if it faces along y |
| 30-31, 63 | `sunlight()` | The halved sunlight, from 0 to 7. Bit 63 is its top bit, so it's `(low >> 30) \| ((high >> 31) << 2)` of the word's halves |
| 32-46, 47 | `block()` | The material, and 1 for glass |
| 48-55 | `darkness(corner)` | Two bits for each of the corners (0, 0), (width, 0), (0, height) and (width, height) |
| 56-58 | `direction()` | 0 to 5 for +x, -x, +y, -y, +z and -z |
| 59-62 | `lamplight()` | 0 to 15 |

## Speed
These are from one core of a shared Xeon server with AVX-512, where times vary by a fifth from run to run. With only AVX2, the session takes about a tenth longer.

bench/session.stet plays a game's session in one World, which takes about 1.9 s and 63 MiB. A third of that time is spent making the terrain, which this table leaves out.

| Part | Rebuilds | Time |
|-|-:|-:|
| Load and mesh 1,024 chunks | 1,024 | 0.11 s |
| Walk 32 chunks, unloading and loading 512 columns | 15,808 | 0.5 s |
| Make 30,000 edits, rebuilding after each | 31,837 | 0.4 s |
| Dig 1,000 holes of radius 8, rebuilding after each | 1,600 | 0.18 s |
| Replace the grass of 1,024 chunks, 620,000 blocks, with snow | 256 | 3 ms, and 0.04 s to rebuild |
| Replace their leaves with air | 249 | 3 ms, and 0.04 s to rebuild |

Mending pays when the edits since the last rebuild are few or close together. If they're spread over the whole chunk, it can take about eight times as long as meshing afresh. After a replacement, the chunks that it changed are meshed afresh.

With the argument `lit`, it plays in a lit world, places 4,000 lamps after the walk, and reads the light after the digging. That takes 110 MiB.

| Part | Rebuilds | Time |
|-|-:|-:|
| Load and mesh 1,024 chunks | 1,024 | 0.6 s |
| Walk 32 chunks, unloading and loading 512 columns | 15,808 | 5 s |
| Place 4,000 lamps, rebuilding after each | 8,913 | 2 s, or 0.5 ms each |
| Make 30,000 edits, rebuilding after each | 60,963 | 9 s, or 0.3 ms each |
| Dig 1,000 holes of radius 8, rebuilding after each | 3,719 | 1.6 s |
| Read both lights on the ground or in the open sky | | 0.5 microseconds |
| Read both lights in shade that has to be worked out | | 5 microseconds |
| Replace the grass with snow | 256 | 3 ms, and 0.14 s to rebuild |
| Replace the leaves with air, which changes the light | 512 | 4 ms, and 0.3 s to rebuild |

A chunk with faces keeps its light from one rebuild to the next. Anywhere else, and near a change until its rebuild, a read works the light out from the blocks around it.

Light adds 1 KiB to a chunk of sky or buried rock, and nothing where there's no chunk. A chunk with faces takes 512 bytes more for each bit of light that varies among a layer's open cells, which is 260 KiB at most. Its lamps take up to 2 KiB for each layer that has any. In the session, all that comes to about 180 KiB for each column of four chunks.

If every block of a chunk is a different kind and the world has lamps, loading it takes about 50 ms.

A replacement's time grows in proportion to the loaded chunks, however they're stacked. Lamps add little to it, however many kinds of block and of lamp there are. bench/extremes.stet times it in two lit worlds. The tower is 20,000 chunks tall, with a block in each and a shadow in every column. The mosaic is 27 chunks, each of 5,000 kinds.

| Replacement | Rebuilds | Time |
|-|-:|-:|
| The tower's glass with stone, or back, whatever order it was built in | 20,000 | 0.05 to 0.09 s, and 6.5 s to rebuild |
| Its glass with torches | 20,000 | 0.1 s, and 9 s to rebuild |
| One of the mosaic's kinds with air, with no lamps, one kind of lamp or 4,000 | 27 | 1 ms, and 0.03 s to rebuild |
| One of its kinds with torches, or back | 27 | 2 ms, and 0.03 s to rebuild |

Three costs can still be large. The ranges are from a quicker run and a slower one.
- A replacement that changes light marks as if its chunks had been loaded again. So replacing a single torch can call for rebuilding its chunk and all 26 around it.
- An edit that changes a shadow marks the loaded chunks beside and beneath it, so its rebuilds grow with the depth that the shadow falls. Take 4 by 4 columns, 64 chunks deep, with one stone in the middle of each chunk. A stone above them all, where four columns meet, marks 256 chunks, which take 11 to 21 ms to rebuild.
- The same goes for a load or an unload, and the call itself takes longer too. Unloading the stone tower from the top takes 0.2 to 0.45 ms a chunk, and so 4 to 9 s in all.

bench/main.stet meshes single chunks afresh.

| Chunk | Rectangles | Time to mesh |
|-|-:|-:|
| Flat ground | 1 | 0.001 ms |
| Hills and lakes | 5,225 | 0.11 ms |
| Caves throughout | 18,351 | 0.3 ms |
| Random noise | 354,457 | 2.5 ms |
| A random material in every cell | 714,764 | 5 ms |
| Two kinds of glass in a checkerboard, the most possible | 1,429,968 | 8 ms |

## What's proved and what's tested
**Proved,** for calls that return. src/rules.stet says what a face, its shading and a cover are, and src/proofs/ has the reasons.
- In the mesh that `mesher.mesh` returns for any chunk, every exposed face is covered by exactly one rectangle, and no hidden face or neighbor's face is covered.
- Each face under one of those rectangles has that rectangle's block and corner shading, and no two of them could be joined into one.
- That mesh depends only on the chunk, and not on what the mesher did before.
- The same rules hold when the mesher is given a chunk's light, as it is inside a lit World. Then each face also has its rectangle's lamplight and halved sunlight, and rectangles whose light differs stay apart. Working out the light is only tested.
- A rectangle's position, size, direction, block, shading and light read back from its word as they were packed. Its vertices are its four corners. That `darkness(corner)` and each vertex pick the right corner's darkness out of the shading is only tested.
- Every block is air or has a material from 1 to 32,767, however it was made.
- A chunk reads back what was set in it, and its `set`, `copy_border` and `clear_border` change just the blocks that they should.
- Two chunks are equal exactly when their blocks and borders are.
- Just after a World's edit, `get` returns the block that was set. If that's a change, each loaded chunk that the block is in or touches, even only at a corner, has the new block and is marked. If it isn't a change, nothing is marked.
- After a World's `replace`, each block that was of the old kind reads as the new kind, and every other block reads as it did. It returns the number of the loaded chunks' own blocks that now differ, and it loads and unloads nothing.
- `replace` marks each chunk that had the old kind, inside it or in its border. It marks nothing if the two kinds are the same, or if no chunk or border had the old one.
- An opaque block's cell reads sunlight 0.
- Loading or unloading a chunk marks its own place. A marked place is listed by `marked_chunks` until it's rebuilt.

**The rectangles that `world.rebuild` returns are only tested,** and that includes every lit mesh that a game gets. A World makes a chunk's first mesh with the proved mesher, but the code that stores it, mends it and hands it back isn't proved.

**Only tested,** against fresh meshes and plain versions that work a block at a time, with materials that differ in many bits or in just one:
- A mended mesh has the very rectangles of a fresh one, in the same order. That includes noting each change, and finding the rows that it makes stale.
- After any edits, replacements, loads and unloads, a World reads back its blocks, and rebuilding the marked chunks leaves no stale mesh. That includes leaving the other blocks alone, and updating borders and marking neighbors when a chunk is loaded or unloaded.
- In an unlit world, a replacement marks only the chunks that a changed block is in or touches. So if the world has none of the old kind, no border has any left to cause a mark.
- After any edits, replacements, loads and unloads, both lights read as the rules say, before a rebuild and after it. Lit meshes carry that light, a chunk that isn't marked shows what it would in a new world, and no chunk is marked too far from an edit, a load or an unload.
- A replacement that changes light marks the chunks that loading its chunks again would, and leaves the same light.
- The rectangles are those of the textbook greedy method. That isn't always the fewest possible.
- `Chunk.filled_by` gives each position its closure's block.

Examples also test the word's layout, the order of the vertices, and that distant chunks are left unmarked. Other tests check that a chunk gives back the memory that it no longer needs, and that light adds little to sky and rock. A replacement's speed is only tested too: tests count its steps as a world grows, and with lamps and without, and slow/tower.stet, which is run by hand, times it in the tower.

**Checked at run time:** `Block.opaque` and `Block.glass` panic on a material that's out of range, and so does any other way of making glass of material 0. So do a glow that's out of range, air as a lamp, and air as the kind to replace. A position within a chunk that's out of range panics too. The code's own indexes and sums are checked where they aren't proved, and it's only tested that none of those checks fails.
