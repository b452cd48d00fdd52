# voxelmesh
This Stet package turns the world of a block-building game into rectangles to draw. A game can't afford to draw every side of every cube, so the package finds the sides that can be seen, and merges those that look alike into a few large rectangles. It's quick enough to do that again after every edit. It can also work out sunlight and lamplight.

## Drawing a world
Add the package to your project with `stet add DIR local/voxelmesh`, where DIR is this folder.

A World is divided into *chunks*, which are cubes of 62 blocks each way. One side of a block is a *face*, and a chunk's rectangles are its *mesh*. When you change a block, the World *marks* each chunk whose mesh is now out of date. Once a frame, you *rebuild* the marked chunks, and draw their new meshes in place of their old ones.

```stet
import local/voxelmesh { Block, World }

fn main() {
  // This beam of stone is too long for one chunk.
  var world = World.new()
  for x in 0..100 { world.set(x, 0, 0, Block.opaque(1)) }

  // Do this once a frame.
  for position in world.marked_chunks() {
    quads = world.rebuild(position)
    Console.print("chunk {position.x} has {quads.size} rectangles")
  }
}
```

It prints `chunk 0 has 5 rectangles` and `chunk 1 has 5 rectangles`. Each rectangle is a Quad, and `quad.vertices()` returns its four corners within its chunk. Add `chunk_size` times the chunk's position to place them in the world.

A face is hidden by an opaque block, or by the same kind of glass. Each corner also has a *darkness* from 0 to 3, for shading nooks. That's the number of opaque blocks that touch the corner in front of its face, except that it's 3 whenever both of the two at its sides are there. Glass darkens nothing.

For a longer example, demo/main.stet builds an island, edits it, and prints a model that Blender or MeshLab can open. Run it with `stet build demo/main.stet -o tmp/demo && tmp/demo > tmp/island.obj`.

## The calls
| Call | What it does |
|-|-|
| `Block.air()`, `Block.opaque(material)`, `Block.glass(material)` | These make a block. A material is your own number for a kind of block, and glass is anything that can be seen through. |
| `world.get(x, y, z)`, `world.set(x, y, z, block)` | These read or edit a block anywhere. An edit marks its chunk, and each loaded neighbor that the block touches, even at a corner. |
| `world.marked_chunks()`, `world.rebuild(position)` | The first lists the chunks whose meshes are out of date, and the second returns a new mesh for one. |
| `world.replace(from, to)` | This turns every loaded block of one kind into another, such as grass into snow, and returns how many it changed. It marks the chunks that held them, and each loaded neighbor that they touch. `to` may be air, but **it panics if `from` is air.** Blocks that are set or loaded later stay as they're given. |
| `Chunk.filled_by((x, y, z) => block)` | This makes a whole chunk at once. Positions run from -1 to 62, and those two are the chunk's *border*, which is a copy of its neighbors' nearest blocks. It's fastest if the closure only chooses among `const` blocks by comparing numbers. |
| `world.load(position, chunk)`, `world.unload(position)` | These add or remove a chunk, and update the borders on both sides. Where there's no chunk, there's air. **Loading replaces whatever was in that place, earlier edits included,** so load a chunk before you set blocks in it. |
| `mesher.mesh(chunk)` | This meshes a chunk without a World or light, for your own storage or threads. Keep a `Mesher.new()` for each thread, and keep borders up to date with `chunk.set` or `chunk.copy_border`. |

## Light
A World from `World.new()` is unlit. Its rectangles carry 0 for both lights, and asking it for a cell's light panics. For a lit one, give `World.lit` a *glow* from 1 to 15 for each kind of block that's a lamp, whether it's opaque or glass. For no lamps, pass `Map()`.

```stet
import local/voxelmesh { Block, World }

const torch = Block.glass(2)

fn main() {
  var world = World.lit(Map.of_pairs([(torch, 14)]))
  world.set(0, 0, 0, Block.opaque(1))
  world.set(0, 3, 0, torch)

  // To shade a creature that stands on the stone. This needs no rebuild.
  Console.print("sun {world.sunlight(0, 1, 0)}, lamp {world.lamplight(0, 1, 0)}")  // 15 and 12

  for position in world.marked_chunks() {
    for quad in world.rebuild(position) {
      Console.print("sun {quad.sunlight()}, lamp {quad.lamplight()}")  // The stone's top has 7 and 12.
    }
  }
}
```

A *cell* is the space that one block fills, and each has a sunlight and a lamplight from 0 to 15. They're kept apart, so a shader can dim the sun at night with no rebuilding.
- A cell with no opaque block in it or anywhere above it (+y) has sunlight 15. A lamp's cell has at least its glow.
- Each light spreads to the six cells beside it, losing 1 at each step, and a cell has the brightest that reaches it. It never enters an opaque block. It passes through glass, and through places with no chunk.
- A face carries the lamplight of the cell in front of it, and that cell's sunlight halved and rounded down. Faces merge only if those match too.
- An edit, a load or an unload also marks each loaded chunk whose light it may change. Those are within 15 blocks of it along each axis, or of the space beneath it, however far down.
- A replacement only changes light if the two kinds differ in glow, or just one is opaque. Then it marks as if each chunk that held the old kind had been loaded again, even for a single torch.

## Rectangles in a shader
Each rectangle is one 64-bit word. You can upload `quad.word` as it is and unpack it in a shader, or read it by the methods below. A mesh is sorted by direction, so that the rectangles which face away from the camera can be skipped together.

| Bits | Method | Meaning |
|-|-|-|
| 0-5, 6-11, 12-17 | `x()`, `y()`, `z()` | The rectangle's lowest block, from 0 to 61 |
| 18-23 | `width()` | 1 to 62 faces along x, or along z if it faces along x |
| 24-29 | `height()` | 1 to 62 faces along y, or along z if it faces along y |
| 30-31, 63 | `sunlight()` | The halved sunlight, from 0 to 7. Bit 63 is its top bit, so it's `(low >> 30) \| ((high >> 31) << 2)` of the word's halves |
| 32-46, 47 | `block()` | The material, and 1 for glass |
| 48-55 | `darkness(corner)` | Two bits for each of the corners (0, 0), (width, 0), (0, height) and (width, height) |
| 56-58 | `direction()` | 0 to 5 for +x, -x, +y, -y, +z and -z |
| 59-62 | `lamplight()` | 0 to 15 |

## Limits and costs
On hilly ground, an edit and its rebuild take about 10 microseconds, or 0.3 ms in a lit world. [PERFORMANCE.md](PERFORMANCE.md) has the detailed times and sizes.
- A material runs from 1 to 32,767. Number yours from 1 with no gaps, since that takes less memory and time.
- A Block is a `distinct u16`, with the bits that it has in the word. So `Block(n)` and arithmetic work on those bits and not on a material, and `Block(40000)` is `Block.glass(7232)`.
- A chunk takes 2 KiB, and at most 512 KiB more if its blocks vary. Its mesh has at most 1,429,968 rectangles, and a World keeps it at 8 bytes each.
- Light adds at most 260 KiB to a chunk, and up to 2 KiB for each of its layers that has a lamp.
- A Mesher, and so a World, has under 1 MiB of working memory. It also keeps room for the largest mesh that it has made, which is 16 MiB at most.
- A rebuild only mends what has changed. If edits are spread over the whole chunk, that can take about eight times as long as meshing it afresh.
- A replacement's time grows in proportion to the loaded chunks. If it changes light, even a single torch can call for rebuilding its chunk and all 26 around it.
- In a lit world, an edit, a load or an unload costs more the farther its shadow falls through loaded chunks.
- In a world with lamps, loading a chunk in which every block is a different kind takes about 50 ms.

## What's proved and what's tested
### Proved
These are proved for every call that returns. src/rules.stet says what a face, its shading and a cover are, and src/proofs/ has the reasons.
- In the mesh that `mesher.mesh` returns for any chunk, every exposed face is covered by exactly one rectangle, and no hidden face or neighbor's face is covered.
- Each face under one of those rectangles has that rectangle's block and corner shading, and no two of them could be joined into one.
- That mesh depends only on the chunk, and not on what the mesher did before.
- The same rules hold when the mesher is given a chunk's light, as it is inside a lit World. Then each face also has its rectangle's lamplight and halved sunlight, and rectangles whose light differs stay apart. Working out the light is only tested.
- A rectangle's position, size, direction, block, shading and light read back from its word as they were packed. Its vertices are its four corners. That `darkness(corner)` and each vertex pick the right corner's darkness out of the shading is only tested.
- Every block is air or has a material from 1 to 32,767, however it was made.
- A chunk reads back what was set in it, and its `set`, `copy_border` and `clear_border` change just the blocks that they should.
- Two chunks are equal exactly when their blocks and borders are.
- Just after a World's edit, `get` returns the block that was set. If that's a change, each loaded chunk that the block is in or touches, even only at a corner, has the new block and is marked. If it isn't a change, nothing is marked.
- After a World's `replace`, each block that was of the old kind reads as the new kind, and every other block reads as it did. It returns the number of the loaded chunks' own blocks that now differ, and it loads and unloads nothing.
- `replace` marks each chunk that had the old kind, inside it or in its border. It marks nothing if the two kinds are the same, or if no chunk or border had the old one.
- An opaque block's cell reads sunlight 0.
- Loading or unloading a chunk marks its own place. A marked place is listed by `marked_chunks` until it's rebuilt.

### Only tested
**The rectangles that `world.rebuild` returns are only tested,** and that includes every lit mesh that a game gets. A World makes a chunk's first mesh with the proved mesher, but the code that stores it, mends it and hands it back isn't proved.

The tests compare the following with fresh meshes, and with plain versions that work a block at a time. They use materials that differ in many bits or in just one.
- A mended mesh has the very rectangles of a fresh one, in the same order. That includes noting each change, and finding the rows that it makes stale.
- After any edits, replacements, loads and unloads, a World reads back its blocks, and rebuilding the marked chunks leaves no stale mesh. That includes leaving the other blocks alone, and updating borders and marking neighbors when a chunk is loaded or unloaded.
- In an unlit world, a replacement marks only the chunks that a changed block is in or touches. So if the world has none of the old kind, no border has any left to cause a mark.
- After any edits, replacements, loads and unloads, both lights read as the rules say, before a rebuild and after it. Lit meshes carry that light, a chunk that isn't marked shows what it would in a new world, and no chunk is marked too far from an edit, a load or an unload.
- A replacement that changes light marks the chunks that loading its chunks again would, and leaves the same light.
- The rectangles are those of the textbook greedy method. That isn't always the fewest possible.
- `Chunk.filled_by` gives each position its closure's block.

Examples also test the word's layout, the order of the vertices, and that distant chunks are left unmarked. Other tests check that a chunk gives back the memory that it no longer needs, and that light adds little to sky and rock. A replacement's speed is only tested too: tests count its steps as a world grows, and with lamps and without, and slow/tower.stet, which is run by hand, times it in the tower.

### Checked as it runs
`Block.opaque` and `Block.glass` panic on a material that's out of range, and so does any other way of making glass of material 0. So do a glow that's out of range, air as a lamp, and air as the kind to replace. A position within a chunk that's out of range panics too. The code's own indexes and sums are checked where they aren't proved, and it's only tested that none of those checks fails.
