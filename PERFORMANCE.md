# Times and sizes
[README.md](README.md) explains the calls and the terms that this page uses.

## Memory
A chunk takes 2 KiB, and 512 bytes for each bit that varies among the blocks of each horizontal layer. That's nothing more for sky or solid rock, 32 KiB for caves, about 70 KiB for hills of ten materials, and 512 KiB at most. A World also keeps each chunk's latest mesh, at 8 bytes a rectangle.

A Mesher, and so a World, has under 1 MiB of working memory. It also keeps room for the largest mesh that it has made, which is 16 MiB at most.

Light adds 1 KiB to a chunk of sky or buried rock, and nothing where there's no chunk. A chunk with faces takes 512 bytes more for each bit of light that varies among a layer's open cells, which is 260 KiB at most. Its lamps take up to 2 KiB for each layer that has any. In the session, all that comes to about 180 KiB for each column of four chunks.

## How the times were taken
These are from one core of a shared Xeon server with AVX-512, where times vary by a fifth from run to run. With only AVX2, the session takes about a tenth longer.

To run a benchmark, build it first, as in `stet build bench/session.stet -o tmp/session && tmp/session`.

## A game without light
bench/session.stet plays a game's session in one World, which takes about 1.9 s and 63 MiB. A third of that time is spent making the terrain, which this table leaves out.

| Part | Rebuilds | Time |
|-|-:|-:|
| Load and mesh 1,024 chunks | 1,024 | 0.11 s |
| Walk 32 chunks, unloading and loading 512 columns | 15,808 | 0.5 s |
| Make 30,000 edits, rebuilding after each | 31,837 | 0.4 s |
| Dig 1,000 holes of radius 8, rebuilding after each | 1,600 | 0.18 s |
| Replace the grass of 1,024 chunks, 620,000 blocks, with snow | 256 | 3 ms, and 0.04 s to rebuild |
| Replace their leaves with air | 249 | 3 ms, and 0.04 s to rebuild |

A World mends a mesh only where it has changed, so rebuilding a chunk of hills after an edit takes about 10 microseconds. Mending pays when the edits since the last rebuild are few or close together. If they're spread over the whole chunk, it can take about eight times as long as meshing afresh. After a replacement, the chunks that it changed are meshed afresh.

## A game with light
With the argument `lit`, bench/session.stet plays in a lit world, places 4,000 lamps after the walk, and reads the light after the digging. That takes 110 MiB.

| Part | Rebuilds | Time |
|-|-:|-:|
| Load and mesh 1,024 chunks | 1,024 | 0.6 s |
| Walk 32 chunks, unloading and loading 512 columns | 15,808 | 5 s |
| Place 4,000 lamps, rebuilding after each | 8,913 | 2 s, or 0.5 ms each |
| Make 30,000 edits, rebuilding after each | 60,963 | 9 s, or 0.3 ms each |
| Dig 1,000 holes of radius 8, rebuilding after each | 3,719 | 1.6 s |
| Read both lights on the ground or in the open sky | | 0.5 microseconds |
| Read both lights in shade that has to be worked out | | 5 microseconds |
| Replace the grass with snow | 256 | 3 ms, and 0.14 s to rebuild |
| Replace the leaves with air, which changes the light | 512 | 4 ms, and 0.3 s to rebuild |

A chunk with faces keeps its light from one rebuild to the next. Anywhere else, and near a change until its rebuild, a read works the light out from the blocks around it.

If every block of a chunk is a different kind and the world has lamps, loading it takes about 50 ms.

## Replacements in extreme worlds
A replacement's time grows in proportion to the loaded chunks, however they're stacked. Lamps add little to it, however many kinds of block and of lamp there are. bench/extremes.stet times it in two lit worlds. The tower is 20,000 chunks tall, with a block in each and a shadow in every column. The mosaic is 27 chunks, each of 5,000 kinds.

| Replacement | Rebuilds | Time |
|-|-:|-:|
| The tower's glass with stone, or back, whatever order it was built in | 20,000 | 0.05 to 0.09 s, and 6.5 s to rebuild |
| Its glass with torches | 20,000 | 0.1 s, and 9 s to rebuild |
| One of the mosaic's kinds with air, with no lamps, one kind of lamp or 4,000 | 27 | 1 ms, and 0.03 s to rebuild |
| One of its kinds with torches, or back | 27 | 2 ms, and 0.03 s to rebuild |

## Costs that can be large
Three costs can be large in a lit world. The ranges are from a quicker run and a slower one.
- A replacement that changes light marks as if its chunks had been loaded again. So replacing a single torch can call for rebuilding its chunk and all 26 around it.
- An edit that changes a shadow marks the loaded chunks beside and beneath it, so its rebuilds grow with the depth that the shadow falls. Take 4 by 4 columns, 64 chunks deep, with one stone in the middle of each chunk. A stone above them all, where four columns meet, marks 256 chunks, which take 11 to 21 ms to rebuild.
- The same goes for a load or an unload, and the call itself takes longer too. Unloading the stone tower from the top takes 0.2 to 0.45 ms a chunk, and so 4 to 9 s in all.

## One chunk at a time
bench/main.stet meshes single chunks afresh.

| Chunk | Rectangles | Time to mesh |
|-|-:|-:|
| Flat ground | 1 | 0.001 ms |
| Hills and lakes | 5,225 | 0.11 ms |
| Caves throughout | 18,351 | 0.3 ms |
| Random noise | 354,457 | 2.5 ms |
| A random material in every cell | 714,764 | 5 ms |
| Two kinds of glass in a checkerboard, the most possible | 1,429,968 | 8 ms |
