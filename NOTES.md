# Notes

## Open questions about the spec
- **Which faces does glass hide?** The spec only says "allowing for glass". Here a face is hidden by an opaque block, or by glass of its own material. So stone shows through a window and a pond has no walls inside it, but where water meets a window both faces are drawn.
- **Is a chunk that only touches along an edge or at a corner a neighbor?** Here it is, because its blocks darken corners. So one edit can mark up to eight chunks.
- **What lies beyond the loaded chunks?** Here it's air, so the world's outer faces are drawn.
- **Should a caller be able to write `Block(n)`?** Here it can, since a Block is a number so that generators vectorize. The number is the block's 16 bits, so `Block(40000)` is glass of material 7,232, and only 0x8000 is refused. A record would rule that out, but made the benchmark's terrain about a tenth slower to generate.
- **May `load` discard edits?** Here it does. Setting a block where there's no chunk makes a chunk of air for it, and a later `load` there replaces that chunk without a word. So a tree that's planted across the edge of the loaded world loses its far half. A World could instead refuse such an edit, or keep it and apply it to the chunk that's loaded.

## Rules that must always hold
1. There are no holes and nothing is drawn twice: every exposed face is covered by exactly one rectangle.
2. Nothing is drawn that can't be seen: no rectangle covers a hidden face, or a face of a neighbor's block.
3. Merging never changes how the world looks: each face under a rectangle has that rectangle's material and corner shading.
4. Rectangles are few and large: no two of them could be joined into one.
5. A rectangle is one 64-bit word, and reads back just as it was packed.
6. No mesh goes stale: an edit marks every chunk whose mesh it could change, including the neighbors of a block on a border.
7. A mesh depends only on a chunk's blocks and border: one that a World has mended is the same, in order, as one made afresh.
8. Two chunks are equal exactly when their blocks and borders are, however each was made.
9. Every block is air, or has a material from 1 to 32,767.

## Other rules
- Setting a block to what it already is marks nothing.
- `load` replaces the border that a chunk came with by its loaded neighbors' blocks, or by air. It marks the chunk, and each neighbor whose border changes.
- An unloaded chunk's place is marked, and rebuilds as no rectangles.
- Glass and an opaque block with the same material number are different blocks, and never merge.
- Faces of glass have their corners darkened like any others.
- `Chunk.filled_by` calls its closure once for each position, on the caller's thread, with x changing fastest and y slowest.
