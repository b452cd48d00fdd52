# Notes

## Open questions about the spec
None.

## Rules that must always hold
1. Every exposed face is covered by exactly one rectangle, and no rectangle covers a hidden face or a face of a neighbor's block.
2. Merging never changes how the world looks: each face under a rectangle has that rectangle's block, corner shading and light.
3. Rectangles are few and large: no two of them could be joined into one.
4. A rectangle is one 64-bit word, and reads back just as it was packed.
5. No mesh goes stale: an edit, a replacement, a load or an unload marks every loaded chunk whose mesh it changes. That includes the neighbors of a block on a border, even those that only touch it along an edge or at a corner, and the chunks whose light changes, however far below.
6. Nothing depends on the order of edits, replacements, loads, unloads and rebuilds that led to the blocks that are there now.
   - Two chunks are equal exactly when their blocks and borders are.
   - Light depends only on the blocks and the lamps' glows, and reads right straight after any change.
   - A mesh depends only on a chunk's blocks, border and light, so one that a World has mended is the same, in order, as one made afresh.
7. Every block is air, or has a material from 1 to 32,767.
8. After a replacement, each block that was of the old kind reads as the new kind, and every other block reads as it did. It returns exactly the number of blocks that now read differently.
9. A replacement's time grows only in proportion to the chunks that are loaded, however they're stacked and whatever order they came in. It takes about as long with lamps as without, however many kinds of block and of lamp there are, and it leaves no extra work for the rebuilds and reads that follow.

## Other rules
- `load` replaces the border that a chunk came with by its loaded neighbors' blocks, or by air. It marks each neighbor whose border changes.
- A place with no chunk rebuilds as no rectangles.
- Glass and an opaque block with the same material number are different blocks, and never merge. One can be a lamp without the other.
- Faces of glass have their corners darkened like any others.
- `Chunk.filled_by` calls its closure once for each position, on the caller's thread, with x changing fastest and y slowest.
