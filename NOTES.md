# Notes

## Open questions about the spec
None.

## Rules that must always hold
1. There are no holes and nothing is drawn twice: every exposed face is covered by exactly one rectangle.
2. Nothing is drawn that can't be seen: no rectangle covers a hidden face, or a face of a neighbor's block.
3. Merging never changes how the world looks: each face under a rectangle has that rectangle's block, corner shading and light.
4. Rectangles are few and large: no two of them could be joined into one.
5. A rectangle is one 64-bit word, and reads back just as it was packed.
6. No mesh goes stale: an edit, a replacement, a load or an unload marks every loaded chunk whose mesh it changes. That includes the neighbors of a block on a border, and the chunks whose light changes, however far below.
7. A mesh depends only on a chunk's blocks, border and light: one that a World has mended is the same, in order, as one made afresh.
8. Two chunks are equal exactly when their blocks and borders are, however each was made.
9. Every block is air, or has a material from 1 to 32,767.
10. Light depends only on the lamps' glows and the blocks that are there now, and never on the order of edits, replacements, loads, unloads and rebuilds. It reads right straight after any change.
11. After a replacement, each block that was of the old kind reads as the new kind, and every other block reads as it did.
12. A replacement returns exactly the number of blocks that now read differently.
13. A replacement's time grows only in proportion to the chunks that are loaded, however they're stacked and whatever order they came in. It leaves no extra work for the rebuilds and reads that follow.
14. A replacement takes about as long in a world with lamps as in one without, however many kinds of block and of lamp it has.

## Other rules
- A face is hidden by an opaque block or by the same glass. Where two kinds of glass meet, both faces are drawn.
- A chunk that only touches along an edge or at a corner is a neighbor too.
- Air lies beyond the loaded chunks, so the world's outer faces are drawn, and light crosses there.
- A block may be made from its 16 bits, as `Block(n)`. Only 0x8000 is refused.
- `load` replaces whatever was in that place, earlier edits included.
- Setting a block to what it already is marks nothing.
- `load` replaces the border that a chunk came with by its loaded neighbors' blocks, or by air. It marks the chunk, and each neighbor whose border changes.
- An unloaded chunk's place is marked, and rebuilds as no rectangles.
- Glass and an opaque block with the same material number are different blocks, and never merge. One can be a lamp without the other.
- Faces of glass have their corners darkened like any others.
- `Chunk.filled_by` calls its closure once for each position, on the caller's thread, with x changing fastest and y slowest.
- A lamp is an opaque or a glass block, with a glow from 1 to 15. Any other glow, or air as a lamp, panics.
- A cell with no opaque block in it or anywhere above it has sunlight 15, and a lamp's cell has at least its glow as lamplight.
- Each light spreads to the six cells beside it, losing 1 at each step, and never enters an opaque block. A cell has the brightest that reaches it, or 0.
- Asking an unlit world for a cell's light panics.
- A face carries the lamplight of the cell in front of it, and that cell's sunlight halved and rounded down.
- For light, a chunk is marked needlessly only within 16 blocks, along each axis, of the edited block or chunk or of the space straight beneath it.
- A replacement acts once, on what's loaded, and loads and unloads nothing. The new kind may be air. Air as the old kind always panics.
- A replacement marks the chunks that held the old kind, and each loaded neighbor that one of those blocks touches. If the kinds are the same, or there's none of the old one, it returns 0 and marks nothing.
- A replacement only marks for light if the two kinds differ in glow, or just one is opaque. Then each chunk that held the old kind counts as an edited chunk.
