# Reviews

## 2027-01-07, of d3f1424
**No bug was found.** The library was tried from a separate program that added it as README.md says.

### What was tried
- 370 random games of 90 steps, lit and unlit, in worlds of up to 27 whole chunks, some near the ends of an Int. They mixed edits, shafts, boxes, loads with wrong borders, unloads and replacements, with random materials and glows, and with rebuilds made at once or left to pile up.
  - A separately written model, a cell at a time, agreed on the cover, block, shading and light of 310 million faces, and on each replacement's count. It also agreed on the blocks and lights that were read, before and after rebuilding.
  - Every third step, each unmarked chunk showed what it would in a new world, word for word.
- One lit game of loads, unloads and replacements, at the smallest and largest chunk positions on each axis. Its meshes were the same as at the origin.
- Making glass of material 0 by arithmetic, bit operators, shifts and `Block.of`, and forging a Quad. Each was refused.
- README.md's two examples, and the demo. The demo's opaque faces enclose exactly the volume of its opaque blocks.
- Times for 2 million edits in a row, chunks spaced by large powers of two, chunks of thousands of kinds, 500 replacements that find nothing, and tall towers. The session benchmark took up to twice README.md's times here, and 5 to 6 ms to turn its grass to snow.

### For the owner to decide
README.md or NOTES.md names each of these, so they aren't counted as bugs.
1. **Is a long pause acceptable in a very tall lit world?** For n from 0 to 19,999, set (n % 62, 62 n + 5, n / 62 % 62) to glass, rebuild, and replace the glass with stone. That took 20 to 26 s, where README.md says 8 s, and an unlit world takes 0.06 s. It took 7 s only if the tower was built upward and never rebuilt. Unloading that tower from the top took another 12 s, which README.md doesn't mention. The replacement took 2 s for 5,000 chunks, 0.07 s for 1,000, and 1 ms for 64, so worlds of ordinary height aren't affected.
2. **May a small replacement that changes light cost as much as reloading its chunks?** Replacing a world's only torch marked 18 chunks, which took 2 ms to rebuild. In a world with lamps, replacing one kind with air in 27 chunks of thousands of kinds took 0.5 s, against 2 ms unlit.

### What's called proved
Two slips, made in a scratch copy, left the claims of `world.rebuild` and `quad.vertices` proved: `world.rebuild` returning no rectangles, and `quad.darkness` reading the opposite corner. Tests cover both, and README.md is to say that they're only tested.

## 2027-01-07, of f767e48
**No bug was found.** This second review looked where the first didn't, again from a separate program. It didn't go over what's called proved.

### What was tried
- 596 lit games of 80 steps in tall worlds with gaps, with roofs, walls and lamps from y = -1,000,000,000 to 1,000,000. They mixed edits, replacements, unloads, and loads of an unloaded chunk at its own place or another.
  - Each was also played in a twin world that was shifted across the chunk borders, and often mirrored or turned. The twins agreed on the block, light and each vertex's darkness of 139 million faces.
  - A separately written model agreed on which faces are exposed, on each replacement's count and on 350,000 reads of both lights. No edit, load or unload marked a chunk beyond README.md's 15 blocks.
- Every single edit of every pattern of stone in a 4 by 4 patch, facing along each axis, at two opposite corners of an unlit chunk. All 13 million mended meshes were the fresh ones.
- Other builds. Four of the games gave the same words in a plain, development, `--min`, `--no-avx512`, release and Wasm build. As JavaScript they hadn't finished after four minutes, where Wasm took 14 s, so only two small tests were checked there. Both passed.
- `stet prove deps` in the caller, which proves all 229 claims though `stet add` leaves out proofs/.
- Meshing on several threads, and editing copies of one lit world on several threads while reading the original. The answers were those of one thread.
- README.md's limits on the memory of a chunk, a Mesher and light, which held for nine kinds of chunk. Memory stayed level over a lit walk of 20,000 chunks. Mending took at most about 7 times as long as meshing afresh, where README.md says about 8.
- Filling and clearing a million blocks one at a time, upward and downward, with stone and with lamps. Each took under half a second in a lit world.

### For the owner to decide
README.md says that an edit marks chunks however far down, so this isn't counted as a bug.
1. **May one edit above a deep, open world take more than a frame?** In a lit world of 4 by 4 columns, 64 chunks deep, put one stone in each chunk. Setting or clearing a stone above them all, where four columns meet, took 25 ms with its rebuilds, and 2 ms at 4 chunks deep. README.md only gives 0.3 ms, for hills. Sky islands or a deep shaft could meet this.
