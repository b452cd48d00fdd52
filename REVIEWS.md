# Reviews

## 2027-01-07, of d3f1424
**No bug was found.** The library was tried from a separate program that added it as README.md says.

### What was tried
- 370 random games of 90 steps, lit and unlit, in worlds of up to 27 whole chunks, some near the ends of an Int. They mixed edits, shafts, boxes, loads with wrong borders, unloads and replacements, with random materials and glows, and with rebuilds made at once or left to pile up.
  - A separately written model, a cell at a time, agreed on the cover, block, shading and light of 310 million faces, and on each replacement's count. It also agreed on the blocks and lights that were read, before and after rebuilding.
  - Every third step, each unmarked chunk showed what it would in a new world, word for word.
- One lit game of loads, unloads and replacements, at the smallest and largest chunk positions on each axis. Its meshes were the same as at the origin.
- Making glass of material 0 by arithmetic, bit operators, shifts and `Block.of`, and forging a Quad. Each was refused.
- README.md's two examples, and the demo. The demo's opaque faces enclose exactly the volume of its opaque blocks.
- Times for 2 million edits in a row, chunks spaced by large powers of two, chunks of thousands of kinds, 500 replacements that find nothing, and tall towers. The session benchmark took up to twice README.md's times here, and 5 to 6 ms to turn its grass to snow.

### For the owner to decide
README.md or NOTES.md names each of these, so they aren't counted as bugs.
1. **Is a long pause acceptable in a very tall lit world?** For n from 0 to 19,999, set (n % 62, 62 n + 5, n / 62 % 62) to glass, rebuild, and replace the glass with stone. That took 20 to 26 s, where README.md says 8 s, and an unlit world takes 0.06 s. It took 7 s only if the tower was built upward and never rebuilt. Unloading that tower from the top took another 12 s, which README.md doesn't mention. The replacement took 2 s for 5,000 chunks, 0.07 s for 1,000, and 1 ms for 64, so worlds of ordinary height aren't affected.
2. **May a small replacement that changes light cost as much as reloading its chunks?** Replacing a world's only torch marked 18 chunks, which took 2 ms to rebuild. In a world with lamps, replacing one kind with air in 27 chunks of thousands of kinds took 0.5 s, against 2 ms unlit.

### What's called proved
Two slips, made in a scratch copy, left the claims of `world.rebuild` and `quad.vertices` proved: `world.rebuild` returning no rectangles, and `quad.darkness` reading the opposite corner. Tests cover both, and README.md is to say that they're only tested.
