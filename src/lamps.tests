import ./samples { Kind, Palette, Spot, block_of, spots }

test "each of a chunk's blocks has its own kind's glow" (
  palette: Palette,
  stone: Glow,
  water: Glow,
  first: Kind,
  edits: List<(Spot, Spot, Spot, Kind)>,
) {
  lamps = Lamps.new(Map.of_pairs([(palette.block(:stone), stone), (palette.block(:water), water)]))
  filling = palette.block(first)
  var chunk = Chunk.filled_by((_, _, _) => filling)
  for (x, y, z, kind) in edits { chunk.set(spots[x], spots[y], spots[z], palette.block(kind)) }
  glows = lamps.glows_in(chunk)
  for n in 0..6 * 6 * 6 {
    (x, y, z) = (spots[1 + n % 6], spots[1 + n / 6 % 6], spots[1 + n / 36])
    block = chunk.get(x, y, z)
    expect glows.get(x + 1, y + 1, z + 1)
      == if block == palette.block(:stone) {
        stone
      } else if block == palette.block(:water) {
        water
      } else {
        0
      }
  }
}

test "a chunk with no lamps of its own has no glows to keep" {
  lamps = Lamps.new(Map.of_pairs([(block_of(:dirt), 9)]))
  var chunk = Chunk.new()
  chunk.set(5, 5, 5, block_of(:stone))
  chunk.set(5, 5, 62, block_of(:dirt))
  expect lamps.glows_in(chunk).is_dark()
}

test "replacements leave the glows that a chunk would be loaded with" (
  palette: Palette,
  stone: Glow,
  water: Glow,
  first: Kind,
  edits: List<(Spot, Spot, Spot, Kind)>,
  replacements: List<(Kind, Kind)>,
) {
  lamps = Lamps.new(Map.of_pairs([(palette.block(:stone), stone), (palette.block(:water), water)]))
  filling = palette.block(first)
  var chunk = Chunk.filled_by((_, _, _) => filling)
  for (x, y, z, kind) in edits { chunk.set(spots[x], spots[y], spots[z], palette.block(kind)) }
  var glows = lamps.glows_in(chunk)
  for (from, to) in replacements {
    layers = chunk.replace(palette.block(from), palette.block(to))
    lamps.replace_glows(chunk, layers, palette.block(from), palette.block(to), edit glows)
    fresh = lamps.glows_in(chunk)
    expect glows.is_dark() == fresh.is_dark()
    for n in 0..62 * 4 {
      (kept, expected) = (glows.grid(1 + n / 4, n % 4), fresh.grid(1 + n / 4, n % 4))
      expect every z in 1..63 { kept[z] & inner_bits == expected[z] & inner_bits }
    }
  }
}
