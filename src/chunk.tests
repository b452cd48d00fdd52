import random
import ./samples { Bit, Kind, Palette, Spot, block_of, spots }

test "a new chunk is all air" {
  expect Chunk.new() == Chunk.filled_by((_, _, _) => Block.air())
}

test "each block is found where it was put" {
  chunk = Chunk.filled_by(numbered)
  expect chunk.get(-1, -1, -1).material() == 889
  expect chunk.get(1, 2, 3).material() == 1321
  expect chunk.get(62, 62, 62).material() == 7882
}

// A caller may rely on that, to read a chunk from a stream.
test "the closure is called once for each position, with x changing fastest and y slowest" {
  var calls = 0
  _ = Chunk.filled_by((x, y, z) => {
    expect index_of(x, y, z) == calls
    calls += 1
    Block.air()
  })

  expect calls == 64 * 64 * 64
}

test "edits leave the same chunk as building afresh" (
  palette: Palette,
  edits: List<(Spot, Spot, Spot, Kind)>,
) {
  var chunk = Chunk.new(), blocks = List.filled(64 * 64 * 64, Block.air())
  for (x, y, z, kind) in edits {
    chunk.set(spots[x], spots[y], spots[z], palette.block(kind))
    blocks[index_of(spots[x], spots[y], spots[z])] = palette.block(kind)
    expect chunk.get(spots[x], spots[y], spots[z]) == palette.block(kind)
  }

  expect chunk == Chunk.filled_by((x, y, z) => blocks[index_of(x, y, z)])
}

fn index_of(x: Int, y: Int, z: Int) -> Int { ((y + 1) * 64 + z + 1) * 64 + x + 1 }

test "overwriting every block leaves nothing of the old ones" {
  var rng = random.new(1)
  var chunk = Chunk.filled_by((_, _, _) => block_of(Kind.all[rng.below(5)]))
  wanted = Chunk.filled_by((_, _, _) => block_of(Kind.all[rng.below(5)]))
  for x in -1..=62 {
    for y in -1..=62 {
      for z in -1..=62 { chunk.set(x, y, z, wanted.get(x, y, z)) }
    }
  }

  expect chunk == wanted
}

test "a border takes the blocks that touch it, and the rest of the chunk is left alone" {
  (dx, dy, dz) = each((1, 0, 0), (0, -1, 0), (0, 0, 1), (-1, 1, 0), (1, -1, -1))
  neighbor = Chunk.filled_by(numbered)
  var chunk = Chunk.new()
  expect chunk.copy_border(neighbor, dx, dy, dz)
  expect chunk == Chunk.filled_by((x, y, z) => {
    is_neighbors = (x.floor_div(62), y.floor_div(62), z.floor_div(62)) == (dx, dy, dz)
    if is_neighbors { numbered(x - 62 * dx, y - 62 * dy, z - 62 * dz) } else { Block.air() }
  })

  expect not chunk.copy_border(neighbor, dx, dy, dz)
  expect chunk.clear_border(dx, dy, dz)
  expect chunk == Chunk.new()
}

test "a border is copied as it would be a block at a time, from each of the 26 neighbors" {
  set_time_limit(120s)

  expect_borders_are_copied(:distant)
}

test "a border is copied whichever one bit its materials differ in" {
  set_time_limit(120s)

  bit: Bit = each(0..15)
  expect_borders_are_copied(:close(0x2aaa, bit, bit))
}

fn expect_borders_are_copied(palette: Palette) {
  var rng = random.new(3)
  var chunk = Chunk.filled_by((_, y, _) => strata(palette, y, edit rng))
  var wanted = copy chunk
  neighbor = Chunk.filled_by((_, y, _) => strata(palette, y / 2, edit rng))
  for n in 0..27 {
    (dx, dy, dz) = (n % 3 - 1, n / 3 % 3 - 1, n / 9 - 1)
    if (dx, dy, dz) == (0, 0, 0) { continue }
    expect chunk.copy_border(neighbor, dx, dy, dz)
      == plain_copy_border(edit wanted, neighbor, dx, dy, dz)
    expect chunk == wanted
  }
}

// Some layers are all of one kind, and the rest are of any.
fn strata(palette: Palette, y: Int, edit rng: random.Rng) -> Block {
  palette.block(Kind.all[if y % 3 == 0 { y % 5 } else { rng.below(5) }])
}

fn plain_copy_border(edit chunk: Chunk, neighbor: Chunk, dx: Int, dy: Int, dz: Int) -> Bool {
  var has_changed = false
  for y in positions_of(dy) {
    for z in positions_of(dz) {
      for x in positions_of(dx) {
        block = neighbor.get(x - 62 * dx, y - 62 * dy, z - 62 * dz)
        if chunk.get(x, y, z) != block { has_changed = true }
        chunk.set(x, y, z, block)
      }
    }
  }

  has_changed
}

fn positions_of(offset: Int) -> List<Int> {
  List.filled_by(64, n => n - 1).filter(at => at.floor_div(62) == offset)
}

fn numbered(x: Int, y: Int, z: Int) -> Block { Block.opaque(1000 + x + 10 * y + 100 * z) }

test "a chunk counts its own blocks of a kind, and not its border's" (
  palette: Palette,
  edits: List<(Spot, Spot, Spot, Kind)>,
) {
  var chunk = Chunk.new(), own = Map<(Int, Int, Int), Block>()
  for (x, y, z, kind) in edits {
    chunk.set(spots[x], spots[y], spots[z], palette.block(kind))
    if [x, y, z].all(spot => 0 <= spots[spot] < 62) { own[(x, y, z)] = palette.block(kind) }
  }

  for block in Kind.all.map(kind => palette.block(kind)) {
    unset = if block.is_air() { 62 * 62 * 62 - own.size } else { 0 }
    expect chunk.count_of(block) == unset + own.count((_, other) => other == block)
  }
}

test "a solid chunk has none of a kind that differs from its own in one bit" {
  chunk = Chunk.filled_by((_, _, _) => Block(0x2aaa))
  expect chunk.count_of(Block(0x2aaa)) == 62 * 62 * 62
  expect chunk.count_of(Block(0x2aaa ^ (u16(1) << each(0..16)))) == 0
}

test "replacing a kind leaves the same chunk as building afresh" (
  palette: Palette,
  first: Kind,
  edits: List<(Spot, Spot, Spot, Kind)>,
  kinds: (Kind, Kind),
) {
  set_time_limit(120s)

  (from, to) = (palette.block(kinds.0), palette.block(kinds.1))
  var blocks = List.filled(64 * 64 * 64, palette.block(first))
  for (x, y, z, kind) in edits {
    blocks[index_of(spots[x], spots[y], spots[z])] = palette.block(kind)
  }

  var chunk = Chunk.filled_by((x, y, z) => blocks[index_of(x, y, z)])
  layers = chunk.replace(from, to)
  expect every y in 0..64 {
    ((layers >> y) & 1 == 1) == blocks[4096 * y..4096 * (y + 1)].has(from)
  }

  replaced = blocks.map(block => if block == from { to } else { block })
  expect chunk == Chunk.filled_by((x, y, z) => replaced[index_of(x, y, z)])
}
