import random
import ./block { Block }
import ./plain
import ./samples { Kind, Palette, Spot, block_of, spots }

fn mesh_of(chunk: Chunk) -> List<Quad> {
  var mesher = Mesher.new()
  mesher.mesh(chunk)
}

fn chunk_with(blocks: [(Int, Int, Int, Kind)]) -> Chunk {
  var chunk = Chunk.new()
  for (x, y, z, kind) in blocks { chunk.set(x, y, z, block_of(kind)) }
  chunk
}

fn face_count(chunk: Chunk) -> Int { mesh_of(chunk).sum(quad => quad.width() * quad.height()) }

fn sorted_words(quads: [Quad]) -> List<u64> { quads.map(quad => quad.word).sorted() }

// The x, z, width and height of each rectangle that faces up.
fn tops(chunk: Chunk) -> List<(Int, Int, Int, Int)> {
  upward = mesh_of(chunk).filter(quad => quad.direction() is :plus_y)
  upward.map(quad => (quad.x(), quad.z(), quad.width(), quad.height()))
}

// A renderer blends between a rectangle's corners, so a shadow that should fade within one block
// would be smeared if the rectangle were longer that way.
fn keeps_its_shading_when_stretched(quad: Quad) -> Bool {
  (a, b, c, d) = (quad.darkness(0), quad.darkness(1), quad.darkness(2), quad.darkness(3))
  (quad.width() == 1 or (a, c) == (b, d)) and (quad.height() == 1 or (a, b) == (c, d))
}

fn expect_rules_hold(chunk: Chunk, quads: [Quad], light: Light = Light {}) {
  faces = plain.exposed_faces(chunk, ((x, y, z)) => {
    (light.sun.get(x + 1, y + 1, z + 1), light.lamp.get(x + 1, y + 1, z + 1))
  })

  // Each covered face is crossed off, so one that's hidden or is covered twice isn't found.
  var uncovered = copy faces
  for (face, look) in plain.covered_faces(quads) { expect uncovered.swap_remove(face) == look }
  expect uncovered.keys().first() is none
  expect quads.map(quad => Int(quad.direction())).is_sorted()
  expect quads.all(keeps_its_shading_when_stretched)
  expect not plain.has_joinable_pair(quads)
  expect sorted_words(quads) == sorted_words(plain.greedy_mesh(faces))
}

test "air has no faces, and nor does buried rock" {
  expect mesh_of(Chunk.new()).is_empty()
  expect mesh_of(Chunk.filled_by((_, _, _) => block_of(:stone))).is_empty()
}

test "a lone block shows six faces" {
  quads = mesh_of(chunk_with([(3, 4, 5, :dirt)]))
  expect quads.map(quad => quad.direction()) == Direction.all
  expect quads.all(quad => (quad.x(), quad.y(), quad.z()) == (3, 4, 5))
  expect quads.all(quad => quad.block() == block_of(:dirt))
}

test "a face is hidden by an opaque block or the same glass, and by nothing else" {
  (dx, dy, dz) = each(Direction.all).normal
  (first, second, faces) = each(
    (Kind.stone, Kind.stone, 10),
    (Kind.stone, Kind.dirt, 10),
    (Kind.stone, Kind.ice, 11),
    (Kind.ice, Kind.ice, 10),
    (Kind.ice, Kind.water, 12),
  )

  expect face_count(chunk_with([(9, 9, 9, first), (9 + dx, 9 + dy, 9 + dz, second)])) == faces
}

test "a neighbor's block hides a face, and isn't drawn itself" {
  expect face_count(chunk_with([(0, 5, 5, :stone), (-1, 5, 5, :stone)])) == 5
  expect face_count(chunk_with([(5, 61, 5, :water), (5, 62, 5, :water)])) == 5
  expect face_count(chunk_with([(5, 5, 61, :stone), (5, 5, 62, :water)])) == 6
}

test "a full chunk in the open is six rectangles" {
  block = block_of(each(Kind.stone, Kind.water))
  quads = mesh_of(Chunk.filled_by((x, y, z) => {
    if 0 <= x < 62 and 0 <= y < 62 and 0 <= z < 62 { block } else { Block.air() }
  }))

  expect quads.map(quad => (quad.width(), quad.height())) == List.filled(6, (62, 62))
}

test "a rectangle goes on through a wider row" {
  chunk = chunk_with([(1, 0, 0, :stone), (0, 0, 1, :stone), (1, 0, 1, :stone), (2, 0, 1, :stone)])
  expect tops(chunk) == [(1, 0, 1, 2), (0, 1, 1, 1), (2, 1, 1, 1)]
}

test "a rectangle doesn't jump over an empty row" {
  expect tops(chunk_with([(0, 0, 0, :stone), (0, 0, 2, :stone)])) == [(0, 0, 1, 1), (0, 2, 1, 1)]
}

test "one block of another material stops a rectangle, however far along it is" {
  odd = each(1, 2, 3, 5, 9, 17, 33, 60)
  chunk = Chunk.filled_by((x, y, z) => {
    if y > 0 {
      Block.air()
    } else {
      block_of(if (x, z) == (odd, 61) { :dirt } else { :stone })
    }
  })

  expect tops(chunk)
    == [(0, 0, 62, 61), (0, 61, odd, 1), (odd, 61, 1, 1), (odd + 1, 61, 61 - odd, 1)]
}

// The darkness of the corners on top of a block at (0, 0, 0), with others a layer higher.
fn top_corners(others: [(Int, Int)], kind: Kind) -> List<Int> {
  var chunk = chunk_with([(0, 0, 0, :stone)])
  for (x, z) in others { chunk.set(x, 1, z, block_of(kind)) }
  quads = mesh_of(chunk)
  top = quads.first_where(quad => quad.direction() is :plus_y and quad.y() == 0)
    else panic("no top")
  [0, 1, 2, 3].map(corner => top.darkness(corner))
}

test top_corners {
  [], :stone               => [0, 0, 0, 0]
  [(1, 1)], :stone         => [0, 0, 0, 1]
  [(1, 0)], :stone         => [0, 1, 0, 1]
  [(1, 0), (1, 1)], :stone => [0, 1, 0, 2]
  [(1, 0), (0, 1)], :stone => [0, 1, 1, 3]
  [(-1, -1)], :stone       => [1, 0, 0, 0]
  [(1, 0), (0, 1)], :ice   => [0, 0, 0, 0]
}

test "the shadow along a wall is one strip, apart from the open floor" {
  chunk =
    Chunk.filled_by((x, y, _) => if y <= 0 or x == -1 { block_of(:stone) } else { Block.air() })
  expect tops(chunk) == [(0, 0, 1, 62), (1, 0, 61, 62)]
}

// A small box of one kind of block. With `beam`, it's drawn out to the edge of the chunk.
data Cuboid { from: (Spot, Spot, Spot), size: (Small, Small, Small), beam: Direction?, kind: Kind }
type Small = Int where 1 <= it <= 4

fn fill(edit chunk: Chunk, palette: Palette, cuboid: Cuboid) {
  (x0, y0, z0) = (spots[cuboid.from.0], spots[cuboid.from.1], spots[cuboid.from.2])
  for step in 0..if cuboid.beam is none { 1 } else { 64 } {
    (x1, y1, z1) = plain.moved((x0, y0, z0), cuboid.beam?.normal else (0, 0, 0), step)
    for x in max(x1, -1)..min(x1 + cuboid.size.0, 63) {
      for y in max(y1, -1)..min(y1 + cuboid.size.1, 63) {
        for z in max(z1, -1)..min(z1 + cuboid.size.2, 63) {
          chunk.set(x, y, z, palette.block(cuboid.kind))
        }
      }
    }
  }
}

test "the rules hold for buildings, whatever the mesher did before" (
  palette: Palette,
  earlier: List<Cuboid>,
  cuboids: List<Cuboid>,
) {
  var mesher = Mesher.new(), other = Chunk.new(), chunk = Chunk.new()
  for cuboid in earlier { fill(edit other, palette, cuboid) }
  for cuboid in cuboids { fill(edit chunk, palette, cuboid) }
  _ = mesher.mesh(other)
  expect_rules_hold(chunk, mesher.mesh(chunk))
}

test "the rules hold for whole chunks, from solid to scattered" {
  set_time_limit(120s)

  // Each chunk is made of cubes of one size, with some of its blocks changed at random.
  (size, specks) = each((64, 0.002), (13, 0.0), (5, 0.01), (2, 0.0), (1, 0.0))
  var rng = random.new(size)
  kinds = List.filled_by(64 * 64 * 64, _ => Kind.all[rng.below(5)])
  chunk = Chunk.filled_by((x, y, z) => {
    if rng.chance(specks) { return block_of(Kind.all[rng.below(5)]) }
    block_of(kinds[((x + 1) / size * 64 + (y + 1) / size) * 64 + (z + 1) / size])
  })

  expect_rules_hold(chunk, mesh_of(chunk))
}

test "a crowded chunk leaves none of its blocks in the next mesh" {
  var mesher = Mesher.new()
  for first in [1, 300] {
    chunk = Chunk.filled_by((x, y, z) => if y < 2 {
      Block.glass(first + ((x + y + z) & 1))
    } else {
      Block.air()
    })

    quads = mesher.mesh(chunk)
    expect quads.size > 2 * crowded_count
    expect quads.all(quad => quad.block() == chunk.get(quad.x(), quad.y(), quad.z()))
  }
}

test "materials that differ in one bit never merge, and as glass they don't hide each other" {
  bit = each(0..15)
  palette = Palette.close(0x2aaa, bit, bit)
  (dx, dy, dz) = each(Direction.all).normal
  (first, second, faces) = each((Kind.stone, Kind.dirt, 10), (Kind.ice, Kind.water, 12))
  var mesher = Mesher.new(), mesh = Mesh {}, chunk = Chunk.new(), changes = Changes {}
  chunk.set(9, 9, 9, palette.block(first))
  chunk.set(9 + dx, 9 + dy, 9 + dz, palette.block(first))
  mesher.update(edit mesh, chunk, changes)
  expect mesh.quads().size == 6

  chunk.set(9, 9, 9, palette.block(second))
  changes.add_edit(10, 10, 10)
  mesher.update(edit mesh, chunk, changes)
  expect mesh.quads().size == faces and mesh.quads() == mesher.mesh(chunk)
}

// Boxes of a few blocks, or beams, crowded around one of the chunk's corners or its middle.
fn scatter(
  edit chunk: Chunk,
  edit changes: Changes,
  palette: Palette,
  center: Int,
  count: Int,
  edit rng: random.Rng,
) {
  for _ in 0..count {
    block = palette.any_block(edit rng)
    from = List.filled_by(3, _ => center - 5 + rng.below(9))
    to = from.map(at => min(at + 1 + rng.below(if rng.chance(0.1) { 20 } else { 4 }), 63))
    for x in max(from[0], -1)..to[0] {
      for y in max(from[1], -1)..to[1] {
        for z in max(from[2], -1)..to[2] {
          if chunk.change(x, y, z, block) { changes.add_edit(x + 1, y + 1, z + 1) }
        }
      }
    }
  }
}

test "a mended mesh is the plain version's" (palette: Palette, seed: u32) {
  var rng = random.new(seed), mesher = Mesher.new(), mesh = Mesh {}, chunk = Chunk.new()
  center = [2, 30, 59][rng.below(3)]
  for count in [20, 1, 1, 1, 2, 1, 5, 1] {
    var changes = Changes {}
    scatter(edit chunk, edit changes, palette, center, count, edit rng)
    mesher.update(edit mesh, chunk, changes)
    expect mesh.quads() == mesher.mesh(chunk)
  }

  expect_rules_hold(chunk, mesh.quads())
}

test "faces merge only if their lamplight and their halved sunlight match" {
  direction = each(Direction.all)
  step = each(direction.across, direction.along)
  (sunlight, lamplight, count) = each((1, 0, 6), (2, 0, 7), (8, 0, 7), (0, 1, 7), (0, 8, 7))
  (x, y, z) = plain.moved((9, 9, 9), step)
  chunk = chunk_with([(9, 9, 9, :stone), (x, y, z, :stone)])
  front = plain.moved((x + 1, y + 1, z + 1), direction.normal)
  var mesher = Mesher.new(), mesh = Mesh {}, light = Light {}
  light.sun.set(front.0, front.1, front.2, sunlight)
  light.lamp.set(front.0, front.1, front.2, lamplight)
  mesher.update(edit mesh, chunk, Changes {}, light)
  expect mesh.quads().size == count
}

// Gives a box of cells any light, and returns them.
fn relight_any_box(edit light: Light, center: Int, edit rng: random.Rng) -> Region {
  (sunlight, lamplight) = (rng.below(16), rng.below(16))
  from = List.filled_by(3, _ => max(center - 4 + rng.below(9), 0))
  to = from.map(at => min(at + 1 + rng.below(6), 64))
  var relit = Region {}
  for x in from[0]..to[0] {
    for y in from[1]..to[1] {
      for z in from[2]..to[2] {
        light.sun.set(x, y, z, sunlight)
        light.lamp.set(x, y, z, lamplight)
        relit.add(u64(1) << x, u64(1) << y, u64(1) << z)
      }
    }
  }

  relit
}

test "a lit mesh keeps the rules, and is mended as its light and its blocks change" (
  palette: Palette,
  seed: u32,
) {
  var rng = random.new(seed), mesher = Mesher.new(), mesh = Mesh {}, chunk = Chunk.new()
  var light = Light {}
  center = [2, 30, 59][rng.below(3)]
  for count in [20, 0, 0, 1, 0, 2, 0, 0] {
    var changes = Changes {}, fresh = Mesh {}
    scatter(edit chunk, edit changes, palette, center, count, edit rng)
    relit = relight_any_box(edit light, center, edit rng)
    mesher.update(edit mesh, chunk, changes, light, relit)
    mesher.update(edit fresh, chunk, Changes {}, light)
    expect mesh.quads() == fresh.quads()
  }

  expect_rules_hold(chunk, mesh.quads(), light)
}
