import random
import ./block { Block }
import ./plain
import ./samples { Kind, Spot, block_of, spots }

fn mesh_of(chunk: Chunk) -> List<Quad> {
  var mesher = Mesher.new()
  mesher.mesh(chunk)
}

fn chunk_with(blocks: [(Int, Int, Int, Kind)]) -> Chunk {
  var chunk = Chunk.new()
  for (x, y, z, kind) in blocks { chunk.set(x, y, z, block_of(kind)) }
  chunk
}

fn face_count(chunk: Chunk) -> Int { mesh_of(chunk).sum(quad => quad.width() * quad.height()) }

// Crosses off each covered face, so that one that's hidden or is covered twice isn't found.
fn expect_rules_hold(chunk: Chunk, quads: [Quad]) {
  var uncovered = plain.exposed_faces(chunk)
  for (face, look) in plain.covered_faces(quads) { expect uncovered.swap_remove(face) == look }
  expect uncovered.keys().first() is none
  expect quads.map(quad => Int(quad.direction())).is_sorted()
}

test "air has no faces, and nor does buried rock" {
  expect mesh_of(Chunk.new()).is_empty()
  expect mesh_of(Chunk.filled_by((_, _, _) => block_of(:stone))).is_empty()
}

test "a lone block shows six faces" {
  quads = mesh_of(chunk_with([(3, 4, 5, :dirt)]))
  expect quads.map(quad => quad.direction()) == Direction.all
  expect quads.all(quad => (quad.x(), quad.y(), quad.z()) == (3, 4, 5))
  expect quads.all(quad => quad.block() == block_of(:dirt))
}

test "a face is hidden by an opaque block or the same glass, and by nothing else" {
  (dx, dy, dz) = each(Direction.all).normal
  (first, second, faces) = each(
    (Kind.stone, Kind.stone, 10),
    (Kind.stone, Kind.dirt, 10),
    (Kind.stone, Kind.ice, 11),
    (Kind.ice, Kind.ice, 10),
    (Kind.ice, Kind.water, 12),
  )

  expect face_count(chunk_with([(9, 9, 9, first), (9 + dx, 9 + dy, 9 + dz, second)])) == faces
}

test "a neighbor's block hides a face, and isn't drawn itself" {
  expect face_count(chunk_with([(0, 5, 5, :stone), (-1, 5, 5, :stone)])) == 5
  expect face_count(chunk_with([(5, 61, 5, :water), (5, 62, 5, :water)])) == 5
  expect face_count(chunk_with([(5, 5, 61, :stone), (5, 5, 62, :water)])) == 6
}

// The blocks between two corners. Beams reach right across a chunk, and stay cheap to check.
data Cuboid { from: (Spot, Spot, Spot), size: (Small, Small, Small), beam: Direction?, kind: Kind }
type Small = Int where 1 <= it <= 4

fn fill(edit chunk: Chunk, cuboid: Cuboid) {
  (x0, y0, z0) = (spots[cuboid.from.0], spots[cuboid.from.1], spots[cuboid.from.2])
  for step in 0..if cuboid.beam is none { 1 } else { 64 } {
    (x1, y1, z1) = plain.moved((x0, y0, z0), cuboid.beam?.normal else (0, 0, 0), step)
    for x in max(x1, -1)..min(x1 + cuboid.size.0, 63) {
      for y in max(y1, -1)..min(y1 + cuboid.size.1, 63) {
        for z in max(z1, -1)..min(z1 + cuboid.size.2, 63) {
          chunk.set(x, y, z, block_of(cuboid.kind))
        }
      }
    }
  }
}

test "the rules hold for buildings, whatever the mesher did before" (
  earlier: List<Cuboid>,
  cuboids: List<Cuboid>,
) {
  var mesher = Mesher.new(), other = Chunk.new(), chunk = Chunk.new()
  for cuboid in earlier { fill(edit other, cuboid) }
  for cuboid in cuboids { fill(edit chunk, cuboid) }
  _ = mesher.mesh(other)
  expect_rules_hold(chunk, mesher.mesh(chunk))
}

test "the rules hold for whole chunks, from solid to scattered" {
  set_time_limit(120s)

  // Each chunk is made of cubes of one size, with some of its blocks changed at random.
  (size, specks) = each((64, 0.002), (13, 0.0), (5, 0.01), (2, 0.0), (1, 0.0))
  var rng = random.new(size)
  kinds = List.filled_by(64 * 64 * 64, _ => Kind.all[rng.below(5)])
  chunk = Chunk.filled_by((x, y, z) => {
    if rng.chance(specks) { return block_of(Kind.all[rng.below(5)]) }
    block_of(kinds[((x + 1) / size * 64 + (y + 1) / size) * 64 + (z + 1) / size])
  })

  expect_rules_hold(chunk, mesh_of(chunk))
}
