import ./samples { Kind, block_of }

test "only a chunk's own opaque blocks are in its roof" {
  var chunk = Chunk.new(), expected = no_roof
  chunk.set(0, 0, 61, block_of(:stone))
  chunk.set(61, 61, 0, block_of(:dirt))
  (expected[62], expected[1]) = (1 << 1, 1 << 62)
  chunk.set(5, 5, 5, block_of(:ice))
  for at in [-1, 62] {
    chunk.set(at, 9, 9, block_of(:stone))
    chunk.set(9, at, 9, block_of(:stone))
    chunk.set(9, 9, at, block_of(:stone))
  }

  expect roof_of(chunk) == expected
}

const heights = [Int.min_value(), -1, 0, 1, 16_129, Int.max_value()]

type Height = Int where 0 <= it < 6
type Step = put(Height, u8) | remove(Height)

fn at_height(y: Int) -> ChunkPosition { ChunkPosition { x: 3, y, z: -4 } }

fn shade_by_rule(roofs: Map<Int, u64>, over: Int) -> u64 {
  var shade: u64 = 0
  for y, roof in roofs {
    if y > over { shade |= roof }
  }

  shade
}

test "the shade is that of the roofs that are above it now" (steps: List<Step>) {
  var sky = Sky.new(), roofs = Map<Int, u64>()
  for step in steps {
    before = copy roofs
    bottom = match step {
      :put(at, roof) => {
        roofs[heights[at]] = roof
        sky.put(at_height(heights[at]), [u64(roof); 64])
      }
      :remove(at) => {
        roofs.swap_remove(heights[at])
        sky.remove(at_height(heights[at]))
      }
    }

    for y in heights {
      expect sky.roof(at_height(y)) == [roofs.get(y) else 0; 64]
      expect sky.shade_over(at_height(y)) == [shade_by_rule(roofs, y); 64]
      expect y >= bottom or shade_by_rule(roofs, y) == shade_by_rule(before, y)
    }

    var visited = List<Int>()
    sky.each_down_from(at_height(1), -1, position => visited.push(position.y))
    expect visited == roofs.keys().filter(y => -1 <= y <= 1).sorted()
    expect sky.stacks.is_empty() == roofs.is_empty()
  }
}

test "a new shadow ends at the first chunk that stops it" {
  var sky = Sky.new()
  expect sky.put(at_height(0), [0b11; 64]) == bottomless
  expect sky.put(at_height(5), [0b01; 64]) == 0
  expect sky.put(at_height(2), [0b01; 64]) == 2
}

test "roofs that are replaced together cast the shade that they would one by one" (
  steps: List<(Height, u8, u8?)>,
) {
  var sky = Sky.new(), before = Map<Int, u64>(), replaced = Map<Int, u64>()
  for (at, roof, next) in steps {
    before[heights[at]] = roof
    if next is some(other) { replaced[heights[at]] = other }
    _ = sky.put(at_height(heights[at]), [u64(roof); 64])
  }

  var roofs = copy before
  for y, roof in replaced { roofs[y] = roof }
  shadows = sky.put_all(replaced.map((y, roof) => NewRoof {
    position: at_height(y),
    roof: Box.of([roof; 64]),
  }))

  expect shadows.map(((top, _)) => top.y).sorted() == replaced.keys().sorted()
  for y in heights {
    expect sky.roof(at_height(y)) == [roofs.get(y) else 0; 64]
    expect sky.shade_over(at_height(y)) == [shade_by_rule(roofs, y); 64]
    expect shade_by_rule(roofs, y) == shade_by_rule(before, y)
      or shadows.any(((top, bottom)) => bottom <= y < top.y)
  }
}
