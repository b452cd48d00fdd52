import random
import ./block { Block }
import ./lamps { Glow, Lamps }
import ./plain_light { Lights }
import ./samples { Kind, block_of }

test "a lamp gets to the box from 14 steps away, and no farther" {
  (dx, dy, dz) = each((1, 0, 0), (-1, 0, 0), (0, 1, 0), (0, -1, 0), (0, 0, 1), (0, 0, -1))
  distance = each(0, 13, 14, 15)
  var window = Window.around(Span.at(30), Span.at(30), Span.at(30)), glows = Levels.dark()
  glows.set(30 + distance * dx, 30 + distance * dy, 30 + distance * dz, 15)
  window.add_glows(glows, 0, 0, 0)
  expect window.lamplight().get(30, 30, 30) == 15 - distance
}

test "each strip of a span is narrow enough to see a lamp that's 14 steps beyond it" {
  span = Span { start: 0, end: each(1..=64) }
  expect span.strips().sum(strip => strip.size()) == span.size()
  for strip in span.strips() {
    var window = Window.around(strip, Span.at(30), Span.at(30)), glows = Levels.dark()
    x = strip.end - 1 + 14
    glows.set((x - 1) % 62 + 1, 30, 30, 15)
    window.add_glows(glows, (x - 1) / 62, 0, 0)
    expect window.lamplight().get(strip.end - 1, 30, 30) == 1
  }
}

fn any_span(edit rng: random.Rng) -> Span {
  start = 8 + rng.below(30)
  Span { start, end: start + 1 + rng.below(8) }
}

test "the light in a box is the plain version's" (seed: u32) {
  set_time_limit(120s)

  // Rubble with a few lamps in it, under a roof with a few holes.
  var rng = random.new(seed), chunk = Chunk.new()
  glows: Map<Block, Glow> =
    Map.of_pairs([(block_of(:dirt), 1 + rng.below(15)), (block_of(:ice), 15)])
  for _ in 0..rng.below(30_000) {
    kind: Kind = if rng.chance(0.001) { Kind.all[rng.below(5)] } else { :stone }
    chunk.set(7 + rng.below(38), 7 + rng.below(38), 7 + rng.below(38), block_of(kind))
  }

  for n in 0..38 * 38 {
    chunk.set(7 + n % 38, 45, 7 + n / 38, block_of(if rng.chance(0.01) { :water } else { :stone }))
  }

  (xs, ys, zs) = (any_span(edit rng), any_span(edit rng), any_span(edit rng))
  var window = Window.around(xs, ys, zs)
  window.add_blocks(chunk, 0, 0, 0)
  window.add_glows(Lamps.new(glows).glows_in(chunk), 0, 0, 0)
  (sun, lamp) = (window.sunlight(), window.lamplight())
  plain = Lights.new((6, 6, 6), (45, 46, 45), glows, ((x, y, z)) => chunk.get(x, y, z))
  for x in xs.start..xs.end {
    for y in ys.start..ys.end {
      for z in zs.start..zs.end {
        expect (sun.get(x, y, z), lamp.get(x, y, z)) == plain.get((x - 1, y - 1, z - 1))
      }
    }
  }
}
