// The rules for light, a cell at a time.
import ./block { Block }
import ./directions { Direction }
import ./lamps { Glow }
import ./plain { Point, moved }

// The light in the box from `low` to `high`, including both.
pub type Lights { low: Point, high: Point, sun: List<u8> = [], lamp: List<u8> = [] }

// All the world has to be air apart from the box's inside, so that no light would gain by leaving
// it.
pub fn Lights.new(
  low: Point,
  high: Point,
  glows: Map<Block, Glow>,
  block_at: fn(Point) -> Block,
) -> Lights {
  var lights = Lights { low, high }
  count = lights.index(high) + 1
  var is_opaque = List.filled(count, false)
  var sun = List<(Point, Int)>()
  var lamps = List<(Point, Int)>()
  for x in low.0..=high.0 {
    for z in low.2..=high.2 {
      var sees_sky = true
      for y in reverse low.1..high.1 + 1 {
        block = block_at((x, y, z))
        is_opaque[lights.index((x, y, z))] = block.is_opaque()
        if block.is_opaque() { sees_sky = false }
        if sees_sky { sun.push(((x, y, z), 15)) }
        if not block.is_air() and glows.get(block) is some(glow) { lamps.push(((x, y, z), glow)) }
      }
    }
  }

  lights.sun = lights.spread(sun, is_opaque)
  lights.lamp = lights.spread(lamps, is_opaque)
  lights
}

fn Lights.spread(self, take sources: List<(Point, Int)>, is_opaque: [Bool]) -> List<u8> {
  var levels = List.filled(is_opaque.size, u8(0)), queue = sources, done = 0
  for (at, level) in queue { levels[@index(at)] = u8(level) }
  while done < queue.size {
    (from, level) = queue[done]
    done += 1
    for direction in Direction.all {
      to = moved(from, direction.normal)
      if @has(to) and levels[@index(to)] < level - 1 and not is_opaque[@index(to)] {
        levels[@index(to)] = u8(level - 1)
        queue.push((to, level - 1))
      }
    }
  }

  levels
}

fn Lights.has(self, at: Point) -> Bool {
  @low.0 <= at.0 <= @high.0 and @low.1 <= at.1 <= @high.1 and @low.2 <= at.2 <= @high.2
}

fn Lights.index(self, at: Point) -> Int {
  ((at.0 - @low.0) * (@high.2 - @low.2 + 1) + at.2 - @low.2) * (@high.1 - @low.1 + 1)
    + at.1
    - @low.1
}

// Returns the sunlight and the lamplight.
pub fn Lights.get(self, at: Point) -> (Int, Int) {
  require @has(at)

  (Int(@sun[@index(at)]), Int(@lamp[@index(at)]))
}
