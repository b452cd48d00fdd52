// A chunk's rectangles, kept in a form that lets a few planes be replaced cheaply.
import ./positions { Inner }
import ./quad { Quad }

// The rectangles that have one direction. Those of plane p end at ends[p], which is where those of
// the next plane begin.
internal type Side { quads: List<Quad> = [], ends: Ends = [0; 64] }

internal type Ends = [u32; 64]

// There's a side for each direction, or none at all if the chunk has nothing to mend.
internal data Mesh { sides: List<Side> = [] }

// Room is made for this many rectangles at a time. A list that doubled would waste a third of its
// memory, and one that fitted exactly would move at every other edit.
const growth_step = 64

internal fn Side.new(quads: [Quad], ends: Ends) -> Side {
  var side = Side { quads: [], ends }
  side.quads.reserve_exact(quads.size.round_up(growth_step))
  side.quads.extend(quads)
  side
}

internal inline fn Side.plane(self, plane: Inner) -> [Quad] {
  @quads[@ends[plane - 1]..@ends[plane]]
}

// Replaces the rectangles of some planes. `ends` says where each of those planes ends in `quads`.
internal inline fn Side.replace_planes(
  edit self,
  first: Inner,
  last: Inner,
  quads: [Quad],
  ends: Ends,
) {
  (start, old_end, old_size) = (Int(@ends[first - 1]), Int(@ends[last]), @quads.size)
  end = start + quads.size
  size = old_size + end - old_end
  if size > old_size {
    @quads.reserve_exact(size.round_up(growth_step) - old_size)
    @quads.extend(quads[..size - old_size])  // These only make room, and are overwritten.
  }

  if end != old_end { @quads.copy_items(old_end, end, old_size - old_end) }
  @quads.truncate(size)
  @quads[start..end].copy_from(quads)
  for plane in first..=last { @ends[plane] = ends[plane] + u32(start) }
  for plane in last + 1..63 { @ends[plane] = @ends[plane] - u32(old_end) + u32(end) }

  // A list never gives back its room, so a side that needs less of it moves to a new one.
  if size.round_up(growth_step) < old_size { self = Side.new(@quads, @ends) }
}

internal fn Mesh.quads(self) -> List<Quad> {
  var quads = List<Quad>()
  quads.reserve_exact(@sides.sum(side => side.quads.size))
  for side in @sides { quads.extend(side.quads) }
  quads
}

// Asks for the first few cache lines of a plane.
internal inline fn Side.prefetch(self, plane: Inner) {
  at = Int(@ends[plane - 1])
  for line in 0..4 { @quads.prefetch(at + 8 * line) }
}
