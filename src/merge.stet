// Merges the faces of one plane into rectangles.
//
// The rectangles are those of the usual greedy method, which makes each as wide as it can and then
// as tall as it can. But the rows are swept only once, and all the rectangles that reach a row are
// carried through it together, so no work is done for each face.
//
// A set of runs of faces is two words. `starts` has the first bit of each run, and `links` has all
// of its bits but the last.
part proofs/merge

import masks
import ./block { Block }
import ./chunk { Chunk }
import ./columns { combined, each_bit, first_bit, has, next_bit, same_bits, visit_next }
import ./directions { Direction }
import ./light { Light }
import ./positions { Cell, Inner, to_coordinate, to_inner }
import ./quad { FaceLight, Length, Quad, shape_and_height, shape_ignores_height }
import ./rules {
  Plane, count_grows, count_steps, found, has_owner, is_before, listed, owns, quad_fields,
  run_is_uniform, same_look, split_at,
}
import ./shading { Shading }
import ./survey { Survey }

// One row of a plane. The `differs` words compare each block with the next one in this row, and
// with the one in the next row. Once the row is lit, they compare the faces' light too.
internal data Row { faces: u64, differs_across: u64, differs_along: u64, shading: Shading }

internal spec fn Row.is_of(self, plane: Plane, at: Int) -> Bool {
  opaque

  (every i in 0..64 { has(@faces, i) == plane.is_exposed(at, i) }) and every i in 1..63 {
    if plane.is_exposed(at, i) {
      @shading.of_face(i) == plane.shading(at, i)
        and has(@differs_across, i) != plane.is_alike(at, i, at, i + 1)
        and has(@differs_along, i) != plane.is_alike(at, i, at + 1, i)
    }
  }
}

// Faces in one row that begin a rectangle.
internal data Run { row: Inner, start: Inner, width: Length, shading: u8 }

// The plane that's being merged, and where its blocks are read from. `unpacked` is empty, or has
// all of the chunk's blocks. There's no `light` in an unlit world, or for a chunk on its own.
internal data Source {
  chunk: read Chunk,
  light: read Light?,
  unpacked: [Block],
  direction: Direction,
  plane: Inner,
}

// Returns the light of the cell that's in front of a place in the plane.
inline fn Source.light_at(self, row: Cell, bit: Cell) -> FaceLight {
  claim result == @faces().face_light(row, bit)

  light = @light else return 0
  (x, y, z) = @direction.to_xyz(@direction.front_of(@plane), row, bit)
  light.facing(x, y, z)
}

// Returns a row in which faces also differ if their light does.
internal inline fn Source.lit_row(self, at: Inner, row: Row) -> Row {
  claim if row.is_of(@unlit_faces(), at) { result.is_of(@faces(), at) }

  if @light is none { return row }
  var across = row.differs_across, along = row.differs_along
  each_bit(row.faces & ~(across & along), i => {
    invariant has_lit(row, across, along, @faces(), at, i)

    light = @light_at(at, i)
    across |= u64(Int(light != @light_at(at, i + 1))) << i
    along |= u64(Int(light != @light_at(at + 1, i))) << i
  })

  proof row_is_lit(self, at, row, across, along)
  Row { ..row, differs_across: across, differs_along: along }
}

// Returns a rectangle that's one row high.
inline fn Source.new_quad(self, run: Run) -> Quad {
  claim if @is_valid()
      and run.width == @faces().width(run.row, run.start)
      and run.shading == @faces().shading(run.row, run.start) {
    result == @faces().rectangle(run.row, run.start, 1)
  }

  (x, y, z) = @direction.to_xyz(@plane, run.row, run.start)
  block = if @unpacked.is_empty() {
    @chunk.layers[y].get(x, z)
  } else {
    @unpacked[(y * 64 + z) * 64 + x]
  }

  prove if @is_valid() { block.bits() == @chunk.cell(x, y, z) }

  light = @light_at(run.row, run.start)
  (low_x, low_y, low_z) = (to_coordinate(x), to_coordinate(y), to_coordinate(z))
  Quad.new(low_x, low_y, low_z, run.width, 1, @direction, block, run.shading, light)
}

// Returns the first row of one of the plane's rectangles, and its first bit in that row.
inline fn Source.start_of(self, quad: Quad) -> (Inner, Inner) {
  (_, row, bit) = @direction.from_xyz(quad.x(), quad.y(), quad.z())
  (to_inner(row), to_inner(bit))
}

// For each bit, the latest rectangle that started there. It's only scratch space, but it's too
// large to clear for each plane.
internal data Openings { index: [Size; 64] = [0; 64], row: [Inner; 64] = [1; 64] }

// The rectangles in the row before `end`. `tall` has the starts of those that began earlier, whose
// heights are yet to be written.
data Sweep { starts: u64 = 0, links: u64 = 0, tall: u64 = 0, can_grow: u64 = 0, end: Int = 1 }

// Adds a plane's rectangles to `quads`, in order of their first rows and then their first bits.
// `rows` has a bit for each row that has any faces.
internal inline fn merge_plane(
  source: Source,
  survey: Survey,
  rows: u64,
  edit openings: Openings,
  edit quads: List<Quad>,
) {
  spec plane = source.faces()

  proved require source.is_valid() and survey.is_of(source.chunk)
  proved require every at in 1..63 {
    if has(rows, at) {
      survey.is_ready(source.direction, source.plane, at)
    } else {
      is_bare(plane, at)
    }
  }

  claim quads == old quads + plane.mesh()

  var sweep = Sweep {}, pending = rows
  proof first_bit(rows)
  proof sweep_begins(plane, sweep, openings, quads)
  while pending != 0 {
    invariant sweep.is_at(plane, old quads, openings, quads)
    invariant 1 <= sweep.end <= 63
      and (sweep.end <= pending.trailing_zeros() or pending.trailing_zeros() == 0)
    invariant every skipped in sweep.end..min(pending.trailing_zeros(), 63) {
      is_bare(plane, skipped)
    }

    decreases pending

    proof visit_next(rows, pending)
    at: Inner = pending.trailing_zeros()
    row = source.lit_row(at, survey.row(source.chunk, source.direction, source.plane, at))
    sweep.add_row(at, row, edit openings, edit quads, source)

    pending &= pending - 1
  }

  spec unfinished = quads
  write_heights(sweep.tall, sweep.end, openings, edit quads)
  proof sweep_ends(plane, old quads, sweep, openings, unfinished, quads)
}

// Adds the same rectangles as `merge_plane`, given the plane's `earlier` ones, and the rows that
// may have changed since then.
//
// The sweep starts at a stale row, with the rectangles that reach the row before it. Once it has
// split an unchanged row just as the earlier sweep did, it would go on just as that did, so the
// earlier rectangles are kept up to the next stale row.
internal inline fn mend_plane(
  stale: u64,
  earlier: [Quad],
  edit openings: Openings,
  edit quads: List<Quad>,
  row_at: fn(Inner) -> Row,
  source: Source,
) {
  // For each bit, the row just after the latest of the earlier rectangles that started there.
  var ends = [u8(0); 64], next = 0, pending = stale
  while pending != 0 {
    decreases pending

    var at = pending.trailing_zeros()
    while next < earlier.size {
      (row, start) = source.start_of(earlier[next])
      if row >= at { break }
      ends[start] = u8(row + earlier[next].height())
      openings.index[start] = quads.size
      openings.row[start] = row
      quads.push(earlier[next])
      next += 1
    }

    reaching = masks.bitmask_x64(start => ends[start] >= u8(at))
    var sweep = if reaching == 0 { Sweep {} } else { Sweep.after(at - 1, row_at(at - 1), reaching) }
    loop {
      decreases 63 - at

      sweep.add_row(at, row_at(at), edit openings, edit quads, source)
      while next < earlier.size {
        (row, start) = source.start_of(earlier[next])
        if row > at { break }
        ends[start] = u8(row + earlier[next].height())
        next += 1
      }

      is_stale = (pending >> at) & 1 == 1
      pending &= ~(u64(1) << at)
      if at == 62 {
        write_heights(sweep.tall, sweep.end, openings, edit quads)
        break
      }

      // A stale row may split as before and yet look different, unless it has no faces.
      at += 1
      if (pending >> at) & 1 == 1 or (is_stale and sweep.starts != 0) { continue }
      if sweep.starts == masks.bitmask_x64(start => ends[start] >= u8(at)) {
        each_bit(sweep.starts, start => {
          quads[openings.index[start]].set_height(Int(ends[start]) - openings.row[start])
        })

        break
      }
    }
  }

  quads.extend(earlier[next..])
}

// Returns the sweep as it was after a row, whose rectangles have these starts.
inline fn Sweep.after(at: Inner, row: Row, starts: u64) -> Sweep {
  links = row.faces & ((row.faces & ~starts) >> 1)
  Sweep { starts, links, tall: starts, can_grow: row.level() & ~row.differs_along, end: at + 1 }
}

// Grows the rectangles that can take in a row, ends the others, and starts new ones for the faces
// that are left.
inline fn Sweep.add_row(
  edit self,
  at: Inner,
  row: Row,
  edit openings: Openings,
  edit quads: List<Quad>,
  source: Source,
) {
  spec plane = source.faces()
  spec is_due = source.is_valid()
    and row.is_of(plane, at)
    and (old self).can_take(plane, at, old openings, old quads)

  claim @end == at + 1
  claim if is_due { @is_step(plane, old self, old quads, openings, quads) }

  level = row.level()
  matching = if at == @end { @can_grow & level } else { 0 }
  growing = if matching == 0 { 0 } else { runs_within(@starts, @links, matching) }
  write_heights(@tall & ~growing, @end, openings, edit quads)
  spec written = quads

  carried = faces_of_runs(growing, @links)
  fresh = row.faces & ~carried
  fresh_links = fresh & (fresh >> 1) & ~(row.differs_across | row.shading.differs_across())
  fresh_starts = fresh & ~(fresh_links <<% 1)
  proof if is_due {
    splits_row(plane, at, row, old self, growing, carried, fresh_links, fresh_starts)
  }

  start_rectangles(at, fresh_starts, fresh_links, row.shading, edit openings, edit quads, source)

  @starts = growing | fresh_starts
  @links = (@links & carried) | fresh_links
  @tall = growing
  @can_grow = level & ~row.differs_along
  @end = at + 1
  proof if is_due {
    takes_row(plane, at, old self, old openings, old quads, written, self, openings, quads)
  }
}

// Adds a rectangle for each of some runs.
inline fn start_rectangles(
  at: Inner,
  starts: u64,
  links: u64,
  shading: Shading,
  edit openings: Openings,
  edit quads: List<Quad>,
  source: Source,
) {
  spec plane = source.faces()
  spec is_due = source.is_valid() and are_fresh(plane, at, starts, links, shading)

  claim if is_due {
    have_started(plane, at, 64, old openings, old quads, openings, quads)
  }

  proof if is_due {
    none_started(plane, at, starts, links, shading, openings, quads)
  }

  each_bit(starts, start => {
    // Each run before this one has its rectangle.
    invariant if is_due {
      have_started(plane, at, start, old openings, old quads, openings, quads)
    }

    spec (earlier_openings, earlier) = (openings, quads)
    openings.index[start] = quads.size
    openings.row[start] = at
    width = (~(links >> start)).trailing_zeros() + 1
    proof if is_due { fresh_run(plane, at, starts, links, shading, start) }
    quad = source.new_quad(Run { row: at, start, width, shading: shading.of_face(start) })
    quads.push(quad)
    proof if is_due {
      one_started(
        plane,
        at,
        start,
        next_bit(starts, start + 1),
        old openings,
        old quads,
        earlier_openings,
        earlier,
        openings,
        quads,
      )
    }
  })
}

// Returns the faces whose shading lets them merge with the rows before and after.
inline fn Row.level(self) -> u64 { @faces & ~@shading.slopes_along() }

inline fn write_heights(starts: u64, end: Int, openings: Openings, edit quads: List<Quad>) {
  claim are_written(starts, 64, end, openings, old quads, quads)

  each_bit(starts, start => {
    invariant are_written(starts, start, end, openings, old quads, quads)

    quads[openings.index[start]].set_height(end - openings.row[start])
  })
}

// Returns the starts of the runs that lie wholly within `allowed`. Each bit that isn't allowed is
// passed down to the start of its run, twice as far in each round.
internal inline fn runs_within(starts: u64, links: u64, allowed: u64) -> u64 {
  var blocked = ~allowed, reach = links
  for round in 0..6 {
    blocked |= (blocked >> (1 << round)) & reach
    reach &= reach >> (1 << round)
  }

  starts & ~blocked
}

// Returns all the bits of the runs that begin at `starts`. Adding a run's first bit to its links
// sends a carry to its last bit, and so flips each bit of the run.
internal inline fn faces_of_runs(starts: u64, links: u64) -> u64 { (starts +% links) ^ links }
