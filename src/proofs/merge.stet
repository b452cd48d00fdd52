// Why a sweep gives the rectangles of the model in greedy.stet.
part of merge

internal spec fn Source.faces(self) -> Plane {
  Plane { chunk: @chunk, direction: @direction, at: @plane, light: @light }
}

// The same faces, as a Survey sees them.
internal spec fn Source.unlit_faces(self) -> Plane {
  Plane { chunk: @chunk, direction: @direction, at: @plane }
}

internal spec fn Source.is_valid(self) -> Bool {
  @unpacked.size == 0 or is_unpacked(@unpacked, @chunk)
}

internal spec fn is_unpacked(blocks: [Block], chunk: Chunk) -> Bool {
  opaque

  blocks.size == 64 * 4096 and every n in 0..blocks.size {
    blocks[n].bits() == chunk.cell(n % 64, n / 4096, n % 4096 / 64)
  }
}

internal spec fn is_bare(plane: Plane, at: Int) -> Bool {
  opaque

  every i in 1..63 { not plane.is_exposed(at, i) }
}

spec fn is_level(plane: Plane, at: Int, i: Int) -> Bool {
  plane.is_exposed(at, i) and plane.shading(at, i) % 16 == plane.shading(at, i) / 16
}

spec fn can_grow_from(word: u64, plane: Plane, at: Int) -> Bool {
  opaque

  every i in 0..64 {
    has(word, i) == (is_level(plane, at, i) and plane.is_alike(at, i, at + 1, i))
  }
}

// Whether a sweep's words are those of the row before its `end`.
spec fn Sweep.has_words(self, plane: Plane) -> Bool {
  last = @end - 1
  0 <= last <= 62
    and @starts == plane.split(last).starts
    and @links == plane.split(last).links
    and @tall == plane.split(last).growing
    and can_grow_from(@can_grow, plane, last)
}

// Whether the list ends with the rectangles that begin before row `end`. Those that have ended have
// their heights, those of the last row are one high, and `openings` finds the ones that are open.
spec fn is_draft(plane: Plane, end: Int, openings: Openings, quads: [Quad]) -> Bool {
  opaque

  base = quads.size - plane.count(end, 0)
  base >= 0
    and (every b in 0..64 {
      if plane.starts(end - 1, b) {
        openings.index[b] == base + plane.owner(end - 1, b)
          and openings.row[b] == plane.top(end - 1, b)
      }
    })
    and every n in 0..plane.count(end, 0) { is_drafted(plane, end, n, quads[base + n]) }
}

spec fn is_drafted(plane: Plane, end: Int, n: Int, quad: Quad) -> Bool {
  quad.shape() == plane.quad(n).shape()
    and (plane.end_of(n) >= end or quad == plane.quad(n))
    and (plane.row_of(n) != end - 1 or quad.height() == 1)
}

spec fn Sweep.is_at(self, plane: Plane, first: [Quad], openings: Openings, quads: [Quad]) -> Bool {
  @has_words(plane)
    and is_draft(plane, @end, openings, quads)
    and quads.size == first.size + plane.count(@end, 0)
    and agree(first, quads, first.size)
}

spec fn agree(a: [Quad], b: [Quad], count: Int) -> Bool {
  0 <= count <= a.size and count <= b.size and every n in 0..count { a[n] == b[n] }
}

spec fn Sweep.can_take(self, plane: Plane, at: Int, openings: Openings, quads: [Quad]) -> Bool {
  @has_words(plane)
    and is_draft(plane, @end, openings, quads)
    and @end <= at
    and every skipped in @end..at { is_bare(plane, skipped) }
}

spec fn Sweep.is_step(
  self,
  plane: Plane,
  before: Sweep,
  earlier: [Quad],
  openings: Openings,
  quads: [Quad],
) -> Bool {
  base = earlier.size - plane.count(before.end, 0)
  @has_words(plane)
    and is_draft(plane, @end, openings, quads)
    and quads.size == base + plane.count(@end, 0)
    and agree(earlier, quads, base)
}

// Whether the faces below a bit have been found to differ where their light does.
spec fn has_lit(row: Row, across: u64, along: u64, plane: Plane, at: Int, below: Int) -> Bool {
  every i in 1..63 {
    if has(row.faces, i) {
      has(across, i)
          == (has(row.differs_across, i)
            or (i < below and plane.face_light(at, i) != plane.face_light(at, i + 1)))
        and has(along, i)
          == (has(row.differs_along, i)
            or (i < below and plane.face_light(at, i) != plane.face_light(at + 1, i)))
    }
  }
}

proof fn row_is_lit(source: Source, at: Inner, row: Row, across: u64, along: u64) {
  spec (plane, unlit) = (source.faces(), source.unlit_faces())

  require has_lit(row, across, along, plane, at, 64)

  claim if row.is_of(unlit, at) {
    Row { ..row, differs_across: across, differs_along: along }.is_of(plane, at)
  }

  prove every i in 1..63 { plane.shading(at, i) == unlit.shading(at, i) }
}

proof fn bare_row(plane: Plane, at: Int) {
  require at >= 0, at == 0 or at == 63 or is_bare(plane, at)
  claim every b in 0..64 {
    plane.look(at, b) == 0 and not plane.starts(at, b) and not plane.grows(at, b)
  }

  claim plane.count(at + 1, 0) == plane.count(at, 0)

  prove every b in 0..64 { not plane.starts(at, b) and not plane.grows(at, b) } by {
    split_at(plane, at, b)
  }

  none_begin(plane, at, 0, 64)
}

proof fn none_begin(plane: Plane, at: Int, from: Int, to: Int) {
  require at >= 0, 0 <= from <= to <= 64, every b in from..to { not plane.begins(at, b) }
  decreases to - from
  claim plane.count(at, to) == plane.count(at, from)

  if from < to { none_begin(plane, at, from, to - 1) }
}

proof fn bare_rows(plane: Plane, from: Int, to: Int) {
  require 0 <= from <= to, every at in from..to { is_bare(plane, at) }
  decreases to - from
  claim plane.count(to, 0) == plane.count(from, 0)
  claim if from < to {
    every b in 0..64 {
      not plane.grows(from, b) and not plane.grows(to, b) and plane.look(to - 1, b) == 0
    }
  }

  if from < to {
    bare_rows(plane, from, to - 1)
    bare_row(plane, to - 1)
  }
}

internal proof fn bare_plane(plane: Plane) {
  require every at in 1..63 { is_bare(plane, at) }
  claim plane.mesh().size == 0

  bare_row(plane, 0)
  count_steps(plane, 0, 0)
  bare_rows(plane, 1, 63)
}

proof fn sweep_begins(plane: Plane, sweep: Sweep, openings: Openings, quads: [Quad]) {
  require sweep == Sweep {}
  claim sweep.is_at(plane, quads, openings, quads)

  bare_row(plane, 0)
  count_steps(plane, 0, 0)
}

// What `write_heights` has done once it has been through the bits below one.
spec fn are_written(
  starts: u64,
  below: Int,
  end: Int,
  openings: Openings,
  before: [Quad],
  after: [Quad],
) -> Bool {
  after.size == before.size
    and (every n in 0..after.size { after[n].shape() == before[n].shape() })
    and (every n in 0..after.size {
      after[n] == before[n]
        or any b in 0..min(below, 64) { has(starts, b) and openings.index[b] == n }
    })
    and every b in 0..min(below, 64) {
      if has(starts, b) and is_alone(starts, openings, b) {
        openings.index[b] < after.size
          and after[openings.index[b]].height() == end - openings.row[b]
      }
    }
}

spec fn is_alone(starts: u64, openings: Openings, b: Cell) -> Bool {
  every other in 0..64 {
    other == b or not has(starts, other) or openings.index[other] != openings.index[b]
  }
}

spec fn is_ending(ending: u64, plane: Plane, end: Int) -> Bool {
  every b in 0..64 {
    has(ending, b) == (plane.grows(end - 1, b) and not plane.grows(end, b))
  }
}

proof fn owners(plane: Plane, end: Int, ending: u64, openings: Openings, quads: [Quad]) {
  spec base = quads.size - plane.count(end, 0)

  require is_draft(plane, end, openings, quads), is_ending(ending, plane, end)

  claim base >= 0
  claim every b in 0..64 {
    if has(ending, b) {
      openings.index[b] >= base
        and plane.bit_of(openings.index[b] - base) == b
        and plane.end_of(openings.index[b] - base) == end
        and plane.row_of(openings.index[b] - base) == openings.row[b]
    }
  } by {
    has_owner(plane, end - 1, b)
  }
}

proof fn height_is_written(
  plane: Plane,
  end: Int,
  ending: u64,
  openings: Openings,
  before: [Quad],
  after: [Quad],
  n: Int,
) {
  spec base = before.size - plane.count(end, 0)

  require 1 <= end <= 63, 0 <= n < plane.count(end, 0), base >= 0
  require is_draft(plane, end, openings, before),
    is_ending(ending, plane, end),
    are_written(ending, 64, end, openings, before, after)

  claim after[base + n].shape() == plane.quad(n).shape()
  claim plane.end_of(n) > end or after[base + n] == plane.quad(n)
  claim n < plane.total() and plane.row_of(n) < end
  claim if plane.end_of(n) > end {
    plane.grows(end, plane.bit_of(n)) and 0 <= plane.bit_of(n) < 64
  }

  count_grows(plane, end, 0, 63, 0)
  is_before(plane, n, end, 0)
  owners(plane, end, ending, openings, before)
  prove is_drafted(plane, end, n, before[base + n]) by {
    unfold is_draft(plane, end, openings, before)
  }

  bit = plane.bit_of(n)
  if plane.end_of(n) == end {
    owns(plane, n, end - 1)
    split_at(plane, end, bit)

    quad_fields(plane, n)
    shape_and_height(after[base + n], plane.quad(n))
  }
}

proof fn sweep_ends(
  plane: Plane,
  first: [Quad],
  sweep: Sweep,
  openings: Openings,
  before: [Quad],
  after: [Quad],
) {
  require sweep.is_at(plane, first, openings, before),
    every at in sweep.end..63 { is_bare(plane, at) }
  require are_written(sweep.tall, 64, sweep.end, openings, before, after)
  claim after == first + plane.mesh()

  bare_rows(plane, sweep.end, 63)
  bare_row(plane, 63)
  owners(plane, sweep.end, sweep.tall, openings, before)
  prove every n in 0..plane.total() { after[first.size + n] == plane.quad(n) } by {
    height_is_written(plane, sweep.end, sweep.tall, openings, before, after, n)
  }
}

// Whether these are the runs that begin rectangles in a row.
spec fn are_fresh(plane: Plane, at: Int, starts: u64, links: u64, shading: Shading) -> Bool {
  opaque

  (every b in 0..64 { has(starts, b) == plane.begins(at, b) })
    and (every i in 0..64 {
      has(links, i) == (plane.links(at, i) and not has(plane.split(at).carried, i))
    })
    and every i in 1..63 {
      if plane.is_exposed(at, i) { shading.of_face(i) == plane.shading(at, i) }
    }
}

proof fn fresh_run(
  plane: Plane,
  at: Inner,
  starts: u64,
  links: u64,
  shading: Shading,
  start: Cell,
) {
  require are_fresh(plane, at, starts, links, shading), has(starts, start)
  claim plane.begins(at, start) and 1 <= start <= 62
  claim (~(links >> start)).trailing_zeros() + 1 == plane.width(at, start)
  claim shading.of_face(start) == plane.shading(at, start)
  claim every b in start + 1..next_bit(starts, start + 1) { not plane.begins(at, b) }

  run_is_uniform(plane, at, start)
  last = start + min(plane.width(at, start) - 1, (~(links >> start)).trailing_zeros())
  prove has(links, last) == plane.links(at, last)
}

// What `start_rectangles` has done once it has been through the bits below one.
spec fn have_started(
  plane: Plane,
  at: Int,
  below: Int,
  first_openings: Openings,
  first: [Quad],
  openings: Openings,
  quads: [Quad],
) -> Bool {
  opaque

  base = first.size - plane.count(at, 0)
  quads.size == base + plane.count(at, below)
    and agree(first, quads, first.size)
    and (every n in first.size..quads.size {
      quads[n].shape() == plane.quad(n - base).shape() and quads[n].height() == 1
    })
    and every b in 0..64 {
      if b < below and plane.begins(at, b) {
        openings.index[b] == base + plane.count(at, b) and openings.row[b] == at
      } else {
        openings.index[b] == first_openings.index[b] and openings.row[b] == first_openings.row[b]
      }
    }
}

proof fn none_started(
  plane: Plane,
  at: Inner,
  starts: u64,
  links: u64,
  shading: Shading,
  openings: Openings,
  quads: [Quad],
) {
  require are_fresh(plane, at, starts, links, shading)
  claim have_started(plane, at, next_bit(starts, 0), openings, quads, openings, quads)

  none_begin(plane, at, 0, next_bit(starts, 0))
}

proof fn first_row(plane: Plane, at: Inner, start: Inner) {
  spec quad = plane.rectangle(at, start, 1)

  require plane.begins(at, start)

  claim quad.height() == 1 and quad.shape() == plane.quad(plane.count(at, start)).shape()

  n = plane.count(at, start)
  found(plane, at, start)
  listed(plane, n)
  unfold plane.quad(n)
  (width, height, bits, shading) = (
    plane.width(at, start),
    plane.end_of(n) - at,
    plane.block(at, start),
    u8(plane.shading(at, start)),
  )
  shape_ignores_height(
    plane.at - 1,
    at - 1,
    start - 1,
    width,
    height,
    plane.direction,
    bits,
    shading,
    plane.face_light(at, start),
  )
  shape_ignores_height(
    start - 1,
    plane.at - 1,
    at - 1,
    width,
    height,
    plane.direction,
    bits,
    shading,
    plane.face_light(at, start),
  )
  shape_ignores_height(
    start - 1,
    at - 1,
    plane.at - 1,
    width,
    height,
    plane.direction,
    bits,
    shading,
    plane.face_light(at, start),
  )
}

proof fn one_started(
  plane: Plane,
  at: Inner,
  start: Inner,
  next: Int,
  first_openings: Openings,
  first: [Quad],
  earlier_openings: Openings,
  earlier: [Quad],
  openings: Openings,
  quads: [Quad],
) {
  require have_started(plane, at, start, first_openings, first, earlier_openings, earlier)
  require plane.begins(at, start),
    start < next <= 64,
    every b in start + 1..next { not plane.begins(at, b) }
  require quads == earlier + [plane.rectangle(at, start, 1)]
  require every b in 0..64 {
    openings.index[b] == (if b == start { earlier.size } else { earlier_openings.index[b] })
      and openings.row[b] == if b == start { at } else { earlier_openings.row[b] }
  }

  claim have_started(plane, at, next, first_openings, first, openings, quads)

  none_begin(plane, at, start + 1, next)
  first_row(plane, at, start)
}

// Faces in neighboring rows share an edge, so they match only if neither slopes.
proof fn shared_edge(plane: Plane, at: Int, i: Int) {
  require plane.is_exposed(at, i), plane.is_exposed(at - 1, i)
  claim (plane.shading(at, i) == plane.shading(at - 1, i))
    == (is_level(plane, at, i) and is_level(plane, at - 1, i))

  near = plane.darkness(at, i, at - 1, i - 1) + 4 * plane.darkness(at, i, at - 1, i + 1)

  // This face's near edge is the far edge of the one before it.
  prove plane.shading(at, i) % 16 == near == plane.shading(at - 1, i) / 16
}

proof fn row_words(plane: Plane, at: Inner, row: Row) {
  spec joins = row.faces & (row.faces >> 1) & ~(row.differs_across | row.shading.differs_across())

  require row.is_of(plane, at)

  claim row.faces == plane.faces(at) and joins == plane.joins(at)
  claim every i in 0..64 { has(row.level(), i) == is_level(plane, at, i) }
  claim can_grow_from(row.level() & ~row.differs_along, plane, at)

  prove every i in 0..64 { has(row.faces, i) == has(plane.faces(at), i) }

  same_bits(row.faces, plane.faces(at))
  prove every i in 0..64 { has(joins, i) == has(plane.joins(at), i) } by {
    same_look(plane, at, i, at, i + 1)
  }

  same_bits(joins, plane.joins(at))
  combined(row.faces, row.shading.slopes_along())

  combined(row.level(), row.differs_along)
}

proof fn stacks_of_row(plane: Plane, at: Inner, can_grow: u64, level: u64) {
  require can_grow_from(can_grow, plane, at - 1),
    every i in 0..64 { has(level, i) == is_level(plane, at, i) }
  claim can_grow & level == plane.stacks(at)

  combined(can_grow, level)
  prove every i in 0..64 { has(can_grow & level, i) == has(plane.stacks(at), i) } by {
    if plane.is_exposed(at, i) and plane.is_exposed(at - 1, i) { shared_edge(plane, at, i) }
  }

  same_bits(can_grow & level, plane.stacks(at))
}

proof fn nothing_grows(starts: u64, links: u64) {
  claim runs_within(starts, links, 0) == 0
    and faces_of_runs(0, links) == 0
    and links & 0 == 0 by bits
}

proof fn fresh_words(faces: u64, differs: u64, carried: u64, links: u64) {
  spec fresh = faces & ~carried
  spec fresh_links = fresh & (fresh >> 1) & ~differs

  claim fresh_links == fresh & (fresh >> 1) & (faces & (faces >> 1) & ~differs) by bits
  claim every i in 0..64 {
    has(fresh_links, i) == (has((links & carried) | fresh_links, i) and not has(carried, i))
  } by bits

  claim every i in 0..64 {
    not (has(fresh & ~(fresh_links <<% 1), i) and has(carried, i))
  } by bits
}

// The words that `add_row` works out are the model's.
proof fn splits_row(
  plane: Plane,
  at: Inner,
  row: Row,
  sweep: Sweep,
  growing: u64,
  carried: u64,
  fresh_links: u64,
  fresh_starts: u64,
) {
  spec split = plane.split(at)
  spec matching = if at == sweep.end { sweep.can_grow & row.level() } else { u64(0) }
  spec fresh = row.faces & ~carried
  spec differs = row.differs_across | row.shading.differs_across()

  require row.is_of(plane, at),
    sweep.has_words(plane),
    sweep.end <= at,
    every skipped in sweep.end..at { is_bare(plane, skipped) }
  require growing
    == if matching == 0 { 0 } else { runs_within(sweep.starts, sweep.links, matching) }
  require carried == faces_of_runs(growing, sweep.links)
  require fresh_links == fresh & (fresh >> 1) & ~differs,
    fresh_starts == fresh & ~(fresh_links <<% 1)

  claim split.growing == growing
    and split.starts == growing | fresh_starts
    and split.links == (sweep.links & carried) | fresh_links
  claim are_fresh(plane, at, fresh_starts, fresh_links, row.shading)
  claim can_grow_from(row.level() & ~row.differs_along, plane, at)

  last = plane.split(at - 1)
  row_words(plane, at, row)
  nothing_grows(sweep.starts, sweep.links)
  nothing_grows(last.starts, last.links)
  combined(growing, fresh_starts)
  if at == sweep.end {
    stacks_of_row(plane, at, sweep.can_grow, row.level())
  } else {
    bare_row(plane, at - 1)
    same_bits(plane.stacks(at), 0)
  }

  prove matching == plane.stacks(at)
  prove growing == runs_within(last.starts, last.links, plane.stacks(at))
  prove carried == faces_of_runs(growing, last.links)
    and sweep.links & carried == last.links & carried
  fresh_words(row.faces, differs, carried, sweep.links)
  split_unfolds(plane, at)
  prove split.growing == growing
    and split.carried == carried
    and split.starts == growing | fresh_starts
    and split.links == (sweep.links & carried) | fresh_links
  prove every b in 0..64 { has(fresh_starts, b) == plane.begins(at, b) } by {
    split_at(plane, at, b)
  }
}

proof fn split_unfolds(plane: Plane, at: Inner) {
  spec (split, last) = (plane.split(at), plane.split(at - 1))
  spec fresh = plane.faces(at) & ~split.carried
  spec fresh_links = fresh & (fresh >> 1) & plane.joins(at)

  claim split.growing == runs_within(last.starts, last.links, plane.stacks(at))
  claim split.carried == faces_of_runs(split.growing, last.links)
  claim split.starts == split.growing | (fresh & ~(fresh_links <<% 1))
  claim split.links == (last.links & split.carried) | fresh_links

  unfold plane.split(at)
}

proof fn takes_row(
  plane: Plane,
  at: Inner,
  before: Sweep,
  earlier_openings: Openings,
  earlier: [Quad],
  written: [Quad],
  sweep: Sweep,
  openings: Openings,
  quads: [Quad],
) {
  spec ending = before.tall & ~plane.split(at).growing

  require before.can_take(plane, at, earlier_openings, earlier),
    sweep.end == at + 1,
    sweep.has_words(plane)
  require are_written(ending, 64, before.end, earlier_openings, earlier, written)
  require have_started(plane, at, 64, earlier_openings, written, openings, quads)

  claim sweep.is_step(plane, before, earlier, openings, quads)

  base = earlier.size - plane.count(before.end, 0)
  bare_rows(plane, before.end, at)
  count_steps(plane, at, 0)
  owners(plane, before.end, ending, earlier_openings, earlier)
  prove every n in 0..plane.count(at + 1, 0) { is_drafted(plane, at + 1, n, quads[base + n]) } by {
    count_grows(plane, at + 1, 0, 63, 0)
    is_before(plane, n, at, 0)
    if n < plane.count(at, 0) {
      height_is_written(plane, before.end, ending, earlier_openings, earlier, written, n)
    }
  }

  prove every b in 0..64 {
    if plane.starts(at, b) {
      openings.index[b] == base + plane.owner(at, b) and openings.row[b] == plane.top(at, b)
    }
  } by {
    split_at(plane, at, b)
  }
}
