// How the greedy method splits each row of a plane into runs, one for each rectangle that's there.
part of rules

// A row's runs, as `merge` keeps them. `growing` has the starts of those that go on from the row
// before, and `carried` has all of their faces.
internal spec data Split { starts: u64 = 0, links: u64 = 0, growing: u64 = 0, carried: u64 = 0 }

// `joins` has the faces that look like the next in their row, and `stacks` those that look like the
// one in the row before.
internal spec fn Split.next(self, faces: u64, joins: u64, stacks: u64) -> Split {
  opaque

  growing = runs_within(@starts, @links, stacks)
  carried = faces_of_runs(growing, @links)
  fresh = faces & ~carried
  fresh_links = fresh & (fresh >> 1) & joins
  Split {
    starts: growing | (fresh & ~(fresh_links <<% 1)),
    links: (@links & carried) | fresh_links,
    growing,
    carried,
  }
}

spec fn Split.is_of(self, faces: u64) -> Bool {
  @starts & (@links <<% 1) == 0
    and @starts | (@links <<% 1) == faces
    and @links & ~faces == 0
    and faces & ~inner_bits == 0
}

// The faces from which a run can't go on into the next row.
spec fn stopped(links: u64, stacks: u64) -> u64 { ~runs_within(u64.max_value(), links, stacks) }

proof fn next_split(last: Split, last_faces: u64, faces: u64, joins: u64, stacks: u64) {
  spec now = last.next(faces, joins, stacks)
  spec stops = stopped(last.links, stacks)

  require last.is_of(last_faces), faces & ~inner_bits == 0, stacks & ~(faces & last_faces) == 0

  claim now.is_of(faces) by bits
  claim now.links == faces & ((faces & ~now.starts) >> 1) by bits
  claim now.growing == last.starts & now.starts & now.carried
    and now.growing == now.starts & now.carried by bits
  claim now.carried & ~stacks == 0 and (now.links ^ last.links) & now.carried == 0 by bits
  claim now.links & (now.carried ^ (now.carried >> 1)) == 0 by bits
  claim now.links & ~now.carried
    == faces & (faces >> 1) & joins & ~now.carried & ~(now.carried >> 1) by bits
  claim now.growing == last.starts & ~stops
    and stops == ~stacks | ((stops >> 1) & last.links) by bits
}

internal spec fn Plane.faces(self, row: Int) -> u64 {
  opaque

  claim every i in 0..64 { has(result, i) == (@look(row, i) != 0) }

  masks.bitmask_x64(i => @look(row, i) != 0)
}

internal spec fn Plane.joins(self, row: Int) -> u64 {
  opaque

  claim every i in 0..64 {
    has(result, i) == (@look(row, i) != 0 and @look(row, i) == @look(row, i + 1))
  }

  masks.bitmask_x64(i => @look(row, i) != 0 and @look(row, i) == @look(row, i + 1))
}

internal spec fn Plane.stacks(self, row: Int) -> u64 {
  opaque

  claim every i in 0..64 {
    has(result, i) == (@look(row, i) != 0 and @look(row, i) == @look(row - 1, i))
  }

  masks.bitmask_x64(i => @look(row, i) != 0 and @look(row, i) == @look(row - 1, i))
}

internal spec fn Plane.split(self, row: Int) -> Split {
  opaque

  decreases max(row, 0)

  if row <= 0 { Split {} } else { @split(row - 1).next(@faces(row), @joins(row), @stacks(row)) }
}

proof fn words_fit(plane: Plane, row: Int) {
  claim plane.faces(row) & ~inner_bits == 0
  claim plane.stacks(row) & ~(plane.faces(row) & plane.faces(row - 1)) == 0
  claim if row <= 0 or row >= 63 { plane.faces(row) == 0 }

  same_bits(plane.faces(row), 0)
}

proof fn split_is_of(plane: Plane, row: Int) {
  decreases max(row, 0)
  claim plane.split(row).is_of(plane.faces(row))

  words_fit(plane, row)
  if row > 0 {
    split_is_of(plane, row - 1)
    next_split(
      plane.split(row - 1),
      plane.faces(row - 1),
      plane.faces(row),
      plane.joins(row),
      plane.stacks(row),
    )
  }
}

internal spec fn Plane.starts(self, row: Int, bit: Int) -> Bool { has(@split(row).starts, bit) }

internal spec fn Plane.links(self, row: Int, bit: Int) -> Bool { has(@split(row).links, bit) }

internal spec fn Plane.grows(self, row: Int, bit: Int) -> Bool { has(@split(row).growing, bit) }

spec fn Plane.carries(self, row: Int, bit: Int) -> Bool { has(@split(row).carried, bit) }

proof fn split_bits(last: Split, last_faces: u64, faces: u64, joins: u64, stacks: u64) {
  spec now = last.next(faces, joins, stacks)
  spec stops = stopped(last.links, stacks)

  require last.is_of(last_faces), faces & ~inner_bits == 0, stacks & ~(faces & last_faces) == 0

  claim every i in 0..64 {
    has(faces, i) == (has(now.starts, i) or has(now.links, i - 1))
      and not (has(now.starts, i) and has(now.links, i - 1))
  }

  claim every i in 0..64 {
    has(now.growing, i) == (has(now.starts, i) and has(now.carried, i))
      and has(now.growing, i) == (has(last.starts, i) and not has(stops, i))
  }

  claim every i in 0..64 {
    if has(now.carried, i) { has(stacks, i) and has(now.links, i) == has(last.links, i) }
  }

  claim every i in 0..64 {
    if has(now.links, i) { i < 62 and has(now.carried, i) == has(now.carried, i + 1) }
  }

  claim every i in 0..64 {
    if not has(now.carried, i) {
      has(now.links, i)
        == (has(faces, i) and has(faces, i + 1) and has(joins, i) and not has(now.carried, i + 1))
    }
  }

  claim every i in 0..64 {
    has(stops, i) == (not has(stacks, i) or (has(stops, i + 1) and has(last.links, i)))
  }

  next_split(last, last_faces, faces, joins, stacks)
  run_bits(now.starts, now.links, faces)
  growing_bits(now.growing, now.starts, now.carried, last.starts, stops)
  carried_bits(now.carried, now.links, last.links, stacks)
  link_bits(now.links, now.carried, faces, joins)
  stop_bits(stops, stacks, last.links)
}

// Each of these reads one of `next_split`'s equations a bit at a time.
proof fn run_bits(starts: u64, links: u64, faces: u64) {
  require starts & (links <<% 1) == 0,
    starts | (links <<% 1) == faces,
    links & ~faces == 0,
    faces & ~inner_bits == 0
  claim every i in 0..64 {
    has(faces, i) == (has(starts, i) or has(links, i - 1))
      and not (has(starts, i) and has(links, i - 1))
  } by bits

  claim not has(links, 62) and not has(links, 63) by bits
}

proof fn growing_bits(growing: u64, starts: u64, carried: u64, last_starts: u64, stops: u64) {
  require growing == starts & carried, growing == last_starts & ~stops
  claim every i in 0..64 {
    has(growing, i) == (has(starts, i) and has(carried, i))
      and has(growing, i) == (has(last_starts, i) and not has(stops, i))
  } by bits
}

proof fn carried_bits(carried: u64, links: u64, last_links: u64, stacks: u64) {
  require carried & ~stacks == 0, (links ^ last_links) & carried == 0
  claim every i in 0..64 {
    if has(carried, i) { has(stacks, i) and has(links, i) == has(last_links, i) }
  } by bits
}

proof fn link_bits(links: u64, carried: u64, faces: u64, joins: u64) {
  require links & (carried ^ (carried >> 1)) == 0
  require links & ~carried == faces & (faces >> 1) & joins & ~carried & ~(carried >> 1)
  claim every i in 0..64 {
    if has(links, i) { has(carried, i) == has(carried, i + 1) }
  } by bits

  claim every i in 0..64 {
    if not has(carried, i) {
      has(links, i)
        == (has(faces, i) and has(faces, i + 1) and has(joins, i) and not has(carried, i + 1))
    }
  } by bits
}

proof fn stop_bits(stops: u64, stacks: u64, links: u64) {
  require stops == ~stacks | ((stops >> 1) & links)
  claim every i in 0..64 {
    has(stops, i) == (not has(stacks, i) or (has(stops, i + 1) and has(links, i)))
  } by bits
}

// What a row's split says about one of its cells.
internal proof fn split_at(plane: Plane, row: Int, i: Int) {
  spec look = plane.look(row, i)

  claim (look != 0) == (plane.starts(row, i) or plane.links(row, i - 1))
  claim not (plane.starts(row, i) and plane.links(row, i - 1))
  claim plane.grows(row, i) == (plane.starts(row, i) and plane.carries(row, i))
  claim if plane.grows(row, i) { plane.starts(row - 1, i) }
  claim if plane.carries(row, i) {
    look != 0 and look == plane.look(row - 1, i) and plane.links(row, i) == plane.links(row - 1, i)
  }

  claim if plane.links(row, i) {
    i < 62 and plane.carries(row, i) == plane.carries(row, i + 1)
  }

  claim if not plane.carries(row, i) {
    plane.links(row, i)
      == (look != 0 and look == plane.look(row, i + 1) and not plane.carries(row, i + 1))
  }

  if row > 0 {
    words_fit(plane, row)
    split_is_of(plane, row - 1)
    split_bits(
      plane.split(row - 1),
      plane.faces(row - 1),
      plane.faces(row),
      plane.joins(row),
      plane.stacks(row),
    )
  }
}

// A row's links follow from its faces and its starts.
internal proof fn links_of_starts(plane: Plane, row: Int) {
  spec (faces, split) = (plane.faces(row), plane.split(row))

  require row > 0

  claim split.links == faces & ((faces & ~split.starts) >> 1)

  words_fit(plane, row)
  split_is_of(plane, row - 1)
  next_split(plane.split(row - 1), plane.faces(row - 1), faces, plane.joins(row), plane.stacks(row))
}

proof fn links_look_alike(plane: Plane, row: Int, i: Int) {
  require plane.links(row, i)
  decreases max(row, 0)
  claim plane.look(row, i) == plane.look(row, i + 1) and plane.look(row, i) != 0

  split_at(plane, row, i)
  split_at(plane, row, i + 1)
  if plane.carries(row, i) { links_look_alike(plane, row - 1, i) }
}

// The number of faces in the run that starts at a bit.
internal spec fn Plane.width(self, row: Int, bit: Int) -> Int {
  opaque

  decreases max(64 - bit, 0)
  claim result >= 1 and not @links(row, bit + result - 1)
  claim every i in bit..bit + result - 1 { @links(row, i) }

  if bit < 64 and @links(row, bit) { @width(row, bit + 1) + 1 } else { 1 }
}

internal proof fn run_is_uniform(plane: Plane, row: Int, bit: Int) {
  spec end = bit + plane.width(row, bit)

  require plane.starts(row, bit)

  claim 1 <= row <= 62 and 1 <= bit and end <= 63 and plane.look(row, bit) != 0
  claim every i in bit..end {
    plane.look(row, i) == plane.look(row, bit) and plane.carries(row, i) == plane.grows(row, bit)
  }

  claim every i in bit + 1..end { not plane.starts(row, i) }

  split_at(plane, row, bit)
  prove every i in bit + 1..end {
    plane.look(row, i) == plane.look(row, i - 1)
      and plane.carries(row, i) == plane.carries(row, i - 1)
      and not plane.starts(row, i)
  } by {
    links_look_alike(plane, row, i - 1)
    split_at(plane, row, i - 1)
    split_at(plane, row, i)
  }

  prove every i in bit..end { plane.look(row, i) == plane.look(row, bit) }
}

proof fn growing_run(plane: Plane, row: Int, bit: Int) {
  spec (width, last_width) = (plane.width(row, bit), plane.width(row - 1, bit))

  require plane.grows(row, bit)

  claim plane.starts(row, bit) and plane.starts(row - 1, bit)
  claim width == last_width and plane.look(row, bit) == plane.look(row - 1, bit)

  split_at(plane, row, bit)
  run_is_uniform(plane, row, bit)
  split_at(plane, row, bit + min(width, last_width) - 1)
}

// A run goes on into the next row if all of its faces can.
proof fn run_grows(plane: Plane, row: Int, bit: Int) {
  spec end = bit + plane.width(row - 1, bit)

  require plane.starts(row - 1, bit),
    every i in bit..end { plane.look(row, i) == plane.look(row - 1, i) }

  claim plane.grows(row, bit)

  run_is_uniform(plane, row - 1, bit)
  words_fit(plane, row)
  split_is_of(plane, row - 1)
  split_bits(
    plane.split(row - 1),
    plane.faces(row - 1),
    plane.faces(row),
    plane.joins(row),
    plane.stacks(row),
  )
  stops = stopped(plane.split(row - 1).links, plane.stacks(row))
  prove every i in bit..end { has(plane.stacks(row), i) }
  prove every i in bit..end {
    if has(stops, bit) { has(stops, i) }
  }
}
