// Works out the light in a box of cells from the blocks around it, a row of 64 cells at a time.
//
// No light travels more than 14 steps, so a window onto the world that's 14 cells larger each way
// has all that matters, apart from what shades it from above. Nothing is carried over from one
// window to the next, which is why light can't depend on the order in which things were done.
//
// Positions are the Cells of one chunk, continued beyond it. The chunks beside it are at Offsets.
import ./changes { Region }
import ./chunk { Chunk }
import ./columns { Grid, inner_bits }
import ./levels { LevelBit, Levels }
import ./positions { Cell, Offset, chunk_size }
import ./quad { Level }

const reach = 14

// A row has to hold the box and the reach at each end.
const widest_box = 64 - 2 * reach

// The positions along one axis from `start` up to, but not including, `end`.
internal data Span { start: Int, end: Int }

internal fn Span.at(position: Int) -> Span { Span { start: position, end: position + 1 } }

// Returns the least span that has some cells.
internal fn Span.around(cells: u64) -> Span {
  Span { start: cells.trailing_zeros(), end: cells.bit_width() }
}

fn Span.size(self) -> Int { @end - @start }

// Returns the positions that light could get to from these, or come from.
internal fn Span.with_reach(self) -> Span { Span { start: @start - reach, end: @end + reach } }

fn Span.without_reach(self) -> Span { Span { start: @start + reach, end: @end - reach } }

// Splits some of a chunk's cells into spans that are narrow enough for a window's box.
internal fn Span.strips(self) -> List<Span> {
  middle = (@start + @end) / 2
  if @size() <= widest_box {
    [self]
  } else {
    [Span { ..self, end: middle }, Span { ..self, start: middle }]
  }
}

// Returns a bit for each of the span's cells in the chunk at an offset, including its border's.
internal fn Span.cells_at(self, offset: Offset) -> u64 {
  (start, end) = (max(@start - chunk_size * offset, 0), min(@end - chunk_size * offset, 64))
  if start < end { (u64.max_value() >> (64 - (end - start))) << start } else { 0 }
}

// Returns the part that's in the chunk at an offset, as that chunk's own cells.
fn Span.in_chunk(self, offset: Offset) -> Span {
  Span { start: max(@start - chunk_size * offset, 1), end: min(@end - chunk_size * offset, 63) }
}

fn Span.overlaps(self, offset: Offset) -> Bool { @in_chunk(offset).size() > 0 }

// The lamps of one glow in one row.
data Seed { at: Int, glow: Level, cells: u64 }

// `opaque` has a word for each row along x, with z changing fastest. `shade` is one more layer,
// with the cells that have an opaque block somewhere above the window.
internal type Window {
  xs: Span,
  ys: Span,
  zs: Span,
  opaque: List<u64>,
  shade: List<u64>,
  seeds: List<Seed> = [],
}

// Returns a window of air and open sky, for a box within a chunk and its border.
internal fn Window.around(xs: Span, ys: Span, zs: Span) -> Window {
  require xs.size() <= widest_box
  require [xs, ys, zs].all(span => 0 <= span.start < span.end <= 64)

  (height, depth) = (ys.with_reach().size(), zs.with_reach().size())
  Window {
    xs: xs.with_reach(),
    ys: ys.with_reach(),
    zs: zs.with_reach(),
    opaque: List.filled(height * depth, u64(0)),
    shade: List.filled(depth, u64(0)),
  }
}

// Returns the offsets of the chunks that are partly in the window. Only those can be added.
internal fn Window.chunk_offsets(self) -> List<(Offset, Offset, Offset)> {
  var offsets = List<(Offset, Offset, Offset)>()
  for dx in -1..=1 {
    for dy in -1..=1 {
      for dz in -1..=1 {
        if @xs.overlaps(dx) and @ys.overlaps(dy) and @zs.overlaps(dz) { offsets.push((dx, dy, dz)) }
      }
    }
  }

  offsets
}

internal simd fn Window.add_blocks(edit self, chunk: Chunk, dx: Offset, dy: Offset, dz: Offset) {
  (ys, zs, shift) = (@ys.in_chunk(dy), @zs.in_chunk(dz), @shift(dx))
  for y in ys.start..63 {
    if chunk.layers[y].only_block() is some(block) and not block.is_opaque() { continue }
    opaque = chunk.layers[y].opaque()
    if y < ys.end {
      at = @row(y + chunk_size * dy, zs.start + chunk_size * dz)
      paste(opaque[zs.start..zs.end], shift, edit @opaque[at..at + zs.size()])
    } else {
      @add_shade(opaque, dx, dy, dz)
    }
  }
}

// Adds the shade that falls on the chunk at an offset, unless the window goes on above that chunk.
internal inline fn Window.add_shade(edit self, shade: Grid, dx: Offset, dy: Offset, dz: Offset) {
  if @ys.end - chunk_size * dy > 63 { return }
  zs = @zs.in_chunk(dz)
  at = zs.start + chunk_size * dz - @zs.start
  paste(shade[zs.start..zs.end], @shift(dx), edit @shade[at..at + zs.size()])
}

internal fn Window.add_glows(edit self, glows: Levels, dx: Offset, dy: Offset, dz: Offset) {
  (ys, zs) = (@ys.in_chunk(dy), @zs.in_chunk(dz))
  for y in ys.start..ys.end {
    glows.each_level(y, zs.start, zs.end, (z, glow, cells) => {
      at = @row(y + chunk_size * dy, z + chunk_size * dz)
      seen = shifted(cells & inner_bits, @shift(dx))
      if seen != 0 { @seeds.push(Seed { at, glow, cells: seen }) }
    })
  }
}

internal fn Window.has_lamps(self) -> Bool { not @seeds.is_empty() }

inline fn Window.row(self, y: Int, z: Int) -> Int { (y - @ys.start) * @zs.size() + z - @zs.start }

// How far left a row of the chunk at an offset has to move, to line up with the window's.
type Shift = Int where -64 < it < 64

inline fn Window.shift(self, dx: Offset) -> Shift { chunk_size * dx - @xs.start }

inline fn shifted(row: u64, shift: Shift) -> u64 { (row <<% max(shift, 0)) >> max(-shift, 0) }

// Adds a chunk's rows, without its border, to some of the window's.
inline fn paste(rows: [u64], shift: Shift, edit to: [u64]) {
  require rows.size == to.size

  for at, row in rows { to[at] |= shifted(row & inner_bits, shift) }
}

internal simd fn Window.sunlight(self) -> Flood {
  var sunlit = List.filled(@opaque.size, u64(0)), shade = copy @shade, any_sunlit: u64 = 0
  for y in reverse @ys.start..@ys.end {
    at = @row(y, @zs.start)
    for z, opaque in @opaque[at..at + shade.size] { shade[z] |= opaque }
    edit layer = sunlit[at..at + shade.size]
    for z, shaded in shade {
      layer[z] = ~shaded
      any_sunlit |= ~shaded
    }
  }

  @spread(sunlit, if any_sunlit == 0 { 0 } else { 15 }, [])
}

internal fn Window.lamplight(self) -> Flood {
  brightest = @seeds.max_by(seed => seed.glow)?.glow else 0
  @spread(List.filled(@opaque.size, u64(0)), brightest, @seeds)
}

// Finds the cells that have at least each level, from the brightest down. They're those of the
// level before, the open cells beside them, and that level's own lamps.
simd fn Window.spread(self, take first: List<u64>, brightest: Level, seeds: [Seed]) -> Flood {
  depth = @zs.size()
  (box_start, box_end) = (reach * depth, first.size - reach * depth)
  var flood = Flood {
    xs: @xs.without_reach(),
    ys: @ys.without_reach(),
    zs: @zs.without_reach(),
    bits: [List.filled(box_end - box_start, u64(0)); 4],
  }

  var reached = first, next = List.filled(reached.size, u64(0))
  for level in reverse 1..brightest + 1 {
    if level < brightest {
      // The dimmer the light, the nearer the box it has to be to matter.
      margin = (level - 1) * depth
      step(reached, @opaque, depth, box_start - margin, box_end + margin, edit next)
      swap(edit reached, edit next)
    }

    for seed in seeds {
      if seed.glow == level { reached[seed.at] |= seed.cells }
    }

    // Counting up to a cell's level flips each bit at every multiple of that bit.
    for bit in 0..min(level.trailing_zeros() + 1, 4) {
      flip(reached[box_start..box_end], edit flood.bits[bit])
    }
  }

  flood
}

// Spreads light by one cell, in the rows from `start` to `end`. The last row of a layer is treated
// as if it were beside the first of the next, but what leaks across there is too far away to get to
// the box.
inline fn step(reached: [u64], opaque: [u64], depth: Int, start: Int, end: Int, edit next: [u64]) {
  (here, blocked) = (reached[start..end], opaque[start..end])
  (north, south) = (reached[start - 1..end - 1], reached[start + 1..end + 1])
  (below, above) = (reached[start - depth..end - depth], reached[start + depth..end + depth])
  edit out = next[start..end]
  for at, row in here {
    beside = (row <<% 1) | (row >> 1) | north[at] | south[at] | below[at] | above[at]
    out[at] = row | (beside & ~blocked[at])
  }
}

inline fn flip(cells: [u64], edit bits: [u64]) {
  require cells.size == bits.size

  for at, row in cells { bits[at] ^= row }
}

// The levels of one light in a window's box, as rows for each of their bits. The rows are whole
// ones of the window, from the box's layers.
internal type Flood { xs: Span, ys: Span, zs: Span, bits: [List<u64>; 4] }

// Returns the cells of one of the chunk's rows whose levels have a bit. It's only right in the box.
inline fn Flood.row(self, bit: LevelBit, y: Cell, z: Cell) -> u64 {
  zs = @zs.with_reach()
  shifted(@bits[bit][(y - @ys.start) * zs.size() + z - zs.start], @xs.start - reach)
}

internal fn Flood.get(self, x: Cell, y: Cell, z: Cell) -> Level {
  [0, 1, 2, 3].sum(bit => Int((@row(bit, y, z) >> x) & 1) << bit)
}

// Writes the box into a chunk's levels, and notes the cells that change, unless they're opaque.
internal simd fn Flood.store(self, chunk: Chunk, edit levels: Levels, edit changed: Region) {
  xs = @xs.cells_at(0)
  for y in @ys.start..@ys.end {
    opaque = chunk.layers[y].opaque()
    var differs = [u64(0); 64]
    for bit in 0..4 {
      var grid = copy levels.grid(y, bit)
      for z in @zs.start..@zs.end {
        flipped = (grid[z] ^ @row(bit, y, z)) & xs & ~opaque[z]
        grid[z] ^= flipped
        differs[z] |= flipped
      }

      levels.put_grid(y, bit, grid, opaque)
    }

    for z, cells in differs {
      if cells != 0 { changed.add(cells, u64(1) << y, u64(1) << z) }
    }
  }
}
