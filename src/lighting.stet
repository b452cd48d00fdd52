// What a lit world keeps beside its blocks. A cell is given as a chunk's place and a position in
// it, since a chunk can be loaded where its blocks' own positions wouldn't fit in an Int.
import ./block { Block }
import ./changes { Region }
import ./chunk { Chunk, air }
import ./columns { is_in }
import ./entry { Chunks }
import ./lamps { Lamps }
import ./levels { Levels }
import ./light { Light }
import ./positions { ChunkPosition, Inner }
import ./quad { Level }
import ./replacement { Replacement, lacks, replace_blocks }
import ./shaft { Shaft }
import ./sky { NewRoof, Sky, no_roof, roof_of }
import ./window { Span, Window }

// A chunk's light as it was when it was last rebuilt, and the cells in which it may have changed.
type Kept { light: Light = Light {}, stale: Region = Region { xs: ~0, ys: ~0, zs: ~0 } }

// `glows` only has the chunks with lamps in them, and `kept` those that may have had faces when
// they were last rebuilt. Any other light is worked out when it's asked for.
internal type Lighting {
  lamps: Lamps,
  sky: Sky,
  glows: Map<ChunkPosition, Levels>,
  kept: Map<ChunkPosition, Kept>,
}

internal fn Lighting.new(take lamps: Lamps) -> Lighting {
  Lighting { lamps, sky: Sky.new(), glows: Map(), kept: Map() }
}

// Notes a chunk that has been put at a place. Like the other changes, it returns the chunks to
// mark.
internal fn Lighting.load(edit self, position: ChunkPosition, chunk: Chunk) -> List<ChunkPosition> {
  (glows, roof) = (@lamps.glows_in(chunk), roof_of(chunk))

  // An edit where there's no chunk loads one of air, and that mustn't mark chunks that are far
  // away.
  matters = @affects_light(position) or not glows.is_dark() or roof != no_roof
  if glows.is_dark() { @glows.swap_remove(position) } else { @glows[position] = glows }
  bottom = @sky.put(position, roof)
  if matters { @spoil(Shaft.of_chunk(position, bottom)) } else { [] }
}

internal fn Lighting.unload(edit self, position: ChunkPosition) -> List<ChunkPosition> {
  matters = @affects_light(position)
  @kept.swap_remove(position)
  @glows.swap_remove(position)
  bottom = @sky.remove(position)
  if matters { @spoil(Shaft.of_chunk(position, bottom)) } else { [] }
}

fn Lighting.affects_light(self, position: ChunkPosition) -> Bool {
  @glows.has(position) or @sky.roof(position) != no_roof
}

// Notes that one of a chunk's blocks has changed from `before`.
internal fn Lighting.note_edit(
  edit self,
  position: ChunkPosition,
  chunk: Chunk,
  x: Inner,
  y: Inner,
  z: Inner,
  before: Block,
) -> List<ChunkPosition> {
  block = chunk.layers[y].get(x, z)
  glow = @lamps.glow_of(block)
  if glow != @lamps.glow_of(before) {
    edit_glows(edit @glows, position, (edit glows) => glows.set(x, y, z, glow))
  } else if block.is_opaque() == before.is_opaque() {
    return []
  }

  // The highest opaque block of a column has a shadow, which goes down to the next one.
  var shaft = Shaft.of_cell(position, x, y, z)
  if block.is_opaque() != before.is_opaque() and chunk.opaque_above(x, y, z) is none {
    ground = chunk.opaque_below(x, y, z)
    if not is_in(@sky.shade_over(position), x, z) { shaft.bottom.y = (ground else 0) + 1 }
    if ground is none {
      var roof = copy @sky.roof(position)
      roof[z] ^= u64(1) << x
      shaft.bottom.chunk_y = @sky.put(position, roof)
    }
  }

  @spoil(shaft)
}

// Makes a replacement, and adds the chunks whose light it may change to its marks. Unlike the other
// changes, it isn't noted afterward, since reading the chunks again can take half as long again.
internal fn Lighting.replace(
  edit self,
  edit chunks: Chunks,
  from: Block,
  to: Block,
) -> Replacement {
  claim result.is_of(old chunks, chunks, from, to)

  changes_glows = @lamps.glow_of(from) != @lamps.glow_of(to)
  changes_roofs = from.is_opaque() != to.is_opaque()
  var new_roofs = List<NewRoof>()
  var replacement = replace_blocks(edit chunks, from, to, (position, chunk, layers) => {
    invariant if lacks(old chunks, from) { new_roofs.is_empty() }

    if changes_glows {
      edit_glows(edit @glows, position, (edit glows) => {
        @lamps.replace_glows(chunk, layers, from, to, edit glows)
      })
    }

    if changes_roofs {
      new_roofs.push(NewRoof { position, roof: Box.of(roof_of(chunk)) })
    } else if changes_glows {
      new_roofs.push(NewRoof { position, roof: none })
    }
  })

  // The shadows are cast together, since one at a time each could fall through the whole stack.
  shadows = @sky.put_all(new_roofs)
  for (position, bottom) in shadows {
    replacement.marks.extend(@spoil(Shaft.of_chunk(position, bottom)))
  }

  replacement
}

// Notes that the light may have changed anywhere within reach of a shaft, and returns the chunks
// that could show it.
fn Lighting.spoil(edit self, shaft: Shaft) -> List<ChunkPosition> {
  var spoiled = List<ChunkPosition>()
  for dx in -1..=1 {
    for dz in -1..=1 {
      near_xs = shaft.xs.with_reach().cells_at(dx)
      near_zs = shaft.zs.with_reach().cells_at(dz)
      if near_xs == 0 or near_zs == 0 { continue }

      // There's no chunk beyond the ends of an Int, so it loses nothing to stop there.
      beside = shaft.top_chunk().beside(dx, 0, dz) else continue
      above = ChunkPosition { ..beside, y: beside.y.saturating_add(1) }
      @sky.each_down_from(above, shaft.bottom.chunk_y.saturating_sub(1), position => {
        edit kept = @kept.get(position) else return
        near_ys = shaft.ys_from(position.y).with_reach().cells_at(0)
        if near_ys == 0 { return }
        kept.stale.add(near_xs, near_ys, near_zs)
        spoiled.push(position)
      })
    }
  }

  spoiled
}

// Brings a loaded chunk's light up to date, and returns the cells in which it has changed.
internal fn Lighting.refresh(edit self, chunks: Chunks, position: ChunkPosition) -> Region {
  chunk = chunks[position].chunk
  var relit = Region {}, kept = @kept.swap_remove(position) else Kept {}
  if chunk.layers_with_faces() == 0 { return relit }
  if kept.stale != Region {} {
    (ys, zs) = (Span.around(kept.stale.ys), Span.around(kept.stale.zs))
    for xs in Span.around(kept.stale.xs).strips() {
      var window = Window.around(xs, ys, zs)
      @add_blocks(chunks, position, edit window)
      @add_glows(position, edit window)
      window.sunlight().store(chunk, edit kept.light.sun, edit relit)
      window.lamplight().store(chunk, edit kept.light.lamp, edit relit)
    }
  }

  @kept[position] = Kept { light: kept.light, stale: Region {} }
  relit
}

// Returns the light of a chunk that has just been refreshed, unless it has no faces.
internal fn Lighting.light_of(self, position: ChunkPosition) -> read Light? {
  kept = try @kept.get(position)
  kept.light
}

// Returns a chunk's light, if it's kept and is up to date in a cell.
fn Lighting.up_to_date_light(
  self,
  position: ChunkPosition,
  x: Inner,
  y: Inner,
  z: Inner,
) -> read Light? {
  kept = try @kept.get(position)
  if kept.stale.includes(x, y, z) { return none }
  kept.light
}

// Changes a chunk's glows, and keeps them only if it's left with a lamp.
inline fn edit_glows(
  edit all_glows: Map<ChunkPosition, Levels>,
  position: ChunkPosition,
  change: fn(edit Levels),
) {
  var glows = all_glows.swap_remove(position) else Levels.dark()
  change(edit glows)
  if not glows.is_dark() { all_glows[position] = glows }
}

internal fn Lighting.sunlight(
  self,
  chunks: Chunks,
  position: ChunkPosition,
  x: Inner,
  y: Inner,
  z: Inner,
) -> Level {
  chunk = chunks.get(position)?.chunk else air
  if chunk.layers[y].get(x, z).is_opaque() { return 0 }
  if @up_to_date_light(position, x, y, z) is some(light) { return light.sun.get(x, y, z) }

  // Most other cells that a game asks about are under the open sky.
  is_roofed = is_in(@sky.roof(position), x, z) and chunk.opaque_above(x, y, z) is not none
  if not is_roofed and not is_in(@sky.shade_over(position), x, z) { return 15 }

  var window = Window.around(Span.at(x), Span.at(y), Span.at(z))
  @add_blocks(chunks, position, edit window)
  window.sunlight().get(x, y, z)
}

internal fn Lighting.lamplight(
  self,
  chunks: Chunks,
  position: ChunkPosition,
  x: Inner,
  y: Inner,
  z: Inner,
) -> Level {
  block = (chunks.get(position)?.chunk else air).layers[y].get(x, z)
  if block.is_opaque() { return @lamps.glow_of(block) }
  if @up_to_date_light(position, x, y, z) is some(light) { return light.lamp.get(x, y, z) }

  var window = Window.around(Span.at(x), Span.at(y), Span.at(z))
  @add_glows(position, edit window)
  if not window.has_lamps() { return 0 }
  @add_blocks(chunks, position, edit window)
  window.lamplight().get(x, y, z)
}

fn Lighting.add_blocks(self, chunks: Chunks, home: ChunkPosition, edit window: Window) {
  for (dx, dy, dz) in window.chunk_offsets() {
    position = home.beside(dx, dy, dz) else continue
    window.add_shade(@sky.shade_over(position), dx, dy, dz)
    if chunks.get(position) is some(entry) { window.add_blocks(entry.chunk, dx, dy, dz) }
  }
}

fn Lighting.add_glows(self, home: ChunkPosition, edit window: Window) {
  for (dx, dy, dz) in window.chunk_offsets() {
    if home.beside(dx, dy, dz) is some(position) and @glows.get(position) is some(glows) {
      window.add_glows(glows, dx, dy, dz)
    }
  }
}
