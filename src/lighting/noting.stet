// Follows each change to the blocks: it brings the glows and the sky up to date, makes the kept
// light near it stale, and returns the chunks to mark.
part of lighting

// Notes a chunk that has been put at a place.
internal fn Lighting.load(edit self, position: ChunkPosition, chunk: Chunk) -> List<ChunkPosition> {
  (glows, roof) = (@lamps.glows_in(chunk), roof_of(chunk))

  // An edit where there's no chunk loads one of air, and that mustn't mark chunks that are far
  // away.
  matters = @affects_light(position) or not glows.is_dark() or roof != no_roof
  if glows.is_dark() { @glows.swap_remove(position) } else { @glows[position] = glows }
  bottom = @sky.put(position, roof)
  if matters { @spoil(Shaft.of_chunk(position, bottom)) } else { [] }
}

internal fn Lighting.unload(edit self, position: ChunkPosition) -> List<ChunkPosition> {
  matters = @affects_light(position)
  @kept.swap_remove(position)
  @glows.swap_remove(position)
  bottom = @sky.remove(position)
  if matters { @spoil(Shaft.of_chunk(position, bottom)) } else { [] }
}

fn Lighting.affects_light(self, position: ChunkPosition) -> Bool {
  @glows.has(position) or @sky.roof(position) != no_roof
}

// Notes that one of a chunk's blocks has changed from `before`.
internal fn Lighting.note_edit(
  edit self,
  position: ChunkPosition,
  chunk: Chunk,
  x: Inner,
  y: Inner,
  z: Inner,
  before: Block,
) -> List<ChunkPosition> {
  block = chunk.layers[y].get(x, z)
  glow = @lamps.glow_of(block)
  if glow != @lamps.glow_of(before) {
    edit_glows(edit @glows, position, (edit glows) => glows.set(x, y, z, glow))
  } else if block.is_opaque() == before.is_opaque() {
    return []
  }

  // The highest opaque block of a column has a shadow, which goes down to the next one.
  var shaft = Shaft.of_cell(position, x, y, z)
  if block.is_opaque() != before.is_opaque() and chunk.opaque_above(x, y, z) is none {
    ground = chunk.opaque_below(x, y, z)
    if not is_in(@sky.shade_over(position), x, z) { shaft.bottom.y = (ground else 0) + 1 }
    if ground is none {
      var roof = copy @sky.roof(position)
      roof[z] ^= u64(1) << x
      shaft.bottom.chunk_y = @sky.put(position, roof)
    }
  }

  @spoil(shaft)
}

// Makes a replacement, and adds the chunks whose light it may change to its marks. Unlike the other
// changes, it isn't noted afterward, since reading the chunks again can take half as long again.
internal fn Lighting.replace(
  edit self,
  edit chunks: Chunks,
  from: Block,
  to: Block,
) -> Replacement {
  claim result.is_of(old chunks, chunks, from, to)

  changes_glows = @lamps.glow_of(from) != @lamps.glow_of(to)
  changes_roofs = from.is_opaque() != to.is_opaque()
  var new_roofs = List<NewRoof>()
  var replacement = replace_blocks(edit chunks, from, to, (position, chunk, layers) => {
    invariant if lacks(old chunks, from) { new_roofs.is_empty() }

    if changes_glows {
      edit_glows(edit @glows, position, (edit glows) => {
        @lamps.replace_glows(chunk, layers, from, to, edit glows)
      })
    }

    if changes_roofs {
      new_roofs.push(NewRoof { position, roof: Box.of(roof_of(chunk)) })
    } else if changes_glows {
      new_roofs.push(NewRoof { position, roof: none })
    }
  })

  // The shadows are cast together, since one at a time each could fall through the whole stack.
  shadows = @sky.put_all(new_roofs)
  for (position, bottom) in shadows {
    replacement.marks.extend(@spoil(Shaft.of_chunk(position, bottom)))
  }

  replacement
}

// Changes a chunk's glows, and keeps them only if it's left with a lamp.
inline fn edit_glows(
  edit all_glows: Map<ChunkPosition, Levels>,
  position: ChunkPosition,
  change: fn(edit Levels),
) {
  var glows = all_glows.swap_remove(position) else Levels.dark()
  change(edit glows)
  if not glows.is_dark() { all_glows[position] = glows }
}

// Notes that the light may have changed anywhere within reach of a shaft, and returns the chunks
// that could show it.
fn Lighting.spoil(edit self, shaft: Shaft) -> List<ChunkPosition> {
  var spoiled = List<ChunkPosition>()
  for dx in -1..=1 {
    for dz in -1..=1 {
      near_xs = shaft.xs.with_reach().cells_at(dx)
      near_zs = shaft.zs.with_reach().cells_at(dz)
      if near_xs == 0 or near_zs == 0 { continue }

      // There's no chunk beyond the ends of an Int, so it loses nothing to stop there.
      beside = shaft.top_chunk().beside(dx, 0, dz) else continue
      above = ChunkPosition { ..beside, y: beside.y.saturating_add(1) }
      @sky.each_down_from(above, shaft.bottom.chunk_y.saturating_sub(1), position => {
        edit kept = @kept.get(position) else return
        near_ys = shaft.ys_from(position.y).with_reach().cells_at(0)
        if near_ys == 0 { return }
        kept.stale.add(near_xs, near_ys, near_zs)
        spoiled.push(position)
      })
    }
  }

  spoiled
}
