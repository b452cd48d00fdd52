// Works out the stale part of a chunk's kept light, for its rebuild.
part of lighting

// Brings a loaded chunk's light up to date, and returns the cells in which it has changed.
internal fn Lighting.refresh(edit self, chunks: Chunks, position: ChunkPosition) -> Region {
  chunk = chunks[position].chunk
  var relit = Region {}, kept = @kept.swap_remove(position) else Kept {}
  if chunk.layers_with_faces() == 0 { return relit }
  if kept.stale != Region {} {
    (ys, zs) = (Span.around(kept.stale.ys), Span.around(kept.stale.zs))
    for xs in Span.around(kept.stale.xs).strips() {
      var window = Window.around(xs, ys, zs)
      @add_blocks(chunks, position, edit window)
      @add_glows(position, edit window)
      window.sunlight().store(chunk, edit kept.light.sun, edit relit)
      window.lamplight().store(chunk, edit kept.light.lamp, edit relit)
    }
  }

  @kept[position] = Kept { light: kept.light, stale: Region {} }
  relit
}

// Returns the light of a chunk that has just been refreshed, unless it has no faces.
internal fn Lighting.light_of(self, position: ChunkPosition) -> read Light? {
  kept = try @kept.get(position)
  kept.light
}
