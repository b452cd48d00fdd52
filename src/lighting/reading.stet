// Reads one cell's light, from what's kept if that's up to date, and otherwise from the blocks
// around it.
part of lighting

internal fn Lighting.sunlight(
  self,
  chunks: Chunks,
  position: ChunkPosition,
  x: Inner,
  y: Inner,
  z: Inner,
) -> Level {
  chunk = chunks.get(position)?.chunk else air
  if chunk.layers[y].get(x, z).is_opaque() { return 0 }
  if @up_to_date_light(position, x, y, z) is some(light) { return light.sun.get(x, y, z) }

  // Most other cells that a game asks about are under the open sky.
  is_roofed = is_in(@sky.roof(position), x, z) and chunk.opaque_above(x, y, z) is not none
  if not is_roofed and not is_in(@sky.shade_over(position), x, z) { return 15 }

  var window = Window.around(Span.at(x), Span.at(y), Span.at(z))
  @add_blocks(chunks, position, edit window)
  window.sunlight().get(x, y, z)
}

internal fn Lighting.lamplight(
  self,
  chunks: Chunks,
  position: ChunkPosition,
  x: Inner,
  y: Inner,
  z: Inner,
) -> Level {
  block = (chunks.get(position)?.chunk else air).layers[y].get(x, z)
  if block.is_opaque() { return @lamps.glow_of(block) }
  if @up_to_date_light(position, x, y, z) is some(light) { return light.lamp.get(x, y, z) }

  var window = Window.around(Span.at(x), Span.at(y), Span.at(z))
  @add_glows(position, edit window)
  if not window.has_lamps() { return 0 }
  @add_blocks(chunks, position, edit window)
  window.lamplight().get(x, y, z)
}

// Returns a chunk's light, if it's kept and is up to date in a cell.
fn Lighting.up_to_date_light(
  self,
  position: ChunkPosition,
  x: Inner,
  y: Inner,
  z: Inner,
) -> read Light? {
  kept = try @kept.get(position)
  if kept.stale.includes(x, y, z) { return none }
  kept.light
}
