// Where the loaded chunks keep out the sun. Nothing is stored for the air between them, so a shadow
// costs the same however far it falls.
import ./chunk { Chunk }
import ./columns { Grid, inner_bits }
import ./positions { ChunkPosition }

// One loaded chunk. `roof` has each x and z at which it has an opaque block, and `shade` those at
// which it or any chunk above it has one.
type Story { y: Int, roof: Grid, shade: Grid }

// The loaded chunks that have one x and z, lowest first. The boxes make it quick to insert one.
type Stack = List<Box<Story>>

internal type Sky { stacks: Map<(Int, Int), Stack> }

internal const no_roof: Grid = [0; 64]

// How far down a shadow goes if nothing stops it.
const bottomless = Int.min_value()

internal fn Sky.new() -> Sky { Sky { stacks: Map() } }

// Returns each x and z at which a chunk has an opaque block of its own, and not just in its border.
internal simd fn roof_of(chunk: Chunk) -> Grid {
  var roof = no_roof
  for y in 1..63 {
    if chunk.layers[y].only_block() is some(block) and not block.is_opaque() { continue }
    opaque = chunk.layers[y].opaque()
    for z in 1..63 { roof[z] |= opaque[z] & inner_bits }
  }

  roof
}

// Returns the roof that was last put at a place.
internal fn Sky.roof(self, position: ChunkPosition) -> read Grid {
  stack = @stacks.get((position.x, position.z)) else return no_roof
  at = story_at(stack, position.y)
  if at < stack.size and stack[at].y == position.y { stack[at].roof } else { no_roof }
}

// Returns the shade of all the chunks that are above a place.
internal fn Sky.shade_over(self, position: ChunkPosition) -> read Grid {
  stack = @stacks.get((position.x, position.z)) else return no_roof
  shade_from(stack, stack.partition_point(story => story.y <= position.y))
}

// Returns where the story at a y is in a stack, or where it would go.
fn story_at(stack: Stack, y: Int) -> Int { stack.partition_point(story => story.y < y) }

fn shade_from(stack: Stack, at: Int) -> read Grid {
  if at < stack.size { stack[at].shade } else { no_roof }
}

// Adds a chunk or replaces its roof. Returns a chunk's y, below which no shade has changed.
internal fn Sky.put(edit self, position: ChunkPosition, roof: Grid) -> Int {
  edit stack = @stacks.get_or_insert((position.x, position.z), [])
  top = story_at(stack, position.y)
  if top == stack.size or stack[top].y != position.y {
    stack.insert(top, Box.of(Story { y: position.y, roof, shade: shade_from(stack, top) }))
  }

  stack[top].roof = roof
  cast_shadow(edit stack, top)
}

// A chunk that has been put, with its new roof, or none if it keeps the one that it has.
internal data NewRoof { position: ChunkPosition, roof: Box<Grid>? }

// Replaces many roofs at once. Returns each of their chunks with a chunk's y, and no shade has
// changed except from one of them down to its y.
internal fn Sky.put_all(edit self, take new_roofs: List<NewRoof>) -> List<(ChunkPosition, Int)> {
  claim result.size == (old new_roofs).size

  for NewRoof { position, roof } in new_roofs {
    some(grid) = roof else continue
    edit stack = @stacks[(position.x, position.z)]
    stack[story_at(stack, position.y)].roof = grid
  }

  // With every roof in place and the highest going first, no shade changes twice.
  new_roofs.sort_by_int(new_roof => new_roof.position.y)
  var shadows = List<(ChunkPosition, Int)>()
  for NewRoof { position, .. } in reverse new_roofs {
    edit stack = @stacks[(position.x, position.z)]
    shadows.push((position, cast_shadow(edit stack, story_at(stack, position.y))))
  }

  shadows
}

// Works out the shade from one story down, until it's what it was. Returns what `put` does.
fn cast_shadow(edit stack: Stack, top: Int) -> Int {
  for at in reverse 0..top + 1 {
    var shade = copy shade_from(stack, at + 1)
    for z in 0..64 { shade[z] |= stack[at].roof[z] }
    if shade == stack[at].shade { return stack[at].y }
    stack[at].shade = shade
  }

  bottomless
}

// Returns what `put` does.
internal fn Sky.remove(edit self, position: ChunkPosition) -> Int {
  bottom = @put(position, no_roof)
  edit stack = @stacks[(position.x, position.z)]
  stack.remove(story_at(stack, position.y))
  if stack.is_empty() { @stacks.swap_remove((position.x, position.z)) }
  bottom
}

// Visits the chunks from a place down to the y `bottom`, including both.
internal inline fn Sky.each_down_from(
  self,
  top: ChunkPosition,
  bottom: Int,
  visit: fn(ChunkPosition),
) {
  stack = @stacks.get((top.x, top.z)) else return
  for story in stack[story_at(stack, bottom)..] {
    if story.y > top.y { break }
    visit(ChunkPosition { ..top, y: story.y })
  }
}
