// A binary greedy mesher. It finds the exposed faces of a block world a column at a time, and
// merges them into a few large rectangles.

pub module

import ./src/block
import ./src/chunk
import ./src/directions
import ./src/lamps
import ./src/mesher
import ./src/positions
import ./src/quad
import ./src/world

pub const chunk_size = positions.chunk_size

pub type Material = block.Material
pub type Block = block.Block
pub type Direction = directions.Direction
pub type Corner = quad.Corner
pub type Darkness = quad.Darkness
pub type Level = quad.Level
pub type Glow = lamps.Glow
pub type Quad = quad.Quad
pub type Vertex = quad.Vertex
pub type Padded = positions.Padded
pub type Offset = positions.Offset
pub type Chunk = chunk.Chunk
pub type Mesher = mesher.Mesher
pub type ChunkPosition = positions.ChunkPosition
pub type World = world.World
