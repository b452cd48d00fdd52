// Finds a chunk's exposed faces and their shading, a row at a time.
//
// A plane is all the faces that have one direction and one position along it. Each of its rows has
// to be one word. Columns run along x, so that's already so for the faces that look along y or z.
// For those that look along x, a layer is first turned to exchange x and z.
//
// This file gets the layers' masks ready, and its parts read them.
part survey/row_sets, survey/rows, proofs/survey

import ./changes { Region }
import ./chunk { Chunk }
import ./columns {
  Grid, combined, first_bit, visit_next, exposed, exposed_to_next, exposed_to_previous, has,
  inner_bits, transpose, widened,
}
import ./directions { Direction }
import ./layer { Masks }
import ./merge { Row }
import ./positions { Cell, Inner }
import ./rules { Plane, is_opaque, shows }
import ./shading { Shading }

// The masks of one chunk's layers. They're only worked out when they're asked for, since an edit
// needs few of them, and the rest are left over from earlier chunks. Each `has` word has a bit for
// each layer that's ready.
internal type Survey {
  flat: List<Masks>,
  turned: List<Masks>,
  has_flat: u64 = 0,
  has_turned: u64 = 0,
  has_turned_opaque: u64 = 0,
  // How many rows `lone_row` has picked out of each layer.
  rows_picked: [u8; 64] = [0; 64],
} where flat.size == 64 and turned.size == 64

internal fn Survey.new() -> Survey {
  Survey { flat: List.filled(64, Masks {}), turned: List.filled(64, Masks {}) }
}

// Forgets the last chunk.
internal fn Survey.reset(edit self) {
  claim every chunk: Chunk { @is_of(chunk) }

  (@has_flat, @has_turned, @has_turned_opaque, @rows_picked) = (0, 0, 0, [0; 64])
}

// Gets ready for `row` to be called for some rows of a plane.
internal inline fn Survey.prepare(
  edit self,
  chunk: Chunk,
  direction: Direction,
  plane: Inner,
  rows: u64,
) {
  proved require @is_of(chunk)
  claim @is_of(chunk)
  claim every at in 1..63 {
    if has(rows, at) { @is_ready(direction, plane, at) }
  }

  if direction is :plus_x | :minus_x {
    proof combined(rows, @has_turned)
    if rows & ~@has_turned != 0 { @turn_layers(chunk, rows & ~@has_turned) }
  } else {
    // The layers above and below hide faces and darken corners.
    needed = widened(if direction is :plus_y | :minus_y { u64(1) << plane } else { rows })
    proof combined(needed, @has_flat)
    prove has(u64(1) << plane, plane) by bits
    if needed & ~@has_flat != 0 { @find_masks(chunk, needed) }
  }
}

fn Survey.find_masks(edit self, chunk: Chunk, ys: u64) {
  proved require @is_of(chunk)
  claim @is_of(chunk)
  claim every y in 0..64 { has(@has_flat, y) == (has(old @has_flat, y) or has(ys, y)) }
  claim @has_turned == old @has_turned and @has_turned_opaque == old @has_turned_opaque

  proof combined(ys, @has_flat)
  wanted = ys & ~@has_flat
  var pending = wanted
  while pending != 0 {
    invariant every at in 0..64 {
      if has(@has_flat, at) or (at < pending.trailing_zeros() and has(ys, at)) {
        is_flat(@flat[at], chunk, at)
      }
    }

    decreases pending

    proof visit_next(wanted, pending)
    y = pending.trailing_zeros()
    chunk.layers[y].find_masks(chunk.layers[min(y + 1, 63)], edit @flat[y])
    proof found_masks_are_flat(@flat[y], chunk, y)
    pending &= pending - 1
  }

  @has_flat |= ys
}

fn Survey.turn_layers(edit self, chunk: Chunk, ys: u64) {
  proved require @is_of(chunk)
  claim @is_of(chunk)
  claim every y in 0..64 {
    has(@has_turned, y) == (has(old @has_turned, y) or has(ys, y))
  }

  @find_masks(chunk, widened(ys))
  var pending = ys
  while pending != 0 {
    invariant every at in 0..64 {
      if has(@has_turned, at) or (at < pending.trailing_zeros() and has(ys, at)) {
        has_columns(@turned[at], chunk, true, at)
      }
    }

    decreases pending

    proof visit_next(ys, pending)
    y = pending.trailing_zeros()
    turn_columns(@flat[y], edit @turned[y])
    proof turned_columns(@flat[y], @turned[y], chunk, y)
    pending &= pending - 1
  }

  spec near = widened(ys)
  proof combined(near, @has_turned_opaque)
  proof combined(@has_turned_opaque, near)
  proof combined(@has_turned, ys)

  missing = widened(ys) & ~@has_turned_opaque
  var unturned = missing
  proof first_bit(missing)
  while unturned != 0 {
    invariant every at in 0..64 {
      if has(@has_turned_opaque, at) or (at < unturned.trailing_zeros() and has(near, at)) {
        is_opaque_grid(@turned[at].opaque, chunk, true, at)
      }
    }

    decreases unturned

    proof visit_next(missing, unturned)
    y = unturned.trailing_zeros()
    transpose(@flat[y].opaque, edit @turned[y].opaque)
    proof turned_opaque(@flat[y], @turned[y].opaque, chunk, y)
    unturned &= unturned - 1
  }

  @has_turned |= ys
  @has_turned_opaque |= widened(ys)
}

// Turns all of a layer's masks but `opaque`, which more layers need.
inline fn turn_columns(flat: Masks, edit turned: Masks) {
  claim is_turn_of(flat, turned) and turned.opaque == old turned.opaque

  transpose(flat.filled, edit turned.filled)
  transpose(flat.differs_x, edit turned.differs_z)
  transpose(flat.differs_y, edit turned.differs_y)
  transpose(flat.differs_z, edit turned.differs_x)
}

// The faces that the column at (y, z) shows to the one above or below it, in the layer `front`.
inline fn floor_faces(layers: [Masks], y: Inner, z: Inner, front: Int) -> u64 {
  require layers.size == 64, front == y - 1 or front == y + 1

  exposed(layers[y].filled[z], layers[min(y, front)].differs_y[z], layers[front].opaque[z])
}

// The faces that column z of a layer shows to the column `front` beside it.
inline fn wall_faces(layer: Masks, z: Inner, front: Int) -> u64 {
  require front == z - 1 or front == z + 1

  exposed(layer.filled[z], layer.differs_z[min(z, front)], layer.opaque[front])
}
