// Merges the faces of one plane into rectangles.
//
// The rectangles are those of the usual greedy method, which makes each as wide as it can and then
// as tall as it can. But the rows are swept only once, and all the rectangles that reach a row are
// carried through it together, so no work is done for each face.
//
// A set of runs of faces is two words. `starts` has the first bit of each run, and `links` has all
// of its bits but the last.
import ./columns { Inner, each_bit }
import ./quad { Length, Quad }
import ./shading { Shading }

// One row of a plane. The `differs` words compare each block with the next one in this row, and
// with the one in the next row.
internal data Row { faces: u64, differs_across: u64, differs_along: u64, shading: Shading }

// For each bit, the latest rectangle that started there. It's only scratch space, but it's too
// large to clear for each plane.
internal data Openings { index: [Size; 64] = [0; 64], row: [Inner; 64] = [1; 64] }

// Adds a plane's rectangles to `quads`. `rows` has a bit for each row that has any faces.
// `new_quad` makes a rectangle one row high, from its row, its first bit, its width and its
// shading.
internal inline fn merge_plane(
  rows: u64,
  edit openings: Openings,
  edit quads: List<Quad>,
  row_at: fn(Inner) -> Row,
  new_quad: fn(Inner, Inner, Length, u8) -> Quad,
) {
  // These describe the rectangles in the row before `end`. `tall` has the starts of those that
  // began earlier, whose heights are yet to be written.
  var starts: u64 = 0, links: u64 = 0, tall: u64 = 0, can_grow: u64 = 0, end = 0
  each_bit(rows, at => {
    row = row_at(at)
    level = row.faces & ~row.shading.slopes_along()
    matching = if at == end { can_grow & level } else { 0 }
    growing = if matching == 0 { 0 } else { runs_within(starts, links, matching) }
    write_heights(tall & ~growing, end, openings, edit quads)

    carried = faces_of_runs(growing, links)
    fresh = row.faces & ~carried
    fresh_links = fresh & (fresh >> 1) & ~(row.differs_across | row.shading.differs_across())
    fresh_starts = fresh & ~(fresh_links <<% 1)
    each_bit(fresh_starts, start => {
      openings.index[start] = quads.size
      openings.row[start] = at
      width = (~(fresh_links >> start)).trailing_zeros() + 1
      quads.push(new_quad(at, start, width, row.shading.of_face(start)))
    })

    starts = growing | fresh_starts
    links = (links & carried) | fresh_links
    tall = growing
    can_grow = level & ~row.differs_along
    end = at + 1
  })

  write_heights(tall, end, openings, edit quads)
}

inline fn write_heights(starts: u64, end: Int, openings: Openings, edit quads: List<Quad>) {
  each_bit(starts, start => quads[openings.index[start]].set_height(end - openings.row[start]))
}

// Returns the starts of the runs that lie wholly within `allowed`. Each bit that isn't allowed is
// passed down to the start of its run, twice as far in each round.
inline fn runs_within(starts: u64, links: u64, allowed: u64) -> u64 {
  var blocked = ~allowed, reach = links
  for round in 0..6 {
    blocked |= (blocked >> (1 << round)) & reach
    reach &= reach >> (1 << round)
  }

  starts & ~blocked
}

// Returns all the bits of the runs that begin at `starts`. Adding a run's first bit to its links
// sends a carry to its last bit, and so flips each bit of the run.
inline fn faces_of_runs(starts: u64, links: u64) -> u64 { (starts +% links) ^ links }
