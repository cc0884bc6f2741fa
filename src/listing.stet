// Recovers the vertices of all the triangles at once.

part of opposite_table

// A search for a corner's vertex. It goes both ways round in turn, and `near` is the tip that it
// goes on from next. `place` is the corner's place in its batch.
type Search { place: u32, near: Corner, far: Corner }

const triangles_per_job = 1 << 14
const triangles_per_batch = 128

pub fn OppositeTable.all_vertices(self) -> List<[Vertex; 3]> {
  var all = List.filled(@links.size, [u32(0); 3])
  all.parallel_chunks(triangles_per_job, (start, edit job) => {
    var searches =
      List.filled(3 * min(job.size, triangles_per_batch), Search { place: 0, near: 0, far: 0 })
    for at in 0..job.size by triangles_per_batch {
      @fill_vertices(
        u32(start + at),
        edit job[at..min(at + triangles_per_batch, job.size)],
        edit searches,
      )
    }
  })

  all
}

// Finds the vertices of consecutive triangles. The searches take turns at a step each, so that they
// wait for memory together and not one after another.
fn OppositeTable.fill_vertices(
  self,
  first: u32,
  edit batch: [[Vertex; 3]],
  edit searches: [Search],
) {
  count = @numbering.count
  var unfinished = 0
  for i, edit vertices in batch {
    triangle = first + u32(i)
    for slot in 0..3 {
      ahead = @opposite(triangle, next_slot(slot))
      behind = @opposite(triangle, previous_slot(slot))
      least = min(min(ahead ^ (2 << 30), behind ^ (1 << 30)), (u32(slot) << 30) | triangle)
      vertices[slot] = least
      searches[unfinished] = Search { place: u32(4 * i + slot), near: ahead, far: behind }
      unfinished += Int(least >= count)
    }
  }

  for _ in 0..3 {
    unfinished = @advance(edit batch, edit searches[..unfinished], 2, tip => @step_ahead(tip))
    unfinished = @advance(edit batch, edit searches[..unfinished], 1, tip => @step_back(tip))
  }

  if unfinished == 0 and @numbering.unskipped == count { return }
  for i, edit vertices in batch {
    for slot, edit vertex in vertices {
      if vertex >= @numbering.unskipped {
        vertex = @far_vertex(corner_at(first + u32(i), slot), vertex)
      }
    }
  }
}

// Takes a step of each search, moves the unfinished ones to the front, and counts them.
inline fn OppositeTable.advance(
  self,
  edit batch: [[Vertex; 3]],
  edit searches: [Search],
  slot: u32,
  step: fn(Corner) -> Corner,
) -> Int {
  for search in searches { @links.prefetch(triangle_of(search.near)) }

  var unfinished = 0
  for i in 0..searches.size {
    Search { place, near, far } = searches[i]
    tip = step(near)
    batch[place / 4][place % 4] = tip ^ (slot << 30)
    searches[unfinished] = Search { place, near: far, far: tip }
    unfinished += Int((tip ^ (slot << 30)) >= @numbering.count)
  }

  unfinished
}
