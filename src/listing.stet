// Recovers the vertices of all the triangles at once.

part of opposite_table

const triangles_per_job = 1 << 14
const triangles_per_batch = 128

pub fn OppositeTable.all_vertices(self) -> List<[Vertex; 3]> {
  var all = List.filled(@triangle_count(), [u32(0); 3])
  all.parallel_chunks(triangles_per_job, (start, edit job) => @fill_vertices(start, edit job))
  all
}

// A search for a corner's vertex goes both ways round in turn. It has the corner's place in its
// batch, and the link that it will go on from in each direction.
type Search { place: u32, next_link: u32, other_link: u32 }

// The searches of a batch take turns at a step each, so that they wait for memory together and not
// one after another.
simd fn OppositeTable.fill_vertices(self, first: Size, edit job: [[Vertex; 3]]) {
  var ranks = [no_rank; 3 * triangles_per_batch]
  var searches = [Search { place: 0, next_link: 0, other_link: 0 }; 3 * triangles_per_batch]
  for start in 0..job.size by triangles_per_batch {
    edit batch = job[start..min(start + triangles_per_batch, job.size)]
    links = @links[3 * (first + start)..][..3 * batch.size]
    var count = 0
    for i in 0..batch.size {
      own = links[3 * i..][..3]
      for slot in 0..3 {
        (ahead, back) = (own[(slot + 1) % 3], own[(slot + 2) % 3])
        var least = min(@rank_ahead(ahead), @rank_back(back))
        if slot == 0 { least = min(least, u32(first + start + i)) }
        ranks[3 * i + slot] = least
        searches[count] = Search { place: u32(3 * i + slot), next_link: ahead, other_link: back }
        count += Int(least >= @numbering.count)
      }
    }

    for _ in 0..3 {
      count = @advance(edit searches[..count], edit ranks, true)
      count = @advance(edit searches[..count], edit ranks, false)
    }

    if count > 0 or @numbering.unskipped < @numbering.count {
      for place, edit rank in ranks[..3 * batch.size] {
        rank = @vertex_from_rank(u32(first + start + place / 3), place % 3, rank)
      }
    }

    for i, edit vertices in batch {
      vertices = [ranks[3 * i], ranks[3 * i + 1], ranks[3 * i + 2]]
    }
  }
}

// Takes a step of each search, moves the unfinished ones to the front, and counts them. One that
// meets a signpost gets no further that way.
inline fn OppositeTable.advance(
  self,
  edit searches: [Search],
  edit ranks: [u32],
  is_ahead: Bool,
) -> Int {
  for search in searches { @prefetch(search.next_link) }

  var unfinished = 0
  for i in 0..searches.size {
    Search { place, next_link, other_link } = searches[i]
    step = if is_ahead { @step_ahead(next_link) } else { @step_back(next_link) }
    link = step else first_signpost
    rank = if is_ahead { @rank_ahead(link) } else { @rank_back(link) }
    ranks[place] = rank
    searches[unfinished] = Search { place, next_link: other_link, other_link: link }
    unfinished += Int(rank >= @numbering.count)
  }

  unfinished
}
