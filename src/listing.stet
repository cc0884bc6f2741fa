// Recovers the vertices of all the triangles at once.

part of opposite_table

const triangles_per_job = 1 << 14
const triangles_per_batch = 128

pub fn OppositeTable.all_vertices(self) -> List<[Vertex; 3]> {
  claim result == @triangles

  var all = List.filled(@triangle_count(), [u32(0); 3])
  all.parallel_chunks(triangles_per_job, (start, edit job) => @fill_vertices(start, edit job))

  all
}

// A search for a corner's vertex goes both ways round in turn. It has the corner's place in its
// batch, and the link that it will go on from in each direction.
type VertexSearch { place: u32, next_link: u32, other_link: u32 }

// The searches of a batch take turns at a step each, so that they wait for memory together and not
// one after another.
simd fn OppositeTable.fill_vertices(self, first: Size, edit job: [[Vertex; 3]]) {
  proved require first + job.size <= @triangles.size
  claim every i, vertices in job { vertices == @triangles[first + i] }

  var ranks = [no_rank; 3 * triangles_per_batch]
  var searches = [VertexSearch { place: 0, next_link: 0, other_link: 0 }; 3 * triangles_per_batch]
  for start in 0..job.size by triangles_per_batch {
    edit batch = job[start..min(start + triangles_per_batch, job.size)]
    @find_vertices(first + start, edit ranks[..3 * batch.size], edit searches)
    for i, edit vertices in batch {
      vertices = [ranks[3 * i], ranks[3 * i + 1], ranks[3 * i + 2]]
    }
  }
}

// Finds the vertex of each corner of a batch of triangles. Until then, each has a rank.
inline fn OppositeTable.find_vertices(
  self,
  first: Size,
  edit ranks: [u32],
  edit searches: [VertexSearch],
) {
  proved require ranks.size % 3 == 0, 3 * first + ranks.size <= @links.size
  claim every place, vertex in ranks { vertex == vertex_at(@triangles, 3 * first + place) }

  links = @links[3 * first..][..ranks.size]
  var count = 0
  for i in 0..ranks.size / 3 {
    own = links[3 * i..][..3]
    for slot in 0..3 {
      invariant 0 <= count <= searches.size
        and @is_searching(first, ranks[..3 * i + slot], searches[..count], true)

      proof corner_has_links(self, 3 * (first + i) + slot)
      (ahead, back) = (own[(slot + 1) % 3], own[(slot + 2) % 3])
      var least = min(@rank_ahead(ahead), @rank_back(back))
      if slot == 0 { least = min(least, u32(first + i)) }
      spec (old_ranks, old_searches) = (ranks[..3 * i + slot], searches[..count])
      search = VertexSearch { place: u32(3 * i + slot), next_link: ahead, other_link: back }
      ranks[3 * i + slot] = least
      searches[count] = search
      prove ranks[..3 * i + slot + 1] == old_ranks + [least]
      prove searches[..count] == old_searches and searches[..count + 1] == old_searches + [search]
      count += Int(least >= @numbering.count)
    }
  }

  for _ in 0..3 {
    invariant 0 <= count <= searches.size and @is_searching(first, ranks, searches[..count], true)

    count = @advance(edit searches[..count], edit ranks, true, first)
    count = @advance(edit searches[..count], edit ranks, false, first)
  }

  spec found = ranks
  prove @is_searching(first, found, searches[..count], true)
  if count > 0 or @numbering.unskipped < @numbering.count {
    for place, edit rank in ranks {
      invariant every done in 0..place { ranks[done] == vertex_at(@triangles, 3 * first + done) }
      invariant every later in place..ranks.size { ranks[later] == found[later] }

      rank = @vertex_from_rank(u32(first + place / 3), place % 3, rank)
    }
  }
}

// Takes a step of each search, moves the unfinished ones to the front, and counts them. One that
// meets a signpost gets no further that way.
inline fn OppositeTable.advance(
  self,
  edit searches: [VertexSearch],
  edit ranks: [u32],
  is_ahead: Bool,
  _first: Size,
) -> Int {
  proved require @is_searching(_first, ranks, searches, is_ahead)
  claim 0 <= result <= searches.size
    and @is_searching(_first, ranks, searches[..result], not is_ahead)

  for search in searches { @prefetch(search.next_link) }

  var unfinished = 0
  for i in 0..searches.size {
    invariant 0 <= unfinished <= i and @are_ranks(_first, ranks)

    invariant every later in i..searches.size { searches[later] == (old searches)[later] }
    invariant every place, rank in ranks {
      rank < @numbering.count
        or (any j in 0..unfinished { searches[j].place == place })
        or any j in i..searches.size { (old searches)[j].place == place }
    }

    VertexSearch { place, next_link, other_link } = searches[i]
    prove @is_search(_first, ranks.size, searches[i], is_ahead)
    step = if is_ahead { @step_ahead(next_link) } else { @step_back(next_link) }
    link = step else first_signpost

    rank = if is_ahead { @rank_ahead(link) } else { @rank_back(link) }
    ranks[place] = rank
    searches[unfinished] = VertexSearch { place, next_link: other_link, other_link: link }
    unfinished += Int(rank >= @numbering.count)
  }

  unfinished
}
