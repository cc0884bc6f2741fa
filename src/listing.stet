// Recovers the vertices of all the triangles at once.

part of opposite_table

const triangles_per_job = 1 << 14
const triangles_per_batch = 128

pub fn OppositeTable.all_vertices(self) -> List<[Vertex; 3]> {
  var all = List.filled(@triangle_count(), [u32(0); 3])
  all.parallel_chunks(triangles_per_job, (start, edit job) => @fill_vertices(start, edit job))
  all
}

// The searches take turns at a step each, so that they wait for memory together and not one after
// another.
simd fn OppositeTable.fill_vertices(self, first: Size, edit job: [[Vertex; 3]]) {
  var ranks = [u32(0); 512], places = [u32(0); 512], aheads = [u32(0); 512], backs = [u32(0); 512]
  (paired, unskipped) = (@numbering.count, @numbering.unskipped)
  for start in 0..job.size by triangles_per_batch {
    edit batch = job[start..min(start + triangles_per_batch, job.size)]
    links = @links[3 * (first + start)..][..3 * batch.size]
    var count = 0
    for i in 0..batch.size {
      own = links[3 * i..][..3]
      for slot in 0..3 {
        (ahead, back) = (own[(slot + 1) % 3], own[(slot + 2) % 3])
        var least = min(@rank_ahead(ahead), @rank_back(back))
        if slot == 0 { least = min(least, u32.wrap(first + start + i)) }
        ranks[(3 * i + slot) & 511] = least
        places[count & 511] = u32.wrap(3 * i + slot)
        aheads[count & 511] = ahead
        backs[count & 511] = back
        count += Int(least >= paired)
      }
    }

    for _ in 0..3 {
      for link in aheads[..count] { @prefetch(link) }
      for i in 0..replace(edit count, 0) {
        link = @step_ahead(aheads[i & 511]) else first_signpost
        (place, back) = (places[i & 511], backs[i & 511])
        ranks[place & 511] = @rank_ahead(link)
        (places[count & 511], aheads[count & 511], backs[count & 511]) = (place, link, back)
        count += Int(@rank_ahead(link) >= paired)
      }

      for link in backs[..count] { @prefetch(link) }
      for i in 0..replace(edit count, 0) {
        link = @step_back(backs[i & 511]) else first_signpost
        (place, ahead) = (places[i & 511], aheads[i & 511])
        ranks[place & 511] = @rank_back(link)
        (places[count & 511], aheads[count & 511], backs[count & 511]) = (place, ahead, link)
        count += Int(@rank_back(link) >= paired)
      }
    }

    if count > 0 or unskipped < paired {
      for place, edit rank in ranks[..3 * batch.size] {
        rank = @vertex_from_rank(u32(first + start + place / 3), place % 3, rank)
      }
    }

    for i, edit vertices in batch {
      vertices = [ranks[(3 * i) & 511], ranks[(3 * i + 1) & 511], ranks[(3 * i + 2) & 511]]
    }
  }
}
