// Builds the table, and checks that each vertex has just one ring.

part of opposite_table

// Tests lower `max_grade_bits`, to get the links that a much larger mesh would have.
pub fn OppositeTable.new(
  positions: [Vec3<F32>],
  triangles: [[Vertex; 3]],
  max_grade_bits: Int = grade_bits,
) -> OppositeTable fails Problem {
  require 0 <= max_grade_bits <= grade_bits

  vertex_count = positions.size
  check_triangles(triangles, vertex_count)
  opposites = find_opposites(triangles, vertex_count)

  // Pairing takes two cores, which leaves others free for the grades.
  var (anchors, grades) = if triangles.size < min_items_for_threads {
    (find_anchors(triangles, opposites, vertex_count), grade_edges(positions, triangles, opposites))
  } else {
    parallel.both_complete(
      () => find_anchors(triangles, opposites, vertex_count),
      () => grade_edges(positions, triangles, opposites),
    )
  }

  var sorted = OppositeTable.sorted(
    triangles,
    take opposites,
    take anchors,
    take grades,
    corner_mask_for(triangles.size, max_grade_bits),
  )

  // A corner outside its anchor's ring could never find its vertex.
  surveys = parallel.filled_by(Int(sorted.numbering.count).ceil_div(rings_per_job), job => {
    sorted.survey_rings(
      u32(job * rings_per_job),
      u32(min((job + 1) * rings_per_job, sorted.numbering.count)),
    )
  })

  if surveys.sum(survey => survey.corner_count) != 3 * triangles.size {
    for vertex, degree in count_degrees(triangles, vertex_count) {
      if sorted.corners_around(u32(vertex)).count() != degree { fail :pinched_vertex(u32(vertex)) }
    }
  }

  for survey in surveys {
    for (vertex, corner) in survey.signposts { sorted.add_signpost(vertex, corner) }
  }

  sorted
}

// Returns the table without its signposts.
fn OppositeTable.sorted(
  triangles: [[Vertex; 3]],
  take opposites: List<Corner>,
  take anchors: List<Corner>,
  take grades: List<Grade>,
  corner_mask: u32,
) -> OppositeTable {
  proved require is_linked(sides_of(triangles), opposites), grades.size == opposites.size
  proved require is_pairing(triangles, anchors), has_room(corner_mask, triangles.size)
  claim are_same_triangles(result.triangles, triangles)

  spec all_anchors = anchors
  numbering = Numbering.new(anchors.size, vertex => anchors[vertex] != no_anchor)
  var kept = anchors
  if numbering.count < kept.size { kept.retain(anchor => anchor != no_anchor) }
  proof kept_anchors_are_in_order(all_anchors, numbering.vertices, kept)
  prove are_anchors(kept, triangles.size)

  unsorted: ProofOnly<Unsorted> = proof_only(Unsorted { triangles, opposites, grades })
  (links, destinations) = sort_by_anchor(take opposites, kept, take grades, corner_mask)
  proof sorting_keeps_mesh(unsorted, kept, numbering.vertices, corner_mask, destinations, links)
  OppositeTable {
    links,
    corner_mask,
    signposts: [],
    numbering,
    triangles: proof_only(unsorted.sorted_triangles(destinations)),
    opposites: proof_only(unsorted.sorted_opposites(destinations)),
    grades: proof_only(unsorted.sorted_grades(destinations)),
  }
}

// Returns the bits of a link that its corner takes. The rest are left for its grade.
fn corner_mask_for(triangle_count: Size, max_grade_bits: Int) -> u32 {
  require triangle_count <= max_triangles, 0 <= max_grade_bits <= grade_bits
  claim every corner: Corner {
    if triangle_of(corner) < triangle_count { corner & result == corner }
  }

  claim has_room(result, triangle_count)

  triangle_bits = max(30 - max_grade_bits, max(triangle_count - 1, 0).bit_width())
  u32((3 << 30) | ((1 << triangle_bits) - 1))
}

const rings_per_job = 1 << 14
const rings_per_batch = 128

// The number of corners in some rings, and those of them that need a signpost.
type Survey { corner_count: Size = 0, signposts: List<(Vertex, Corner)> = [] }

// Goes round the rings of the paired triangles in `start..end`. The walks take turns at a step
// each, so that they wait for memory together and not one after another.
simd fn OppositeTable.survey_rings(self, start: u32, end: u32) -> Survey {
  var survey = Survey {}, walks = [(u32(0), u32(0)); rings_per_batch]
  for first in start..end by rings_per_batch {
    // A walk is its tip so far, and the tip by which it will come back to its anchor.
    var unfinished = Int(min(end - first, rings_per_batch))
    for i, edit walk in walks[..unfinished] {
      anchor = first + u32(i)
      walk = (@corner_in(@links[3 * Int(anchor) + 1]), anchor | (2 << 30))
      @prefetch(walk.0)
    }

    survey.corner_count += unfinished
    for _ in 1..signpost_spacing {
      count = replace(edit unfinished, 0)
      if count == 0 { break }
      survey.corner_count += count
      for i in 0..count {
        (tip, home) = walks[i]
        following = @corner_in(@links[3 * Int(triangle_of(tip)) + exits_ahead[tip >> 30]])
        @prefetch(following)
        walks[unfinished] = (following, home)
        unfinished += Int(following != home)
      }
    }

    for (tip, home) in walks[..unfinished] {
      anchor = triangle_of(home)
      var corner = next(tip), passed = 0
      while corner != anchor {
        if passed % signpost_spacing == 0 {
          survey.signposts.push((@numbering.vertex(anchor), corner))
        }

        corner = @swing(corner)
        passed += 1
      }

      survey.corner_count += passed
    }
  }

  survey
}

fn count_degrees(triangles: [[Vertex; 3]], vertex_count: Size) -> List<u32> {
  var degrees = List.filled(vertex_count, u32(0))
  for triangle in triangles {
    for vertex in triangle { degrees[vertex] += 1 }
  }

  degrees
}

fn OppositeTable.add_signpost(edit self, vertex: Vertex, corner: Corner) {
  link = replace(edit @links[index_of(corner)], first_signpost + u32(@signposts.size))
  @signposts.push(Signpost { vertex, link })
}
