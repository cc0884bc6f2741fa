// Builds the table, and checks that each vertex has just one ring.

part of opposite_table

// Tests lower `max_grade_bits`, to get the links that a much larger mesh would have.
pub fn OppositeTable.new(
  positions: [Vec3<F32>],
  triangles: [[Vertex; 3]],
  max_grade_bits: Int = grade_bits,
) -> OppositeTable fails Problem {
  require 0 <= max_grade_bits <= grade_bits

  (sorted, _) = OppositeTable.with_order(positions, triangles, max_grade_bits)
  sorted
}

// Also returns the order that it put the triangles in.
pub fn OppositeTable.with_order(
  positions: [Vec3<F32>],
  triangles: [[Vertex; 3]],
  max_grade_bits: Int = grade_bits,
) -> (OppositeTable, Order) fails Problem {
  require 0 <= max_grade_bits <= grade_bits
  spec is_usable = triangles.size <= max_triangles
    and every triangle in triangles { is_well_formed(triangle, positions.size) }
  claim if succeeds {
    is_usable
      and are_same_triangles(result.0.triangles, triangles)
      and result.1.sorts(triangles, result.0.triangles)
      and result.0.has_whole_rings()
      and result.0.is_graded(positions)
  }

  claim never fails :not_finite(_)
  claim is_usable != fails :too_many_triangles | :missing_vertex(_, _) | :repeated_vertex(_, _)
  claim if is_usable { has_open_edge(sides_of(triangles)) == fails :open_edge(_) }
  claim if fails Problem(problem)
      and problem is :open_edge(_) | :mixed_winding(_) | :branching_edge(_) {
    is_bad_edge(sides_of(triangles), problem)
  }

  vertex_count = positions.size
  check_triangles(triangles, vertex_count)
  opposites = find_opposites(triangles, vertex_count)

  // Pairing takes two cores, which leaves others free for the grades.
  var (anchors, grades) = if triangles.size < min_items_for_threads {
    (find_anchors(triangles, opposites, vertex_count), grade_edges(positions, triangles, opposites))
  } else {
    parallel.both_complete(
      () => find_anchors(triangles, opposites, vertex_count),
      () => grade_edges(positions, triangles, opposites),
    )
  }

  var (sorted, order) = OppositeTable.sorted(
    positions,
    triangles,
    take opposites,
    take anchors,
    take grades,
    corner_mask_for(triangles.size, max_grade_bits),
  )

  // A corner outside its anchor's ring could never find its vertex.
  survey = sorted.survey()
  if survey.corner_count != 3 * triangles.size {
    for vertex, degree in count_degrees(triangles, vertex_count) {
      if sorted.corners_around(u32(vertex)).count() != degree { fail :pinched_vertex(u32(vertex)) }
    }

    panic("some vertex has the missing corners")
  }

  proof rings_cover(sorted.triangles, sorted.opposites, sorted.numbering.count)
  for (vertex, corner) in survey.signposts { sorted.add_signpost(vertex, corner) }

  (sorted, order)
}

// Returns the table without its signposts.
fn OppositeTable.sorted(
  _positions: [Vec3<F32>],
  triangles: [[Vertex; 3]],
  take opposites: List<Corner>,
  take anchors: List<Corner>,
  take grades: List<Grade>,
  corner_mask: u32,
) -> (OppositeTable, Order) {
  proved require is_linked(sides_of(triangles), opposites),
    are_grades(_positions, triangles, opposites, grades)
  proved require is_pairing(triangles, anchors), has_room(corner_mask, triangles.size)
  claim are_same_triangles(result.0.triangles, triangles)
  claim result.1.sorts(triangles, result.0.triangles)
  claim are_grades(_positions, result.0.triangles, result.0.opposites, result.0.grades)

  spec all_anchors = anchors
  numbering = Numbering.new(anchors.size, vertex => anchors[vertex] != no_anchor)
  var kept = anchors
  if numbering.count < kept.size { kept.retain(anchor => anchor != no_anchor) }
  proof kept_anchors_are_in_order(all_anchors, numbering.vertices, kept)

  unsorted: ProofOnly<Unsorted> = proof_only(Unsorted { triangles, opposites, grades })
  (links, destinations) = sort_by_anchor(take opposites, kept, take grades, corner_mask)
  proof sorting_keeps_mesh(unsorted, kept, numbering.vertices, corner_mask, destinations, links)
  proof sorting_keeps_grades(_positions, unsorted, destinations)
  sorted = OppositeTable {
    links,
    corner_mask,
    signposts: [],
    numbering,
    triangles: proof_only(unsorted.sorted_triangles(destinations)),
    opposites: proof_only(unsorted.sorted_opposites(destinations)),
    grades: proof_only(unsorted.sorted_grades(destinations)),
  }

  (sorted, Order { anchors: kept, triangle_count: triangles.size, destinations })
}

const rings_per_job = 1 << 14
const rings_per_batch = 128

// The number of corners in some rings, and those of them that need a signpost.
type Survey { corner_count: Size = 0, signposts: List<(Vertex, Corner)> = [] }

fn OppositeTable.survey(self) -> Survey {
  proved require @signposts.is_empty()
  claim @is_survey(result, 0, @numbering.count)

  count = Int(@numbering.count)
  parts = parallel.filled_by(count.ceil_div(rings_per_job), job => {
    @survey_rings(u32(job * rings_per_job), u32(min((job + 1) * rings_per_job, count)))
  })

  var whole = Survey {}
  for job, part in parts {
    spec start = min(job * rings_per_job, count)

    invariant @is_survey(whole, 0, start)

    whole.corner_count += part.corner_count
    whole.signposts.extend(part.signposts)
  }

  whole
}

// A walk is its tip so far, and the tip by which it will come back to its anchor.
type Walk = (Corner, Corner)

// Goes round the rings of the paired triangles in `start..end`. The walks take turns at a step
// each, so that they wait for memory together and not one after another.
simd fn OppositeTable.survey_rings(self, start: u32, end: u32) -> Survey {
  proved require @signposts.is_empty(), start <= end <= @numbering.count
  claim @is_survey(result, start, end)

  var survey = Survey {}, walks = [(u32(0), u32(0)); rings_per_batch]
  for first in start..end by rings_per_batch {
    var unfinished = Int(min(end - first, rings_per_batch))
    spec total = ring_total(@opposites, start, first + unfinished)
    proof totals_join(@opposites, start, first, first + unfinished)
    @start_walks(first, edit walks[..unfinished])
    survey.corner_count += unfinished
    spec var passed = 1
    for step in 1..signpost_spacing {
      // Each corner of the batch's rings has been counted, or else a walk has yet to come to it.
      invariant @are_walks(walks[..unfinished], passed)
        and survey.corner_count + @corners_left(walks[..unfinished], passed) == total
      invariant passed == step
        and signpost_spacing * survey.signposts.size + passed * unfinished <= survey.corner_count

      if unfinished == 0 { break }
      survey.corner_count += unfinished
      unfinished = @step_walks(edit walks[..unfinished], proof_only(passed))
      spec passed += 1
    }

    for i, walk in walks[..unfinished] {
      invariant survey.corner_count + @corners_left(walks[i..unfinished], passed) == total
      invariant signpost_spacing * (survey.signposts.size + unfinished - i) <= survey.corner_count

      survey.corner_count += @finish_walk(walk, edit survey.signposts, proof_only(passed))
    }
  }

  survey
}

inline fn OppositeTable.start_walks(self, first: u32, edit walks: [Walk]) {
  proved require @signposts.is_empty(), first + walks.size <= @numbering.count
  claim @are_walks(walks, 1)
  claim walks.size + @corners_left(walks, 1) == ring_total(@opposites, first, first + walks.size)

  for i in 0..walks.size {
    invariant i + @corners_left(walks[..i], 1) == ring_total(@opposites, first, first + i)

    anchor = first + u32(i)
    proof walk_starts(self, anchor)
    walks[i] = (@corner_in(@links[3 * Int(anchor) + 1]), anchor | slot_bits(2))
    @prefetch(walks[i].0)
  }
}

// Takes a step of each walk, moves the unfinished ones to the front, and counts them.
inline fn OppositeTable.step_walks(self, edit walks: [Walk], passed: ProofOnly<Int>) -> Size {
  proved require @signposts.is_empty(), @are_walks(walks, passed)
  claim result <= walks.size and @are_walks(walks[..result], passed + 1)
  claim walks.size + @corners_left(walks[..result], passed + 1) == @corners_left(old walks, passed)

  var unfinished = 0
  for i in 0..walks.size {
    invariant every later in i..walks.size { walks[later] == (old walks)[later] }
    invariant i + @corners_left(walks[..unfinished], passed + 1)
      == @corners_left((old walks)[..i], passed)

    (tip, home) = walks[i]
    proof walk_steps(self, tip, home, passed)
    following = @corner_in(@links[3 * Int(triangle_of(tip)) + exits_ahead[slot_field(tip)]])
    @prefetch(following)
    walks[unfinished] = (following, home)
    unfinished += Int(following != home)
  }

  unfinished
}

// Goes round the rest of a large ring, picks the corners for its signposts, and counts them all.
inline fn OppositeTable.finish_walk(
  self,
  walk: Walk,
  edit signposts: List<(Vertex, Corner)>,
  earlier: ProofOnly<Int>,
) -> Size {
  proved require @is_walk(walk.0, walk.1, earlier), @are_signposts(signposts)
  claim earlier + result == ring_size(@opposites, 3 * triangle_of(walk.1))
    and @are_signposts(signposts)
  claim signpost_spacing * (signposts.size - (old signposts).size) < result + signpost_spacing

  anchor = triangle_of(walk.1)
  proof unfold @is_walk(walk.0, walk.1, earlier)
  proof ring_closes(@triangles, @opposites, 3 * anchor)
  var corner = next(walk.0), passed = 0
  while corner != anchor {
    invariant is_facing(corner, turns(@opposites, 3 * anchor, earlier + passed))
    invariant signposts.size == (old signposts).size + passed.ceil_div(signpost_spacing)

    if passed % signpost_spacing == 0 { signposts.push((@numbering.vertex(anchor), corner)) }
    corner = @swing(corner)
    passed += 1
  }

  passed
}

fn count_degrees(triangles: [[Vertex; 3]], vertex_count: Size) -> List<u32> {
  var degrees = List.filled(vertex_count, u32(0))
  for triangle in triangles {
    for vertex in triangle { degrees[vertex] += 1 }
  }

  degrees
}

fn OppositeTable.add_signpost(edit self, vertex: Vertex, corner: Corner) {
  proved require is_at(@triangles, corner, vertex)
  proved require signpost_spacing * (@signposts.size + 1) <= @links.size
  claim @is_same_mesh(old self) and @signposts.size == (old @signposts).size + 1

  link = @link(triangle_of(corner), slot_of(corner))
  @links[index_of(corner)] = first_signpost + u32(@signposts.size)
  @signposts.push(Signpost { vertex, link })
}
