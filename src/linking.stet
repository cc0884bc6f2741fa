// The first stage of a build, which finds each corner's opposite.
//
// An edge has two sides, one in each of its triangles. Each chunk of triangles sorts its sides by
// ranges of their lower vertex (lanes.stet), each range matches its sides from all the chunks
// (hashing.stet, or else grouping.stet), and each chunk then collects its answers
// (collecting.stet). Every job fits in a core's cache, whatever order the mesh is in.

part lanes, hashing, grouping, collecting
part proofs/lanes, proofs/hashing, proofs/grouping, proofs/collecting

import parallel
import ./checking { is_well_formed }
import ./corners {
  Corner, Edge, Vertex, edge_facing, has_slot, index_of, max_triangles, no_corner, slot_bits,
}
import ./problem { Problem }
import ./sides {
  has_open_edge, have_same_ends, is_bad_edge, is_branching, is_doubled, is_facing, is_linked,
  is_lone, is_open, is_opposite, is_unique, side_of, sides_of,
}
import ./tags {
  Tag, facing_corner, index_in_chunk, low_of, max_chunk_size, max_range_bits, pack_tag, slot_in,
  unsorted_place,
}

// How the work is cut up, which changes no answer. It has to fit in a side's tag.
pub data Grain {
  triangles_per_chunk: Int where 1 <= it <= max_chunk_size = max_chunk_size,
  range_bits: Int where 0 <= it <= max_range_bits = 13,
  ranges_per_wave: Int where 1 <= it = 64,
  probes_per_side: Size = 8,
}

// Returns the opposite of each triangle's corners in turn. An open edge is reported ahead of any
// other bad edge.
pub fn find_opposites(
  triangles: [[Vertex; 3]],
  vertex_count: Size,
  grain: Grain = Grain {},
) -> List<Corner> fails Problem {
  proved require triangles.size <= max_triangles
  proved require every triangle in triangles { is_well_formed(triangle, vertex_count) }
  spec given = sides_of(triangles)
  claim if succeeds { is_linked(given, result) }
  claim if fails Problem(problem) { is_bad_edge(given, problem) }
  claim has_open_edge(given) == fails :open_edge(_)

  var sides = Sides.new(triangles, vertex_count, grain)
  var answers = List<Corner>(), other_problem: Problem? = none
  spec plan = sides.plan
  prove every s in 0..given.size { 0 <= plan.lanes[s] / 2 < sides.range_count }

  // A range can't write to the chunks, so its answers wait in a list. Waves keep that list short.
  var first: Size = 0
  while first < sides.range_count {
    // The earlier waves had no open edge, and have their answers unless another edge was bad.
    invariant plan.is_matched_below(first, other_problem, sides.held)

    count = min(grain.ranges_per_wave, sides.range_count - first)
    spec (earlier_problem, earlier_held) = (other_problem, sides.held)
    problems = sides.match_wave(first, count, edit answers)
    for problem in problems {
      if problem is some(:open_edge(edge)) { fail :open_edge(edge) }
      other_problem = problem else other_problem
    }

    sides.store_answers(2 * first, 2 * (first + count), answers)
    proof wave_is_matched(
      plan, first, problems, answers, earlier_problem, other_problem, earlier_held, sides.held,
    )
    first += count
  }

  if other_problem is some(found) { fail found }
  sides.into_opposites()
}

// Matches `count` ranges at once, and returns each one's problem.
fn Sides.match_wave(self, first: Size, count: Size, edit answers: List<Corner>) -> List<Problem?> {
  proved require @is_laid_out(), first + count <= @range_count
  proved require every range in first..first + count { @plan.awaits(range, @held) }
  claim result.size == count
  claim every i in 0..count { @plan.is_settled_in_wave(first, i, result[i], answers) }

  var bounds: List<Int> = [0]
  for i in 0..count {
    invariant every j in 0..=i { bounds[j] == @plan.total(2 * first, 2 * (first + j)) }

    bounds.push(bounds[i] + @lane_sizes[2 * (first + i)] + @lane_sizes[2 * (first + i) + 1])
  }

  answers.grow_to(bounds[count], 0)

  // An invariant can't name the list that's being made, so the proof keeps a copy.
  spec var found: [Problem?] = []
  parallel.map_parts(edit answers, bounds, (i, edit part) => {
    // Each range is settled within its own part of the answers.
    invariant found.size == i
      and every done in 0..i { @plan.is_settled_in_wave(first, done, found[done], answers) }

    problem = @match_range(first + i, edit part)
    spec found = found + [problem]
    problem
  })
}

fn Sides.match_range(self, range: Size, edit answers: [Corner]) -> Problem? {
  proved require @is_laid_out(), range < @range_count, @plan.awaits(range, @held)
  proved require answers.size == @plan.count(2 * range) + @plan.count(2 * range + 1)
  claim @plan.is_settled(range, result, answers)

  if @match_by_hashing(range, edit answers) { none } else { @match_by_sorting(range, edit answers) }
}
