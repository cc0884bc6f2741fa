// The slow way to match a range's sides, for when hashing gives up. Sorting them brings each edge's
// sides together, which also shows what's wrong with a bad one.

part of linking

type Side { edge: Edge, corner: Corner, place: Size }

// Returns the range's lowest open edge, or else the problem with its highest bad edge.
fn Sides.match_by_sorting(self, range: Size, edit answers: [Corner]) -> Problem? {
  proved require @is_laid_out(), range < @range_count, @plan.awaits(range, @held)
  proved require answers.size == @plan.count(2 * range) + @plan.count(2 * range + 1)
  claim @plan.is_settled(range, result, answers)

  var listed = @list_range(range)
  spec unsorted = listed
  listed.sort_by(side => (ends_of(side.edge), side.corner.rotate_left(2)))
  proof sorting_keeps_list(@plan, range, unsorted, listed)

  var problem: Problem? = none, start: Size = 0
  while start < listed.size {
    invariant @plan.is_matched_up_to(listed, start, problem, answers)

    var end = start + 1
    while end < listed.size and ends_of(listed[end].edge) == ends_of(listed[start].edge) {
      end += 1
    }

    proof judge_group(@plan, range, listed, start, end)
    first = listed[start]
    if end == start + 1 { return Problem.open_edge(first.edge) }
    second = listed[start + 1]
    if first.edge == second.edge { problem = :mixed_winding(first.edge) }
    if end > start + 2 { problem = :branching_edge(first.edge) }
    answers[first.place] = second.corner
    answers[second.place] = first.corner
    start = end
  }

  proof list_settles_range(@plan, range, listed, problem, answers)
  problem
}

// Lists a range's sides, in the order of their answers.
fn Sides.list_range(self, range: Size) -> List<Side> {
  proved require @is_laid_out(), range < @range_count, @plan.awaits(range, @held)
  claim result.size == @plan.count(2 * range) + @plan.count(2 * range + 1)
  claim every j, side in result { side.place == j and @plan.lists(range, side) }

  var listed = List<Side>()
  for lane in 2 * range..2 * range + 2 {
    spec earlier = if lane > 2 * range { @plan.count(2 * range) } else { 0 }

    invariant listed.size
      == earlier + if lane > 2 * range + 1 { @plan.count(2 * range + 1) } else { 0 }
    invariant every j, side in listed { side.place == j and @plan.lists(range, side) }

    for chunk in 0..@runs.size {
      invariant listed.size == earlier + rank(@plan.lanes, lane, @plan.starts[chunk])

      batch = @batch(chunk, lane)
      for i, tag in batch.tags {
        proof key_names_side(
          @plan,
          @plan.member(lane, batch.place + i),
          low_of(tag),
          batch.highs[i],
        )
        (low, high) = (u32(range << @grain.range_bits) + low_of(tag), batch.highs[i])
        edge = if lane % 2 == 0 {
          Edge { from: low, to: high }
        } else {
          Edge { from: high, to: low }
        }

        corner = facing_corner(tag, batch.first_triangle)
        listed.push(Side { edge, corner, place: listed.size })
      }
    }
  }

  listed
}

fn ends_of(edge: Edge) -> (Vertex, Vertex) { (min(edge.from, edge.to), max(edge.from, edge.to)) }
