// Takes the ranges' answers back to the chunks, and puts them in the order of their corners.

part of linking

// Replaces the higher vertices of some lanes' sides with their answers.
fn Sides.store_answers(edit self, first_lane: Size, end_lane: Size, answers: [Corner]) {
  proved require @is_laid_out(), first_lane <= end_lane <= @lane_sizes.size
  claim @is_laid_out() and @plan == old @plan and @range_count == old @range_count
  claim @held == @plan.stored(old @held, first_lane, end_lane, answers)

  size = 3 * @grain.triangles_per_chunk
  (runs, lane_sizes, plan, held) = (@runs[..], @lane_sizes[..], @plan, @held)
  @held = after_storing(plan, held, first_lane, end_lane, answers)
  spec (tags, stored) = (@tags, @held)
  @highs.parallel_chunks(size, (offset, edit highs) => {
    invariant plan.is_stored_below(offset, runs, tags, @highs, held, stored)

    spec before = @highs
    chunk = offset / size
    proof chunk_starts(plan, chunk)
    prove plan.starts[chunk] == offset and plan.starts[chunk + 1] == offset + highs.size
    prove plan.holds(offset, offset + highs.size, runs[chunk], highs, held)
    store_chunk(
      edit highs,
      runs[chunk],
      lane_sizes,
      first_lane,
      end_lane,
      answers,
      plan,
      chunk,
      held,
    )

    // This step keeps the search short, since an importer doesn't get the saved proofs.
    proof chunk_is_stored(plan, runs, tags, before, @highs, held, stored, chunk)
  })
}

inline fn store_chunk(
  edit highs: [u32],
  runs: [Run],
  lane_sizes: [Int],
  first_lane: Size,
  end_lane: Size,
  answers: [Corner],
  plan: ProofOnly<Plan>,
  _chunk: Int,
  held: ProofOnly<List<u32>>,
) {
  proved require plan.is_valid(), 0 <= _chunk < plan.starts.size - 1, held.size == plan.sides.size
  spec first = plan.starts[_chunk]
  spec last = plan.starts[_chunk + 1]
  proved require plan.has_runs(first, last, runs), plan.has_places(_chunk, runs)
  proved require first_lane <= end_lane <= runs.size, lane_sizes.size == runs.size
  proved require every lane in 0..runs.size { lane_sizes[lane] == plan.count(lane) }
  claim if plan.holds(first, last, runs, old highs, held) {
    plan.holds(first, last, runs, highs, plan.stored(held, first_lane, end_lane, answers))
  }

  var lane_start = 0
  for lane in first_lane..end_lane {
    invariant lane_start == plan.total(first_lane, lane)
    invariant if plan.holds(first, last, runs, old highs, held) {
      plan.holds(first, last, runs, highs, plan.stored(held, first_lane, lane, answers))
    }

    Run { start, end, place } = runs[lane]
    highs[start..end].copy_from(answers[lane_start + place..][..end - start])
    lane_start += lane_sizes[lane]
  }
}

// Puts each chunk's answers back in the order of its corners, over its tags.
fn Sides.into_opposites(take self) -> List<Corner> {
  proved require @is_laid_out()
  claim result == old @held

  spec all = self
  Sides { grain, tags, highs, held, .. } = take self
  var opposites = tags
  opposites.parallel_chunks(3 * grain.triangles_per_chunk, (start, edit chunk) => {
    invariant every s in 0..opposites.size {
      opposites[s] == if s < start { all.held[s] } else { all.tags[s] }
    }

    spec k = start / (3 * grain.triangles_per_chunk)
    proof chunk_starts(all.plan, k)
    prove all.plan.starts[k] == start and all.plan.starts[k + 1] == start + chunk.size
    answers = highs[start..start + chunk.size]
    proof tags_are_a_shuffle(all.plan, k, all.runs[k], all.tags, all.highs, all.held)
    unshuffle(edit chunk, answers, held_by(held, start, chunk.size))
  })

  opposites
}

inline fn unshuffle(edit chunk: [Tag], answers: [Corner], wanted: ProofOnly<List<Corner>>) {
  claim if is_shuffle(old chunk, answers, wanted) { chunk == wanted }

  for i, tag in copy chunk {
    invariant if is_shuffle(old chunk, answers, wanted) {
      every done in 0..i { chunk[index_in_chunk((old chunk)[done])] == answers[done] }
    }

    chunk[unsorted_place(tag)] = answers[i]
  }
}
