// How the ranges' answers get back to their sides.

part of linking

// How many sides these lanes have.
spec fn Plan.total(self, first_lane: Int, end_lane: Int) -> Int {
  opaque

  decreases end_lane - first_lane
  claim result >= 0

  if end_lane <= first_lane { 0 } else { @total(first_lane, end_lane - 1) + @count(end_lane - 1) }
}

spec fn Plan.is_settled_in_wave(
  self,
  first: Int,
  i: Int,
  problem: Problem?,
  answers: [Corner],
) -> Bool {
  (start, end) = (@total(2 * first, 2 * (first + i)), @total(2 * first, 2 * (first + i + 1)))
  start <= end <= answers.size and @is_settled(first + i, problem, answers[start..end])
}

// What the sides hold once these lanes have their answers.
spec fn Plan.stored(self, held: [u32], first_lane: Int, end_lane: Int, answers: [Corner]) -> [u32] {
  opaque

  claim result.size == held.size
  claim every s in 0..held.size {
    result[s] == (@answer(s, first_lane, end_lane, answers) else held[s])
  }

  range_list(0, held.size).map(s => @answer(s, first_lane, end_lane, answers) else held[s])
}

spec fn Plan.answer(self, s: Int, first_lane: Int, end_lane: Int, answers: [Corner]) -> Corner? {
  lane = try @lanes.get(s)
  if first_lane <= lane < end_lane {
    answers.get(@total(first_lane, lane) + rank(@lanes, lane, s))
  } else {
    none
  }
}

fn after_storing(
  plan: ProofOnly<Plan>,
  held: ProofOnly<List<u32>>,
  first_lane: Int,
  end_lane: Int,
  answers: [Corner],
) -> ProofOnly<List<u32>> {
  proof_only(plan.stored(held, first_lane, end_lane, answers))
}

spec fn Plan.holds(self, first: Int, end: Int, runs: [Run], highs: [u32], held: [u32]) -> Bool {
  0 <= first and end <= held.size and every s in first..end {
    0 <= @spot(first, runs, s) < highs.size and highs[@spot(first, runs, s)] == held[s]
  }
}

// The ranges below `end` have no open edge, and have their answers unless there's a problem.
spec fn Plan.is_matched_below(self, end: Int, problem: Problem?, held: [u32]) -> Bool {
  held.size == @lanes.size == @highs.size
    and (if problem is some(found) { is_bad_edge(@sides, found) and found is not :open_edge(_) })
    and every s in 0..held.size {
      if @lanes[s] / 2 >= end {
        held[s] == @highs[s]
      } else {
        not is_lone(@sides, s) and (problem is not none or is_opposite(@sides, s, held[s]))
      }
    }
}

proof fn wave_is_matched(
  plan: Plan,
  first: Int,
  problems: [Problem?],
  answers: [Corner],
  earlier_problem: Problem?,
  problem: Problem?,
  earlier_held: [u32],
  held: [u32],
) {
  require plan.is_valid(), first >= 0, plan.is_matched_below(first, earlier_problem, earlier_held)
  require every i, each in problems {
    plan.is_settled_in_wave(first, i, each, answers) and each is not some(:open_edge(_))
  }

  require problem is none or problem == earlier_problem or problems.has(problem)
  require if problem is none {
    earlier_problem is none and every each in problems { each is none }
  }

  require held == plan.stored(earlier_held, 2 * first, 2 * (first + problems.size), answers)
  claim plan.is_matched_below(first + problems.size, problem, held)

  prove every s in 0..held.size {
    if first <= plan.lanes[s] / 2 < first + problems.size {
      not is_lone(plan.sides, s) and (problem is not none or is_opposite(plan.sides, s, held[s]))
    }
  } by {
    i = plan.lanes[s] / 2 - first
    prove plan.is_settled_in_wave(first, i, problems[i], answers)
  }
}

// Each answer has the tag of the place where it's wanted, and each place has an answer.
spec fn is_shuffle(tags: [Tag], answers: [Corner], wanted: [Corner]) -> Bool {
  tags.size == answers.size == wanted.size
    and (every i, tag in tags {
      slot_in(tag) < 3
        and index_in_chunk(tag) < wanted.size
        and answers[i] == wanted[index_in_chunk(tag)]
    })
    and every place in 0..wanted.size {
      any tag in tags { index_in_chunk(tag) == place }
    }
}

spec fn Plan.spots(self, first: Int, end: Int, runs: [Run]) -> [Int] {
  opaque

  decreases end - first
  claim result.size == max(end - first, 0)
  claim every i, spot in result { spot == @spot(first, runs, first + i) }

  if end <= first { [] } else { @spots(first, end - 1, runs) + [@spot(first, runs, end - 1)] }
}

// A chunk has as many spots as sides, so none is left empty.
proof fn tags_are_a_shuffle(
  plan: Plan,
  k: Int,
  runs: [Run],
  tags: [Tag],
  highs: [u32],
  held: [u32],
) {
  require plan.is_chunk_sorted(k, runs, tags, highs, held)

  spec (first, end) = (plan.starts[k], plan.starts[k + 1])
  claim is_shuffle(tags[first..end], highs[first..end], held[first..end])

  spots = plan.spots(first, end, runs)
  pigeonhole_in_range(spots, spot => spot, 0, end - first)
  prove every place in 0..end - first {
    any tag in tags[first..end] { index_in_chunk(tag) == place }
  }
}

fn held_by(held: ProofOnly<List<u32>>, start: Size, size: Size) -> ProofOnly<List<u32>> {
  claim if start + size <= held.size { result == held[start..start + size] }

  proof_only(if start + size <= held.size { held[start..start + size] } else { [] })
}

// The chunks that start before `offset` hold their new values, and the rest their old ones.
spec fn Plan.is_stored_below(
  self,
  offset: Int,
  runs: [List<Run>],
  tags: [Tag],
  highs: [u32],
  held: [u32],
  stored: [u32],
) -> Bool {
  runs.size < @starts.size and every k in 0..runs.size {
    if @starts[k] < offset {
      @is_chunk_sorted(k, runs[k], tags, highs, stored)
    } else {
      @is_chunk_sorted(k, runs[k], tags, highs, held)
    }
  }
}

proof fn chunk_is_stored(
  plan: Plan,
  runs: [List<Run>],
  tags: [Tag],
  before: [u32],
  highs: [u32],
  held: [u32],
  stored: [u32],
  chunk: Int,
) {
  require plan.is_valid(), 0 <= chunk < runs.size, plan.starts.size == runs.size + 1

  spec first = plan.starts[chunk]
  spec end = plan.starts[chunk + 1]

  require plan.is_stored_below(first, runs, tags, before, held, stored)
  require highs.size == before.size == stored.size, first <= end <= highs.size
  require every at in 0..highs.size { first <= at < end or highs[at] == before[at] }
  require plan.holds(first, end, runs[chunk], highs[first..end], stored)

  claim plan.is_stored_below(first + 3 * plan.chunk_size, runs, tags, highs, held, stored)

  chunk_starts(plan, chunk)
  prove plan.is_chunk_sorted(chunk, runs[chunk], tags, highs, stored)
  prove every k in 0..chunk {
    plan.starts[k] < first and plan.is_chunk_sorted(k, runs[k], tags, highs, stored)
  } by {
    chunk_starts(plan, k)
    prove plan.is_chunk_sorted(k, runs[k], tags, before, stored)
  }

  prove every k in chunk + 1..runs.size {
    plan.starts[k] >= first + 3 * plan.chunk_size
      and plan.is_chunk_sorted(k, runs[k], tags, highs, held)
  } by {
    chunk_starts(plan, k)
    prove plan.is_chunk_sorted(k, runs[k], tags, before, held)
  }
}
