// Sorts each chunk's sides into lanes, and reads a lane back a chunk at a time.

part of linking

// A chunk's sides of one lane are at `start..end` in it, and their answers go at `place` in the
// lane's.
type Run { start: u32, end: u32, place: u32 }

// Each range has two lanes, for the sides that rise to their higher vertex and for those that fall.
type Sides {
  grain: Grain,
  range_count: Size,
  tags: List<Tag>,
  highs: List<u32>,  // Each side's higher vertex, and then its opposite once it has been matched.
  runs: List<List<Run>>,  // For each chunk, those of all its lanes.
  lane_sizes: List<Int>,
  plan: ProofOnly<Plan>,
  held: ProofOnly<List<u32>>,  // What `highs` has for each side, in the sides' own order.
}

inline fn lane_of(from: Vertex, to: Vertex, range_bits: Int) -> Int {
  2 * Int(min(from, to) >> range_bits) + Int(from > to)
}

fn Sides.new(triangles: [[Vertex; 3]], vertex_count: Size, grain: Grain) -> Sides {
  proved require triangles.size <= max_triangles
  claim result.is_laid_out() and result.plan.sides == sides_of(triangles)
  claim result.held == result.plan.highs and result.grain == grain
  claim result.range_count == vertex_count.ceil_div(1 << grain.range_bits)

  range_count = vertex_count.ceil_div(1 << grain.range_bits)
  (size, lanes) = (grain.triangles_per_chunk, 2 * range_count)
  plan = make_plan(triangles, grain)
  var tags = List.filled(3 * triangles.size, u32(0))
  var highs = List.filled(3 * triangles.size, u32(0))
  var runs = List.filled(triangles.size.ceil_div(size), List<Run>())
  parallel.each_index(runs.size, k => {
    invariant every done in 0..k {
      runs[done].size == lanes and plan.is_chunk_sorted(done, runs[done], tags, highs, plan.highs)
    }

    proof chunk_has_its_sides(triangles, grain, k)
    runs[k] = sort_sides(
      triangles.chunk_up_to(k, size),
      grain.range_bits,
      lanes,
      edit tags.chunk_up_to(k, 3 * size),
      edit highs.chunk_up_to(k, 3 * size),
      plan,
      first_side(plan, k),
    )
    prove plan.is_chunk_sorted(k, runs[k], tags, highs, plan.highs)
    prove every done in 0..k {
      plan.is_chunk_sorted(done, runs[done], tags, highs, plan.highs)
    }
  })

  lane_sizes = place_runs(edit runs, lanes, plan)
  prove every k in 0..runs.size { plan.is_chunk_sorted(k, runs[k], tags, highs, plan.highs) }

  Sides { grain, range_count, tags, highs, runs, lane_sizes, plan, held: highs_in(plan) }
}

// Gives each run its place in its lane, and returns the lanes' sizes.
fn place_runs(edit runs: [List<Run>], lanes: Size, plan: ProofOnly<Plan>) -> List<Int> {
  proved require plan.is_valid() and plan.starts.size == runs.size + 1
  proved require every k in 0..runs.size {
    runs[k].size == lanes and plan.has_runs(plan.starts[k], plan.starts[k + 1], runs[k])
  }

  claim result.size == lanes
  claim every lane in 0..lanes { result[lane] == rank(plan.lanes, lane, plan.sides.size) }
  claim every k in 0..runs.size {
    have_same_bounds(runs[k], (old runs)[k]) and plan.has_places(k, runs[k])
  }

  var lane_sizes = List.filled(lanes, 0)
  for k, edit chunk in runs {
    for lane, edit run in chunk {
      invariant every done in 0..lane {
        chunk[done].place == rank(plan.lanes, done, plan.starts[k])
      }

      invariant every each in 0..lanes {
        lane_sizes[each] == rank(plan.lanes, each, plan.starts[if each < lane { k + 1 } else { k }])
      }

      run.place = u32(lane_sizes[lane])
      lane_sizes[lane] += run.end - run.start
    }
  }

  lane_sizes
}

// A counting sort of one chunk's sides, by their lanes. The chunk starts at side `first`.
simd fn sort_sides(
  triangles: [[Vertex; 3]],
  range_bits: Int,
  lanes: Size,
  edit tags: [Tag],
  edit highs: [u32],
  plan: ProofOnly<Plan>,
  first: ProofOnly<Int>,
) -> List<Run> {
  require 0 <= range_bits <= max_range_bits,
    tags.size == highs.size,
    triangles.size <= max_chunk_size
  spec end = first + 3 * triangles.size
  proved require plan.is_valid(), plan.range_bits == range_bits, tags.size == 3 * triangles.size
  proved require plan.has_chunk(first, triangles)
  claim result.size == lanes and plan.has_runs(first, end, result)
  claim plan.is_filled(first, end, result, tags, highs)

  var runs = List.filled(lanes, Run { start: 0, end: 0, place: 0 })
  var cursors = List.filled(lanes, 0)
  for index, [a, b, c] in triangles {
    invariant cursors.sum() == 3 * index
    invariant every lane in 0..cursors.size {
      cursors[lane] == rank(plan.lanes, lane, first + 3 * index) - rank(plan.lanes, lane, first)
    }

    proof rank_steps(plan.lanes, first + 3 * index + 1)
    cursors[lane_of(b, c, range_bits)] += 1
    cursors[lane_of(c, a, range_bits)] += 1
    cursors[lane_of(a, b, range_bits)] += 1
  }

  spec counts = cursors
  prove every count in counts { count >= 0 }
  var total = 0
  for lane, edit cursor in cursors {
    invariant total == counts[..lane].sum() and total >= 0
    invariant every done in 0..lane {
      cursors[done] == runs[done].start
        and runs[done].start + counts[done] == runs[done].end
        and runs[done].end <= total
    }

    invariant every later in 0..lane {
      every done in 0..later { runs[done].end <= runs[later].start }
    }

    runs[lane] = Run { start: u32(total), end: u32(total + cursor), place: 0 }
    total += replace(edit cursor, total)
  }

  prove plan.has_runs(first, end, runs)
  low_mask = (u32(1) << range_bits) - 1
  for index, triangle in triangles {
    invariant plan.has_cursors(first, first + 3 * index, runs, cursors)

    for slot in 0..3 {
      spec s = first + 3 * index + slot

      invariant plan.is_filled(first, s, runs, tags, highs)
      invariant plan.has_cursors(first, s, runs, cursors)

      (from, to) = (triangle[(slot + 1) % 3], triangle[(slot + 2) % 3])
      prove plan.sides[s] == Edge { from, to }
      proof rank_steps(plan.lanes, s)
      edit cursor = cursors[lane_of(from, to, range_bits)]
      at = cursor
      cursor = at + 1
      prove at == plan.spot(first, runs, s)
      tags[at] = pack_tag(min(from, to) & low_mask, u32(index), u32(slot))
      highs[at] = max(from, to)
    }
  }

  runs
}

// A run's sides, with the first triangle of their chunk and their place in their lane.
type Batch { tags: [Tag], highs: [u32], first_triangle: u32, place: Int }

// Returns a chunk's sides of one lane, and starts to load the next chunk's.
inline fn Sides.batch(self, chunk: Size, lane: Size) -> Batch {
  proved require @is_laid_out(), chunk < @runs.size, lane < @lane_sizes.size
  proved require @plan.awaits(lane / 2, @held)
  claim result.place == rank(@plan.lanes, lane, @plan.starts[chunk])
  claim result.place + result.tags.size == rank(@plan.lanes, lane, @plan.starts[chunk + 1])
  claim result.place + result.tags.size <= @plan.count(lane)
    and result.highs.size == result.tags.size
  claim every i in 0..result.tags.size {
    @plan.describes(
      @plan.member(lane, result.place + i),
      result.tags[i],
      result.highs[i],
      result.first_triangle,
    )
  }

  size = @grain.triangles_per_chunk
  if chunk + 1 < @runs.size {
    upcoming = @runs[chunk + 1][lane]
    for at in upcoming.start..min(upcoming.end, upcoming.start + 256) by 16 {
      @tags.prefetch(3 * size * (chunk + 1) + at)
      @highs.prefetch(3 * size * (chunk + 1) + at)
    }
  }

  (Run { start, end, place }, first) = (@runs[chunk][lane], 3 * size * chunk)
  Batch {
    tags: @tags[first + start..first + end],
    highs: @highs[first + start..first + end],
    first_triangle: u32(chunk * size),
    place,
  }
}
