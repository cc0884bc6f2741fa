// How the sides are laid out while they're matched.

part of linking

// All that decides a layout. The first three lists have an item for each side, and `starts` has
// each chunk's first side, and then their number.
spec data Plan {
  sides: List<Edge>,
  lanes: List<Int>,
  highs: List<u32>,
  starts: List<Int>,
  range_bits: Int,
  chunk_size: Int,
}

spec fn plan_for(triangles: [[Vertex; 3]], grain: Grain) -> Plan {
  opaque

  require triangles.size <= max_triangles
  claim result.is_valid() and result.sides == sides_of(triangles)
  claim result.range_bits == grain.range_bits and result.chunk_size == grain.triangles_per_chunk
  claim result.starts.size == triangles.size.ceil_div(grain.triangles_per_chunk) + 1

  (sides, size) = (sides_of(triangles), grain.triangles_per_chunk)
  Plan {
    sides,
    lanes: sides.map(side => lane_for(side, grain.range_bits)),
    highs: sides.map(side => max(side.from, side.to)),
    starts: range_list(0, triangles.size.ceil_div(size) + 1)
      .map(k => min(3 * size * k, sides.size)),
    range_bits: grain.range_bits,
    chunk_size: size,
  }
}

spec fn lane_for(side: Edge, range_bits: Int) -> Int {
  require 0 <= range_bits <= max_range_bits

  2 * Int(min(side.from, side.to) >> range_bits) + Int(side.from > side.to)
}

spec fn Plan.is_valid(self) -> Bool {
  0 <= @range_bits <= max_range_bits
    and 1 <= @chunk_size <= max_chunk_size
    and @lanes.size == @highs.size == @sides.size
    and @sides.size <= 3 * max_triangles
    and @starts.size > 0
    and @starts[0] == 0
    and @starts[@starts.size - 1] == @sides.size
    and (every k in 0..@starts.size { 0 <= @starts[k] <= @sides.size })
    and @has_starts()
    and @has_lanes()
}

spec fn Plan.has_starts(self) -> Bool {
  opaque
  every k in 0..@starts.size - 1 {
    @starts[k] == 3 * @chunk_size * k
      and @starts[k + 1] == min(@starts[k] + 3 * @chunk_size, @sides.size)
      and @starts[k] < @sides.size
  }
}

spec fn Plan.has_lanes(self) -> Bool {
  0 <= @range_bits <= max_range_bits
    and @lanes.size == @highs.size == @sides.size
    and every s in 0..@sides.size {
      @lanes[s] == lane_for(@sides[s], @range_bits)
        and @highs[s] == max(@sides[s].from, @sides[s].to)
    }
}

proof fn chunk_starts(plan: Plan, k: Int) {
  require plan.is_valid(), 0 <= k < plan.starts.size - 1
  claim plan.starts[k] == 3 * plan.chunk_size * k and plan.starts[k] < plan.sides.size
  claim plan.starts[k + 1] == min(plan.starts[k] + 3 * plan.chunk_size, plan.sides.size)
  claim every earlier in 0..k { plan.starts[earlier + 1] <= plan.starts[k] }
}

// These make proof-only values for functions that can't, because they have steps in closures.
fn make_plan(triangles: [[Vertex; 3]], grain: Grain) -> ProofOnly<Plan> {
  proved require triangles.size <= max_triangles
  claim result == plan_for(triangles, grain)

  proof_only(plan_for(triangles, grain))
}

fn highs_in(plan: ProofOnly<Plan>) -> ProofOnly<List<u32>> { proof_only(plan.highs) }

fn first_side(plan: ProofOnly<Plan>, k: Int) -> ProofOnly<Int> {
  claim if plan.is_valid() and 0 <= k < plan.starts.size { result == plan.starts[k] }

  proof_only(if plan.is_valid() and 0 <= k < plan.starts.size { plan.starts[k] } else { 0 })
}

proof fn chunk_has_its_sides(triangles: [[Vertex; 3]], grain: Grain, k: Int) {
  spec size = grain.triangles_per_chunk

  require triangles.size <= max_triangles, 0 <= k < triangles.size.ceil_div(size)

  spec plan = plan_for(triangles, grain)
  spec chunk = triangles[k * size..min(k * size + size, triangles.size)]
  claim plan.has_chunk(plan.starts[k], chunk)
  claim plan.starts[k] == k * (3 * size) and plan.starts[k + 1] == plan.starts[k] + 3 * chunk.size
  claim every earlier in 0..k { plan.starts[earlier + 1] <= plan.starts[k] }
}

// How many of the sides before `end` are in this lane.
spec fn rank(lanes: [Int], lane: Int, end: Int) -> Int {
  opaque

  decreases end
  claim 0 <= result <= max(end, 0)

  if end <= 0 { return 0 }
  rank(lanes, lane, end - 1) + Int(end <= lanes.size and lanes[end - 1] == lane)
}

proof fn rank_steps(lanes: [Int], s: Int) {
  require 0 <= s < lanes.size
  claim every lane: Int {
    rank(lanes, lane, s + 1) == rank(lanes, lane, s) + Int(lanes[s] == lane)
  }
}

proof fn rank_grows(lanes: [Int], lane: Int, start: Int, end: Int) {
  require 0 <= start <= end <= lanes.size

  about rank(lanes, lane, start), rank(lanes, lane, end)

  decreases end

  claim rank(lanes, lane, start) <= rank(lanes, lane, end)
  claim if start < end and lanes[start] == lane {
    rank(lanes, lane, start) < rank(lanes, lane, end)
  }

  if start < end { rank_grows(lanes, lane, start, end - 1) }
}

// Says that this is the tag of side s, in the chunk that starts at side `first`.
spec fn Plan.has_tag(self, first: Int, s: Int, tag: Tag) -> Bool {
  0 <= s < @sides.size
    and 0 <= @range_bits <= max_range_bits
    and slot_in(tag) < 3
    and first + index_in_chunk(tag) == s
    and low_of(tag) == min(@sides[s].from, @sides[s].to) & ((u32(1) << @range_bits) - 1)
}

// The runs of the chunk from side `first` have room for its lanes, one after another.
spec fn Plan.has_runs(self, first: Int, end: Int, runs: [Run]) -> Bool {
  (every lane in 0..runs.size {
    runs[lane].end - runs[lane].start == rank(@lanes, lane, end) - rank(@lanes, lane, first)
      and runs[lane].start <= runs[lane].end <= end - first
  })
    and every later in 0..runs.size {
      every lane in 0..later { runs[lane].end <= runs[later].start }
    }
}

// Where side s goes in its chunk.
spec fn Plan.spot(self, first: Int, runs: [Run], s: Int) -> Int {
  if not (0 <= s < @lanes.size and 0 <= @lanes[s] < runs.size) { return -1 }
  runs[@lanes[s]].start + rank(@lanes, @lanes[s], s) - rank(@lanes, @lanes[s], first)
}

// The chunk's sides before `end` are in their spots.
spec fn Plan.is_filled(self, first: Int, end: Int, runs: [Run], tags: [Tag], highs: [u32]) -> Bool {
  tags.size == highs.size and 0 <= first and end <= @highs.size and every s in first..end {
    0 <= @spot(first, runs, s) < tags.size
      and @has_tag(first, s, tags[@spot(first, runs, s)])
      and highs[@spot(first, runs, s)] == @highs[s]
  }
}

spec fn Plan.has_chunk(self, first: Int, triangles: [[Vertex; 3]]) -> Bool {
  0 <= first and first + 3 * triangles.size <= @sides.size and every t in 0..triangles.size {
    @sides[first + 3 * t] == Edge { from: triangles[t][1], to: triangles[t][2] }
      and @sides[first + 3 * t + 1] == Edge { from: triangles[t][2], to: triangles[t][0] }
      and @sides[first + 3 * t + 2] == Edge { from: triangles[t][0], to: triangles[t][1] }
  }
}

spec fn Plan.has_cursors(self, first: Int, s: Int, runs: [Run], cursors: [Int]) -> Bool {
  cursors.size == runs.size and every lane in 0..runs.size {
    cursors[lane] == runs[lane].start + rank(@lanes, lane, s) - rank(@lanes, lane, first)
  }
}

// Each side of chunk k has its tag and its value in its spot.
spec fn Plan.is_chunk_sorted(
  self,
  k: Int,
  runs: [Run],
  tags: [Tag],
  highs: [u32],
  held: [u32],
) -> Bool {
  if not (0 <= k < @starts.size - 1) { return false }
  (first, end) = (@starts[k], @starts[k + 1])
  0 <= first <= end <= tags.size
    and tags.size == highs.size == held.size
    and @has_runs(first, end, runs)
    and every s in first..end {
      0 <= @spot(first, runs, s) < end - first
        and @has_tag(first, s, tags[first + @spot(first, runs, s)])
        and highs[first + @spot(first, runs, s)] == held[s]
    }
}

spec fn Plan.has_places(self, k: Int, runs: [Run]) -> Bool {
  0 <= k < @starts.size
    and every lane in 0..runs.size { runs[lane].place == rank(@lanes, lane, @starts[k]) }
}

spec fn have_same_bounds(a: [Run], b: [Run]) -> Bool {
  a.size == b.size and every lane in 0..a.size {
    a[lane].start == b[lane].start and a[lane].end == b[lane].end
  }
}

spec fn Sides.is_laid_out(self) -> Bool {
  @plan.is_valid()
    and @plan.range_bits == @grain.range_bits
    and @plan.chunk_size == @grain.triangles_per_chunk
    and @plan.starts.size == @runs.size + 1
    and @tags.size == @highs.size == @held.size == @plan.sides.size
    and @lane_sizes.size == 2 * @range_count
    and (every lane in 0..@lane_sizes.size {
      @lane_sizes[lane] == rank(@plan.lanes, lane, @plan.sides.size)
    })
    and every k in 0..@runs.size {
      @runs[k].size == @lane_sizes.size
        and @plan.has_places(k, @runs[k])
        and @plan.is_chunk_sorted(k, @runs[k], @tags, @highs, @held)
    }
}

spec fn Plan.count(self, lane: Int) -> Int { rank(@lanes, lane, @sides.size) }

// The side that has this place in its lane, among those before `end`.
spec fn nth(lanes: [Int], lane: Int, place: Int, end: Int) -> Int {
  opaque

  decreases end
  claim if 0 <= place < rank(lanes, lane, end) {
    0 <= result < min(end, lanes.size)
      and lanes[result] == lane
      and rank(lanes, lane, result) == place
  }

  if end <= 0 { return 0 }
  if place < rank(lanes, lane, end - 1) { nth(lanes, lane, place, end - 1) } else { end - 1 }
}

spec fn Plan.member(self, lane: Int, place: Int) -> Int { nth(@lanes, lane, place, @sides.size) }

proof fn side_is_member(plan: Plan, s: Int) {
  require plan.is_valid(), 0 <= s < plan.sides.size

  spec lane = plan.lanes[s]
  claim rank(plan.lanes, lane, s) < plan.count(lane)
  claim plan.member(lane, rank(plan.lanes, lane, s)) == s
}

// The range's sides still hold their higher vertices.
spec fn Plan.awaits(self, range: Int, held: [u32]) -> Bool {
  held.size == @lanes.size == @highs.size and every s in 0..held.size {
    if @lanes[s] / 2 == range { held[s] == @highs[s] }
  }
}

// Within a range, these two numbers say which edge a side is on.
spec fn Plan.has_key(self, s: Int, low: u32, high: u32) -> Bool {
  0 <= s < @sides.size
    and 0 <= @range_bits <= max_range_bits
    and low == min(@sides[s].from, @sides[s].to) & ((u32(1) << @range_bits) - 1)
    and high == max(@sides[s].from, @sides[s].to)
}

// A side's lane and key say what it is.
proof fn key_names_side(plan: Plan, s: Int, low: u32, high: u32) {
  require plan.is_valid(), plan.has_key(s, low, high)

  spec lowest = ((plan.lanes[s] / 2) << plan.range_bits) + low
  claim if plan.lanes[s] % 2 == 0 {
    plan.sides[s].from == lowest and plan.sides[s].to == high
  } else {
    plan.sides[s].from == high and plan.sides[s].to == lowest
  }
}

spec fn Plan.describes(self, s: Int, tag: Tag, high: u32, first_triangle: u32) -> Bool {
  @has_key(s, low_of(tag), high)
    and s < 3 * max_triangles
    and slot_in(tag) < 3
    and 3 * first_triangle + index_in_chunk(tag) == s
}

// Where a side's answer goes among its range's.
spec fn Plan.place(self, s: Int) -> Int {
  lane = @lanes.get(s) else return -1
  rank(@lanes, lane, s) + if lane % 2 == 1 { @count(lane - 1) } else { 0 }
}

spec fn Plan.is_answered(self, range: Int, answers: [Corner]) -> Bool {
  every s in 0..@lanes.size {
    if @lanes[s] / 2 == range {
      0 <= @place(s) < answers.size and is_opposite(@sides, s, answers[@place(s)])
    }
  }
}
