// The first stage of a build, which finds each corner's opposite.
//
// An edge has two sides, one in each of its triangles. Each chunk of triangles sorts its sides by
// ranges of their lower vertex, each range matches its sides from all the chunks, and each chunk
// then collects its answers. Every job fits in a core's cache, whatever order the mesh is in.

part proofs/linking, proofs/matching, proofs/grouping, proofs/collecting

import parallel
import ./checking { is_well_formed }
import ./corners { Corner, Edge, Vertex, edge_facing, index_of, max_triangles }
import ./problem { Problem }
import ./sides {
  has_open_edge, have_same_ends, is_bad_edge, is_branching, is_doubled, is_facing, is_linked,
  is_lone, is_open, is_opposite, is_unique, side_of, sides_of,
}

// How the work is cut up, which changes no answer. The limits are those of a side's tag.
pub data Grain {
  triangles_per_chunk: Int where 1 <= it <= 1 << 16 = 1 << 16,
  range_bits: Int where 0 <= it <= 14 = 13,
  ranges_per_wave: Int where 1 <= it = 64,
  probes_per_side: Size = 8,
}

// Returns the opposite of each triangle's corners in turn. An open edge is reported ahead of any
// other bad edge.
pub fn find_opposites(
  triangles: [[Vertex; 3]],
  vertex_count: Size,
  grain: Grain = Grain {},
) -> List<Corner> fails Problem {
  proved require triangles.size <= max_triangles
  proved require every triangle in triangles { is_well_formed(triangle, vertex_count) }
  spec given = sides_of(triangles)
  claim if succeeds { is_linked(given, result) }
  claim if fails Problem(problem) { is_bad_edge(given, problem) }
  claim has_open_edge(given) == fails :open_edge(_)

  var sides = Sides.new(triangles, vertex_count, grain)
  var answers = List<Corner>(), other_problem: Problem? = none
  spec plan = sides.plan
  prove every s in 0..given.size { 0 <= plan.lanes[s] / 2 < sides.range_count }

  // A range can't write to the chunks, so its answers wait in a list. Waves keep that list short.
  var first: Size = 0
  while first < sides.range_count {
    // The earlier waves had no open edge, and have their answers unless another edge was bad.
    invariant plan.is_matched_below(first, other_problem, sides.held)

    count = min(grain.ranges_per_wave, sides.range_count - first)
    spec (earlier_problem, earlier_held) = (other_problem, sides.held)
    problems = sides.match_wave(first, count, edit answers)
    for problem in problems {
      if problem is some(:open_edge(edge)) { fail :open_edge(edge) }
      other_problem = problem else other_problem
    }

    sides.store_answers(2 * first, 2 * (first + count), answers)
    proof wave_is_matched(
      plan, first, problems, answers, earlier_problem, other_problem, earlier_held, sides.held,
    )
    first += count
  }

  if other_problem is some(found) { fail found }
  sides.into_opposites()
}

// Matches `count` ranges at once, and returns each one's problem.
fn Sides.match_wave(self, first: Size, count: Size, edit answers: List<Corner>) -> List<Problem?> {
  proved require @is_laid_out(), first + count <= @range_count
  proved require every range in first..first + count { @plan.awaits(range, @held) }
  claim result.size == count
  claim every i in 0..count { @plan.is_settled_in_wave(first, i, result[i], answers) }

  var bounds: List<Int> = [0]
  for i in 0..count {
    invariant every j in 0..=i { bounds[j] == @plan.total(2 * first, 2 * (first + j)) }

    bounds.push(bounds[i] + @lane_sizes[2 * (first + i)] + @lane_sizes[2 * (first + i) + 1])
  }

  answers.grow_to(bounds[count], 0)

  // An invariant can't name the list that's being made, so the proof keeps a copy.
  spec var found: [Problem?] = []
  parallel.map_parts(edit answers, bounds, (i, edit part) => {
    // Each range is settled within its own part of the answers.
    invariant found.size == i
      and every done in 0..i { @plan.is_settled_in_wave(first, done, found[done], answers) }

    problem = @match_range(first + i, edit part)
    spec found = found + [problem]
    problem
  })
}

fn Sides.match_range(self, range: Size, edit answers: [Corner]) -> Problem? {
  proved require @is_laid_out(), range < @range_count, @plan.awaits(range, @held)
  proved require answers.size == @plan.count(2 * range) + @plan.count(2 * range + 1)
  claim @plan.is_settled(range, result, answers)

  if @match_by_hashing(range, edit answers) { none } else { @match_by_sorting(range, edit answers) }
}

// A side's tag has its lower vertex's place in its range, its triangle's place in its chunk, and
// the slot of the corner that faces it.
type Tag = u32

inline fn pack_tag(low: u32, triangle: u32, slot: u32) -> Tag {
  require low < 1 << 14, triangle < 1 << 16, slot < 3
  claim low_of(result) == low and facing_corner(result, 0) == (slot << 30) + triangle
  claim result & 3 == slot and index_in_chunk(result) == 3 * triangle + slot

  (low << 18) | (triangle << 2) | slot
}

inline fn low_of(tag: Tag) -> u32 { tag >> 18 }

inline fn facing_corner(tag: Tag, first_triangle: u32) -> Corner {
  ((tag & 3) << 30) + ((tag >> 2) & 0xffff) + first_triangle
}

// A chunk's sides of one lane are at `start..end` in it, and their answers go at `place` in the
// lane's.
type Run { start: u32, end: u32, place: u32 }

// Each range has two lanes, for the sides that rise to their higher vertex and for those that fall.
type Sides {
  grain: Grain,
  range_count: Size,
  tags: List<Tag>,
  highs: List<u32>,  // Each side's higher vertex, and then its opposite once it has been matched.
  runs: List<List<Run>>,  // For each chunk, those of all its lanes.
  lane_sizes: List<Int>,
  plan: ProofOnly<Plan>,
  held: ProofOnly<List<u32>>,  // What `highs` has for each side, in the sides' own order.
}

inline fn lane_of(from: Vertex, to: Vertex, range_bits: Int) -> Int {
  2 * Int(min(from, to) >> range_bits) + Int(from > to)
}

fn Sides.new(triangles: [[Vertex; 3]], vertex_count: Size, grain: Grain) -> Sides {
  proved require triangles.size <= 1 << 30
  claim result.is_laid_out() and result.plan.sides == sides_of(triangles)
  claim result.held == result.plan.highs and result.grain == grain
  claim result.range_count == vertex_count.ceil_div(1 << grain.range_bits)

  range_count = vertex_count.ceil_div(1 << grain.range_bits)
  (size, lanes) = (grain.triangles_per_chunk, 2 * range_count)
  plan = make_plan(triangles, grain)
  var tags = List.filled(3 * triangles.size, u32(0))
  var highs = List.filled(3 * triangles.size, u32(0))
  var runs = List.filled(triangles.size.ceil_div(size), List<Run>())
  parallel.each_index(runs.size, k => {
    invariant every done in 0..k {
      runs[done].size == lanes and plan.is_chunk_sorted(done, runs[done], tags, highs, plan.highs)
    }

    proof chunk_has_its_sides(triangles, grain, k)
    runs[k] = sort_sides(
      triangles.chunk_up_to(k, size),
      grain.range_bits,
      lanes,
      edit tags.chunk_up_to(k, 3 * size),
      edit highs.chunk_up_to(k, 3 * size),
      plan,
      first_side(plan, k),
    )
    prove plan.is_chunk_sorted(k, runs[k], tags, highs, plan.highs)
    prove every done in 0..k {
      plan.is_chunk_sorted(done, runs[done], tags, highs, plan.highs)
    }
  })

  lane_sizes = place_runs(edit runs, lanes, plan)
  prove every k in 0..runs.size { plan.is_chunk_sorted(k, runs[k], tags, highs, plan.highs) }

  Sides { grain, range_count, tags, highs, runs, lane_sizes, plan, held: highs_in(plan) }
}

// Gives each run its place in its lane, and returns the lanes' sizes.
fn place_runs(edit runs: [List<Run>], lanes: Size, plan: ProofOnly<Plan>) -> List<Int> {
  proved require plan.is_valid() and plan.starts.size == runs.size + 1
  proved require every k in 0..runs.size {
    runs[k].size == lanes and plan.has_runs(plan.starts[k], plan.starts[k + 1], runs[k])
  }

  claim result.size == lanes
  claim every lane in 0..lanes { result[lane] == rank(plan.lanes, lane, plan.sides.size) }
  claim every k in 0..runs.size {
    have_same_bounds(runs[k], (old runs)[k]) and plan.has_places(k, runs[k])
  }

  var lane_sizes = List.filled(lanes, 0)
  for k, edit chunk in runs {
    for lane, edit run in chunk {
      invariant every done in 0..lane {
        chunk[done].place == rank(plan.lanes, done, plan.starts[k])
      }

      invariant every each in 0..lanes {
        lane_sizes[each] == rank(plan.lanes, each, plan.starts[if each < lane { k + 1 } else { k }])
      }

      run.place = u32(lane_sizes[lane])
      lane_sizes[lane] += run.end - run.start
    }
  }

  lane_sizes
}

// A counting sort of one chunk's sides, by their lanes. The chunk starts at side `first`.
simd fn sort_sides(
  triangles: [[Vertex; 3]],
  range_bits: Int,
  lanes: Size,
  edit tags: [Tag],
  edit highs: [u32],
  plan: ProofOnly<Plan>,
  first: ProofOnly<Int>,
) -> List<Run> {
  require 0 <= range_bits <= 14, tags.size == highs.size, triangles.size <= 1 << 16
  spec end = first + 3 * triangles.size
  proved require plan.is_valid(), plan.range_bits == range_bits, tags.size == 3 * triangles.size
  proved require plan.has_chunk(first, triangles)
  claim result.size == lanes and plan.has_runs(first, end, result)
  claim plan.is_filled(first, end, result, tags, highs)

  var runs = List.filled(lanes, Run { start: 0, end: 0, place: 0 })
  var cursors = List.filled(lanes, 0)
  for index, [a, b, c] in triangles {
    invariant cursors.sum() == 3 * index
    invariant every lane in 0..cursors.size {
      cursors[lane] == rank(plan.lanes, lane, first + 3 * index) - rank(plan.lanes, lane, first)
    }

    proof rank_steps(plan.lanes, first + 3 * index + 1)
    cursors[lane_of(b, c, range_bits)] += 1
    cursors[lane_of(c, a, range_bits)] += 1
    cursors[lane_of(a, b, range_bits)] += 1
  }

  spec counts = cursors
  prove every count in counts { count >= 0 }
  var total = 0
  for lane, edit cursor in cursors {
    invariant total == counts[..lane].sum() and total >= 0
    invariant every done in 0..lane {
      cursors[done] == runs[done].start
        and runs[done].start + counts[done] == runs[done].end
        and runs[done].end <= total
    }

    invariant every later in 0..lane {
      every done in 0..later { runs[done].end <= runs[later].start }
    }

    runs[lane] = Run { start: u32(total), end: u32(total + cursor), place: 0 }
    total += replace(edit cursor, total)
  }

  prove plan.has_runs(first, end, runs)
  low_mask = (u32(1) << range_bits) - 1
  for index, triangle in triangles {
    invariant plan.has_cursors(first, first + 3 * index, runs, cursors)

    for slot in 0..3 {
      spec s = first + 3 * index + slot

      invariant plan.is_filled(first, s, runs, tags, highs)
      invariant plan.has_cursors(first, s, runs, cursors)

      (from, to) = (triangle[(slot + 1) % 3], triangle[(slot + 2) % 3])
      prove plan.sides[s] == Edge { from, to }
      proof rank_steps(plan.lanes, s)
      edit cursor = cursors[lane_of(from, to, range_bits)]
      at = cursor
      cursor = at + 1
      prove at == plan.spot(first, runs, s)
      tags[at] = pack_tag(min(from, to) & low_mask, u32(index), u32(slot))
      highs[at] = max(from, to)
    }
  }

  runs
}

// A run's sides, with the first triangle of their chunk and their place in their lane.
type Batch { tags: [Tag], highs: [u32], first_triangle: u32, place: Int }

// Returns a chunk's sides of one lane, and starts to load the next chunk's.
inline fn Sides.batch(self, chunk: Size, lane: Size) -> Batch {
  proved require @is_laid_out(), chunk < @runs.size, lane < @lane_sizes.size
  proved require @plan.awaits(lane / 2, @held)
  claim result.place == rank(@plan.lanes, lane, @plan.starts[chunk])
  claim result.place + result.tags.size == rank(@plan.lanes, lane, @plan.starts[chunk + 1])
  claim result.place + result.tags.size <= @plan.count(lane)
    and result.highs.size == result.tags.size
  claim every i in 0..result.tags.size {
    @plan.describes(
      @plan.member(lane, result.place + i),
      result.tags[i],
      result.highs[i],
      result.first_triangle,
    )
  }

  size = @grain.triangles_per_chunk
  if chunk + 1 < @runs.size {
    upcoming = @runs[chunk + 1][lane]
    for at in upcoming.start..min(upcoming.end, upcoming.start + 256) by 16 {
      @tags.prefetch(3 * size * (chunk + 1) + at)
      @highs.prefetch(3 * size * (chunk + 1) + at)
    }
  }

  (Run { start, end, place }, first) = (@runs[chunk][lane], 3 * size * chunk)
  Batch {
    tags: @tags[first + start..first + end],
    highs: @highs[first + start..first + end],
    first_triangle: u32(chunk * size),
    place,
  }
}

// A rising side in a hash table. `earlier` is the one before it in its bucket, counting from 1.
type Rising { low: u32, high: u32, corner: Corner, earlier: u32 }

// Each bucket has its latest side, counting from 1.
type HashTable { bits: Int where 1 <= it <= 31, buckets: List<u32>, rising: List<Rising> }

const matched: Corner = 0xffff_ffff

simd fn Sides.hash_rising(self, range: Size) -> HashTable {
  proved require @is_laid_out(), range < @range_count, @plan.awaits(range, @held)
  claim result.rising.size == @plan.count(2 * range)
  claim @plan.has_rising(range, result.rising, result.rising.size)
  claim is_chained(result.bits, result.buckets, result.rising, result.rising.size)

  count = @lane_sizes[2 * range]
  bits = min(count.bit_width() + 1, 31)
  var buckets = List.filled(1 << bits, u32(0))
  var rising = List.filled(count, Rising { low: 0, high: 0, corner: 0, earlier: 0 })
  for chunk in 0..@runs.size {
    spec done = rank(@plan.lanes, 2 * range, @plan.starts[chunk])

    invariant @plan.has_rising(range, rising, done) and is_chained(bits, buckets, rising, done)

    Batch { tags, highs, first_triangle, place } = @batch(chunk, 2 * range)
    for i, edit side in rising[place..place + tags.size] {
      invariant @plan.has_rising(range, rising, place + i)
        and is_chained(bits, buckets, rising, place + i)

      (low, high) = (low_of(tags[i]), highs[i])
      earlier = replace(edit buckets[bucket_of(low, high, bits)], u32(place + i + 1))
      side = Rising { low, high, corner: facing_corner(tags[i], first_triangle), earlier }
    }
  }

  HashTable { bits, buckets, rising }
}

// Returns the place of the latest side with these ends, or -1 if it runs out of sides or probes.
inline fn HashTable.find(
  self,
  low: u32,
  high: u32,
  edit probes_left: Int,
  built: ProofOnly<List<Rising>>,
) -> Int {
  proved require is_chained(@bits, @buckets, built, built.size), have_same_keys(@rising, built)
  claim result < 0
    or is_latest(built, result) and built[result].low == low and built[result].high == high

  bucket = bucket_of(low, high, @bits)
  prove bucket == bucket_for(low, high, @bits)
  var at = Int(@buckets[bucket]) - 1
  prove at < built.size and (at < 0 or built[at].bucket(@bits) == bucket)
  while at >= 0 and (@rising[at].high != high or @rising[at].low != low) {
    invariant at < 0
      or at < built.size
        and built[at].bucket(@bits) == bucket_for(low, high, @bits)
        and every later in at + 1..built.size {
          built[later].low != low or built[later].high != high
        }

    probes_left -= 1
    at = if probes_left < 0 { -1 } else { Int(@rising[at].earlier) - 1 }
  }

  at
}

// Matches each of a range's falling sides with a rising one. It gives up if an edge is bad, or if
// the buckets are so crowded that it could take quadratic time.
simd fn Sides.match_by_hashing(self, range: Size, edit answers: [Corner]) -> Bool {
  proved require @is_laid_out(), range < @range_count, @plan.awaits(range, @held)
  proved require answers.size == @plan.count(2 * range) + @plan.count(2 * range + 1)
  claim if result { @plan.is_answered(range, answers) }

  count = @lane_sizes[2 * range]
  if answers.size != 2 * count { return false }

  var table = @hash_rising(range), probes_left = @grain.probes_per_side * count
  built: ProofOnly<List<Rising>> = proof_only(table.rising)
  spec var partners: [Int] = []
  for chunk in 0..@runs.size {
    invariant partners.size == rank(@plan.lanes, 2 * range + 1, @plan.starts[chunk])
    invariant is_crossed_off(table.rising, built, partners)
      and @plan.has_pairs(range, built, partners, answers)

    Batch { tags, highs, first_triangle, place } = @batch(chunk, 2 * range + 1)
    for i, tag in tags {
      invariant partners.size == place + i

      at = table.find(low_of(tag), highs[i], edit probes_left, built)
      if at < 0 or table.rising[at].corner == matched { return false }
      answers[count + place + i] = replace(edit table.rising[at].corner, matched)
      answers[at] = facing_corner(tag, first_triangle)
      spec partners = partners + [at]
    }
  }

  proof pairs_answer_range(@plan, range, built, partners, answers)
  true
}

// In a mesh that's in order, edges often span the same numbers as their neighbors. This keeps those
// near in memory, and still spreads out the edges of a fan.
inline fn bucket_of(low: u32, high: u32, bits: Int) -> Int {
  Int((8 * low +% (((high -% low) *% 0x9e37_79b1) >> (32 - bits))) & ((u32(1) << bits) - 1))
}

type Side { edge: Edge, corner: Corner, place: Size }

// Returns the range's lowest open edge, or else the problem with its highest bad edge.
fn Sides.match_by_sorting(self, range: Size, edit answers: [Corner]) -> Problem? {
  proved require @is_laid_out(), range < @range_count, @plan.awaits(range, @held)
  proved require answers.size == @plan.count(2 * range) + @plan.count(2 * range + 1)
  claim @plan.is_settled(range, result, answers)

  var listed = @list_range(range)
  spec unsorted = listed
  listed.sort_by(side => (ends_of(side.edge), side.corner.rotate_left(2)))
  proof sorting_keeps_list(@plan, range, unsorted, listed)

  var problem: Problem? = none, start: Size = 0
  while start < listed.size {
    invariant @plan.is_matched_up_to(listed, start, problem, answers)

    var end = start + 1
    while end < listed.size and ends_of(listed[end].edge) == ends_of(listed[start].edge) {
      end += 1
    }

    proof judge_group(@plan, range, listed, start, end)
    first = listed[start]
    if end == start + 1 { return Problem.open_edge(first.edge) }
    second = listed[start + 1]
    if first.edge == second.edge { problem = :mixed_winding(first.edge) }
    if end > start + 2 { problem = :branching_edge(first.edge) }
    answers[first.place] = second.corner
    answers[second.place] = first.corner
    start = end
  }

  proof list_settles_range(@plan, range, listed, problem, answers)
  problem
}

// Lists a range's sides, in the order of their answers.
fn Sides.list_range(self, range: Size) -> List<Side> {
  proved require @is_laid_out(), range < @range_count, @plan.awaits(range, @held)
  claim result.size == @plan.count(2 * range) + @plan.count(2 * range + 1)
  claim every j, side in result { side.place == j and @plan.lists(range, side) }

  var listed = List<Side>()
  for lane in 2 * range..2 * range + 2 {
    spec earlier = if lane > 2 * range { @plan.count(2 * range) } else { 0 }

    invariant listed.size
      == earlier + if lane > 2 * range + 1 { @plan.count(2 * range + 1) } else { 0 }
    invariant every j, side in listed { side.place == j and @plan.lists(range, side) }

    for chunk in 0..@runs.size {
      invariant listed.size == earlier + rank(@plan.lanes, lane, @plan.starts[chunk])

      batch = @batch(chunk, lane)
      for i, tag in batch.tags {
        proof key_names_side(
          @plan,
          @plan.member(lane, batch.place + i),
          low_of(tag),
          batch.highs[i],
        )
        (low, high) = (u32(range << @grain.range_bits) + low_of(tag), batch.highs[i])
        edge = if lane % 2 == 0 {
          Edge { from: low, to: high }
        } else {
          Edge { from: high, to: low }
        }

        corner = facing_corner(tag, batch.first_triangle)
        listed.push(Side { edge, corner, place: listed.size })
      }
    }
  }

  listed
}

fn ends_of(edge: Edge) -> (Vertex, Vertex) { (min(edge.from, edge.to), max(edge.from, edge.to)) }

// Replaces the higher vertices of some lanes' sides with their answers.
fn Sides.store_answers(edit self, first_lane: Size, end_lane: Size, answers: [Corner]) {
  proved require @is_laid_out(), first_lane <= end_lane <= @lane_sizes.size
  claim @is_laid_out() and @plan == old @plan and @range_count == old @range_count
  claim @held == @plan.stored(old @held, first_lane, end_lane, answers)

  size = 3 * @grain.triangles_per_chunk
  (runs, lane_sizes, plan, held) = (@runs[..], @lane_sizes[..], @plan, @held)
  @held = after_storing(plan, held, first_lane, end_lane, answers)
  spec (tags, stored) = (@tags, @held)
  @highs.parallel_chunks(size, (offset, edit highs) => {
    invariant plan.is_stored_below(offset, runs, tags, @highs, held, stored)

    spec before = @highs
    chunk = offset / size
    proof chunk_starts(plan, chunk)
    prove plan.starts[chunk] == offset and plan.starts[chunk + 1] == offset + highs.size
    prove plan.holds(offset, offset + highs.size, runs[chunk], highs, held)
    store_chunk(
      edit highs,
      runs[chunk],
      lane_sizes,
      first_lane,
      end_lane,
      answers,
      plan,
      chunk,
      held,
    )

    // This step keeps the search short, since an importer doesn't get the saved proofs.
    proof chunk_is_stored(plan, runs, tags, before, @highs, held, stored, chunk)
  })
}

inline fn store_chunk(
  edit highs: [u32],
  runs: [Run],
  lane_sizes: [Int],
  first_lane: Size,
  end_lane: Size,
  answers: [Corner],
  plan: ProofOnly<Plan>,
  _chunk: Int,
  held: ProofOnly<List<u32>>,
) {
  proved require plan.is_valid(), 0 <= _chunk < plan.starts.size - 1, held.size == plan.sides.size
  spec first = plan.starts[_chunk]
  spec last = plan.starts[_chunk + 1]
  proved require plan.has_runs(first, last, runs), plan.has_places(_chunk, runs)
  proved require first_lane <= end_lane <= runs.size, lane_sizes.size == runs.size
  proved require every lane in 0..runs.size { lane_sizes[lane] == plan.count(lane) }
  claim if plan.holds(first, last, runs, old highs, held) {
    plan.holds(first, last, runs, highs, plan.stored(held, first_lane, end_lane, answers))
  }

  var lane_start = 0
  for lane in first_lane..end_lane {
    invariant lane_start == plan.total(first_lane, lane)
    invariant if plan.holds(first, last, runs, old highs, held) {
      plan.holds(first, last, runs, highs, plan.stored(held, first_lane, lane, answers))
    }

    Run { start, end, place } = runs[lane]
    highs[start..end].copy_from(answers[lane_start + place..][..end - start])
    lane_start += lane_sizes[lane]
  }
}

// Puts each chunk's answers back in the order of its corners, over its tags.
fn Sides.into_opposites(take self) -> List<Corner> {
  proved require @is_laid_out()
  claim result == old @held

  spec all = self
  Sides { grain, tags, highs, held, .. } = take self
  var opposites = tags
  opposites.parallel_chunks(3 * grain.triangles_per_chunk, (start, edit chunk) => {
    invariant every s in 0..opposites.size {
      opposites[s] == if s < start { all.held[s] } else { all.tags[s] }
    }

    spec k = start / (3 * grain.triangles_per_chunk)
    proof chunk_starts(all.plan, k)
    prove all.plan.starts[k] == start and all.plan.starts[k + 1] == start + chunk.size
    answers = highs[start..start + chunk.size]
    proof tags_are_a_shuffle(all.plan, k, all.runs[k], all.tags, all.highs, all.held)
    unshuffle(edit chunk, answers, held_by(held, start, chunk.size))
  })

  opposites
}

inline fn unshuffle(edit chunk: [Tag], answers: [Corner], wanted: ProofOnly<List<Corner>>) {
  claim if is_shuffle(old chunk, answers, wanted) { chunk == wanted }

  for i, tag in copy chunk {
    invariant if is_shuffle(old chunk, answers, wanted) {
      every done in 0..i { chunk[index_in_chunk((old chunk)[done])] == answers[done] }
    }

    place = Int(tag & 0x3_ffff)
    chunk[place - (place >> 2)] = answers[i]
  }
}
