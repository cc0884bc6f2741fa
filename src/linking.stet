// The first stage of a build, which checks the triangles and finds each corner's opposite.
//
// An edge has two sides, one in each of its triangles. Each chunk of triangles sorts its sides by
// ranges of their lower vertex, each range matches its sides from all the chunks, and each chunk
// then collects its answers. Every job fits in a core's cache, whatever order the mesh is in.

import parallel
import ./corners { Corner, Edge, Vertex, edge_facing, index_of, max_triangles }
import ./jobs
import ./problem { Problem }

// Checks that each triangle has three different vertices, and that they exist.
pub fn check_triangles(triangles: [[Vertex; 3]], vertex_count: Size) fails Problem {
  claim succeeds
    == (triangles.size <= 1 << 30
      and every triangle in triangles { is_well_formed(triangle, vertex_count) })

  if triangles.size > max_triangles { fail :too_many_triangles }
  index = jobs.find_where(
    triangles,
    ([a, b, c]) => max(a, max(b, c)) >= vertex_count or a == b or a == c or b == c,
  ) else return

  [a, b, c] = triangles[index]
  highest = max(a, max(b, c))
  if highest >= vertex_count { fail :missing_vertex(index, highest) }
  fail :repeated_vertex(index, if b == c { b } else { a })
}

pub spec fn is_well_formed(triangle: [Vertex; 3], vertex_count: Int) -> Bool {
  every i in 0..3 {
    triangle[i] < vertex_count and triangle[i] != triangle[(i + 1) % 3]
  }
}

// How the work is cut up, which changes no answer. The limits are those of a side's tag.
pub data Grain {
  triangles_per_chunk: Int where 1 <= it <= 1 << 16 = 1 << 16,
  range_bits: Int where 0 <= it <= 14 = 13,
  ranges_per_wave: Int where 1 <= it = 64,
  probes_per_side: Size = 8,
}

// Returns the opposite of each triangle's corners in turn. An open edge is reported ahead of any
// other bad edge.
pub fn find_opposites(
  triangles: [[Vertex; 3]],
  vertex_count: Size,
  grain: Grain = Grain {},
) -> List<Corner> fails Problem {
  proved require every triangle in triangles { is_well_formed(triangle, vertex_count) }
  tested claim if succeeds {
    every i in 0..3 * triangles.size {
      triangles[i / 3][(i + 1) % 3] == edge_facing(triangles, result[i]).to
        and index_of(result[index_of(result[i])]) == i
    }
  }

  var sides = Sides.new(triangles, vertex_count, grain)
  var answers = List<Corner>(), other_problem: Problem? = none

  // A range can't write to the chunks, so its answers wait in a list. Waves keep that list short.
  for first in 0..sides.range_count by grain.ranges_per_wave {
    count = min(grain.ranges_per_wave, sides.range_count - first)
    var bounds: List<Int> = [0]
    for i in 0..count {
      bounds.push(
        bounds[i] + sides.lane_sizes[2 * (first + i)] + sides.lane_sizes[2 * (first + i) + 1]
      )
    }

    answers.grow_to(bounds[count], 0)
    problems = parallel.map_parts(edit answers, bounds, (i, edit part) => {
      if sides.match_by_hashing(first + i, edit part) {
        none
      } else {
        sides.match_by_sorting(first + i, edit part)
      }
    })

    for problem in problems { other_problem = problem else other_problem }
    sides.store_answers(2 * first, 2 * (first + count), answers)
  }

  if other_problem is some(found) { fail found }
  sides.into_opposites()
}

// A side's tag has its lower vertex's place in its range, its triangle's place in its chunk, and
// the slot of the corner that faces it.
type Tag = u32

inline fn pack_tag(low: u32, triangle: u32, slot: u32) -> Tag {
  require low < 1 << 14, triangle < 1 << 16, slot < 3
  claim low_of(result) == low and facing_corner(result, 0) == (slot << 30) + triangle

  (low << 18) | (triangle << 2) | slot
}

inline fn low_of(tag: Tag) -> u32 { tag >> 18 }

inline fn facing_corner(tag: Tag, first_triangle: u32) -> Corner {
  ((tag & 3) << 30) + ((tag >> 2) & 0xffff) + first_triangle
}

// A chunk's sides of one lane are at `start..end`, and their answers go at `place` in the lane's.
type Run { start: u32, end: u32, place: u32 }

// Each range has two lanes, for the sides that rise to their higher vertex and for those that fall.
type Sides {
  grain: Grain,
  range_count: Size,
  tags: List<Tag>,
  highs: List<u32>,  // Each side's higher vertex, and then its opposite once it has been matched.
  runs: List<Run>,   // For each chunk, those of all its lanes.
  lane_sizes: List<Int>,
}

inline fn lane_of(from: Vertex, to: Vertex, range_bits: Int) -> Int {
  2 * Int(min(from, to) >> range_bits) + Int(from > to)
}

fn Sides.new(triangles: [[Vertex; 3]], vertex_count: Size, grain: Grain) -> Sides {
  range_count = vertex_count.ceil_div(1 << grain.range_bits)
  (size, lanes) = (grain.triangles_per_chunk, 2 * range_count)
  chunk_count = triangles.size.ceil_div(size)
  var tags = List.filled(3 * triangles.size, u32(0))
  var highs = List.filled(3 * triangles.size, u32(0))
  var runs = List.filled(chunk_count * lanes, Run { start: 0, end: 0, place: 0 })
  parallel.each_index(chunk_count, k => {
    sort_sides(
      triangles.chunk_up_to(k, size),
      grain.range_bits,
      edit tags.chunk_up_to(k, 3 * size),
      edit highs.chunk_up_to(k, 3 * size),
      edit runs.chunk(k, lanes),
    )
  })

  var lane_sizes = List.filled(lanes, 0)
  for chunk in 0..chunk_count {
    for lane, edit run in runs.chunk(chunk, lanes) {
      offset = u32(3 * size * chunk)
      run = Run { start: run.start + offset, end: run.end + offset, place: u32(lane_sizes[lane]) }
      lane_sizes[lane] += run.end - run.start
    }
  }

  Sides { grain, range_count, tags, highs, runs, lane_sizes }
}

// A counting sort of one chunk's sides, by their lanes.
simd fn sort_sides(
  triangles: [[Vertex; 3]],
  range_bits: Int,
  edit tags: [Tag],
  edit highs: [u32],
  edit runs: [Run],
) {
  require 0 <= range_bits <= 14, tags.size == highs.size, triangles.size <= 1 << 16

  var cursors = List.filled(runs.size, 0)
  for [a, b, c] in triangles {
    cursors[lane_of(b, c, range_bits)] += 1
    cursors[lane_of(c, a, range_bits)] += 1
    cursors[lane_of(a, b, range_bits)] += 1
  }

  var total = 0
  for lane, edit cursor in cursors {
    runs[lane] = Run { start: u32(total), end: u32(total + cursor), place: 0 }
    total += replace(edit cursor, total)
  }

  low_mask = (u32(1) << range_bits) - 1
  for index, triangle in triangles {
    for slot in 0..3 {
      (from, to) = (triangle[(slot + 1) % 3], triangle[(slot + 2) % 3])
      edit cursor = cursors[lane_of(from, to, range_bits)]
      at = cursor
      cursor = at + 1
      tags[at] = pack_tag(min(from, to) & low_mask, u32(index), u32(slot))
      highs[at] = max(from, to)
    }
  }
}

// Visits a lane's runs, with the first triangle of each one's chunk.
inline fn Sides.each_run(self, lane: Size, visit: fn([Tag], [u32], u32, Int)) {
  lanes = @lane_sizes.size
  for chunk in 0..@runs.size / lanes {
    if @runs.get((chunk + 1) * lanes + lane) is some(upcoming) {
      for at in upcoming.start..min(upcoming.end, upcoming.start + 256) by 16 {
        @tags.prefetch(at)
        @highs.prefetch(at)
      }
    }

    Run { start, end, place } = @runs[chunk * lanes + lane]
    visit(@tags[start..end], @highs[start..end], u32(chunk * @grain.triangles_per_chunk), place)
  }
}

// A rising side in a hash table. `earlier` is the one before it in its bucket, counting from 1.
type Rising { low: u32, high: u32, corner: Corner, earlier: u32 }

const matched: Corner = 0xffff_ffff

// Matches each of a range's falling sides with a rising one. It gives up if an edge is bad, or if
// the buckets are so crowded that it could take quadratic time.
simd fn Sides.match_by_hashing(self, range: Size, edit answers: [Corner]) -> Bool {
  count = @lane_sizes[2 * range]
  if answers.size != 2 * count { return false }

  bits = min(count.bit_width() + 1, 31)
  var buckets = List.filled(1 << bits, u32(0))
  var rising = List.filled(count, Rising { low: 0, high: 0, corner: 0, earlier: 0 })
  @each_run(2 * range, (tags, highs, first_triangle, place) => {
    for i, edit side in rising[place..place + tags.size] {
      (low, high) = (low_of(tags[i]), highs[i])
      earlier = replace(edit buckets[bucket_of(low, high, bits)], u32(place + i + 1))
      side = Rising { low, high, corner: facing_corner(tags[i], first_triangle), earlier }
    }
  })

  var probes_left = @grain.probes_per_side * count, is_whole = true
  @each_run(2 * range + 1, (tags, highs, first_triangle, place) => {
    for i, tag in tags {
      (low, high) = (low_of(tag), highs[i])
      var at = Int(buckets[bucket_of(low, high, bits)]) - 1
      while at >= 0 and (rising[at].high != high or rising[at].low != low) {
        probes_left -= 1
        at = if probes_left < 0 { -1 } else { Int(rising[at].earlier) - 1 }
      }

      if at < 0 or rising[at].corner == matched {
        is_whole = false
        return
      }

      answers[count + place + i] = replace(edit rising[at].corner, matched)
      answers[at] = facing_corner(tag, first_triangle)
    }
  })

  is_whole
}

// In a mesh that's in order, edges often span the same numbers as their neighbors. This keeps those
// near in memory, and still spreads out the edges of a fan.
inline fn bucket_of(low: u32, high: u32, bits: Int) -> Int {
  Int((8 * low +% (((high -% low) *% 0x9e37_79b1) >> (32 - bits))) & ((u32(1) << bits) - 1))
}

type Side { edge: Edge, corner: Corner, place: Size }

// Fails with the range's lowest open edge, or else returns the problem with its highest bad edge.
fn Sides.match_by_sorting(self, range: Size, edit answers: [Corner]) -> Problem? fails Problem {
  var sides = List<Side>()
  for lane in 2 * range..2 * range + 2 {
    @each_run(lane, (tags, highs, first_triangle, _) => {
      for i, tag in tags {
        (low, high) = (u32(range << @grain.range_bits) + low_of(tag), highs[i])
        edge = if lane % 2 == 0 {
          Edge { from: low, to: high }
        } else {
          Edge { from: high, to: low }
        }

        sides.push(Side { edge, corner: facing_corner(tag, first_triangle), place: sides.size })
      }
    })
  }

  sides.sort_by(side => (ends_of(side.edge), side.corner.rotate_left(2)))

  var problem: Problem? = none
  for group in sides.chunks_by(side => ends_of(side.edge)) {
    [first, second, ..] = group else fail :open_edge(group[0].edge)
    if first.edge == second.edge { problem = :mixed_winding(first.edge) }
    if group.size > 2 { problem = :branching_edge(first.edge) }
    answers[first.place] = second.corner
    answers[second.place] = first.corner
  }

  problem
}

fn ends_of(edge: Edge) -> (Vertex, Vertex) { (min(edge.from, edge.to), max(edge.from, edge.to)) }

fn Sides.store_answers(edit self, first_lane: Size, end_lane: Size, answers: [Corner]) {
  (size, lanes) = (3 * @grain.triangles_per_chunk, @lane_sizes.size)
  (runs, lane_sizes) = (@runs[..], @lane_sizes[..])
  @highs.parallel_chunks(size, (offset, edit highs) => {
    var lane_start = 0
    for lane in first_lane..end_lane {
      Run { start, end, place } = runs[offset / size * lanes + lane]
      highs[start - offset..end - offset].copy_from(answers[lane_start + place..][..end - start])
      lane_start += lane_sizes[lane]
    }
  })
}

// Puts each chunk's answers back in the order of its corners, over its tags.
fn Sides.into_opposites(take self) -> List<Corner> {
  Sides { grain, tags, highs, .. } = take self
  var opposites = tags
  opposites.parallel_chunks(3 * grain.triangles_per_chunk, (start, edit chunk) => {
    answers = highs[start..start + chunk.size]
    for i, tag in copy chunk {
      place = Int(tag & 0x3_ffff)
      chunk[place - (place >> 2)] = answers[i]
    }
  })

  opposites
}
