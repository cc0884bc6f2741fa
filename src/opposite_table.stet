// The sorted opposite table, after Gurung and Rossignac's "SOT".
//
// The paired triangles come first, in the order of their vertices, and each is rotated so that its
// first corner is its vertex's anchor. So a corner's vertex needn't be stored: swinging around it
// leads to the anchor, whose place in the table gives the vertex's number.

import parallel
import vectors { Vec3 }
import ./corners {
  Corner, Slot, Vertex, at_corner, corner_at, next, next_slot, previous, previous_slot, slot_of,
  triangle_of,
}
import ./linking { check_triangles, find_opposites }
import ./numbering { Numbering }
import ./pairing { find_anchors, no_anchor }
import ./problem { Problem }
import ./sharpness { grade_bits, grade_edges }
import ./sorting { sort_by_anchor }

// A part model often has thousands of triangles around one vertex, as at the center of a disk. To
// keep every walk short, such a ring has a signpost each time that it has gone this many corners
// from its anchor. Ordinary rings have none.
const signpost_spacing = 32

// It has the link that it displaced.
type Signpost { vertex: Vertex, link: u32 }

// A corner's link is its opposite, with its edge's grade in the bits outside `corner_mask`. If it
// has a signpost, it's this plus the signpost's index, which no corner can be.
const first_signpost: u32 = 3 << 30

pub type OppositeTable {
  links: List<[u32; 3]>,
  corner_mask: u32,
  signposts: List<Signpost>,
  numbering: Numbering,
}

// Tests lower `max_grade_bits`, to get the links that a much larger mesh would have.
pub fn OppositeTable.new(
  positions: [Vec3<F32>],
  triangles: [[Vertex; 3]],
  max_grade_bits: Int = grade_bits,
) -> OppositeTable fails Problem {
  require 0 <= max_grade_bits <= grade_bits

  vertex_count = positions.size
  check_triangles(triangles, vertex_count)
  opposites = find_opposites(triangles, vertex_count)

  // Pairing takes one core, which leaves the others free for the grades.
  var (anchors, grades) = parallel.both_complete(
    () => find_anchors(triangles, opposites, vertex_count),
    () => grade_edges(positions, triangles, opposites),
  )

  triangle_bits = max(30 - max_grade_bits, max(triangles.size - 1, 0).bit_width())
  corner_mask = u32((3 << 30) | ((1 << triangle_bits) - 1))
  numbering = Numbering.new(vertex_count, vertex => anchors[vertex] != no_anchor)
  if numbering.count < vertex_count { anchors.retain(anchor => anchor != no_anchor) }
  var sorted = OppositeTable {
    links: sort_by_anchor(take opposites, anchors, take grades, corner_mask),
    corner_mask,
    signposts: [],
    numbering,
  }

  // A corner outside its anchor's ring could never find its vertex.
  surveys = parallel.filled_by(Int(numbering.count).ceil_div(rings_per_job), job => {
    sorted.survey_rings(
      u32(job * rings_per_job),
      u32(min((job + 1) * rings_per_job, numbering.count)),
    )
  })

  if surveys.sum(survey => survey.corner_count) != 3 * triangles.size {
    for vertex, degree in count_degrees(triangles, vertex_count) {
      if sorted.corners_around(u32(vertex)).count() != degree { fail :pinched_vertex(u32(vertex)) }
    }
  }

  for survey in surveys {
    for (vertex, corner) in survey.signposts { sorted.add_signpost(vertex, corner) }
  }

  sorted
}

const rings_per_job = 1 << 14
const rings_per_batch = 128

// The number of corners in some rings, and those of them that need a signpost.
type Survey { corner_count: Size = 0, signposts: List<(Vertex, Corner)> = [] }

// Goes round the rings of the paired triangles in `start..end`. The walks take turns at a step
// each, so that they wait for memory together and not one after another.
simd fn OppositeTable.survey_rings(self, start: u32, end: u32) -> Survey {
  var survey = Survey {}, walks = [(u32(0), u32(0)); rings_per_batch]
  for first in start..end by rings_per_batch {
    // A walk is its tip so far, and the tip by which it will come back to its anchor.
    var unfinished = Int(min(end - first, rings_per_batch))
    for i, edit walk in walks[..unfinished] {
      anchor = first + u32(i)
      walk = (@links[anchor][1] & @corner_mask, anchor | (2 << 30))
      @links.prefetch(triangle_of(walk.0))
    }

    survey.corner_count += unfinished
    for _ in 1..signpost_spacing {
      count = replace(edit unfinished, 0)
      if count == 0 { break }
      survey.corner_count += count
      for i in 0..count {
        (tip, home) = walks[i]
        following = @links[triangle_of(tip)][previous_slot(slot_of(tip))] & @corner_mask
        @links.prefetch(triangle_of(following))
        walks[unfinished] = (following, home)
        unfinished += Int(following != home)
      }
    }

    for (tip, home) in walks[..unfinished] {
      anchor = triangle_of(home)
      var corner = next(tip), passed = 0
      while corner != anchor {
        if passed % signpost_spacing == 0 {
          survey.signposts.push((@numbering.vertex(anchor), corner))
        }

        corner = @swing(corner)
        passed += 1
      }

      survey.corner_count += passed
    }
  }

  survey
}

fn count_degrees(triangles: [[Vertex; 3]], vertex_count: Size) -> List<u32> {
  var degrees = List.filled(vertex_count, u32(0))
  for triangle in triangles {
    for vertex in triangle { degrees[vertex] += 1 }
  }

  degrees
}

fn OppositeTable.add_signpost(edit self, vertex: Vertex, corner: Corner) {
  link = replace(
    edit @links[triangle_of(corner)][slot_of(corner)],
    first_signpost + u32(@signposts.size),
  )
  @signposts.push(Signpost { vertex, link })
}

pub fn OppositeTable.triangle_count(self) -> Size { @links.size }

pub fn OppositeTable.bytes(self) -> Int {
  12 * @links.size + 8 * @signposts.size + @numbering.bytes()
}

// How many bits of each grade the links have room for.
pub fn OppositeTable.kept_grade_bits(self) -> Int { (~@corner_mask).count_ones() }

pub inline fn OppositeTable.link(self, triangle: u32, slot: Slot) -> u32 {
  link = @links[triangle][slot]
  if link < first_signpost { link } else { @signposts[link - first_signpost].link }
}

pub inline fn OppositeTable.corner_in(self, link: u32) -> Corner { link & @corner_mask }

pub inline fn OppositeTable.opposite(self, triangle: u32, slot: Slot) -> Corner {
  @corner_in(@link(triangle, slot))
}

pub inline fn OppositeTable.prefetch(self, triangle: u32) { @links.prefetch(triangle) }

// A walk around a vertex enters each triangle at a tip, which is the corner that faces the edge it
// crossed. In winding order, the vertex is at the tip's next corner. This returns the following
// tip.
inline fn OppositeTable.step_ahead(self, tip: Corner) -> Corner {
  @opposite(triangle_of(tip), previous_slot(slot_of(tip)))
}

// Against the winding order, the vertex is at the tip's previous corner.
inline fn OppositeTable.step_back(self, tip: Corner) -> Corner {
  @opposite(triangle_of(tip), next_slot(slot_of(tip)))
}

// Returns the next corner around the same vertex, in winding order.
inline fn OppositeTable.swing(self, corner: Corner) -> Corner {
  next(@opposite(triangle_of(corner), next_slot(slot_of(corner))))
}

// Looks at six corners of the ring at once, which is usually all of it. That's quicker than to stop
// at the anchor, which takes a branch that can't be predicted.
pub inline fn OppositeTable.vertex(self, triangle: u32, slot: Slot) -> Vertex {
  ahead = @opposite(triangle, next_slot(slot))
  behind = @opposite(triangle, previous_slot(slot))
  second_ahead = @step_ahead(ahead)
  second_behind = @step_back(behind)
  third_ahead = @step_ahead(second_ahead)
  @links.prefetch(triangle_of(third_ahead))

  // Each of these is its triangle's number if the vertex is that triangle's first corner, and is
  // too large for a triangle otherwise. Paired triangles come first, so the anchor's is the least.
  least_ahead = min(min(ahead ^ (2 << 30), second_ahead ^ (2 << 30)), third_ahead ^ (2 << 30))
  least_behind = min(behind ^ (1 << 30), second_behind ^ (1 << 30))
  least = min(min(least_ahead, least_behind), (u32(slot) << 30) | triangle)
  if least < @numbering.unskipped { least } else { @far_vertex(corner_at(triangle, slot), least) }
}

fn OppositeTable.far_vertex(self, corner: Corner, least: u32) -> Vertex {
  if least < @numbering.count { return @numbering.vertex(least) }
  var ahead = corner, behind = corner
  loop {
    if @label(ahead) is some(vertex) { return vertex }
    behind = previous(@opposite(triangle_of(behind), previous_slot(slot_of(behind))))
    if @label(behind) is some(vertex) { return vertex }
    ahead = @swing(ahead)
  }
}

pub inline fn OppositeTable.vertices(self, triangle: u32) -> [Vertex; 3] {
  [@vertex(triangle, 0), @vertex(triangle, 1), @vertex(triangle, 2)]
}

// A search for a corner's vertex. It goes both ways round in turn, and `near` is the tip that it
// goes on from next. `place` is the corner's place in its batch.
type Search { place: u32, near: Corner, far: Corner }

const triangles_per_job = 1 << 14
const triangles_per_batch = 128

pub fn OppositeTable.all_vertices(self) -> List<[Vertex; 3]> {
  var all = List.filled(@links.size, [u32(0); 3])
  all.parallel_chunks(triangles_per_job, (start, edit job) => {
    var searches =
      List.filled(3 * min(job.size, triangles_per_batch), Search { place: 0, near: 0, far: 0 })
    for at in 0..job.size by triangles_per_batch {
      @fill_vertices(
        u32(start + at),
        edit job[at..min(at + triangles_per_batch, job.size)],
        edit searches,
      )
    }
  })

  all
}

// Finds the vertices of consecutive triangles. The searches take turns at a step each, so that they
// wait for memory together and not one after another.
fn OppositeTable.fill_vertices(
  self,
  first: u32,
  edit batch: [[Vertex; 3]],
  edit searches: [Search],
) {
  count = @numbering.count
  var unfinished = 0
  for i, edit vertices in batch {
    triangle = first + u32(i)
    for slot in 0..3 {
      ahead = @opposite(triangle, next_slot(slot))
      behind = @opposite(triangle, previous_slot(slot))
      least = min(min(ahead ^ (2 << 30), behind ^ (1 << 30)), (u32(slot) << 30) | triangle)
      vertices[slot] = least
      searches[unfinished] = Search { place: u32(4 * i + slot), near: ahead, far: behind }
      unfinished += Int(least >= count)
    }
  }

  for _ in 0..3 {
    unfinished = @advance(edit batch, edit searches[..unfinished], 2, tip => @step_ahead(tip))
    unfinished = @advance(edit batch, edit searches[..unfinished], 1, tip => @step_back(tip))
  }

  if unfinished == 0 and @numbering.unskipped == count { return }
  for i, edit vertices in batch {
    for slot, edit vertex in vertices {
      if vertex >= @numbering.unskipped {
        vertex = @far_vertex(corner_at(first + u32(i), slot), vertex)
      }
    }
  }
}

// Takes a step of each search, moves the unfinished ones to the front, and counts them.
inline fn OppositeTable.advance(
  self,
  edit batch: [[Vertex; 3]],
  edit searches: [Search],
  slot: u32,
  step: fn(Corner) -> Corner,
) -> Int {
  for search in searches { @links.prefetch(triangle_of(search.near)) }

  var unfinished = 0
  for i in 0..searches.size {
    Search { place, near, far } = searches[i]
    tip = step(near)
    batch[place / 4][place % 4] = tip ^ (slot << 30)
    searches[unfinished] = Search { place, near: far, far: tip }
    unfinished += Int((tip ^ (slot << 30)) >= @numbering.count)
  }

  unfinished
}

// Returns a corner's vertex if the corner is an anchor or has a signpost.
inline fn OppositeTable.label(self, corner: Corner) -> Vertex? {
  if corner < @numbering.count { return @numbering.vertex(corner) }
  link = at_corner(@links, corner)
  if link < first_signpost { none } else { @signposts[link - first_signpost].vertex }
}

// The corners at one vertex, starting from its anchor.
pub type CornerRing { owner: read OppositeTable, anchor: Corner?, upcoming: Corner? }

pub fn OppositeTable.corners_around(self, vertex: Vertex) -> CornerRing {
  anchor = @numbering.triangle(vertex)
  CornerRing { owner: self, anchor, upcoming: anchor }
}

// Starts to load a ring's triangles and their neighbors. It goes both ways round, so it waits for
// memory half as many times as the ring's own walk would.
pub fn OppositeTable.prefetch_ring(self, vertex: Vertex) {
  anchor = @numbering.triangle(vertex) else return
  @links.prefetch(triangle_of(@opposite(anchor, 0)))
  var ahead = @opposite(anchor, 1), behind = @opposite(anchor, 2)
  for _ in 0..3 {
    @links.prefetch(triangle_of(@step_back(ahead)))
    @links.prefetch(triangle_of(@step_ahead(behind)))
    (ahead, behind) = (@step_ahead(ahead), @step_back(behind))
  }
}

pub CornerRing is Iterator {
  fn next(edit self) -> Corner? {
    corner = try @upcoming
    following = @owner.swing(corner)
    @upcoming = if following == @anchor { none } else { following }
    corner
  }
}
