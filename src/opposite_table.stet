// The sorted opposite table, after Gurung and Rossignac's "SOT".
//
// The paired triangles come first, in the order of their vertices, and each is rotated so that its
// first corner is its vertex's anchor. So a corner's vertex needn't be stored: swinging around it
// leads to the anchor, whose place in the table gives the vertex's number.

part building, listing

import parallel
import vectors { Vec3 }
import ./corners {
  Corner, Slot, Vertex, at_corner, corner_at, next, next_slot, previous, previous_slot, slot_of,
  triangle_of,
}
import ./linking { check_triangles, find_opposites }
import ./numbering { Numbering }
import ./pairing { find_anchors, no_anchor }
import ./problem { Problem }
import ./sharpness { grade_bits, grade_edges }
import ./sorting { sort_by_anchor }

// A part model often has thousands of triangles around one vertex, as at the center of a disk. To
// keep every walk short, such a ring has a signpost each time that it has gone this many corners
// from its anchor. Ordinary rings have none.
const signpost_spacing = 32

// It has the link that it displaced.
type Signpost { vertex: Vertex, link: u32 }

// A corner's link is its opposite, with its edge's grade in the bits outside `corner_mask`. If it
// has a signpost, it's this plus the signpost's index, which no corner can be.
const first_signpost: u32 = 3 << 30

pub type OppositeTable {
  links: List<[u32; 3]>,
  corner_mask: u32,
  signposts: List<Signpost>,
  numbering: Numbering,
}

pub fn OppositeTable.triangle_count(self) -> Size { @links.size }

pub fn OppositeTable.bytes(self) -> Int {
  12 * @links.size + 8 * @signposts.size + @numbering.bytes()
}

// How many bits of each grade the links have room for.
pub fn OppositeTable.kept_grade_bits(self) -> Int { (~@corner_mask).count_ones() }

pub inline fn OppositeTable.link(self, triangle: u32, slot: Slot) -> u32 {
  link = @links[triangle][slot]
  if link < first_signpost { link } else { @signposts[link - first_signpost].link }
}

pub inline fn OppositeTable.corner_in(self, link: u32) -> Corner { link & @corner_mask }

pub inline fn OppositeTable.opposite(self, triangle: u32, slot: Slot) -> Corner {
  @corner_in(@link(triangle, slot))
}

pub inline fn OppositeTable.prefetch(self, triangle: u32) { @links.prefetch(triangle) }

// A walk around a vertex enters each triangle at a tip, which is the corner that faces the edge it
// crossed. In winding order, the vertex is at the tip's next corner. This returns the following
// tip.
inline fn OppositeTable.step_ahead(self, tip: Corner) -> Corner {
  @opposite(triangle_of(tip), previous_slot(slot_of(tip)))
}

// Against the winding order, the vertex is at the tip's previous corner.
inline fn OppositeTable.step_back(self, tip: Corner) -> Corner {
  @opposite(triangle_of(tip), next_slot(slot_of(tip)))
}

// Returns the next corner around the same vertex, in winding order.
inline fn OppositeTable.swing(self, corner: Corner) -> Corner {
  next(@opposite(triangle_of(corner), next_slot(slot_of(corner))))
}

// Looks at six corners of the ring at once, which is usually all of it. That's quicker than to stop
// at the anchor, which takes a branch that can't be predicted.
pub inline fn OppositeTable.vertex(self, triangle: u32, slot: Slot) -> Vertex {
  ahead = @opposite(triangle, next_slot(slot))
  behind = @opposite(triangle, previous_slot(slot))
  second_ahead = @step_ahead(ahead)
  second_behind = @step_back(behind)
  third_ahead = @step_ahead(second_ahead)
  @links.prefetch(triangle_of(third_ahead))

  // Each of these is its triangle's number if the vertex is that triangle's first corner, and is
  // too large for a triangle otherwise. Paired triangles come first, so the anchor's is the least.
  least_ahead = min(min(ahead ^ (2 << 30), second_ahead ^ (2 << 30)), third_ahead ^ (2 << 30))
  least_behind = min(behind ^ (1 << 30), second_behind ^ (1 << 30))
  least = min(min(least_ahead, least_behind), (u32(slot) << 30) | triangle)
  if least < @numbering.unskipped { least } else { @far_vertex(corner_at(triangle, slot), least) }
}

fn OppositeTable.far_vertex(self, corner: Corner, least: u32) -> Vertex {
  if least < @numbering.count { return @numbering.vertex(least) }
  var ahead = corner, behind = corner
  loop {
    if @label(ahead) is some(vertex) { return vertex }
    behind = previous(@opposite(triangle_of(behind), previous_slot(slot_of(behind))))
    if @label(behind) is some(vertex) { return vertex }
    ahead = @swing(ahead)
  }
}

pub inline fn OppositeTable.vertices(self, triangle: u32) -> [Vertex; 3] {
  [@vertex(triangle, 0), @vertex(triangle, 1), @vertex(triangle, 2)]
}

// Returns a corner's vertex if the corner is an anchor or has a signpost.
inline fn OppositeTable.label(self, corner: Corner) -> Vertex? {
  if corner < @numbering.count { return @numbering.vertex(corner) }
  link = at_corner(@links, corner)
  if link < first_signpost { none } else { @signposts[link - first_signpost].vertex }
}

// The corners at one vertex, starting from its anchor.
pub type CornerRing { owner: read OppositeTable, anchor: Corner?, upcoming: Corner? }

pub fn OppositeTable.corners_around(self, vertex: Vertex) -> CornerRing {
  anchor = @numbering.triangle(vertex)
  CornerRing { owner: self, anchor, upcoming: anchor }
}

// Starts to load a ring's triangles and their neighbors. It goes both ways round, so it waits for
// memory half as many times as the ring's own walk would.
pub fn OppositeTable.prefetch_ring(self, vertex: Vertex) {
  anchor = @numbering.triangle(vertex) else return
  @links.prefetch(triangle_of(@opposite(anchor, 0)))
  var ahead = @opposite(anchor, 1), behind = @opposite(anchor, 2)
  for _ in 0..3 {
    @links.prefetch(triangle_of(@step_back(ahead)))
    @links.prefetch(triangle_of(@step_ahead(behind)))
    (ahead, behind) = (@step_ahead(ahead), @step_back(behind))
  }
}

pub CornerRing is Iterator {
  fn next(edit self) -> Corner? {
    corner = try @upcoming
    following = @owner.swing(corner)
    @upcoming = if following == @anchor { none } else { following }
    corner
  }
}
