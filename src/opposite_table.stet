// The sorted opposite table, after Gurung and Rossignac's "SOT".
//
// The paired triangles come first, in the order of their vertices, and each is rotated so that its
// first corner is its vertex's anchor. So a corner's vertex needn't be stored: swinging around it
// leads to the anchor, whose place in the table gives the vertex's number.

part building, listing, regrading, proofs/regrading, proofs/table, proofs/walks

import parallel
import vectors { Vec3 }
import ./checking { check_triangles, is_well_formed }
import ./corners {
  Corner, Slot, Vertex, corner_at, corner_mask_for, first_signpost, grade_bits, grade_field,
  has_room, has_slot, index_of, link_of, max_triangles, next, next_slot, pack_link, prefetch_row,
  previous, previous_slot, slot_bits, slot_field, slot_of, triangle_of,
}
import ./jobs { min_items_for_threads }
import ./linking { find_opposites }
import ./numbering { Numbering, is_ascending }
import ./pairing { find_anchors, is_pairing, no_anchor }
import ./problem { Problem }
import ./rings {
  after, anchor_has_whole_ring, are_anchored, are_whole_rings, corner_has_anchor, is_whole_ring,
  ring_closes, ring_is_long, ring_of, ring_size, ring_total, rings_cover, totals_join, turn,
  turn_keeps_vertex, turns, turns_step, vertex_at,
}
import ./sharpness {
  Bands, Grade, Verdicts, are_grades, grade_edge, grade_edges, has_grade, is_unmoved,
  rotation_keeps_grade, unmoved_edge_keeps_grade, verdict_suits_grade,
}
import ./sides {
  are_same_triangles, has_open_edge, is_at, is_bad_edge, is_facing, is_linked, is_opposite,
  is_rotation, is_unique, side_of, sides_of,
}
import ./sorting {
  Order, are_anchors, are_destinations, destinations_are_a_shuffle, is_destination, is_sorted,
  moved_side, renamed, sort_by_anchor,
}

// A part model often has thousands of triangles around one vertex, as at the center of a disk. To
// keep every walk short, such a ring has a signpost each time that it has gone this many corners
// from its anchor. Ordinary rings have none.
const signpost_spacing = 32

// A signpost takes the place of a corner's link, and so has to keep that. The table has
// `first_signpost` plus its index there instead.
type Signpost { vertex: Vertex, link: u32 }

pub type OppositeTable {
  links: List<u32>,  // Three for each triangle.
  corner_mask: u32,
  signposts: List<Signpost>,
  numbering: Numbering,

  // What the links stand for, which is only kept for proofs. The last two go by side.
  pub readonly triangles: ProofOnly<List<[Vertex; 3]>>,
  pub readonly opposites: ProofOnly<List<Corner>>,
  pub readonly grades: ProofOnly<List<Grade>>,
}
  claim is_linked(sides_of(@triangles), @opposites)
  claim has_room(@corner_mask, @triangles.size)
  claim @links.size == @grades.size == 3 * @triangles.size
  claim are_paired(@triangles, @numbering.vertices)
  claim are_links(@links, @signposts, @corner_mask, @triangles, @opposites, @grades)
  claim are_signposts_unshared(@links)
  claim signpost_spacing * @signposts.size <= @links.size

spec fn are_paired(triangles: [[Vertex; 3]], vertices: [Vertex]) -> Bool {
  vertices.size <= triangles.size and every t, vertex in vertices { triangles[t][0] == vertex }
}

// Each side has its opposite and its grade, in its own link or in a signpost with the right vertex.
spec fn are_links(
  links: [u32],
  signposts: [Signpost],
  corner_mask: u32,
  triangles: [[Vertex; 3]],
  opposites: [Corner],
  grades: [Grade],
) -> Bool {
  opaque
  links.size == opposites.size == grades.size and every s, link in links {
    if link < first_signpost {
      link == link_of(opposites[s], grades[s], corner_mask)
    } else {
      signposts.get(link - first_signpost) is some(signpost)
        and signpost.link == link_of(opposites[s], grades[s], corner_mask)
        and signpost.vertex == vertex_at(triangles, s)
    }
  }
}

// No two corners have the same signpost, so one's grade can change without another's.
spec fn are_signposts_unshared(links: [u32]) -> Bool {
  opaque
  every s, link in links {
    link < first_signpost or every other in 0..links.size { other == s or links[other] != link }
  }
}

pub spec fn OppositeTable.is_graded(self, positions: [Vec3<F32>]) -> Bool {
  opaque
  are_grades(positions, @triangles, @opposites, @grades)
}

// The triangles at each vertex form a single ring, which starts at a paired triangle.
pub spec fn OppositeTable.has_whole_rings(self) -> Bool {
  are_whole_rings(@opposites, @numbering.count)
}

pub fn OppositeTable.triangle_count(self) -> Size {
  claim result == @triangles.size

  @links.size / 3
}

pub spec fn OppositeTable.paired_vertices(self) -> [Vertex] { @numbering.vertices }

pub fn OppositeTable.bytes(self) -> Int {
  claim 4 * result <= 51 * @triangles.size + 16 * @paired_vertices().size

  4 * @links.size + 8 * @signposts.size + @numbering.bytes()
}

// How many bits of each grade the links have room for.
pub fn OppositeTable.kept_grade_bits(self) -> Int { (~@corner_mask).count_ones() }

pub inline fn OppositeTable.link(self, triangle: u32, slot: Slot) -> u32 {
  spec s = 3 * triangle + slot
  claim triangle < @triangles.size and result == link_of(@opposites[s], @grades[s], @corner_mask)
  claim result < first_signpost and result & @corner_mask == @opposites[s]

  proof read_link(self, s)
  link = @links[3 * Int(triangle) + slot]
  if link < first_signpost { link } else { @signposts[link - first_signpost].link }
}

pub inline fn OppositeTable.corner_in(self, link: u32) -> Corner { link & @corner_mask }

pub inline fn OppositeTable.opposite(self, triangle: u32, slot: Slot) -> Corner {
  claim triangle < @triangles.size and result == @opposites[3 * triangle + slot]

  @corner_in(@link(triangle, slot))
}

pub inline fn OppositeTable.prefetch(self, link: u32) {
  prefetch_row(@links, link & triangle_of(@corner_mask))
}

inline fn OppositeTable.row_of(self, link: u32) -> Size {
  3 * Int(link & triangle_of(@corner_mask))
}

// A walk around a vertex enters each triangle at a tip, which is the corner that faces the edge it
// crossed. The vertex is at the tip's next corner if the walk goes ahead, in winding order, and at
// the previous one if it goes back. These give the link to leave by, from the tip's slot. A
// signpost leads past the end of any table, so one test rules out both.
const exits_ahead: [Size; 4] = [2, 0, 1, 1 << 32]
const exits_back: [Size; 4] = [1, 2, 0, 1 << 32]

claim every slot: Slot {
  exits_ahead[slot] == (slot + 2) % 3 and exits_back[slot] == (slot + 1) % 3
}

inline fn OppositeTable.step_ahead(self, link: u32) -> u32? {
  claim if result is some(following) {
    @ahead_of(link) >= 0 and @leads_ahead(following, @ahead_of(link))
  }

  proof link_steps(self, link)
  @links.get(@row_of(link) + exits_ahead[slot_field(link)])
}

inline fn OppositeTable.step_back(self, link: u32) -> u32? {
  claim if result is some(following) {
    @back_of(link) >= 0 and @leads_back(following, @back_of(link))
  }

  proof link_steps(self, link)
  @links.get(@row_of(link) + exits_back[slot_field(link)])
}

// A rank is the number of a link's triangle if the walk's vertex is that triangle's first corner,
// and otherwise too large for a triangle. Paired triangles come first, so the anchor has the least
// rank.
inline fn OppositeTable.rank_ahead(self, link: u32) -> u32 {
  claim @is_rank(result, @ahead_of(link))

  proof unfold @ahead_of(link)
  @corner_in(link) ^ slot_bits(2)
}

inline fn OppositeTable.rank_back(self, link: u32) -> u32 {
  claim @is_rank(result, @back_of(link))

  proof unfold @back_of(link)
  @corner_in(link) ^ slot_bits(1)
}

const no_rank = u32.max_value()

// Returns the next corner around the same vertex, in winding order.
inline fn OppositeTable.swing(self, corner: Corner) -> Corner {
  claim has_slot(corner) and is_facing(result, turn(@opposites, side_of(corner)))

  next(@opposite(triangle_of(corner), next_slot(slot_of(corner))))
}

pub inline fn OppositeTable.vertices(self, triangle: u32) -> [Vertex; 3] {
  claim triangle < @triangles.size and result == @triangles[triangle]

  (a, b, c) = @least_ranks(triangle) else (no_rank, no_rank, no_rank)
  if a < @numbering.unskipped and b < @numbering.unskipped and c < @numbering.unskipped {
    return [a, b, c]
  }

  [
    @far_vertex(corner_at(triangle, 0), a),
    @far_vertex(corner_at(triangle, 1), b),
    @far_vertex(corner_at(triangle, 2), c),
  ]
}

inline fn OppositeTable.least_ranks(self, triangle: u32) -> (u32, u32, u32)? {
  claim triangle < @triangles.size
  claim if result is some((a, b, c)) {
    @is_rank(a, @triangles[triangle][0])
      and @is_rank(b, @triangles[triangle][1])
      and @is_rank(c, @triangles[triangle][2])
  }

  proof {
    corner_has_links(self, 3 * triangle)
    corner_has_links(self, 3 * triangle + 1)
    corner_has_links(self, 3 * triangle + 2)
  }

  own = @links[3 * Int(triangle)..][..3]
  (
    min(triangle, try @least_rank_of_five(own[1], own[2])),
    try @least_rank_of_five(own[2], own[0]),
    try @least_rank_of_five(own[0], own[1]),
  )
}

// Looks at five more corners of a ring, which is usually all of it, unless a signpost is in the
// way. That's quicker than to stop at the anchor, which takes a branch that can't be predicted.
inline fn OppositeTable.least_rank_of_five(self, ahead: u32, back: u32) -> u32? {
  claim if result is some(least) and @ahead_of(ahead) == @back_of(back) {
    @is_rank(least, @ahead_of(ahead))
  }

  claim if result is not none { @ahead_of(ahead) >= 0 and @back_of(back) >= 0 }

  least_back = min(@rank_back(back), @rank_back(try @step_back(back)))
  second = try @step_ahead(ahead)
  third = try @step_ahead(second)

  // Callers mostly go on to triangles nearby, as when they read a face. Whichever way they spread,
  // a triangle is one of these two shortly before it's first read.
  @prefetch(third)
  @prefetch(try @step_back(second))

  min(min(least_back, @rank_ahead(ahead)), min(@rank_ahead(second), @rank_ahead(third)))
}

inline fn OppositeTable.vertex_from_rank(self, triangle: u32, slot: Slot, rank: u32) -> Vertex {
  spec vertex = vertex_at(@triangles, 3 * triangle + slot)
  claim if @is_rank(rank, vertex) { result == vertex }

  if rank < @numbering.unskipped { rank } else { @far_vertex(corner_at(triangle, slot), rank) }
}

// Finds one corner's vertex. Unlike `vertices`, it reads no triangle that it doesn't need.
pub inline fn OppositeTable.vertex(self, triangle: u32, slot: Slot) -> Vertex {
  claim triangle < @triangles.size and result == @triangles[triangle][slot]

  @vertex_from_rank(triangle, slot, @least_rank(triangle, slot) else no_rank)
}

inline fn OppositeTable.least_rank(self, triangle: u32, slot: Slot) -> u32? {
  claim triangle < @triangles.size
  claim if result is some(least) { @is_rank(least, @triangles[triangle][slot]) }

  proof corner_has_links(self, 3 * triangle + slot)
  ahead = @links[3 * Int(triangle) + next_slot(slot)]
  back = @links[3 * Int(triangle) + previous_slot(slot)]
  second_ahead = try @step_ahead(ahead)
  least = min(
    min(slot_bits(u32(slot)) | triangle, @rank_back(back)),
    min(@rank_ahead(ahead), @rank_ahead(second_ahead)),
  )
  if least < @numbering.count { return least }
  third = @rank_ahead(try @step_ahead(second_ahead))
  if third < @numbering.count { return third }
  @rank_back(try @step_back(back))
}

// Finishes a search that has met this rank, but not a vertex with its triangle's number.
fn OppositeTable.far_vertex(self, corner: Corner, rank: u32) -> Vertex {
  spec wanted = vertex_at(@triangles, side_of(corner))
  claim if @is_rank(rank, wanted) { result == wanted }

  if rank < @numbering.count { return @numbering.vertex(rank) }
  (triangle, slot) = (triangle_of(corner), slot_of(corner))
  if @label(triangle, slot) is some(vertex) { return vertex }
  var ahead = @opposite(triangle, next_slot(slot)), back = @opposite(triangle, previous_slot(slot))
  loop {
    invariant @is_tip(ahead) and vertex_at(@triangles, after(side_of(ahead))) == wanted
    invariant @is_tip(back) and vertex_at(@triangles, after(after(side_of(back)))) == wanted

    proof edges_meet(self, after(side_of(ahead)))
    proof edges_meet(self, after(after(side_of(back))))
    if @label(triangle_of(ahead), next_slot(slot_of(ahead))) is some(vertex) { return vertex }
    if @label(triangle_of(back), previous_slot(slot_of(back))) is some(vertex) { return vertex }
    ahead = @opposite(triangle_of(ahead), previous_slot(slot_of(ahead)))
    back = @opposite(triangle_of(back), next_slot(slot_of(back)))
  }
}

// Returns a corner's vertex if the corner is an anchor or has a signpost.
inline fn OppositeTable.label(self, triangle: u32, slot: Slot) -> Vertex? {
  claim if result is some(vertex) { vertex == vertex_at(@triangles, 3 * triangle + slot) }

  if corner_at(triangle, slot) < @numbering.count { return @numbering.vertex(triangle) }
  link = @links[3 * Int(triangle) + slot]
  if link < first_signpost { none } else { @signposts[link - first_signpost].vertex }
}

// The corners at one vertex, starting from its anchor.
pub type CornerRing {
  pub readonly owner: read OppositeTable,
  anchor: Corner,
  upcoming: Corner,
  passed: ProofOnly<Int> = proof_only(0),
}
  claim @upcoming == no_anchor
    or @anchor < @owner.numbering.count
      and 0 <= @passed < ring_size(@owner.opposites, 3 * @anchor)
      and is_facing(@upcoming, turns(@owner.opposites, 3 * @anchor, @passed))

pub spec fn CornerRing.remaining(self) -> [Int] {
  if @upcoming == no_anchor { [] } else { ring_of(@owner.opposites, 3 * @anchor)[@passed..] }
}

// The ring of a vertex's anchor, if it has one.
pub spec fn OppositeTable.ring_at(self, vertex: Vertex) -> [Int] {
  opaque
  anchor = @numbering.vertices.find(vertex) else return []
  ring_of(@opposites, 3 * anchor)
}

pub inline fn OppositeTable.corners_around(self, vertex: Vertex) -> CornerRing {
  claim identical(result.owner, self) and result.remaining() == @ring_at(vertex)

  anchor = @numbering.triangle(vertex) else no_anchor
  CornerRing { owner: self, anchor, upcoming: anchor }
}

// Starts to load the ring's triangles and their neighbors. Callers often take the vertices in
// order, so it makes a start on the next two rings as well.
pub inline fn CornerRing.prefetch(self) {
  if @anchor >= @owner.numbering.count { return }
  @owner.prefetch_ring(@anchor, 2)
  if @anchor + 2 >= @owner.numbering.count { return }
  @owner.prefetch_ring(@anchor + 1, 1)
  @owner.prefetch_ring(@anchor + 2, 0)
}

// It goes both ways round, so it waits for memory half as many times as a ring's own walk would.
inline fn OppositeTable.prefetch_ring(self, anchor: u32, steps: Int) {
  own = @links[3 * Int(anchor)..][..3]
  for slot in 0..3 { @prefetch(own[slot]) }
  var ahead = own[1], back = own[2]
  for _ in 0..steps {
    @prefetch(@step_back(ahead) else return)
    @prefetch(@step_ahead(back) else return)
    (ahead, back) = (@step_ahead(ahead) else return, @step_back(back) else return)
    @prefetch(ahead)
    @prefetch(back)
  }
}

pub CornerRing is Iterator {
  inline fn next(edit self) -> Corner? {
    claim identical(@owner, old @owner)
    claim match result {
      some(corner) =>
        has_slot(corner) and (old self).remaining() == [side_of(corner)] + @remaining()
      none => (old self).remaining().is_empty() and @remaining().is_empty()
    }

    corner = @upcoming
    if corner == no_anchor { return none }
    following = @owner.swing(corner)
    proof ring_steps(@owner, @anchor, @passed, corner, following)
    @passed = proof_only(@passed + 1)
    @upcoming = if following == @anchor { no_anchor } else { following }
    corner
  }
}
