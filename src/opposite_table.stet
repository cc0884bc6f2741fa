// The sorted opposite table, after Gurung and Rossignac's "SOT".
//
// The paired triangles come first, in the order of their vertices, and each is rotated so that its
// first corner is its vertex's anchor. So a corner's vertex needn't be stored: swinging around it
// leads to the anchor, whose place in the table gives the vertex's number.

import parallel
import ./corners { Triangle, Vertex, next }
import ./linking { check_triangles, find_opposites }
import ./numbering { Numbering }
import ./pairing { find_anchors, no_anchor }
import ./problem { Problem }

// A part model often has thousands of triangles around one vertex, as at the center of a disk. To
// keep every walk short, such a ring has a signpost each time that it has gone this many corners
// from its anchor. Ordinary rings have none.
const signpost_spacing = 32

type Signpost { vertex: Vertex, opposite: u32 }

// Each corner has a link, which is the number of its opposite. A corner with a signpost has
// `links.size` plus the signpost's index instead.
pub type OppositeTable { links: List<u32>, signposts: List<Signpost>, numbering: Numbering }

pub fn OppositeTable.new(triangles: [[Vertex; 3]], vertex_count: Size) -> OppositeTable
    fails Problem {
  check_triangles(triangles, vertex_count)
  opposites = find_opposites(triangles, vertex_count)
  var sorted = sort_by_anchor(opposites, find_anchors(triangles, opposites, vertex_count))

  // A corner outside its anchor's ring could never find its vertex.
  degrees = count_degrees(triangles, vertex_count)
  ring_sizes =
    parallel.filled_by(vertex_count, vertex => u32(sorted.corners_around(u32(vertex)).count()))
  for vertex, degree in degrees {
    if ring_sizes[vertex] != degree { fail :pinched_vertex(u32(vertex)) }
    if degree > signpost_spacing { sorted.add_signposts(u32(vertex)) }
  }

  sorted
}

fn sort_by_anchor(opposites: [u32], anchors: [u32]) -> OppositeTable {
  // Where each triangle's first corner goes, which gives both its new place and its rotation.
  var destinations = List.filled(opposites.size / 3, no_anchor), numbering = Numbering.new()
  for vertex, anchor in anchors {
    if anchor == no_anchor { continue }
    destinations[anchor / 3] = 3 * numbering.add(u32(vertex)) + (3 - anchor % 3) % 3
  }

  var free = 3 * numbering.count
  for edit destination in destinations {
    if destination != no_anchor { continue }
    destination = free
    free += 3
  }

  var links = List.filled(opposites.size, u32(0))
  for corner, opposite in opposites {
    links[moved(destinations, u32(corner))] = moved(destinations, opposite)
  }

  OppositeTable { links, signposts: [], numbering }
}

// Returns a corner's number after the sort.
fn moved(destinations: [u32], corner: u32) -> u32 {
  // A triangle's corners stay together, and are rotated but never mirrored.
  claim result / 3 == destinations[corner / 3] / 3
  claim result % 3 == (destinations[corner / 3] + corner) % 3

  first = destinations[corner / 3]
  if first % 3 + corner % 3 < 3 { first + corner % 3 } else { first + corner % 3 - 3 }
}

fn count_degrees(triangles: [[Vertex; 3]], vertex_count: Size) -> List<u32> {
  var degrees = List.filled(vertex_count, u32(0))
  for triangle in triangles {
    for vertex in triangle { degrees[vertex] += 1 }
  }

  degrees
}

fn OppositeTable.add_signposts(edit self, vertex: Vertex) {
  ring = @corners_around(vertex).list()
  for i in signpost_spacing..ring.size by signpost_spacing {
    link = u32(@links.size + @signposts.size)
    @signposts.push(Signpost { vertex, opposite: replace(edit @links[ring[i]], link) })
  }
}

pub fn OppositeTable.triangle_count(self) -> Size { @links.size / 3 }

pub fn OppositeTable.bytes(self) -> Int {
  4 * @links.size + 8 * @signposts.size + @numbering.bytes()
}

pub fn OppositeTable.opposite(self, corner: Size) -> u32 {
  link = @links[corner]
  if link < @links.size { link } else { @signposts[link - @links.size].opposite }
}

// Returns the next corner around the same vertex, in winding order.
fn OppositeTable.swing(self, corner: Size) -> Size { next(@opposite(next(corner))) }

pub fn OppositeTable.vertex(self, corner: Size) -> Vertex {
  var at = corner
  loop {
    if @label(at) is some(vertex) { return vertex }
    at = @swing(at)
  }
}

pub fn OppositeTable.vertices(self, triangle: Triangle) -> [Vertex; 3] {
  first = 3 * Int(triangle)
  [@vertex(first), @vertex(first + 1), @vertex(first + 2)]
}

// A walk that has got as far as `corner`. Its `id` is for the caller to recognize it by.
pub data Walk { id: u32, corner: u32 }

// Finds the vertex of each walk's corner, and leaves `walks` empty. The walks take turns at a step
// each, so that they wait for memory together and not one after another.
pub fn OppositeTable.finish_walks(self, edit walks: List<Walk>, found: fn(u32, Vertex)) {
  while not walks.is_empty() {
    var unfinished = 0
    for i in 0..walks.size {
      Walk { id, corner } = walks[i]
      if @label(corner) is some(vertex) {
        found(id, vertex)
        continue
      }

      following = @swing(corner)
      @links.prefetch(following)
      walks[unfinished] = Walk { id, corner: u32(following) }
      unfinished += 1
    }

    walks.truncate(unfinished)
  }
}

// Returns a corner's vertex if the corner is an anchor or has a signpost.
fn OppositeTable.label(self, corner: Size) -> Vertex? {
  if corner % 3 == 0 and corner / 3 < @numbering.count { return @numbering.vertex(corner / 3) }
  link = @links[corner]
  if link < @links.size { none } else { @signposts[link - @links.size].vertex }
}

// The corners at one vertex, starting from its anchor.
pub type CornerRing { owner: read OppositeTable, anchor: Size?, upcoming: Size? }

pub fn OppositeTable.corners_around(self, vertex: Vertex) -> CornerRing {
  anchor = @numbering.triangle(vertex).map(triangle => 3 * Int(triangle))
  CornerRing { owner: self, anchor, upcoming: anchor }
}

pub CornerRing is Iterator {
  fn next(edit self) -> Size? {
    corner = try @upcoming
    following = @owner.swing(corner)
    @upcoming = if following == @anchor { none } else { following }
    corner
  }
}
