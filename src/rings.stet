// What a ring is, for claims. None of this is compiled. A corner goes by the number of the side
// that it faces, so corner 3t + i is at vertex i of triangle t.

import ./corners { Corner, Vertex }
import ./sides { is_linked, is_unique, side_of, sides_of }

pub spec fn vertex_at(triangles: [[Vertex; 3]], corner: Int) -> Int {
  if 0 <= corner < 3 * triangles.size { triangles[corner / 3][corner % 3] } else { -1 }
}

pub spec fn after(corner: Int) -> Int {
  if corner % 3 == 2 { corner - 2 } else { corner + 1 }
}

// The next corner around the same vertex, in winding order.
pub spec fn turn(opposites: [Corner], corner: Int) -> Int {
  opaque
  across = opposites.get(after(corner)) else return -1
  after(side_of(across))
}

pub spec fn turns(opposites: [Corner], corner: Int, count: Int) -> Int {
  opaque

  decreases count

  if count <= 0 { corner } else { turn(opposites, turns(opposites, corner, count - 1)) }
}

// How many turns it takes to get back to a corner.
pub spec fn ring_size(opposites: [Corner], corner: Int) -> Int {
  opaque

  claim 1 <= result <= opposites.size + 1
  claim every count in 1..result { turns(opposites, corner, count) != corner }
  claim result > opposites.size or turns(opposites, corner, result) == corner

  first_return(opposites, corner, 1)
}

spec fn first_return(opposites: [Corner], corner: Int, from: Int) -> Int {
  decreases opposites.size + 1 - from
  claim from <= result <= max(from, opposites.size + 1)
  claim every count in from..result { turns(opposites, corner, count) != corner }
  claim result > opposites.size or turns(opposites, corner, result) == corner

  if from > opposites.size or turns(opposites, corner, from) == corner { return from }
  first_return(opposites, corner, from + 1)
}

// The first `size` corners of a ring.
spec fn arc(opposites: [Corner], corner: Int, size: Int) -> [Int] {
  opaque

  decreases size
  claim result.size == max(size, 0)
  claim every count in 0..size { result[count] == turns(opposites, corner, count) }

  if size <= 0 {
    []
  } else {
    arc(opposites, corner, size - 1) + [turns(opposites, corner, size - 1)]
  }
}

pub spec fn ring_of(opposites: [Corner], corner: Int) -> [Int] {
  arc(opposites, corner, ring_size(opposites, corner))
}

// The number of corners in the rings of these triangles' first corners.
pub spec fn ring_total(opposites: [Corner], start: Int, end: Int) -> Int {
  opaque

  decreases end - start

  if end <= start {
    0
  } else {
    ring_total(opposites, start, end - 1) + ring_size(opposites, 3 * (end - 1))
  }
}

// Every corner is in the ring of one of the first `count` triangles' first corners.
pub spec fn are_whole_rings(opposites: [Corner], count: Int) -> Bool {
  opaque
  every corner in 0..opposites.size {
    any t in 0..count { ring_of(opposites, 3 * t).has(corner) }
  }
}

// The ring has each corner at this vertex once, and each one's triangle ends where the next begins.
pub spec fn is_whole_ring(triangles: [[Vertex; 3]], vertex: Int, ring: [Int]) -> Bool {
  ring.all_distinct(corner => corner / 3)
    and (every corner in ring {
      0 <= corner < 3 * triangles.size and vertex_at(triangles, corner) == vertex
    })
    and (every corner in 0..3 * triangles.size {
      if vertex_at(triangles, corner) == vertex { ring.has(corner) }
    })
    and every i, corner in ring {
      vertex_at(triangles, after(after(corner)))
        == vertex_at(triangles, after(ring[if i + 1 < ring.size { i + 1 } else { 0 }]))
    }
}

// A turn crosses the edge from the vertex's previous one, and stays at the vertex.
pub proof fn turn_keeps_vertex(triangles: [[Vertex; 3]], opposites: [Corner], corner: Int) {
  require is_linked(sides_of(triangles), opposites), 0 <= corner < opposites.size

  spec following = turn(opposites, corner)
  claim 0 <= following < opposites.size
  claim vertex_at(triangles, following) == vertex_at(triangles, corner)
  claim vertex_at(triangles, after(following)) == vertex_at(triangles, after(after(corner)))
}

pub proof fn turns_step(triangles: [[Vertex; 3]], opposites: [Corner], corner: Int, count: Int) {
  require is_linked(sides_of(triangles), opposites), 0 <= corner < opposites.size, count >= 0
  decreases count

  spec reached = turns(opposites, corner, count)
  claim 0 <= reached < opposites.size
    and vertex_at(triangles, reached) == vertex_at(triangles, corner)
  claim turns(opposites, corner, count + 1) == turn(opposites, reached)
  claim count > 0 or reached == corner

  if count > 0 { turns_step(triangles, opposites, corner, count - 1) }
}

// The first corner that a walk meets again is the one that it started from.
proof fn turns_differ(triangles: [[Vertex; 3]], opposites: [Corner], corner: Int, i: Int, j: Int) {
  require is_linked(sides_of(triangles), opposites), 0 <= corner < opposites.size
  require 0 <= i < j < ring_size(opposites, corner)
  decreases i
  claim turns(opposites, corner, i) != turns(opposites, corner, j)

  if i > 0 {
    turns_differ(triangles, opposites, corner, i - 1, j - 1)
    turns_step(triangles, opposites, corner, i - 1)
    turns_step(triangles, opposites, corner, j - 1)
  }
}

pub proof fn ring_closes(triangles: [[Vertex; 3]], opposites: [Corner], corner: Int) {
  require is_linked(sides_of(triangles), opposites), 0 <= corner < opposites.size

  spec ring = ring_of(opposites, corner)
  claim ring.all_distinct(each => each)
  claim every each in ring {
    0 <= each < opposites.size and vertex_at(triangles, each) == vertex_at(triangles, corner)
  }

  claim turns(opposites, corner, ring_size(opposites, corner)) == corner

  prove every j in 0..ring.size {
    every i in 0..j { ring[i] != ring[j] }
  } by {
    turns_differ(triangles, opposites, corner, i, j)
  }

  prove every i, each in ring {
    0 <= each < opposites.size and vertex_at(triangles, each) == vertex_at(triangles, corner)
  } by {
    turns_step(triangles, opposites, corner, i)
  }

  pigeonhole_in_range(ring, each => each, 0, opposites.size)
}

// No side is its own reverse, so a turn always leaves its triangle's corner.
pub proof fn ring_is_long(triangles: [[Vertex; 3]], opposites: [Corner], corner: Int) {
  require is_linked(sides_of(triangles), opposites), 0 <= corner < opposites.size
  claim ring_size(opposites, corner) > 1

  unfold is_unique(sides_of(triangles), corner)
}

pub proof fn totals_join(opposites: [Corner], start: Int, middle: Int, end: Int) {
  require start <= middle <= end
  decreases end - middle
  claim ring_total(opposites, start, end)
    == ring_total(opposites, start, middle) + ring_total(opposites, middle, end)

  if middle < end { totals_join(opposites, start, middle, end - 1) }
}

spec fn first_rings(opposites: [Corner], count: Int) -> [Int] {
  opaque

  decreases count
  claim result.size == ring_total(opposites, 0, count)
  claim every corner in result {
    any t in 0..count { ring_of(opposites, 3 * t).has(corner) }
  }

  if count <= 0 {
    []
  } else {
    first_rings(opposites, count - 1) + ring_of(opposites, 3 * (count - 1))
  }
}

// Their first corners are at ever higher vertices.
pub spec fn are_anchored(triangles: [[Vertex; 3]], count: Int) -> Bool {
  0 <= count <= triangles.size and every j in 0..count {
    every i in 0..j { triangles[i][0] < triangles[j][0] }
  }
}

proof fn rings_are_apart(triangles: [[Vertex; 3]], opposites: [Corner], count: Int) {
  require is_linked(sides_of(triangles), opposites), are_anchored(triangles, count)
  decreases count

  spec all = first_rings(opposites, count)
  claim all.all_distinct(corner => corner)
  claim every corner in all {
    count > 0
      and 0 <= corner < opposites.size
      and vertex_at(triangles, corner) <= triangles[count - 1][0]
  }

  if count > 0 {
    rings_are_apart(triangles, opposites, count - 1)
    ring_closes(triangles, opposites, 3 * (count - 1))
  }
}

// The rings don't overlap, so if they have as many corners as the mesh, they have them all.
pub proof fn rings_cover(triangles: [[Vertex; 3]], opposites: [Corner], count: Int) {
  require is_linked(sides_of(triangles), opposites), are_anchored(triangles, count)
  require ring_total(opposites, 0, count) == opposites.size
  claim are_whole_rings(opposites, count)

  rings_are_apart(triangles, opposites, count)
  pigeonhole_in_range(first_rings(opposites, count), corner => corner, 0, opposites.size)
}

pub proof fn corner_has_anchor(
  triangles: [[Vertex; 3]],
  opposites: [Corner],
  count: Int,
  corner: Int,
) {
  require is_linked(sides_of(triangles), opposites), are_anchored(triangles, count)
  require are_whole_rings(opposites, count), 0 <= corner < opposites.size
  claim any t in 0..count {
    triangles[t][0] == vertex_at(triangles, corner) and ring_of(opposites, 3 * t).has(corner)
  }

  prove every t in 0..count {
    if ring_of(opposites, 3 * t).has(corner) { triangles[t][0] == vertex_at(triangles, corner) }
  } by {
    ring_closes(triangles, opposites, 3 * t)
  }
}

pub proof fn anchor_has_whole_ring(
  triangles: [[Vertex; 3]],
  opposites: [Corner],
  count: Int,
  t: Int,
) {
  require is_linked(sides_of(triangles), opposites), are_anchored(triangles, count)
  require are_whole_rings(opposites, count), 0 <= t < count

  spec ring = ring_of(opposites, 3 * t)
  claim is_whole_ring(triangles, triangles[t][0], ring)

  ring_closes(triangles, opposites, 3 * t)
  prove every corner in ring {
    vertex_at(triangles, after(corner)) != vertex_at(triangles, corner)
      and vertex_at(triangles, after(after(corner))) != vertex_at(triangles, corner)
  } by {
    vertices_differ(triangles, opposites, corner)
  }

  prove every corner in 0..3 * triangles.size {
    if vertex_at(triangles, corner) == triangles[t][0] { ring.has(corner) }
  } by {
    corner_has_anchor(triangles, opposites, count, corner)
  }

  prove every i, corner in ring {
    vertex_at(triangles, after(after(corner)))
      == vertex_at(triangles, after(ring[if i + 1 < ring.size { i + 1 } else { 0 }]))
  } by {
    turns_step(triangles, opposites, 3 * t, i)
    turn_keeps_vertex(triangles, opposites, corner)
  }
}

// No side is its own reverse.
proof fn vertices_differ(triangles: [[Vertex; 3]], opposites: [Corner], corner: Int) {
  require is_linked(sides_of(triangles), opposites), 0 <= corner < opposites.size
  claim vertex_at(triangles, after(corner)) != vertex_at(triangles, corner)
  claim vertex_at(triangles, after(after(corner))) != vertex_at(triangles, corner)

  unfold is_unique(sides_of(triangles), after(corner))
}
