// The first stage of a build, which checks the triangles and finds each corner's opposite.

import parallel
import ./corners { Corner, Vertex, at_corner, corner_at, edge_facing, max_triangles }
import ./problem { Problem }

// Checks that each triangle has three different vertices, and that they exist.
pub fn check_triangles(triangles: [[Vertex; 3]], vertex_count: Size) fails Problem {
  claim succeeds
    == (triangles.size <= 1 << 30
      and every triangle in triangles { is_well_formed(triangle, vertex_count) })

  if triangles.size > max_triangles { fail :too_many_triangles }
  for index, triangle in triangles {
    [a, b, c] = triangle
    highest = max(a, max(b, c))
    if highest >= vertex_count { fail :missing_vertex(index, highest) }
    if a == b or a == c { fail :repeated_vertex(index, a) }
    if b == c { fail :repeated_vertex(index, b) }
  }
}

pub spec fn is_well_formed(triangle: [Vertex; 3], vertex_count: Int) -> Bool {
  every i in 0..3 {
    triangle[i] < vertex_count and triangle[i] != triangle[(i + 1) % 3]
  }
}

// Returns each corner's opposite. An open edge is reported ahead of any other bad edge.
pub fn find_opposites(triangles: [[Vertex; 3]], vertex_count: Size) -> List<[Corner; 3]>
    fails Problem {
  proved require every triangle in triangles { is_well_formed(triangle, vertex_count) }
  tested claim if succeeds {
    every index in 0..triangles.size {
      every slot in 0..3 {
        triangles[index][(slot + 1) % 3] == edge_facing(triangles, result[index][slot]).to
          and at_corner(result, result[index][slot]) == corner_at(u32(index), slot)
      }
    }
  }

  var buckets = bucket_sides(triangles, vertex_count)
  buckets.sort_each()

  var opposites = List.filled(triangles.size, [u32(0); 3])
  var other_problem: Problem? = none
  var start = 0
  for end in buckets.ends {
    sides = buckets.sides[start..end]
    start = end

    var at = 0
    while at < sides.size {
      var count = 1
      while at + count < sides.size and high_end(sides[at + count]) == high_end(sides[at]) {
        count += 1
      }

      corner = facing_corner(sides[at])
      edge = edge_facing(triangles, corner)
      if count == 1 { fail :open_edge(edge) }

      opposite = facing_corner(sides[at + 1])
      if count > 2 {
        other_problem = :branching_edge(edge)
      } else if edge_facing(triangles, opposite).from == edge.from {
        other_problem = :mixed_winding(edge)
      }

      opposites[corners.triangle_of(corner)][corners.slot_of(corner)] = opposite
      opposites[corners.triangle_of(opposite)][corners.slot_of(opposite)] = corner
      at += count
    }
  }

  if other_problem is some(found) { fail found }
  opposites
}

// One triangle's side of an edge. The edge's higher vertex is packed above the corner that faces
// it, so that sorting a bucket brings the sides of each edge together.
type Side = u64

fn pack_side(high: Vertex, corner: u32) -> Side {
  tested claim high_end(result) == high and facing_corner(result) == corner

  (u64(high) << 32) + u64(corner.rotate_left(2))
}

fn high_end(side: Side) -> Vertex { u32(side >> 32) }
fn facing_corner(side: Side) -> Corner { u32.wrap(side).rotate_right(2) }

// Vertex v's bucket stops at `ends[v]`, and has the sides of the edges whose lower vertex is v.
type Buckets { sides: List<Side>, ends: List<u32> }

// This is a counting sort. Unlike a hash table, it keeps edges near in memory if their vertices
// are.
fn bucket_sides(triangles: [[Vertex; 3]], vertex_count: Size) -> Buckets {
  var cursors = List.filled(vertex_count, u32(0))
  for triangle in triangles {
    for i in 0..3 { cursors[min(triangle[i], triangle[(i + 1) % 3])] += 1 }
  }

  var total: u32 = 0
  for edit cursor in cursors { total += replace(edit cursor, total) }

  var sides = List.filled(3 * triangles.size, u64(0))
  for index, triangle in triangles {
    for i in 0..3 {
      (from, to) = (triangle[(i + 1) % 3], triangle[(i + 2) % 3])
      edit cursor = cursors[min(from, to)]
      sides[cursor] = pack_side(max(from, to), corner_at(u32(index), i))
      cursor += 1
    }
  }

  Buckets { sides, ends: cursors }
}

const buckets_per_job = 4096

fn Buckets.sort_each(edit self) {
  jobs = @ends.chunks(buckets_per_job).list()
  var bounds: List<Int> = [0]
  for ends in jobs { bounds.push(ends[ends.size - 1]) }

  parallel.parts(edit @sides, bounds, (job, edit sides) => {
    var start = 0
    for end in jobs[job] {
      sides[start..end - bounds[job]].sort()
      start = end - bounds[job]
    }
  })
}
