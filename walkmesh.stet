// A closed triangle mesh that stores no vertex numbers, only the links between opposite corners.
// README.md has an example.

pub module

part src/proofs/mesh

import vectors { Vec3 }
import ./src/checking { is_well_formed }
import ./src/corners { max_triangles, next_slot, previous_slot, slot_of, triangle_of }
import ./src/faces { Judge, smooth_face_keeps_out_slivers }
import ./src/gaps
import ./src/geometry { AngleLimit }
import ./src/jobs
import ./src/loose
import ./src/merging { Merged, merge }
import ./src/moves { are_moved, check_moves }
import ./src/opposite_table { CornerRing, OppositeTable, moves_keep_far_grades, ring_is_whole }
import ./src/places { are_finite, is_way_back, names_given }
import ./src/problem
import ./src/rings { after, is_whole_ring, vertex_at }
import ./src/selection { Selector, numbers_of }
import ./src/sides {
  are_same_triangles, has_open_edge, has_side, is_bad_edge, is_rotation, side_of, sides_of,
}
import ./src/stl { read_stl }

pub type Vertex = corners.Vertex
pub type Edge = corners.Edge
pub type Problem = problem.Problem
pub type LooseTriangle = loose.LooseTriangle
pub type LooseEdge = loose.LooseEdge
pub type Refusal = loose.Refusal
pub type Move = moves.Move
pub type BadMove = moves.BadMove

// A triangle's place in the mesh, from 0 up to `triangle_count()`. The mesh reorders its triangles,
// so this isn't its place in the list that the mesh was built from.
pub type Triangle = corners.Triangle

// An angle from 0 to 180. `Degrees.of(x)` checks one that a user typed.
pub type Degrees = geometry.Degrees

// How far a vertex may move to close a seam. It's finite, and 0 or more. `Gap.of(x)` checks one
// that a user typed.
pub type Gap = gaps.Gap

pub type Mesh { pub readonly positions: List<Vec3<F32>>, links: OppositeTable }
  claim @links.has_whole_rings() and @links.is_graded(@positions)

// What claims say that the mesh holds. `triangles()` and `vertices` are proved to return just this.
pub spec fn Mesh.listed(self) -> [[Vertex; 3]] { @links.triangles }

pub spec fn Mesh.used_vertices(self) -> [Vertex] {
  claim result.all_distinct(vertex => vertex)
  claim every vertex in result {
    any triangle in @listed() { triangle.has(vertex) }
  }

  @links.paired_vertices()
}

// Builds a mesh in which each triangle is three places in `positions`. It may have any number of
// shells and handles, but each edge needs exactly two triangles, which wind the same way.
pub fn Mesh.new(take positions: List<Vec3<F32>>, triangles: [[Vertex; 3]]) -> Mesh fails Problem {
  // Every triangle comes back, with the same vertices in the same winding.
  claim if succeeds {
    are_same_triangles(result.listed(), triangles) and identical(result.positions, old positions)
  }

  // A proof only covers the calls that return, so this tests that they do.
  tested claim if succeeds {
    result.triangle_count() == triangles.size
      and every given in triangles { result.find_triangle(given) is not none }
  }

  // It's refused for its size or its vertex numbers just when those are bad. The limit is
  // spelled out, so that the claim doesn't take it from the code that it checks.
  spec is_usable = triangles.size <= 1 << 30
    and every given in triangles { is_well_formed(given, (old positions).size) }
  claim is_usable != fails :too_many_triangles | :missing_vertex(_, _) | :repeated_vertex(_, _)

  // Otherwise it's refused for an open edge just when it has one.
  spec sides = sides_of(triangles)
  claim if is_usable { has_open_edge(sides) == fails :open_edge(_) }
  claim if has_open_edge(sides) { fails }

  // An edge that's named is really bad in that way.
  claim if fails Problem(problem)
      and problem is :open_edge(_) | :mixed_winding(_) | :branching_edge(_) {
    is_bad_edge(sides, problem)
  }

  // Every position in use is finite, and one that's blamed is in use and isn't.
  claim if succeeds {
    every triangle in result.listed() {
      every vertex in triangle { result.positions.get(vertex) is some(at) and at.is_finite() }
    }
  }

  claim if fails :not_finite(vertex) {
    (old positions).get(vertex) is some(at)
      and not at.is_finite()
      and any given in triangles { given.has(vertex) }
  }

  links = OppositeTable.new(positions, triangles)
  if jobs.find_where(positions, position => not position.is_finite()) is some(first) {
    for vertex in u32(first)..u32(positions.size) {
      invariant every earlier in 0..Int(vertex) {
        positions[earlier].is_finite() or not has_vertex(links.triangles, earlier)
      }

      proof ring_shows_use(links, vertex)
      if not positions[vertex].is_finite() and links.corners_around(vertex).first() is not none {
        fail :not_finite(vertex)
      }
    }
  }

  Mesh { positions, links }
}

// A mesh that was merged from loose triangles, and the way back to them. A place is a triangle's
// number in the file or list, from 0.
pub data Part {
  mesh: Mesh,
  places: List<u32>,    // That of each of the mesh's triangles in turn.
  left_out: List<u32>,  // Those that merging gave one vertex twice, in ascending order.
}

pub spec fn Part.is_of(self, given: [LooseTriangle], gap: Gap) -> Bool {
  is_way_back(given, gap, @mesh.positions, @mesh.listed(), @places, @left_out)
}

// Builds a mesh from triangles that each have three positions of their own. README.md has the rules
// for merging them.
pub fn Part.from_triangles(triangles: [LooseTriangle], gap: Gap) -> Part fails Refusal {
  // Each triangle is left out or comes back once, with no corner moved further than the gap.
  claim if succeeds { result.is_of(triangles, gap) }

  // A coordinate that isn't finite comes first, and a refusal names things as they were given.
  claim are_finite(triangles) != fails :not_finite(_)
  claim if fails Refusal(refusal) { names_given(triangles, refusal) }

  Merged { positions, links, places, left_out } = merge(triangles, gap)
  Part { mesh: Mesh { positions, links }, places, left_out }
}

// A part that's closed at a gap of 0 is the same at any gap.
pub proof fn closed_part_ignores_gap(triangles: [LooseTriangle], gap: Gap) {
  claim if try_merge(triangles, 0.0) is some(closed) {
    identical(try_merge(triangles, gap), closed)
  }
}

fn try_merge(triangles: [LooseTriangle], gap: Gap) -> Part? {
  Part.from_triangles(triangles, gap) catch _ { none }
}

// Builds a mesh from the bytes of an STL file, as `from_triangles` does from its triangles.
pub fn Part.from_stl(bytes: [u8], gap: Gap) -> Part fails Refusal {
  Part.from_triangles(read_stl(bytes), gap)
}

pub fn Mesh.triangle_count(self) -> Size {
  claim result == @listed().size

  @links.triangle_count()
}

// The size of all that the mesh stores, apart from its positions.
pub fn Mesh.link_bytes(self) -> Int {
  // It's at most 12.75 bytes a triangle and 4 for each vertex in use, however they're numbered.
  claim 4 * result <= 51 * @listed().size + 16 * @used_vertices().size

  @links.bytes()
}

// Returns a triangle's vertices in the winding that they were given in. Any of them may be first.
pub inline fn Mesh.vertices(self, triangle: Triangle) -> [Vertex; 3] {
  require Int(triangle) < @triangle_count()
  claim result == @listed()[Int(triangle)]

  @links.vertices(u32(triangle))
}

// Returns `vertices` for each triangle in turn, as for an index buffer. It's faster than asking for
// each one, since it takes many walks at once, on all cores.
pub fn Mesh.triangles(self) -> List<[Vertex; 3]> {
  claim result == @listed()

  @links.all_vertices()
}

// Finds the triangle that has these vertices in this winding, whichever of them is first.
pub fn Mesh.find_triangle(self, vertices: [Vertex; 3]) -> Triangle? {
  claim match result {
    some(found) => Int(found) < @listed().size and is_rotation(@listed()[Int(found)], vertices)
    none => every other in @listed() { not is_rotation(other, vertices) }
  }

  // The three rings take turns, so that the smallest of them sets the cost.
  [a, b, c] = vertices
  var rings = [@links.corners_around(a), @links.corners_around(b), @links.corners_around(c)]

  // If any one ring runs out, the mesh has no such triangle, since each ring is whole.
  proof {
    ring_is_whole(@links, a)
    ring_is_whole(@links, b)
    ring_is_whole(@links, c)
  }

  loop {
    invariant every j in 0..3 { @may_find(vertices, j, rings[j]) }

    for i in 0..3 {
      proof empty_ring_finds_nothing(self, vertices, i, rings[i])
      corner = try rings[i].next()
      (triangle, slot) = (triangle_of(corner), slot_of(corner))
      if @links.vertex(triangle, next_slot(slot)) == vertices[(i + 1) % 3]
          and @links.vertex(triangle, previous_slot(slot)) == vertices[(i + 2) % 3] {
        return Triangle(triangle)
      }
    }
  }
}

// Returns the three triangles that share an edge with this one. Neighbor i lies across the edge
// that's opposite `vertices(triangle)[i]`.
pub inline fn Mesh.neighbors(self, triangle: Triangle) -> [Triangle; 3] {
  require Int(triangle) < @triangle_count()
  claim every i, neighbor in result {
    own = @listed()[Int(triangle)]
    Int(neighbor) < @listed().size
      and has_side(@listed()[Int(neighbor)], own[(i + 2) % 3], own[(i + 1) % 3])
  }

  // They depend on the links' corners alone, and so not on positions.
  claim every i, neighbor in result {
    u32(neighbor) == triangle_of(@links.opposites[3 * Int(triangle) + i])
  }

  var across = [triangle; 3]
  for i in 0..3 {
    across[i] = Triangle(triangle_of(@links.opposite(u32(triangle), i)))
  }

  across
}

// An edge that leaves a ring's center. The triangle winds from the center to `vertex`, and on to
// the next spoke's vertex.
pub data Spoke { vertex: Vertex, triangle: Triangle }

pub type Ring { centers: CornerRing }

// The spokes that a ring has still to give.
pub spec fn Ring.remaining(self) -> [Spoke] {
  spokes_at(@centers.owner.triangles, @centers.remaining())
}

// Goes once around a vertex in winding order, without allocating. The ring is empty if no triangle
// uses the vertex.
pub inline fn Mesh.ring(self, center: Vertex) -> Ring {
  require center < @positions.size

  // It has each of the center's triangles once, and each of those winds on to the next spoke.
  spec spokes = result.remaining()
  claim spokes.all_distinct(spoke => spoke.triangle)
  claim every t, vertices in @listed() {
    if vertices.has(center) {
      any spoke in spokes { Int(spoke.triangle) == t }
    }
  }

  claim every i, spoke in spokes {
    following = spokes[if i + 1 < spokes.size { i + 1 } else { 0 }]
    Int(spoke.triangle) < @listed().size
      and is_rotation(@listed()[Int(spoke.triangle)], [center, spoke.vertex, following.vertex])
  }

  proof ring_is_whole(@links, center)
  proof spokes_cover(@listed(), center, @links.ring_at(center))
  centers = @links.corners_around(center)
  centers.prefetch()
  Ring { centers }
}

pub Ring is Iterator {
  inline fn next(edit self) -> Spoke? {
    claim match result {
      some(spoke) => (old self).remaining() == [spoke] + @remaining()
      none => (old self).remaining().is_empty()
    }

    corner = try @centers.next()
    triangle = triangle_of(corner)
    Spoke {
      vertex: @centers.owner.vertex(triangle, next_slot(slot_of(corner))),
      triangle: Triangle(triangle),
    }
  }
}

// What claims judge the mesh's edges by, at this angle.
spec fn Mesh.judge(self, max_angle: Degrees) -> Judge {
  Judge.new(@positions, @listed(), AngleLimit.new(max_angle))
}

// Returns every triangle that can be reached from the clicked one without crossing an edge sharper
// than `max_angle`, starting with the clicked one. An edge's angle is the one between its two
// triangles' normals, so it's 0 where the surface is flat, and the same for a ridge as for a
// valley. A sliver, as README.md defines it, selects only itself, and the triangles that touch
// along it are compared with each other instead.
pub fn Mesh.select_face(self, clicked: Triangle, max_angle: Degrees) -> List<Triangle> {
  require Int(clicked) < @triangle_count()
  claim result.first() == clicked and result.all_distinct(triangle => triangle)

  // It never spreads across a sharp edge, and doesn't stop at a smooth one.
  spec judge = @judge(max_angle)
  claim judge.is_smooth_face(numbers_of(result))
  claim judge.is_whole_face(numbers_of(result))
  claim judge.keeps_out_slivers(numbers_of(result)) by {
    smooth_face_keeps_out_slivers(judge, numbers_of(result))
  }

  Selector.new(@links, @positions, AngleLimit.new(max_angle)).face(clicked)
}

// Returns what `select_face` gives for each triangle in turn that isn't a sliver, or in an earlier
// face. Where many faces lie along one crack, it's far quicker than those clicks.
pub fn Mesh.faces(self, max_angle: Degrees) -> List<List<Triangle>> {
  // Each face keeps the rules of a click, and only slivers are left out.
  spec judge = @judge(max_angle)
  claim every face in result { judge.is_real_face(numbers_of(face)) }
  claim every t in 0..@listed().size {
    if judge.is_real(t) {
      any face in result { numbers_of(face).has(t) }
    }
  }

  Selector.new(@links, @positions, AngleLimit.new(max_angle)).faces()
}

// Gives each listed vertex its new position, or the last one if it has several. Nothing is merged,
// and later clicks go by the new shape. The time depends on the list and the triangles around its
// vertices, and not on the mesh's size.
pub fn Mesh.move_vertices(edit self, moves: [Move]) fails BadMove {
  // It moves the listed vertices and no others, or else changes nothing.
  claim if succeeds {
    are_moved(old @positions, moves, @positions)
  } else {
    identical(self, old self)
  }

  // It's refused just when a move is bad, and for the first of those.
  claim succeeds == every move in moves { move.is_good(@positions.size) }
  claim if fails BadMove(bad) { bad.is_first_of(moves, @positions.size) }

  // Every triangle keeps its number, its vertices and its winding, and walks are as they were.
  claim @listed() == (old self).listed() and @link_bytes() == (old self).link_bytes()
  claim every triangle: Triangle {
    if Int(triangle) < @listed().size { @neighbors(triangle) == (old self).neighbors(triangle) }
  }

  claim every center: Vertex {
    if center < @positions.size {
      @ring(center).remaining() == (old self).ring(center).remaining()
    }
  }

  check_moves(moves, @positions.size)
  for i, move in moves {
    invariant are_moved(old @positions, moves[..i], @positions)

    @positions[move.vertex] = move.position
  }

  moved = moves.map(move => move.vertex)
  proof moves_keep_far_grades(@links, old @positions, @positions, moved)
  @links.regrade_around(@positions, moved)
}
