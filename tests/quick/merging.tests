import random
import vectors { Vec3, vec3 }
import walkmesh { Gap, LooseEdge, LooseTriangle, Part, Refusal, Triangle }
import ../support/plain_merging { check_answer, random_triangles }
import ../support/tetrahedra {
  is_the_tetrahedron, moved, o, tetrahedron, tetrahedron_places, x, y, z,
}

fn refusal(triangles: [LooseTriangle], gap: Gap = 0.0) -> Refusal {
  _ = Part.from_triangles(triangles, gap) catch refused { return refused }
  panic("the part was accepted")
}

fn is_open_at(refused: Refusal, edges: [(Int, Vec3<F32>, Vec3<F32>)]) -> Bool {
  refused is :open_edge(edge) and edges.has((edge.place, edge.from, edge.to))
}

test "corners at equal positions are one vertex, and -0 equals 0" {
  var triangles = tetrahedron()
  triangles[3][1] = each(o, vec3(F32(-0.0), 0, F32(-0.0)))
  expect is_the_tetrahedron(Part.from_triangles(triangles, each(0.0, 1000.0)))
}

test "a merged position has 0 where -0 was given, and a refusal has the -0" {
  var triangles = tetrahedron()
  for edit corners in triangles {
    if corners.find(o) is some(slot) { corners[slot].x = -0.0 }
  }

  expect Part.from_triangles(triangles, 0.0).mesh.positions[0].x.bits() == 0
  expect refusal(triangles[..1]) is :open_edge(edge)
    and (edge.from, edge.to) == (o, y)
    and edge.from.x.bits() == 1 << 31
}

test "a triangle with one vertex twice is left out, and still has a place" {
  middle: Vec3<F32> = vec3(5, 5, 5)
  var triangles = tetrahedron()
  triangles.insert(0, [z, z, x])
  triangles.push([middle, middle, middle])
  part = Part.from_triangles(triangles, 0.0)
  expect part.mesh.positions == [o, y, x, z]
  expect tetrahedron_places(part) == [1, 2, 3, 4] and part.left_out == [0, 5]
  expect is_open_at(refusal(triangles[..4]), [(1, o, y), (2, z, o), (3, y, z)])
}

test "a sliver with three vertices stays" {
  half: Vec3<F32> = vec3(5, 0, 0)
  part = Part.from_triangles([[o, y, half], [half, y, x], [o, half, x]] + tetrahedron()[1..], 0.0)
  expect part.mesh.triangle_count() == 6 and part.left_out.is_empty()
}

test "bodies that meet at a vertex each get one of their own" {
  mesh = Part.from_triangles(tetrahedron() + moved(tetrahedron(), x), 0.0).mesh
  expect mesh.positions.size == 8 and mesh.positions[2] == x and mesh.positions[4] == x
  expect mesh.ring(2).count() == 3 and mesh.ring(4).count() == 3
  expect mesh.select_face(Triangle(u32(each(0..8))), 180.0).size == 4
}

test "bodies that share an edge are refused" {
  turned = tetrahedron() + [[o, -y, x], [o, x, -z], [x, -y, -z], [-y, o, -z]]
  expect refusal(turned) is :branching_edge(edge)
    and [(0, x, o), (1, o, x), (4, x, o), (5, o, x)].has((edge.place, edge.from, edge.to))
}

test "a flipped triangle is refused" {
  triangles = tetrahedron()[..3] + [[o, y, z]]
  expect refusal(triangles) is :mixed_winding(edge)
    and [o, y, z].has(edge.from)
    and [o, y, z].has(edge.to)
    and triangles[edge.place].has(edge.from)
    and triangles[edge.place].has(edge.to)
}

test "triangles back to back are named by their places" {
  expect refusal([[z, z, x], [o, x, y], [o, o, o], [y, x, o]]) == :flat_shell(1, 3)
}

test "the first coordinate that isn't finite is refused, even in a triangle that would be left out" {
  bad = vec3(0, each(F32.infinity(), -F32.infinity(), F32(0.0 / 0.0)), 0)
  expect refusal([[o, x, y], [z, z, bad], [bad, x, y]]) == :not_finite(1)
}

test "a part may be empty, or have nothing left" {
  given = List.filled(each(0, 2), [o, x, x])
  part = Part.from_triangles(given, 0.0)
  expect part.mesh.triangle_count() == 0 and part.mesh.positions.is_empty()
  expect part.places.is_empty() and part.left_out.size == given.size
}

// The tetrahedron, with Z at these heights in its three triangles.
fn with_heights(first: F32, second: F32, third: F32) -> List<LooseTriangle> {
  [[o, y, x], [o, x, vec3(0, 0, first)], [x, y, vec3(0, 0, second)], [y, o, vec3(0, 0, third)]]
}

test "a seam is closed by a gap as wide as it is, and by no less" {
  (triangles, high) = (with_heights(10, 10.25, 10), vec3(F32(0), 0, 10.25))
  expect is_open_at(refusal(triangles, each(0.0, 0.125)), [
    (1, x, z),
    (2, y, high),
    (2, high, x),
    (3, z, y),
  ])
  expect is_the_tetrahedron(Part.from_triangles(triangles, 0.25))
}

test "the F32 nearest to 0.1 is more than a gap of 0.1 from 0" {
  var triangles = tetrahedron()
  triangles[3][1] = vec3(0.1, 0, 0)
  expect refusal(triangles, 0.1) is :open_edge(_)
  expect is_the_tetrahedron(Part.from_triangles(triangles, 0.1000001))
}

test "a vertex that has moved can't be joined" {
  expect refusal(with_heights(10, 10.25, 10.5), 0.25) is :open_edge(_)
  expect is_the_tetrahedron(Part.from_triangles(with_heights(10, 10.25, 10.5), 0.5))

  part = Part.from_triangles(with_heights(10.25, 10, 10.5), 0.25)
  expect part.mesh.positions == [o, y, x, vec3(0, 0, 10.25)]
}

test "a triangle that's left out can be the first to give a vertex" {
  high: Vec3<F32> = vec3(0, 0, 10.25)
  part = Part.from_triangles([[high, high, x]] + with_heights(10, 10.25, 10), 0.25)
  expect part.mesh.positions == [o, y, x, high]
}

test "a closed body is neither moved nor joined" {
  near = moved(with_heights(10, 10.25, 10), vec3(0.125, 0.125, 0.125))
  mesh = Part.from_triangles(tetrahedron() + near, 0.25).mesh
  expect mesh.triangle_count() == 8 and mesh.positions.size == 8
  expect mesh.positions[..4] == [o, y, x, z] and mesh.positions[7] == vec3(0.125, 0.125, 10.125)
  expect mesh.triangles().all(triangle => triangle.count(vertex => vertex < 4) is 0 | 3)
}

test "a triangle that a gap collapses is listed in order with the others" {
  stray: LooseTriangle = [vec3(20, 0, 0), vec3(20, 0.25, 0), vec3(30, 0, 0)]
  part = Part.from_triangles([stray] + tetrahedron() + [[z, z, x]], 0.25)
  expect tetrahedron_places(part) == [1, 2, 3, 4] and part.left_out == [0, 5]
}

test "an open edge is named by its ends before they moved" {
  (near_x, near_y) = (vec3(F32(10.25), 0, 0), vec3(F32(0), 10.25, 0))
  expect is_open_at(refusal([[x, x, y], [o, x, y], [o, near_y, z], [o, z, near_x]], 0.25), [
    (1, x, y),
    (2, near_y, z),
    (3, z, near_x),
  ])
}

test "a gap is finite, and 0 or more" {
  expect Gap.of(each(-1e-300, F64.infinity(), 0.0 / 0.0)) is none
  expect Gap.of(each(0.0, F64.max_value())) is not none
}

test "a refusal prints as a sentence" {
  edge = LooseEdge { place: 2, from: y, to: vec3(0, 0, 10.25) }
  named = "the edge of triangle 2 from (0, 10, 0) to (0, 0, 10.25)"
  expect "{Refusal.open_edge(edge)}" == "{named} is open: it has a triangle on only one side"
  expect "{Refusal.branching_edge(edge)}" == "{named} has more than two triangles"
  expect "{Refusal.mixed_winding(edge)}"
    == "{named} joins triangles that wind in opposite directions"
  expect "{Refusal.not_finite(2)}" == "triangle 2 has a coordinate that isn't finite"
  expect "{Refusal.flat_shell(1, 3)}" == "triangles 1 and 3 lie back to back, and enclose nothing"
  expect "{Refusal.too_many_triangles}" == "a part can have at most 1,073,741,824 triangles"
}

test "merging follows the rules, and only refuses for a true reason" (seed: u32) {
  (given, gap) = (random_triangles(seed), each(0.0, 0.125, 0.25, 0.5, 3.0))
  check_answer(given, gap, () => Part.from_triangles(given, gap))
}

test "bodies that meet at any of their vertices follow the rules" (seed: u32) {
  var rng = random.new(seed), given = List<LooseTriangle>()
  for _ in 0..2 + rng.below(5) {
    [a, b, c, d] = List.filled_by(4, _ => vec3(F32(rng.below(4)), F32(rng.below(4)), 0))
      else panic("there are four")
    given.extend([[a, c, b], [a, b, d], [b, c, d], [c, a, d]])
  }

  rng.shuffle(edit given)
  check_answer(given, 0.0, () => Part.from_triangles(given, 0.0))
}

test "a part that's closed at a gap of 0 is the same at any gap" (seed: u32, gap: Gap) {
  given = random_triangles(seed)
  closed = Part.from_triangles(given, 0.0) catch _ { return }
  part = Part.from_triangles(given, gap)
  expect part.mesh.positions == closed.mesh.positions
  expect part.mesh.triangles() == closed.mesh.triangles()
  expect part.places == closed.places and part.left_out == closed.left_out
}
