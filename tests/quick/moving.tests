import vectors { Vec3, vec3 }
import walkmesh { BadMove, Mesh, Move, Part, Triangle }
import ../../demo/shapes { Shape }
import ../support/blocks { box }
import ../support/clicks { face_at }
import ../support/meshes { find }
import ../support/stl_files { binary_file }
import ../support/tetrahedra { moved, tetrahedron }

const nan = F32.nan()
const infinity = F32.infinity()

// Vertices 4 to 7 are its top, and those that aren't used start at 8.
fn box_mesh(unused: [Vec3<F32>] = []) -> Mesh {
  Shape { positions, triangles } = box(10)
  Mesh.new(positions + unused, triangles)
}

fn move(vertex: u32, x: F32, y: F32, z: F32) -> Move { Move { vertex, position: vec3(x, y, z) } }

fn expect_same_links(mesh: Mesh, before: Mesh) {
  expect mesh.triangles() == before.triangles() and mesh.link_bytes() == before.link_bytes()
  for i in u32(0)..u32(before.triangle_count()) {
    expect mesh.neighbors(Triangle(i)) == before.neighbors(Triangle(i))
  }

  for center in u32(0)..u32(before.positions.size) {
    expect mesh.ring(center).list() == before.ring(center).list()
  }
}

test "a box's top is dragged up, and is still the same face" {
  var mesh = box_mesh()
  expect face_at(mesh, [4, 5, 7], 30.0) == [[4, 5, 7], [4, 7, 6]]
  moves = [move(4, 0, 0, 25), move(5, 10, 0, 25), move(6, 0, 10, 25), move(7, 10, 10, 25)]
  mesh.move_vertices(moves)
  expect mesh.positions == box_mesh().positions[..4] + moves.map(each => each.position)
  expect_same_links(mesh, box_mesh())
  expect face_at(mesh, [4, 5, 7], 30.0) == [[4, 5, 7], [4, 7, 6]]
}

test "a click stops at an edge that a move has bent, and crosses it once it's flat again" {
  // Vertex 5 isn't on the top's diagonal, and is in only one of the two triangles.
  var mesh = box_mesh()
  clicked: [u32; 3] = each([4, 5, 7], [4, 7, 6])
  mesh.move_vertices([move(5, 10, 0, 25)])
  expect face_at(mesh, clicked, 30.0) == [clicked]
  mesh.move_vertices([move(5, 10, 0, 10)])
  expect face_at(mesh, clicked, 30.0) == [[4, 5, 7], [4, 7, 6]]
}

test "a box has six faces, and seven while a corner is raised" {
  var mesh = box_mesh()
  before = mesh.faces(30.0)
  expect before.map(face => face.size) == [2; 6]

  mesh.move_vertices([move(5, 10, 0, 25)])
  raised = mesh.faces(30.0)
  expect raised.size == 7
  expect raised.has([find(mesh, [4, 5, 7])]) and raised.has([find(mesh, [4, 7, 6])])

  mesh.move_vertices([move(5, 10, 0, 10)])
  expect mesh.faces(30.0) == before
}

test "a triangle that a move has flattened is a sliver, until it's moved back" {
  var mesh = box_mesh()
  mesh.move_vertices([move(5, 5.000001, 5, 10)])
  expect face_at(mesh, [4, 5, 7], 30.0) == [[4, 5, 7]]
    and face_at(mesh, [4, 7, 6], 30.0) == [[4, 7, 6]]
  mesh.move_vertices([move(5, 10, 0, 10)])
  expect face_at(mesh, [4, 7, 6], 30.0) == [[4, 5, 7], [4, 7, 6]]
}

test "an empty list changes nothing" {
  var mesh = box_mesh()
  mesh.move_vertices([])
  expect mesh.positions == box_mesh().positions
  expect_same_links(mesh, box_mesh())
}

test "a vertex's last move wins" {
  var mesh = box_mesh()
  mesh.move_vertices([move(7, 9, 9, 9), move(7, 10, 10, 12)])
  expect mesh.positions[7] == vec3(10, 10, 12) and mesh.positions[..7] == box_mesh().positions[..7]
}

test "a list is refused whole, for its first bad move" {
  var mesh = box_mesh()
  (good, not_finite, missing) = (move(4, 0, 0, 25), move(5, 10, nan, 25), move(8, 0, 0, 0))
  expect mesh.move_vertices([good, not_finite, missing]) fails :not_finite(5)
  expect mesh.positions == box_mesh().positions
  expect mesh.move_vertices([good, missing, not_finite]) fails :missing_vertex(8)
  expect mesh.positions == box_mesh().positions
}

test "a bad move is refused even if a later one would replace it" {
  var mesh = box_mesh()
  expect mesh.move_vertices([move(5, 10, nan, 25), move(5, 10, 0, 25)]) fails :not_finite(5)
  expect mesh.positions == box_mesh().positions
}

test "a move that's bad both ways is refused for its vertex" {
  var mesh = each(box_mesh(), Mesh.new([], []))
  vertex = each(u32(8), u32.max_value())
  mesh.move_vertices([move(vertex, 0, 0, -infinity)]) catch bad {
    expect bad == :missing_vertex(vertex)
    return
  }

  panic("a bad move was accepted")
}

test "vertices that end up at one position aren't merged" {
  var mesh = box_mesh()
  mesh.move_vertices([move(7, 0, 10, 10)])
  expect mesh.positions[7] == mesh.positions[6]
  expect mesh.positions.size == 8 and mesh.triangle_count() == 12
  expect mesh.ring(6).count() == 4 and mesh.ring(7).count() == 6
  expect_same_links(mesh, box_mesh())
}

test "a vertex that isn't used may be moved, but only to a finite position" {
  var mesh = box_mesh([vec3(each(F32(5), nan), 5, 5)])
  expect mesh.move_vertices([move(8, infinity, 2, 3)]) fails :not_finite(8)
  mesh.move_vertices([move(8, 1, 2, 3)])
  expect mesh.positions[8] == vec3(1, 2, 3) and mesh.ring(8).count() == 0
}

test "a move to -0 keeps its sign" {
  var mesh = box_mesh()
  mesh.move_vertices([move(0, -0.0, 0, 0)])
  expect mesh.positions[0].x.bits() == 1 << 31
}

test "bodies from a file that touch at a point can be pulled apart" {
  file = binary_file(tetrahedron() + moved(tetrahedron(), vec3(10, 0, 0)))
  before = Part.from_stl(file, 0.0)
  expect before.mesh.positions[2] == tetrahedra.x and before.mesh.positions[4] == tetrahedra.x

  var part = copy before
  moves = [move(4, 15, 0, 0), move(5, 15, 10, 0), move(6, 25, 0, 0), move(7, 15, 0, 10)]
  part.mesh.move_vertices(moves)
  expect part.mesh.positions == before.mesh.positions[..4] + moves.map(each => each.position)
  expect part.places == before.places and part.left_out.is_empty()
  expect_same_links(part.mesh, before.mesh)
}

test "a bad move prints as a sentence" {
  expect "{BadMove.missing_vertex(8)}" == "vertex 8 can't be moved, because it has no position"
  expect "{BadMove.not_finite(5)}" == "vertex 5 can't be moved to a position that isn't finite"
}
