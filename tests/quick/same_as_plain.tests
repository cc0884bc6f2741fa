// However the package is tuned, its answers stay those of the plain table, in the same order.

import random { Rng }
import vectors { vec3 }
import walkmesh { Degrees, Mesh, Move, Triangle }
import ../../demo/shapes { Shape, cylinder, flange }
import ../../src/geometry { axis_weights, is_sliver }
import ../support/cracked_cubes { cracked_cube }
import ../support/plain_table { PlainTable }
import ../support/random_geometry { any_direction }
import ../support/surfaces { add_vertex, damage, random_surface, shuffled }
import ../support/wedges { any_style, wedge }

fn expect_plain_answers(surface: Shape, edit rng: Rng) {
  expect_answers_of(Mesh.new(surface.positions, surface.triangles), surface, edit rng)
}

fn expect_answers_of(mesh: Mesh, surface: Shape, edit rng: Rng) {
  plain = PlainTable.new(surface)
  expect mesh.triangles() == plain.triangles
  for index, vertices in plain.triangles {
    triangle = Triangle(u32(index))
    expect mesh.vertices(triangle) == vertices
    expect mesh.find_triangle(vertices) == triangle
    expect mesh.neighbors(triangle).map(neighbor => Int(neighbor)) == plain.neighbors(index)
  }

  for center in 0..surface.positions.size {
    spokes = mesh.ring(u32(center)).map(spoke => (spoke.vertex, Int(spoke.triangle)))
    expect spokes == plain.ring(center)
  }

  for angle in [0.0, rng.float(), 45.0 * rng.float(), F64(rng.below(181)), 180.0] {
    clicked = rng.below(plain.triangles.size)
    face = mesh.select_face(Triangle(u32(clicked)), Degrees(angle))
    expect face.map(triangle => Int(triangle)) == plain.select_face(clicked, Degrees(angle))
  }

  expect_faces_of_clicks(mesh, Degrees(180.0 * rng.float().powi(4)))
}

// Each triangle that isn't a sliver is in just one face, which a click on its lowest selects.
fn expect_faces_of_clicks(mesh: Mesh, max_angle: Degrees) {
  faces = mesh.faces(max_angle)
  expect faces.map(face => face[0]).is_sorted()
  for face in faces {
    expect face.min() == face[0] and face == mesh.select_face(face[0], max_angle)
  }

  real = List.filled_by(mesh.triangle_count(), i => Triangle(u32(i))).filter(triangle => {
    [a, b, c] = mesh.vertices(triangle)
    not is_sliver(mesh.positions[a], mesh.positions[b], mesh.positions[c])
  })

  expect faces.flat_map(face => face).sorted() == real
}

test "a mesh with no triangles has no faces" { expect Mesh.new([], []).faces(30.0).is_empty() }

test "generated surfaces, some with vertices that aren't used" (seed: u32) {
  var rng = random.new(seed), surface = random_surface(seed)
  for _ in 0..rng.below(2) * rng.below(100) { _ = add_vertex(edit surface, edit rng) }
  expect_plain_answers(shuffled(surface, edit rng), edit rng)
}

test "cubes full of slivers" (seed: u32) {
  var rng = random.new(seed)
  expect_plain_answers(cracked_cube(edit rng).shape, edit rng)
}

test "wedges with long cracks" (seed: u32) {
  var rng = random.new(seed)
  shape = wedge(1 + rng.below(100), 1 + rng.below(100), any_style(edit rng), edit rng)
  expect_plain_answers(shuffled(shape, edit rng), edit rng)
}

test "surfaces crushed almost onto a line, whose slivers overlap and form loops" (seed: u32) {
  var rng = random.new(seed), surface = random_surface(seed)
  (length, rarity) = (2 + rng.below(30), 3 + rng.below(20))
  along = vec3(F32(rng.below(3)), F32(rng.below(3) - 1), F32(2 * rng.below(2) - 1))
  for edit position in surface.positions {
    if rng.below(rarity) > 0 { position = along.scale(F32(rng.below(length))) }
  }

  expect_plain_answers(surface, edit rng)
}

// Crushes a surface almost onto a line, with many vertices only a few F32 steps apart. The line
// usually runs just where the choice of an axis changes.
fn roughly_crushed(seed: u32, edit rng: Rng) -> Shape {
  var surface = random_surface(seed)
  shares = vec3(0.0, 0.0, 0.0).map(_ => [1.0, -1.0, rng.float()][rng.below(3)])
  (along, start) = (shares.over(axis_weights), any_direction(edit rng).scale(100.0))
  (length, rarity) = (2 + rng.below(10), 3 + rng.below(8))
  for edit position in surface.positions {
    roughness = any_direction(edit rng).scale(2e-5)
    on_line = start + along.scale(F64(rng.below(length))) + roughness
    position = (if rng.below(rarity) > 0 { on_line } else { start + position.to_f64() }).to_f32()
  }

  surface
}

test "surfaces crushed onto a rough line" (seed: u32) {
  var rng = random.new(seed)
  expect_plain_answers(roughly_crushed(seed, edit rng), edit rng)
}

fn expect_same_face_from_each_triangle(seed: u32) {
  var rng = random.new(seed)
  surface = roughly_crushed(seed, edit rng)
  mesh = Mesh.new(surface.positions, surface.triangles)
  angle = Degrees(120.0 * rng.float())
  faces =
    List.filled_by(mesh.triangle_count(), i => mesh.select_face(Triangle(u32(i)), angle).sorted())
  for face in faces {
    for triangle in face { expect faces[Int(triangle)] == face }
  }
}

test "on those too, each triangle of a face selects that same face" (seed: u32) {
  expect_same_face_from_each_triangle(seed)
}

test "a face is the same from both sides of a crack whose axes disagree" {
  expect_same_face_from_each_triangle(31)
}

test "turned parts, in order and not" {
  var rng = random.new(1)
  surface = each(cylinder(3), cylinder(33), cylinder(400), flange(4, 30))
  expect_plain_answers(
    if each(true, false) { surface } else { shuffled(surface, edit rng) },
    edit rng,
  )
}

test "a damaged mesh is refused for the same reason" (seed: u32) {
  var rng = random.new(seed), surface = random_surface(seed)
  for _ in 0..=rng.below(3) { damage(edit surface, edit rng) }
  _ = Mesh.new(surface.positions, surface.triangles) catch problem {
    if problem is :missing_vertex(_, _) | :repeated_vertex(_, _) { return }
    _ = PlainTable.new(surface) catch plain_problem {
      expect problem == plain_problem
      return
    }

    panic("a sound mesh was refused")
  }

  expect_plain_answers(surface, edit rng)
}

// It goes a step of any size, or to a point of an edge or its end, which often makes a sliver.
fn any_move(surface: Shape, edit rng: Rng) -> Move {
  if rng.below(2) == 0 {
    vertex = u32(rng.below(surface.positions.size))
    step = any_direction(edit rng).scale((0.1).powi(rng.below(8))).to_f32()
    return Move { vertex, position: surface.positions[vertex] + step }
  }

  [vertex, a, b] = surface.triangles[rng.below(surface.triangles.size)]
  (from, to) = (surface.positions[a], surface.positions[b])
  Move { vertex, position: from + (to - from).scale(F32(rng.below(3)) / 2) }
}

test "after each step of a drag, a mesh answers as if it had been built that way" (seed: u32) {
  var rng = random.new(seed)
  var surface = match rng.below(4) {
    0 => random_surface(seed)
    1 => roughly_crushed(seed, edit rng)
    2 => cracked_cube(edit rng).shape
    else => cylinder(3 + rng.below(40))
  }

  for _ in 0..rng.below(2) * rng.below(30) { _ = add_vertex(edit surface, edit rng) }
  surface = shuffled(surface, edit rng)
  var mesh = Mesh.new(surface.positions, surface.triangles)
  for _ in 0..3 {
    moves = List.filled_by(rng.below(8), _ => any_move(surface, edit rng))
    mesh.move_vertices(moves)
    for move in moves { surface.positions[move.vertex] = move.position }
    expect mesh.positions == surface.positions
    expect_answers_of(mesh, surface, edit rng)
  }
}
