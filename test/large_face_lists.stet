// Times finding all of a part's faces, where it has a great many.

import random
import vectors { vec3 }
import walkmesh { Degrees, Mesh, Triangle }
import ../demo/shapes { Shape, cylinder, flange }
import ../tests/support/blocks { box, fanned_block }
import ../tests/support/meshes { add_body, build, find }
import ../tests/support/scripts { ensure, least_time, time }
import ../tests/support/turning { Turn, any_turn }
import ../tests/support/wedges { any_style, wedge }

fn main() {
  check_long_crack()
  check_cubes()
  check_any_parts()
}

fn check_long_crack() {
  cube = Turn { x: 0.4, z: 0.7 }.apply(fanned_block(65_536))
  mesh = build(cube)
  ensure(mesh.triangle_count() == 131_082, "the block is the wrong size")
  faces = time("a long crack", 5s, () => mesh.faces(0.1))
  ensure(faces.size == 7671, "the block has the wrong faces")
  ensure(faces.sum(face => face.size) == 131_082 - 65_535, "the wrong slivers were left out")
  for i in 0..faces.size by 500 {
    ensure(faces[i] == mesh.select_face(faces[i][0], 0.1), "a click selects another face")
  }

  large = find(mesh, cube.triangles[0])
  ensure(faces.any(face => face.size == 57_872 and face.has(large)), "ABC has the wrong face")

  longer = build(Turn { x: 0.4, z: 0.7 }.apply(fanned_block(131_072)))
  _ = time("a longer crack", 5s, () => longer.faces(0.1))
}

fn check_cubes() {
  mesh = build(cubes(833_334))
  faces = time("clicks on cubes", 10s, () => clicked_faces(mesh, 30.0))
  ensure(faces.size == 5_000_004 and faces.all(face => face.size == 2), "a side isn't a face")
  ensure(time("the cubes at once", 10s, () => mesh.faces(30.0)) == faces, "the faces differ")

  (huge, small) = (least_time_to_click(mesh), least_time_to_click(build(cubes(100))))
  Console.print("1,000 clicks: {huge.micros()} us, and {small.micros()} us on a small mesh")
  ensure(huge < small * 4, "a small face takes far longer in a huge mesh")
}

fn least_time_to_click(mesh: Mesh) -> Duration {
  least_time(() => {
    var selected = 0
    for i in u32(0)..1000 { selected += mesh.select_face(Triangle(i), 30.0).size }
    ensure(selected == 2000, "a side isn't a face")
  })
}

// Once a part is turned, the smallest angles break it into faces of every size. Each of these takes
// under a second, or minutes if its time is quadratic.
fn check_any_parts() {
  var rng = random.new(1), shapes: List<Shape> = [cylinder(100_000), flange(20, 1500)]
  for i in 0..8 {
    shapes.push(wedge(50_000, [1, 50_000][i % 2], any_style(edit rng), edit rng))
  }

  for i, shape in shapes {
    mesh = build(any_turn(edit rng).apply(shape))
    for angle in [0.0, (0.1).pow(4.0 * rng.float())] {
      _ = time("part {i} at {angle.to_fixed(4)} degrees", 10s, () => mesh.faces(Degrees(angle)))
    }
  }
}

// Unit cubes, 2 apart on a grid.
fn cubes(count: Size) -> Shape {
  cube = box(1)
  var all = Shape {}
  for i in 0..count {
    offset = vec3(F32(i % 100), F32(i / 100 % 100), F32(i / 10_000)).scale(2)
    positions = cube.positions.map(at => at + offset)
    add_body(edit all, Shape { positions, triangles: copy cube.triangles })
  }

  all
}

// Clicks each triangle that isn't in a face yet.
fn clicked_faces(mesh: Mesh, max_angle: Degrees) -> List<List<Triangle>> {
  var faces = List<List<Triangle>>(), is_taken = List.filled(mesh.triangle_count(), false)
  for i in 0..is_taken.size {
    if is_taken[i] { continue }
    face = mesh.select_face(Triangle(u32(i)), max_angle)
    for triangle in face { is_taken[Int(triangle)] = true }
    faces.push(face)
  }

  faces
}
