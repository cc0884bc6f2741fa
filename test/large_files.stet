// Opens large files, and some that are laid out to make merging slow.

import random { Rng }
import vectors { Vec3, vec3 }
import walkmesh { Gap, LooseTriangle, Part, Refusal, Triangle }
import ../tests/support/balls { ball }
import ../tests/support/scripts { ensure, time }
import ../tests/support/stl_files { binary_file, text_file }

// Each file takes a few seconds at most, or hours if the time is quadratic.
const time_limit = 60s

fn main() {
  var rng = random.new(1)
  check_ball()
  ensure(open(binary_file(ball(1582)), 1e-6).places.size == 10_004_568, "a huge ball changed")
  check_rough_ball(edit rng)
  check_dust(edit rng)
  check_shared_vertex()

  name = "facet normal ".repeat(1_000_000) + "0".repeat(10_000_000)
  ensure(open(text_file([], name), 0.0).places.is_empty(), "a long name was misread")
}

fn check_ball() {
  given = ball(500)
  file = binary_file(given)
  ensure(refusal(file, 0.0) is :open_edge(_), "the ball's seam isn't open")

  Part { mesh, places, left_out } = open(file, 0.000001)
  ensure(mesh.positions.size == 499_002, "the ball has the wrong number of vertices")
  ensure(mesh.triangle_count() == 998_000 and left_out.size == 2000, "the wrong number is left out")
  ensure(10 * mesh.link_bytes() < 121 * 998_000, "the links take too much space")
  ensure(mesh.select_face(Triangle(0), 30.0).size == 998_000, "the ball isn't one face")
  ensure((places + left_out).sorted() == List.filled_by(given.size, i => u32(i)), "a place is lost")
  for i, [a, b, c] in mesh.triangles() {
    is_same = [[a, b, c], [b, c, a], [c, a, b]].any(turned => [0, 1, 2].all(slot => {
      (mesh.positions[turned[slot]] - given[places[i]][slot]).length() <= 0.000001
    }))

    ensure(is_same, "a triangle isn't the one at its place")
  }

  from_text = open(text_file(given).replace("\n", " "), 0.000001)
  ensure(from_text.mesh.positions == mesh.positions, "the text has other positions")
  ensure(from_text.places == places, "the text has other places")
}

fn any_offset(size: F64, edit rng: Rng) -> Vec3<F32> {
  vec3(rng.float(), rng.float(), rng.float()).scale(size).to_f32()
}

// Every edge is open, and the triangles are in no order.
fn check_rough_ball(edit rng: Rng) {
  var given = ball(250)
  for edit corners in given {
    for edit at in corners { at = at + any_offset(0.0005, edit rng) }
  }

  rng.shuffle(edit given)
  mesh = open(binary_file(given), 0.001).mesh
  ensure(mesh.positions.size == 124_502 and mesh.triangle_count() == 249_000, "a seam is left")
}

// The corners fill a cube, whose side is anything from under a gap to far too many to count.
fn check_dust(edit rng: Rng) {
  var given = List<LooseTriangle>()
  for _ in 0..250_000 {
    given.push([any_offset(1.0, edit rng), any_offset(1.0, edit rng), any_offset(1.0, edit rng)])
  }

  for gap in [1e-320, 1e-30, 1e-9, 0.003, 0.01, 0.03] {
    ensure(refusal(binary_file(given), gap) is :open_edge(_), "dust isn't open")
  }

  for gap in [2.0, F64.max_value()] {
    ensure(open(binary_file(given), gap).left_out.size == given.size, "dust didn't collapse")
  }

  // On a plane that's far from 0, the other coordinates still have to tell the corners apart.
  for edit corners in given {
    for edit at in corners { at.z = F32.max_value() }
  }

  ensure(refusal(binary_file(given), 1e-4) is :open_edge(_), "far dust isn't open")
}

// A great many tetrahedra meet at one point.
fn check_shared_vertex() {
  var given = List<LooseTriangle>()
  for i in 0..200_000 {
    (a, b, c, d) = (Vec3<F32>.zero(), vec3(F32(i), 1, 0), vec3(F32(i), 2, 0), vec3(F32(i), 1, 1))
    given.extend([[a, c, b], [a, b, d], [b, c, d], [c, a, d]])
  }

  ensure(open(binary_file(given), 0.0).mesh.positions.size == 800_000, "bodies share a vertex")
}

fn open(file: [u8], gap: Gap) -> Part {
  time("a file of {file.size} bytes", time_limit, () => Part.from_stl(file, gap))
}

fn refusal(file: [u8], gap: Gap) -> Refusal {
  _ = open(file, gap) catch refused { return refused }
  panic("a bad file was accepted")
}
