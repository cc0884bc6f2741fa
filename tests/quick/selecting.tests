import random
import sim
import vectors { vec3 }
import walkmesh { Degrees, Mesh }
import ../../demo/shapes { Shape, cylinder, revolve }
import ../support/blocks { box }
import ../support/clicks { face_of }
import ../support/meshes { add_body, build }
import ../support/plain { in_order, plain_face }
import ../support/surfaces { random_surface, shuffled }

test "a face is exactly what a plain search finds" (seed: u32) {
  surface = random_surface(seed)
  max_angle = F64(Sim.below(181))
  expect face_of(surface, 0, max_angle)
    == in_order(plain_face(surface, surface.triangles[0], max_angle))
}

test "a cylinder has a bottom, a side and a top, wherever they're clicked" {
  can = cylinder(40)
  (from, to) = each((0, 40), (40, 120), (120, 160))
  for clicked in from..to {
    expect face_of(can, clicked, 30.0) == in_order(can.triangles[from..to])
  }
}

test "an edge of exactly the chosen angle is crossed" {
  box = cylinder(4)
  expect face_of(box, 0, each(0.0, 89.999999)) == in_order(box.triangles[..4])
  expect face_of(box, 0, 90.0) == in_order(box.triangles)
}

test "a valley stops a face as a ridge does" {
  stepped = revolve([(0.0, 0.0), (2.0, 0.0), (2.0, 1.0), (1.0, 1.0), (1.0, 2.0), (0.0, 2.0)], 20)
  expect face_of(stepped, 60, 80.0) == in_order(stepped.triangles[60..100])
}

test "a face goes round the end of a sharp edge" {
  // The edge from vertex 2 to the peak is 29.8 degrees, and the peak's other two are 21.1.
  tent = Shape {
    positions: [vec3(0, 0, 0), vec3(100, 0, 0), vec3(50, 200, 0), vec3(50, 50, 10)],
    triangles: [[0, 2, 1], [0, 1, 3], [1, 2, 3], [2, 0, 3]],
  }

  expect face_of(tent, 2, 25.0) == in_order(tent.triangles[1..])
  expect face_of(tent, 2, 20.0) == [[1, 2, 3]]
}

test "a shell that faces inward has faces of its own, even if it passes through another" {
  (inner, start) = (box(6), F32(each(2, 7)))
  var shape = box(10)
  add_body(edit shape, Shape {
    positions: inner.positions.map(at => at + vec3(start, start, start)),
    triangles: inner.triangles.map(([a, b, c]) => [a, c, b]),
  })

  mesh = build(shape)
  expect mesh.faces(30.0).size == 12 and mesh.faces(180.0).size == 2
}

test "a needle that's too thin for plain arithmetic still has its own direction" {
  // A tetrahedron with one tiny edge, which makes needles of the last two triangles.
  tiny = each(1e-10, 1e-16, 3e-16, 1e-30)
  positions = [
    vec3(0.0, 0.0, 0.0),
    vec3(tiny, 2.0 * tiny, -tiny),
    vec3(1.0, 1.0, 1.0),
    vec3(-1.0, 2.0, 3.0),
  ]
  surface = Shape {
    positions: positions.map(position => position.to_f32()),
    triangles: [[1, 2, 3], [2, 0, 3], [0, 2, 1], [0, 1, 3]],
  }

  var rng = random.new(each(0..6))
  shape = shuffled(surface, edit rng)
  for degrees in 0..180 by 7 {
    for clicked, triangle in shape.triangles {
      expect face_of(shape, clicked, Degrees(F64(degrees)))
        == in_order(plain_face(shape, triangle, F64(degrees)))
    }
  }
}
