// Triangles with no area mustn't change which of the real ones are selected.

import random { Rng }
import vectors { vec3 }
import ../../demo/shapes { Shape, revolve }
import ../support/clicks { face_of }
import ../support/cracked_cubes { cracked_cube }
import ../support/plain { in_order }

test "slivers neither split a cube's side nor join it to another" (seed: u32) {
  var rng = random.new(seed)
  cube = cracked_cube(edit rng)
  for clicked, side in cube.sides {
    var expected = List<[u32; 3]>()
    for other, triangle in cube.shape.triangles {
      if other == clicked or (side is not none and cube.sides[other] == side) {
        expected.push(triangle)
      }
    }

    expect face_of(cube.shape, clicked, 89.0) == in_order(expected)
  }
}

test "a face crosses a whole band of slivers, and stops at one on a sharp edge" {
  can = revolve(
    [(0.0, 0.0), (1.0, 0.0), (1.0, 0.0), (2.0, 0.0), (2.0, 0.0), (2.0, 1.0), (0.0, 1.0)],
    10,
  )
  expect face_of(can, each(0, 30), 60.0) == in_order(can.triangles[..10] + can.triangles[30..50])
}

test "a face doesn't run along slivers to a triangle that only touches their other end" {
  // Vertices 0 to 3 are on a ridge. The first two triangles are level, and lie on either side of
  // it, at different ends. Each faces a wall across the ridge, through the last two triangles.
  shape = Shape {
    positions: [
      vec3(0.0, 0.0, 0.0),
      vec3(1.0, 0.0, 0.0),
      vec3(2.0, 0.0, 0.0),
      vec3(1.0, 0.0, 0.0),
      vec3(0.5, 1.0, 0.0),
      vec3(1.5, -1.0, 0.0),
      vec3(1.0, 0.0, -1.0),
    ],
    triangles: [
      [0, 1, 4],
      [2, 3, 5],
      [4, 1, 6],
      [0, 4, 6],
      [5, 3, 6],
      [2, 5, 6],
      [1, 2, 6],
      [3, 0, 6],
      [2, 1, 0],
      [0, 3, 2],
    ],
  }

  clicked = each(0, 1)
  expect face_of(shape, clicked, 10.0) == in_order([shape.triangles[clicked]])
}
