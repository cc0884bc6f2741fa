// Triangles with no area mustn't change which of the real ones are selected.

import random { Rng }
import vectors { vec3 }
import ../demo/shapes { Shape, revolve }
import ./plain { in_order }
import ./selecting { face_of }
import ./surfaces { rotated }

// A cube that records which of its six sides each triangle is on. A sliver is on none.
pub data Cube { shape: Shape, sides: List<Int?> }

fn Cube.new() -> Cube {
  positions = List.filled_by(8, i => vec3(F32(i % 2), F32(i / 2 % 2), F32(i / 4)))
  squares: List<[u32; 4]> = [
    [0, 2, 3, 1],
    [4, 5, 7, 6],
    [0, 1, 5, 4],
    [2, 6, 7, 3],
    [0, 4, 6, 2],
    [1, 3, 7, 5],
  ]

  var cube = Cube { shape: Shape { positions, triangles: [] }, sides: [] }
  for side, square in squares {
    [a, b, c, d] = square
    cube.shape.triangles.extend([[a, b, c], [a, c, d]])
    cube.sides.grow_by(2, side)
  }

  cube
}

// Cuts a triangle in two at a point on one of its edges, and closes the crack with a sliver. If the
// point is at the edge's end, one of the two parts is a sliver too.
fn Cube.crack(edit self, index: Int, start: Int, at_end: Bool) {
  [a, b, c] = rotated(@shape.triangles[index], start)
  (from, to) = (@shape.positions[a], @shape.positions[b])
  cut = u32(@shape.positions.size)
  @shape.positions.push(if at_end { to } else { (from + to).scale(0.5) })
  @shape.triangles[index] = [a, cut, c]
  @shape.triangles.extend([[cut, b, c], [a, b, cut]])
  @sides.push(if at_end { none } else { @sides[index] })
  @sides.push(none)
}

pub fn cracked_cube(edit rng: Rng) -> Cube {
  var cube = Cube.new()
  for _ in 0..rng.below(24) {
    cube.crack(rng.below(cube.sides.size), rng.below(3), rng.below(2) == 0)
  }

  cube
}

test "slivers neither split a cube's side nor join it to another" (seed: u32) {
  var rng = random.new(seed)
  cube = cracked_cube(edit rng)
  for clicked, side in cube.sides {
    var expected = List<[u32; 3]>()
    for other, triangle in cube.shape.triangles {
      if other == clicked or (side is not none and cube.sides[other] == side) {
        expected.push(triangle)
      }
    }

    expect face_of(cube.shape, clicked, 89.0) == in_order(expected)
  }
}

test "a face crosses a whole band of slivers, and stops at one on a sharp edge" {
  can = revolve(
    [(0.0, 0.0), (1.0, 0.0), (1.0, 0.0), (2.0, 0.0), (2.0, 0.0), (2.0, 1.0), (0.0, 1.0)],
    10,
  )
  expect face_of(can, each(0, 30), 60.0) == in_order(can.triangles[..10] + can.triangles[30..50])
}

test "a face doesn't run along slivers to a triangle that only touches their other end" {
  // Vertices 0 to 3 are on a ridge. The first two triangles are level, and lie on either side of
  // it, at different ends. Each faces a wall across the ridge, through the last two triangles.
  shape = Shape {
    positions: [
      vec3(0.0, 0.0, 0.0),
      vec3(1.0, 0.0, 0.0),
      vec3(2.0, 0.0, 0.0),
      vec3(1.0, 0.0, 0.0),
      vec3(0.5, 1.0, 0.0),
      vec3(1.5, -1.0, 0.0),
      vec3(1.0, 0.0, -1.0),
    ],
    triangles: [
      [0, 1, 4],
      [2, 3, 5],
      [4, 1, 6],
      [0, 4, 6],
      [5, 3, 6],
      [2, 5, 6],
      [1, 2, 6],
      [3, 0, 6],
      [2, 1, 0],
      [0, 3, 2],
    ],
  }

  clicked = each(0, 1)
  expect face_of(shape, clicked, 10.0) == in_order([shape.triangles[clicked]])
}
