// Slivers that have a trace of width, and thin triangles that aren't slivers.

import math { tau }
import vectors { Vec3, vec3 }
import walkmesh { Mesh }
import ../../demo/shapes { Shape, revolve }
import ../support/blocks { block, cracked_block, top_corners }
import ../support/clicks { face_of }
import ../support/meshes { find }
import ../support/plain { in_order }
import ../support/turning { Turn }

// The top's corners, and the vertices that are added to it.
const a = top_corners[0]
const b = top_corners[1]
const c = top_corners[2]
const d = top_corners[3]
const m: u32 = 8
const n: u32 = 9

// The step between F32 numbers at 100.
const step = 1.0 / 131_072.0

test "a sliver with a trace of width doesn't cut a flat side" {
  cube = cracked_block(50.0, 2.0 * step)
  expect face_of(cube, each(0..3), 30.0) == in_order(cube.triangles[..3])
}

test "a sliver is in no face even at 180 degrees, but is still in the mesh" {
  cube = cracked_block(50.0, 2.0 * step)
  expect face_of(cube, 0, 180.0) == in_order(cube.triangles[..3] + cube.triangles[4..])
  expect face_of(cube, 3, 180.0) == in_order([[a, c, m]])

  mesh = Mesh.new(cube.positions, cube.triangles)
  expect mesh.positions == cube.positions
  expect in_order(mesh.triangles()) == in_order(cube.triangles)
  sliver = find(mesh, [a, c, m])
  expect mesh.neighbors(find(mesh, [a, b, c])).has(sliver)
}

test "a sliver on an edge doesn't lead round it" {
  cube = block(
    [vec3(50.0, 2.0 * step, 100.0 + 2.0 * step)],
    [[a, c, d], [a, m, c], [m, b, c], [a, b, m]],
  )
  expect face_of(cube, 0, 60.0) == in_order(cube.triangles[..3])
  expect face_of(cube, each(4, 5), 60.0) == in_order(cube.triangles[4..6])
  expect face_of(cube, 0, 100.0) == in_order(cube.triangles[..3] + cube.triangles[4..])
}

test "a sliver is at most a millionth as wide as its largest coordinate" {
  (steps, selected) = each((13.0, 3), (14.0, 1))
  cube = cracked_block(50.0, steps * step)
  expect face_of(cube, 0, 30.0) == in_order(cube.triangles[..selected])
}

test "a sliver has an angle of over 179 degrees" {
  (along, selected) = each((1.0 / 1024.0, 3), (1.0 / 2048.0, 1), (0.0, 1))
  cube = cracked_block(along, 2.0 * step)
  expect face_of(cube, 0, 30.0) == in_order(cube.triangles[..selected])
}

test "a side with two slivers is one face, square on or turned and moved" {
  square = block(
    [vec3(25.0, 25.0, 100.0), vec3(75.0, 75.0, 100.0)],
    [[a, b, n], [n, b, c], [a, m, d], [m, c, d], [a, c, m], [c, a, n]],
  )
  cube = each(Turn {}, Turn { x: 0.4, z: 0.7, shift: vec3(2000.0, 900.0, 400.0) }).apply(square)
  expect face_of(cube, each(0..4), each(1.0, 30.0, 60.0)) == in_order(cube.triangles[..4])
}

test "a face crosses a crack that goes round a circle, and stops at one on the rim" {
  segments = 200
  var can = revolve(
    [(0.0, 0.0), (2.0, 0.0), (2.0, 1.0), (2.0, 1.0), (1.0, 1.0), (1.0, 1.0), (0.0, 1.0)],
    segments,
  )

  // The inner side of each crack is turned by half a segment, which makes a zigzag of slivers.
  staggered = Turn { z: -tau / F64(2 * segments) }.apply(can)
  for vertex in 1 + 2 * segments..1 + 3 * segments {
    can.positions[vertex] = staggered.positions[vertex]
  }

  for vertex in 1 + 4 * segments..1 + 5 * segments {
    can.positions[vertex] = staggered.positions[vertex]
  }

  placed = Turn { x: each(0.0, 0.4), z: 0.7, shift: vec3(0.0, 0.0, 400.0) }.apply(can)
  top = can.triangles[5 * segments..7 * segments] + can.triangles[9 * segments..]
  expect face_of(placed, 5 * segments, 60.0) == in_order(top)
  expect face_of(placed, 0, 100.0) == in_order(can.triangles[..3 * segments] + top)
}
