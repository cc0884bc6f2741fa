// Checks that a click is quick where a great many slivers lie along one edge.

import random { Rng }
import vectors { vec3 }
import walkmesh { Degrees, Mesh }
import ../demo/shapes { Shape }
import ../tests/support/blocks { fanned_block }
import ../tests/support/meshes { find }
import ../tests/support/scripts { ensure, time }
import ../tests/support/turning { Turn, any_turn }
import ../tests/support/wedges { any_style, wedge }

// A click here takes under half a second, or minutes if its time is quadratic.
const time_limit = 10s
const strips: u32 = 50_000

fn main() {
  // However a crack is filled, and however the mesh is numbered or turned, a click is quick.
  var rng = random.new(1)
  for _ in 0..40 {
    (upper, lower) = (any_count(edit rng), any_count(edit rng))
    var shape = wedge(upper, lower, any_style(edit rng), edit rng)
    if rng.below(2) == 0 { rng.shuffle(edit shape.triangles[1..]) }
    for placed in [shape, any_turn(edit rng).apply(shape)] {
      ensure(click(placed, 30.0) == upper, "the face isn't the upper side")
      ensure(click(placed, 180.0) == upper + lower + 2, "the face isn't the whole wedge")
    }
  }

  ensure(click(fanned_wedge(), 30.0) == strips, "the wrong face was selected")

  for turn in [Turn {}, Turn { x: 0.4, z: 0.7 }] {
    var cube = turn.apply(fanned_block(32_768))
    ensure(click(cube, 30.0) == 32_769, "the top's large triangle didn't select the whole top")
    cube.triangles.swap(0, 1)
    ensure(click(cube, 30.0) == 32_769, "the top's first strip didn't select the whole top")
  }
}

fn any_count(edit rng: Rng) -> Size {
  if rng.below(3) == 0 { 1 + rng.below(3) } else { strips - rng.below(1000) }
}

// A tetrahedron, one of whose sides is cut into strips that end on an edge. A fan of slivers closes
// the crack.
fn fanned_wedge() -> Shape {
  (top, low) = (strips + 1, strips + 2)
  var positions = List.filled_by(top, i => vec3(F32(i), 0, 0))
  positions.extend([vec3(0, F32(strips), 0), vec3(0, 0, F32(strips))])
  var triangles = List.filled_by(strips, i => [u32(i), u32(i + 1), top])
  triangles.extend([[strips, 0, low], [0, top, low], [top, strips, low]])
  for i in 1..strips { triangles.push([0, i + 1, i]) }
  Shape { positions, triangles }
}

// Clicks the first triangle, and returns the size of its face.
fn click(shape: Shape, max_angle: Degrees) -> Size {
  mesh = Mesh.new(shape.positions, shape.triangles)
  clicked = find(mesh, shape.triangles[0])
  job = "a click on {shape.triangles.size} triangles"
  time(job, time_limit, () => mesh.select_face(clicked, max_angle)).size
}
