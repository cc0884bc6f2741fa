// Cubes that are full of triangles with no area.

import random { Rng }
import ../../demo/shapes { Shape }
import ./blocks { box }
import ./surfaces { rotated }

// A cube that records which of its six sides each triangle is on. A sliver is on none.
pub data Cube { shape: Shape, sides: List<Int?> }

// Cuts a triangle in two at a point on one of its edges, and closes the crack with a sliver. If the
// point is at the edge's end, one of the two parts is a sliver too.
fn Cube.crack(edit self, index: Int, start: Int, at_end: Bool) {
  [a, b, c] = rotated(@shape.triangles[index], start)
  (from, to) = (@shape.positions[a], @shape.positions[b])
  cut = u32(@shape.positions.size)
  @shape.positions.push(if at_end { to } else { (from + to).scale(0.5) })
  @shape.triangles[index] = [a, cut, c]
  @shape.triangles.extend([[cut, b, c], [a, b, cut]])
  @sides.push(if at_end { none } else { @sides[index] })
  @sides.push(none)
}

pub fn cracked_cube(edit rng: Rng) -> Cube {
  var cube = Cube { shape: box(1), sides: List<Int?>.filled_by(12, triangle => triangle / 2) }
  for _ in 0..rng.below(24) {
    cube.crack(rng.below(cube.sides.size), rng.below(3), rng.below(2) == 0)
  }

  cube
}
