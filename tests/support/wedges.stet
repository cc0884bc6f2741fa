// Tetrahedra with a long crack along one edge, for the tests and the scripts.

import random { Rng }
import vectors { Vec3, vec3 }
import ../../demo/shapes { Shape }

// The slivers in a crack are made by cutting corners off its outline. These are the odds of cutting
// the one ahead, cutting the one behind, and moving on. So all ahead makes a fan, both ways makes a
// zigzag, and moving on makes a balanced tree.
pub data Style { ahead: Size, behind: Size, onward: Size } where ahead + behind > 0

pub fn any_style(edit rng: Rng) -> Style {
  odds = [0, 1, 30, 1000]
  Style { ahead: odds[1 + rng.below(3)], behind: odds[rng.below(4)], onward: odds[rng.below(3)] }
}

// The two sides that meet at the crack are at right angles, and are cut into strips that end on it.
// The upper side's strips are the first triangles. The wedge is as wide as it's long, so that they
// aren't slivers too.
pub fn wedge(upper: Size, lower: Size, style: Style, edit rng: Rng) -> Shape {
  require upper > 0, lower > 0

  length = 2 * max(upper, lower)
  var positions: List<Vec3<F32>> = [
    vec3(0, 0, 0),
    vec3(F32(length), 0, 0),
    vec3(0, F32(length), 0),
    vec3(0, 0, F32(length)),
  ]
  (start, end, top, low) = (u32(0), u32(1), u32(2), u32(3))
  there = [start] + add_cuts(edit positions, upper - 1, length, edit rng)
  back = [end] + add_cuts(edit positions, lower - 1, length, edit rng).reversed()
  outline = there + back

  var triangles = List.filled_by(outline.size, i => {
    [outline[i], outline[(i + 1) % outline.size], if i < upper { top } else { low }]
  })

  triangles.extend([[start, top, low], [top, end, low]])
  Shape { positions, triangles: triangles + fill(outline, style, edit rng) }
}

// Adds vertices at different places on the x axis, in order, and returns their numbers.
fn add_cuts(
  edit positions: List<Vec3<F32>>,
  count: Size,
  length: Size,
  edit rng: Rng,
) -> List<u32> {
  var places = List.filled_by(length - 1, i => i + 1)
  rng.shuffle(edit places)
  first = positions.size
  for x in places[..count].sorted() { positions.push(vec3(F32(x), 0, 0)) }
  List.filled_by(count, i => u32(first + i))
}

fn fill(outline: [u32], style: Style, edit rng: Rng) -> List<[u32; 3]> {
  var left = Deque<u32>(), slivers = List<[u32; 3]>()
  first = rng.below(2) * rng.below(outline.size)
  for vertex in outline[first..] + outline[..first] { left.push_back(vertex) }
  while left.size > 2 {
    last = left.size - 1
    choice = rng.below(style.ahead + style.behind + style.onward)
    if choice < style.ahead {
      slivers.push([left[1], left[0], left[last]])
      _ = left.pop_front()
    } else if choice < style.ahead + style.behind {
      slivers.push([left[0], left[last], left[last - 1]])
      _ = left.pop_back()
    } else {
      left.push_back(left[0])
      _ = left.pop_front()
    }
  }

  slivers
}
