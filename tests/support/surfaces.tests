// Generates closed surfaces for the other tests.

import random { Rng }
import vectors { Vec3, vec3 }
import ../../demo/shapes { Shape }

// Has up to three shells, which are spheres or tori, with their vertices and triangles in no order.
pub fn random_surface(seed: u32) -> Shape {
  var rng = random.new(seed), surface = Shape {}
  for _ in 0..=rng.below(3) { add_shell(edit surface, edit rng) }
  for _ in 0..rng.below(40) {
    index = rng.below(surface.triangles.size)
    if rng.below(2) == 0 { split(edit surface, index, edit rng) } else { flip(edit surface, index) }
  }

  // Each of these adds a triangle around the same two vertices, which then need signposts.
  if rng.below(4) == 0 {
    for _ in 0..rng.below(80) { split(edit surface, 0, edit rng) }
  }

  shuffled(surface, edit rng)
}

pub fn shuffled(surface: Shape, edit rng: Rng) -> Shape {
  var numbers = List.filled_by(surface.positions.size, i => u32(i))
  rng.shuffle(edit numbers)

  var positions = copy surface.positions, triangles = List<[u32; 3]>()
  for i, position in surface.positions { positions[numbers[i]] = position }
  for triangle in surface.triangles {
    [a, b, c] = rotated(triangle, rng.below(3))
    triangles.push([numbers[a], numbers[b], numbers[c]])
  }

  rng.shuffle(edit triangles)
  Shape { positions, triangles }
}

pub fn rotated(triangle: [u32; 3], start: Int) -> [u32; 3] {
  [triangle[start % 3], triangle[(start + 1) % 3], triangle[(start + 2) % 3]]
}

pub fn add_vertex(edit surface: Shape, edit rng: Rng) -> u32 {
  surface.positions.push(vec3(rng.float(), rng.float(), rng.float()).to_f32())
  u32(surface.positions.size - 1)
}

// Adds a tetrahedron, or the smallest torus, which has seven vertices.
fn add_shell(edit surface: Shape, edit rng: Rng) {
  var v = List<u32>()
  for _ in 0..(if rng.below(2) == 0 { 4 } else { 7 }) { v.push(add_vertex(edit surface, edit rng)) }
  if v is [a, b, c, d] {
    surface.triangles.extend([[a, c, b], [a, b, d], [b, c, d], [c, a, d]])
    return
  }

  for i in 0..7 {
    surface.triangles.push([v[i], v[(i + 1) % 7], v[(i + 3) % 7]])
    surface.triangles.push([v[i], v[(i + 3) % 7], v[(i + 2) % 7]])
  }
}

// Replaces a triangle with three, around a new vertex.
pub fn split(edit surface: Shape, index: Int, edit rng: Rng) {
  [a, b, c] = surface.triangles[index]
  middle = add_vertex(edit surface, edit rng)
  surface.triangles[index] = [a, b, middle]
  surface.triangles.extend([[b, c, middle], [c, a, middle]])
}

// Replaces a triangle's first edge with the other diagonal, unless that's an edge already.
pub fn flip(edit surface: Shape, index: Int) {
  [a, b, c] = surface.triangles[index]
  for other in 0..surface.triangles.size {
    for start in 0..3 {
      [from, to, d] = rotated(surface.triangles[other], start)
      if from == b and to == a and not surface.triangles.any(t => t.has(c) and t.has(d)) {
        surface.triangles[index] = [a, d, c]
        surface.triangles[other] = [b, c, d]
        return
      }
    }
  }
}

// Spoils a surface in one of the ways that a mesh is refused for, though it may stay sound.
pub fn damage(edit surface: Shape, edit rng: Rng) {
  index = rng.below(surface.triangles.size)
  [a, b, c] = surface.triangles[index]
  other = u32(rng.below(surface.positions.size + 1))
  match rng.below(6) {
    0 => _ = surface.triangles.remove(index)
    1 => surface.triangles.push([a, b, c])
    2 => surface.triangles[index] = [a, c, b]
    3 => surface.triangles[index] = [a, b, other]
    4 => {
      (d, e) = (add_vertex(edit surface, edit rng), add_vertex(edit surface, edit rng))
      surface.triangles.extend([[a, d, e], [e, d, a]])
    }
    else => for edit triangle in surface.triangles {
      if triangle.find(a) is some(i) { triangle[i] = other }
    }
  }
}
