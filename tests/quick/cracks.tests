// Faces on surfaces of any shape that are full of slivers, against a search that ignores those.

import random { Rng }
import vectors { Vec3 }
import walkmesh { Degrees, Mesh }
import ../../demo/shapes { Shape }
import ../support/clicks { face_at }
import ../support/plain { face_by_touch, has_area, has_same_slivers, in_order }
import ../support/random_geometry { any_direction }
import ../support/surfaces { flip, random_surface, rotated, shuffled, split }
import ../support/turning { Turn, any_turn }

// Puts a point of the unit cube on a grid that leaves room to divide its edges exactly.
fn on_grid(position: Vec3<F32>) -> Vec3<F32> { position.map(x => (x * 16_384.0).floor() * 256.0) }

// Cuts a triangle in two at a point on its first edge's line, and closes the crack with a sliver.
// Only a sliver may be cut beyond the edge's ends.
fn crack(edit surface: Shape, index: Int, edit rng: Rng) {
  [a, b, c] = surface.triangles[index]
  quarters = if has_area(surface, [a, b, c]) { rng.below(5) } else { rng.below(7) - 1 }
  (from, to) = (surface.positions[a].to_f64(), surface.positions[b].to_f64())
  point = from + (to - from).scale(F64(quarters) / 4.0)
  if point != point.map(x => x.floor()) or point.max_abs_component() > 8e6 { return }

  cut = u32(surface.positions.size)
  surface.positions.push(point.to_f32())
  surface.triangles[index] = [a, cut, c]
  surface.triangles.extend([[cut, b, c], [a, b, cut]])
}

// Says whether a triangle's first edge has some length, and slivers on both sides.
fn is_among_slivers(surface: Shape, index: Int) -> Bool {
  [a, b, _] = surface.triangles[index]
  surface.positions[a] != surface.positions[b]
    and not surface.triangles.any(
      other => other.has(a) and other.has(b) and has_area(surface, other)
    )
}

fn cracked_surface(edit rng: Rng) -> Shape {
  // It needs a seed of its own, or a new vertex could repeat an old one's position.
  var surface = random_surface(u32(rng.below(1 << 32)))
  for edit position in surface.positions { position = on_grid(position) }
  for _ in 0..rng.below(60) {
    // The newest triangles are often picked again, so that slivers pile up.
    count = surface.triangles.size
    index = count - 1 - rng.below(if rng.below(4) == 0 { count } else { 4 })
    surface.triangles[index] = rotated(surface.triangles[index], rng.below(3))
    if is_among_slivers(surface, index) and rng.below(2) == 0 {
      flip(edit surface, index)
    } else if has_area(surface, surface.triangles[index]) and rng.below(3) == 0 {
      // This raises a tent, so that the triangles along one crack face different ways.
      split(edit surface, index, edit rng)
      edit peak = surface.positions[surface.positions.size - 1]
      peak = on_grid(peak)
    } else {
      crack(edit surface, index, edit rng)
    }
  }

  shuffled(surface, edit rng)
}

fn expect_faces_by_touch(surface: Shape, placed: Shape, edit rng: Rng) {
  mesh = Mesh.new(placed.positions, placed.triangles)
  for degrees in [0.0, 90.0 * rng.float(), 180.0 * rng.float()] {
    clicked = surface.triangles[rng.below(surface.triangles.size)]
    expect face_at(mesh, clicked, Degrees(degrees))
      == in_order(face_by_touch(surface, placed, clicked, degrees))
  }
}

test "a face is what a search by position finds, whatever slivers lie between" (seed: u32) {
  var rng = random.new(seed)
  surface = cracked_surface(edit rng)
  expect_faces_by_touch(surface, surface, edit rng)
}

test "the same triangles touch, however the surface is turned and moved" (seed: u32) {
  var rng = random.new(seed)
  loop {
    surface = cracked_surface(edit rng)
    turn = Turn { ..any_turn(edit rng), shift: any_direction(edit rng).scale(1e8 * rng.float()) }
    placed = turn.apply(surface)

    // Rounding can make a wall of a very short sliver, and then the faces do change.
    if has_same_slivers(surface, placed) { return expect_faces_by_touch(surface, placed, edit rng) }
  }
}
