import random { Rng }
import vectors { vec3 }
import ../demo/shapes { cylinder, revolve }
import ../tests/support/surfaces { random_surface }

test "no walk passes more than 32 corners, however large the ring" {
  shape = cylinder(each(3, 31, 32, 33, 64, 65, 1000))
  sorted = OppositeTable.new(shape.positions, shape.triangles)
  for i in 0..sorted.links.size {
    var at = corner_at(u32(i / 3), i % 3), passed = 1
    while sorted.label(triangle_of(at), slot_of(at)) is none {
      at = sorted.swing(at)
      passed += 1
    }

    expect passed <= 32
  }
}

test "an ordinary mesh takes half of a corner table's 24 bytes a triangle, and 12 bytes more" {
  tube = revolve([(1.0, 0.0), (2.0, 0.0), (2.0, 1.0), (1.0, 1.0)], 125)
  expect OppositeTable.new(tube.positions, tube.triangles).bytes() == 12 * 1000 + 12
}

test "a mesh that's nothing but large fans takes only a little more" {
  spindle = revolve([(0.0, -1.0), (1.0, 0.0), (0.0, 1.0)], 500)
  expect OppositeTable.new(spindle.positions, spindle.triangles).bytes() <= 12_300
}

test "the order says where each of the sorted triangles came from" {
  shape = cylinder(each(3, 50, 5000))
  (sorted, order) = OppositeTable.with_order(shape.positions, shape.triangles)
  sources = order.sources()
  expect sources.size == shape.triangles.size
  for triangle, [a, b, c] in sorted.all_vertices() {
    expect [[a, b, c], [b, c, a], [c, a, b]].has(shape.triangles[sources[triangle]])
  }
}

// With small whole numbers, a normal is exactly the same from each corner, and slivers are common.
fn any_grid_point(edit rng: Rng) -> Vec3<F32> {
  vec3(F32(rng.below(5)), F32(rng.below(5)), F32(rng.below(5)))
}

test "regrading gives the links of a fresh build, however few bits a grade has" (seed: u32) {
  var rng = random.new(seed), surface = random_surface(seed)
  for edit position in surface.positions { position = any_grid_point(edit rng) }
  kept_bits = rng.below(grade_bits + 1)
  var sorted = OppositeTable.new(surface.positions, surface.triangles, kept_bits)

  moved = List.filled_by(rng.below(6), _ => u32(rng.below(surface.positions.size)))
  for vertex in moved { surface.positions[vertex] = any_grid_point(edit rng) }
  sorted.regrade_around(surface.positions, moved)

  fresh = OppositeTable.new(surface.positions, surface.triangles, kept_bits)
  expect sorted.links == fresh.links and sorted.signposts == fresh.signposts
}
