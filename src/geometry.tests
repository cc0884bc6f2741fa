import random
import vectors { vec3 }
import ../tests/support/random_geometry { awkward_triangle, borderline_triangle }
import ../tests/support/whole_geometry { degrees_between, exact_normal, exact_verdict }

fn direction(degrees: F64) -> Vec3<F64> {
  vec3(degrees.to_radians().cos(), degrees.to_radians().sin(), 0.0)
}

test "a limit allows its own angle, and not one that's a hair sharper" {
  degrees = each(0.0, 1e-7, 1.0, 30.0, 45.0, 90.0, 135.0, 179.999999)
  expect AngleLimit.new(degrees).allows(direction(0.0), direction(degrees))
  expect not AngleLimit.new(degrees).allows(direction(0.0), direction(degrees + 1e-11))
}

test "only 180 degrees allows a complete fold" {
  up = vec3(0.0, 0.0, 1.0)
  expect AngleLimit.new(180.0).allows(up, -up)
  expect not AngleLimit.new(each(0.0, 90.0, 179.999999)).allows(up, -up)
}

test "the largest and smallest triangles have a normal" {
  size = each(F32.max_value(), F32.from_bits(1))
  expect unit_normal(vec3(-size, -size, size), vec3(size, -size, size), vec3(size, size, size))
      is some(normal)
    and (normal - vec3(0.0, 0.0, 1.0)).length() < 1e-15
}

test "a normal is right to a tenth of the allowance, however thin its triangle" (seed: u32) {
  var rng = random.new(seed)
  for _ in 0..20 {
    [a, b, c] = awkward_triangle(edit rng)
    (measured, exact) = (unit_normal(a, b, c), exact_normal(a, b, c))
    expect degrees_between(measured else continue, exact else continue) < 1e-13
  }
}

test "only a sliver has no normal, whichever way round its corners are given" (seed: u32) {
  var rng = random.new(seed)
  for _ in 0..10 {
    for [a, b, c] in [awkward_triangle(edit rng), borderline_triangle(edit rng)] {
      has_none = unit_normal(a, b, c) is none
      if exact_verdict(a, b, c) is some(is_sliver) { expect has_none == is_sliver }
      for [p, q, r] in [[b, c, a], [c, a, b], [c, b, a], [b, a, c], [a, c, b]] {
        expect (unit_normal(p, q, r) is none) == has_none
      }
    }
  }
}

expect Degrees.of(each(-1.0, 180.5, 0.0 / 0.0)) is none
