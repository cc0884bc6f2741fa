// Directions, sizes and triangles that are hard on floating-point arithmetic.

import random { Rng }
import vectors { Vec3, vec3 }

pub fn any_direction(edit rng: Rng) -> Vec3<F64> {
  vec3(rng.float() - 0.5, rng.float() - 0.5, rng.float() - 0.5)
}

// From 1 down to 10 to the minus `digits`, with each size as likely as any other.
pub fn any_scale(edit rng: Rng, digits: F64) -> F64 { (0.1).pow(digits * rng.float()) }

// Points near the origin can be far closer together than those elsewhere, as a pole's are when
// sin(pi) isn't quite 0. So these triangles can be far thinner than an F64 can resolve.
pub fn awkward_triangle(edit rng: Rng) -> [Vec3<F32>; 3] {
  size = (2.0).powi(rng.below(160) - 60)
  line = vec3(F64(rng.below(15) - 7), F64(rng.below(15) - 7), F64(rng.below(15) - 7))
  is_near_line = rng.below(2) == 0
  var points = [Vec3<F32>.zero(); 3]
  for edit point in points {
    direction = if is_near_line and rng.below(4) > 0 {
      line.scale(F64(rng.below(2001) - 1000))
    } else {
      any_direction(edit rng)
    }

    point = direction.scale(size * (0.5).powi(rng.below(2) * rng.below(80))).to_f32()
  }

  points
}

// Its width is near a sliver's limit, and often its widest angle too. It may have any size.
pub fn borderline_triangle(edit rng: Rng) -> [Vec3<F32>; 3] {
  size = (2.0).powi(rng.below(240) - 120)
  if rng.below(3) == 0 { return long_borderline_triangle(size, edit rng) }
  corner = any_direction(edit rng).scale(size)
  along = any_direction(edit rng).normalize() else panic("it has some length")
  across = along.unit_perpendicular() else panic("it has some length")
  width = 1e-6 * corner.max_abs_component() * (0.5 + rng.float())
  (bend, share) = ((0.5 + rng.float()).to_radians(), any_scale(edit rng, 3.0))
  foot = corner + across.scale(width)
  [
    corner.to_f32(),
    (foot + along.scale(width / (bend * share / (1.0 + share)))).to_f32(),
    (foot - along.scale(width / (bend / (1.0 + share)))).to_f32(),
  ]
}

// The longer a triangle is beside its coordinates, the harder its width is to work out.
fn long_borderline_triangle(size: F64, edit rng: Rng) -> [Vec3<F32>; 3] {
  end = (vec3(5.0, -5.0, 5.0) + any_direction(edit rng)).scale(size)
  across = end.unit_perpendicular() else panic("it has some length")
  width = 1e-6 * end.max_abs_component() * (0.98 + 0.04 * rng.float())
  corner = end.scale(0.2 * rng.float()) + across.scale(width)
  [corner.to_f32(), end.to_f32(), (-end).to_f32()]
}
