// Measures how sharp an edge is. It works in F64, where no product of F32 coordinates can overflow
// or vanish.

import vectors { Vec3 }

pub type Degrees = F64 where 0.0 <= it <= 180.0

// Returns none for a triangle with no area.
pub fn unit_normal(a: Vec3<F32>, b: Vec3<F32>, c: Vec3<F32>) -> Vec3<F64>? {
  normal = (b.to_f64() - a.to_f64()).cross(c.to_f64() - a.to_f64())
  length = normal.length_squared().sqrt()
  if length == 0.0 { none } else { normal.scale(1.0 / length) }
}

// Without this, rounding would decide whether a cube's edges are sharper than 90 degrees.
const rounding_allowance_degrees = 1e-12

// The sharpest angle that's allowed, as the squared sine and cosine of half of it.
pub type AngleLimit { sin_squared: F64, cos_squared: F64 }

pub fn AngleLimit.new(degrees: Degrees) -> AngleLimit {
  allowed = degrees + rounding_allowance_degrees
  if allowed >= 180.0 { return AngleLimit { sin_squared: 1.0, cos_squared: 0.0 } }
  half = allowed.to_radians() / 2.0
  AngleLimit { sin_squared: half.sin().powi(2), cos_squared: half.cos().powi(2) }
}

// Says whether two unit normals are within the limit. The tangent of half the angle between them is
// |a - b| / |a + b|, which stays accurate near 0 and 180 degrees, where a dot product doesn't.
pub fn AngleLimit.allows(self, a: Vec3<F64>, b: Vec3<F64>) -> Bool {
  (a - b).length_squared() * @cos_squared <= (a + b).length_squared() * @sin_squared
}

// The distance between two unit normals that are just at the limit.
pub fn AngleLimit.chord(self) -> F64 { 2.0 * @sin_squared.sqrt() }
