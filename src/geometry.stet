// Measures how sharp an edge is. It works in F64, where no product of F32 coordinates can overflow
// or vanish.

import math { exact_sum }
import vectors { Axis, Vec3, vec3 }

pub type Degrees = F64 where 0.0 <= it <= 180.0

// A sliver's widest angle is over 179 degrees, and its width is at most this share of its largest
// coordinate. Rounding to F32 gives three points of a line less width than that.
const sliver_cosine = (179.0).to_radians().cos()
const sliver_width = 1e-6

// A triangle with no area is one too. The answer is the same for any order of the corners.
pub inline fn is_sliver(a: Vec3<F32>, b: Vec3<F32>, c: Vec3<F32>) -> Bool {
  (u, v, w) = (b.to_f64() - a.to_f64(), c.to_f64() - b.to_f64(), a.to_f64() - c.to_f64())
  (uu, vv, ww) = (u.length_squared(), v.length_squared(), w.length_squared())

  // These are of the two edges at the widest corner. Both are 0 if two corners are in one place.
  dot = max(u.dot(v), max(v.dot(w), w.dot(u)))
  squares = min(uu * vv, min(vv * ww, ww * uu))

  // The subtraction leaves the square of twice the area. Even in the longest triangle, its rounding
  // moves the limit on width by under a thousandth.
  largest = max(a.max_abs_component(), max(b.max_abs_component(), c.max_abs_component()))
  max_width = sliver_width * F64(largest)
  dot * dot.abs() >= sliver_cosine * sliver_cosine * squares
    and squares - dot * dot <= max_width * max_width * max(uu, max(vv, ww))
}

pub proof fn rotation_keeps_sliver(a: Vec3<F32>, b: Vec3<F32>, c: Vec3<F32>) {
  claim is_sliver(a, b, c) == is_sliver(b, c, a)

  (u, v, w) = (b.to_f64() - a.to_f64(), c.to_f64() - b.to_f64(), a.to_f64() - c.to_f64())
  (uu, vv, ww) = (u.length_squared(), v.length_squared(), w.length_squared())
  extremes_rotate(u.dot(v), v.dot(w), w.dot(u))
  extremes_rotate(uu * vv, vv * ww, ww * uu)
  extremes_rotate(uu, vv, ww)
  largest_rotates(a.max_abs_component(), b.max_abs_component(), c.max_abs_component())
}

proof fn extremes_rotate(x: F64, y: F64, z: F64) {
  claim identical(max(x, max(y, z)), max(y, max(z, x)))
  claim identical(min(x, min(y, z)), min(y, min(z, x)))
}

proof fn largest_rotates(x: F32, y: F32, z: F32) {
  claim identical(max(x, max(y, z)), max(y, max(z, x)))
}

// Returns none for a sliver.
pub fn unit_normal(a: Vec3<F32>, b: Vec3<F32>, c: Vec3<F32>) -> Vec3<F64>? {
  if is_sliver(a, b, c) { return none }

  (u, v) = (b.to_f64() - a.to_f64(), c.to_f64() - a.to_f64())
  (plus, minus) = (turned(u).times(turned(turned(v))), turned(turned(u)).times(turned(v)))
  var normal = plus - minus

  // In a thin triangle the products can cancel, and leave little but their rounding. That can't
  // happen if its edges fit in F32s, since then nothing has been rounded yet.
  if plus.length_squared() > 4.0 * normal.length_squared()
      and not (is_exact_edge(a, b) and is_exact_edge(a, c)) {
    normal = exact_cross(a.to_f64(), b.to_f64(), c.to_f64())
  }

  normal.scale(1.0 / normal.length_squared().sqrt())
}

inline fn turned(v: Vec3<F64>) -> Vec3<F64> { vec3(v.y, v.z, v.x) }

// If a subtraction was rounded, one of the two ways to undo it goes wrong.
inline fn is_exact_edge(from: Vec3<F32>, to: Vec3<F32>) -> Bool {
  edge = to - from
  to - edge == from and from + edge == to
}

// The product of two F32s is exact in an F64, so each component is only rounded once.
fn exact_cross(a: Vec3<F64>, b: Vec3<F64>, c: Vec3<F64>) -> Vec3<F64> {
  vec3(
    exact_sum([a.y * b.z, -a.z * b.y, b.y * c.z, -b.z * c.y, c.y * a.z, -c.z * a.y]),
    exact_sum([a.z * b.x, -a.x * b.z, b.z * c.x, -b.x * c.z, c.z * a.x, -c.x * a.z]),
    exact_sum([a.x * b.y, -a.y * b.x, b.x * c.y, -b.y * c.x, c.x * a.y, -c.y * a.x]),
  )
}

// These differ so that a diagonal isn't a tie, which rounding would settle anew for each edge.
pub const axis_weights = vec3(1.0, 0.9, 0.8)

// Returns an axis that an edge runs well along. It's the same from either end.
pub inline fn axis_along(from: Vec3<F32>, to: Vec3<F32>) -> Axis {
  (to.to_f64() - from.to_f64()).times(axis_weights).dominant_axis()
}

// Without this, rounding would decide whether a cube's edges are sharper than 90 degrees.
const rounding_allowance_degrees = 1e-12

// The sharpest angle that's allowed, as the squared sine and cosine of half of it.
pub type AngleLimit { sin_squared: F64, cos_squared: F64 }

pub fn AngleLimit.new(degrees: Degrees) -> AngleLimit {
  allowed = degrees + rounding_allowance_degrees
  if allowed >= 180.0 { return AngleLimit { sin_squared: 1.0, cos_squared: 0.0 } }
  half = allowed.to_radians() / 2.0
  AngleLimit { sin_squared: half.sin().powi(2), cos_squared: half.cos().powi(2) }
}

// Says whether two unit normals are within the limit. The tangent of half the angle between them is
// |a - b| / |a + b|, which stays accurate near 0 and 180 degrees, where a dot product doesn't.
pub fn AngleLimit.allows(self, a: Vec3<F64>, b: Vec3<F64>) -> Bool {
  (a - b).length_squared() * @cos_squared <= (a + b).length_squared() * @sin_squared
}

// The distance between two unit normals that are just at the limit.
pub fn AngleLimit.chord(self) -> F64 { 2.0 * @sin_squared.sqrt() }
