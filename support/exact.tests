// Geometry in whole numbers, which never rounds until the end. Nothing here calls the package.

import big { Integer }
import random { Rng }
import vectors { Vec3, vec3 }

// Returns none for a triangle with no area.
pub fn exact_normal(a: Vec3<F32>, b: Vec3<F32>, c: Vec3<F32>) -> Vec3<F64>? {
  normal = cross(difference(b, a), difference(c, a))
  total = normal[0].abs().add(normal[1].abs()).add(normal[2].abs())
  if total.is_zero() { return none }
  shares = normal.map(component => component.divide_to_float(total) else panic("it's at most 1"))
  vec3(shares[0], shares[1], shares[2]).normalize()
}

// Says whether a triangle is a sliver. It's none so near a limit that either answer will do.
pub fn exact_verdict(a: Vec3<F32>, b: Vec3<F32>, c: Vec3<F32>) -> Bool? {
  if exact_normal(a, b, c) is none { return true }

  // The widest corner is opposite the longest side.
  sides = [difference(b, a), difference(c, b), difference(a, c)]
  squares = sides.map(side => dot(side, side))
  longest = squares.find_where(one => squares.all(other => one.compare(other) >= 0))
    else panic("one is longest")
  (inward, outward) = (sides[(longest + 1) % 3], sides[(longest + 2) % 3])
  if dot(inward, outward).sign() <= 0 { return false }

  normal = cross(inward, outward)
  sine = root_of_ratio(dot(normal, normal), dot(inward, inward).mul(dot(outward, outward)))
  degrees = 180.0 - sine.asin().to_degrees()
  largest = whole(a.abs().max(b.abs()).max(c.abs()).max_abs_component())
  millionths = 1e6 * root_of_ratio(dot(normal, normal), squares[longest].mul(largest).mul(largest))
  if degrees < 178.999 or millionths > 1.001 { return false }
  if degrees > 179.001 and millionths < 0.999 { true } else { none }
}

// Says whether two positions are at most the gap apart.
pub fn exactly_within(a: Vec3<F32>, b: Vec3<F32>, gap: F64) -> Bool {
  if gap > 1e40 { return true }

  // The gap is counted in 2^-60ths of the smallest F32. One that has a finer fraction is less than
  // any distance but 0.
  scale = Integer.from_int(1 << 60)
  parts = (gap / F64(F32.from_bits(1)) * F64(1 << 60)).floor()
  limit = Integer.from_float(parts) else panic("a gap is finite")
  line = difference(a, b).map(component => component.mul(scale))
  dot(line, line).compare(limit.mul(limit)) <= 0
}

fn root_of_ratio(top: Integer, bottom: Integer) -> F64 {
  (top.divide_to_float(bottom) else panic("the ratio is small")).sqrt()
}

fn dot(u: [Integer], v: [Integer]) -> Integer {
  u[0].mul(v[0]).add(u[1].mul(v[1])).add(u[2].mul(v[2]))
}

fn cross(u: [Integer], v: [Integer]) -> List<Integer> {
  List.filled_by(3, axis => {
    (i, j) = ((axis + 1) % 3, (axis + 2) % 3)
    u[i].mul(v[j]).sub(u[j].mul(v[i]))
  })
}

fn difference(a: Vec3<F32>, b: Vec3<F32>) -> List<Integer> {
  [whole(a.x).sub(whole(b.x)), whole(a.y).sub(whole(b.y)), whole(a.z).sub(whole(b.z))]
}

// Every F32 is a whole multiple of the smallest one.
fn whole(coordinate: F32) -> Integer {
  Integer.from_float(F64(coordinate) / F64(F32.from_bits(1))) else panic("a position is finite")
}

pub fn degrees_between(a: Vec3<F64>, b: Vec3<F64>) -> F64 {
  a.cross(b).length().atan2(a.dot(b)).to_degrees()
}

pub fn any_direction(edit rng: Rng) -> Vec3<F64> {
  vec3(rng.float() - 0.5, rng.float() - 0.5, rng.float() - 0.5)
}

// From 1 down to 10 to the minus `digits`, with each size as likely as any other.
pub fn any_scale(edit rng: Rng, digits: F64) -> F64 { (0.1).pow(digits * rng.float()) }

// Points near the origin can be far closer together than those elsewhere, as a pole's are when
// sin(pi) isn't quite 0. So these triangles can be far thinner than an F64 can resolve.
pub fn awkward_triangle(edit rng: Rng) -> [Vec3<F32>; 3] {
  size = (2.0).powi(rng.below(160) - 60)
  line = vec3(F64(rng.below(15) - 7), F64(rng.below(15) - 7), F64(rng.below(15) - 7))
  is_near_line = rng.below(2) == 0
  var points = [Vec3<F32>.zero(); 3]
  for edit point in points {
    direction = if is_near_line and rng.below(4) > 0 {
      line.scale(F64(rng.below(2001) - 1000))
    } else {
      any_direction(edit rng)
    }

    point = direction.scale(size * (0.5).powi(rng.below(2) * rng.below(80))).to_f32()
  }

  points
}

// Its width is near a sliver's limit, and often its widest angle too. It may have any size.
pub fn borderline_triangle(edit rng: Rng) -> [Vec3<F32>; 3] {
  size = (2.0).powi(rng.below(240) - 120)
  if rng.below(3) == 0 { return long_borderline_triangle(size, edit rng) }
  corner = any_direction(edit rng).scale(size)
  along = any_direction(edit rng).normalize() else panic("it has some length")
  across = along.unit_perpendicular() else panic("it has some length")
  width = 1e-6 * corner.max_abs_component() * (0.5 + rng.float())
  (bend, share) = ((0.5 + rng.float()).to_radians(), any_scale(edit rng, 3.0))
  foot = corner + across.scale(width)
  [
    corner.to_f32(),
    (foot + along.scale(width / (bend * share / (1.0 + share)))).to_f32(),
    (foot - along.scale(width / (bend / (1.0 + share)))).to_f32(),
  ]
}

// The longer a triangle is beside its coordinates, the harder its width is to work out.
fn long_borderline_triangle(size: F64, edit rng: Rng) -> [Vec3<F32>; 3] {
  end = (vec3(5.0, -5.0, 5.0) + any_direction(edit rng)).scale(size)
  across = end.unit_perpendicular() else panic("it has some length")
  width = 1e-6 * end.max_abs_component() * (0.98 + 0.04 * rng.float())
  corner = end.scale(0.2 * rng.float()) + across.scale(width)
  [corner.to_f32(), end.to_f32(), (-end).to_f32()]
}
