// Geometry in whole numbers, which never rounds until the end. Nothing here calls the package.

import big { Integer }
import vectors { Vec3, vec3 }

// Returns none for a triangle with no area.
pub fn exact_normal(a: Vec3<F32>, b: Vec3<F32>, c: Vec3<F32>) -> Vec3<F64>? {
  normal = cross(difference(b, a), difference(c, a))
  total = normal[0].abs().add(normal[1].abs()).add(normal[2].abs())
  if total.is_zero() { return none }
  shares = normal.map(component => component.divide_to_float(total) else panic("it's at most 1"))
  vec3(shares[0], shares[1], shares[2]).normalize()
}

// Says whether a triangle is a sliver. It's none so near a limit that either answer will do.
pub fn exact_verdict(a: Vec3<F32>, b: Vec3<F32>, c: Vec3<F32>) -> Bool? {
  if exact_normal(a, b, c) is none { return true }

  // The widest corner is opposite the longest side.
  sides = [difference(b, a), difference(c, b), difference(a, c)]
  squares = sides.map(side => dot(side, side))
  longest = squares.find_where(one => squares.all(other => one.compare(other) >= 0))
    else panic("one is longest")
  (inward, outward) = (sides[(longest + 1) % 3], sides[(longest + 2) % 3])
  if dot(inward, outward).sign() <= 0 { return false }

  normal = cross(inward, outward)
  sine = root_of_ratio(dot(normal, normal), dot(inward, inward).mul(dot(outward, outward)))
  degrees = 180.0 - sine.asin().to_degrees()
  largest = whole(a.abs().max(b.abs()).max(c.abs()).max_abs_component())
  millionths = 1e6 * root_of_ratio(dot(normal, normal), squares[longest].mul(largest).mul(largest))
  if degrees < 178.999 or millionths > 1.001 { return false }
  if degrees > 179.001 and millionths < 0.999 { true } else { none }
}

// Says whether two positions are at most the gap apart.
pub fn exactly_within(a: Vec3<F32>, b: Vec3<F32>, gap: F64) -> Bool {
  if gap > 1e40 { return true }

  // The gap is counted in 2^-60ths of the smallest F32. One that has a finer fraction is less than
  // any distance but 0.
  scale = Integer.from_int(1 << 60)
  parts = (gap / F64(F32.from_bits(1)) * F64(1 << 60)).floor()
  limit = Integer.from_float(parts) else panic("a gap is finite")
  line = difference(a, b).map(component => component.mul(scale))
  dot(line, line).compare(limit.mul(limit)) <= 0
}

fn root_of_ratio(top: Integer, bottom: Integer) -> F64 {
  (top.divide_to_float(bottom) else panic("the ratio is small")).sqrt()
}

fn dot(u: [Integer], v: [Integer]) -> Integer {
  u[0].mul(v[0]).add(u[1].mul(v[1])).add(u[2].mul(v[2]))
}

fn cross(u: [Integer], v: [Integer]) -> List<Integer> {
  List.filled_by(3, axis => {
    (i, j) = ((axis + 1) % 3, (axis + 2) % 3)
    u[i].mul(v[j]).sub(u[j].mul(v[i]))
  })
}

fn difference(a: Vec3<F32>, b: Vec3<F32>) -> List<Integer> {
  [whole(a.x).sub(whole(b.x)), whole(a.y).sub(whole(b.y)), whole(a.z).sub(whole(b.z))]
}

// Every F32 is a whole multiple of the smallest one.
fn whole(coordinate: F32) -> Integer {
  Integer.from_float(F64(coordinate) / F64(F32.from_bits(1))) else panic("a position is finite")
}

pub fn degrees_between(a: Vec3<F64>, b: Vec3<F64>) -> F64 {
  a.cross(b).length().atan2(a.dot(b)).to_degrees()
}
