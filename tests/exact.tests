// Geometry in whole numbers, which never rounds until the end. Nothing here calls the package.

import big { Integer }
import random { Rng }
import vectors { Vec3, vec3 }

// Returns none for a triangle with no area.
pub fn exact_normal(a: Vec3<F32>, b: Vec3<F32>, c: Vec3<F32>) -> Vec3<F64>? {
  (u, v) = (difference(b, a), difference(c, a))
  normal = List.filled_by(3, axis => {
    (i, j) = ((axis + 1) % 3, (axis + 2) % 3)
    u[i].mul(v[j]).sub(u[j].mul(v[i]))
  })

  total = normal[0].abs().add(normal[1].abs()).add(normal[2].abs())
  if total.is_zero() { return none }
  shares = normal.map(component => component.divide_to_float(total) else panic("it's at most 1"))
  vec3(shares[0], shares[1], shares[2]).normalize()
}

fn difference(a: Vec3<F32>, b: Vec3<F32>) -> List<Integer> {
  [whole(a.x).sub(whole(b.x)), whole(a.y).sub(whole(b.y)), whole(a.z).sub(whole(b.z))]
}

// Every F32 is a whole multiple of the smallest one.
fn whole(coordinate: F32) -> Integer {
  Integer.from_float(F64(coordinate) / F64(F32.from_bits(1))) else panic("a position is finite")
}

pub fn degrees_between(a: Vec3<F64>, b: Vec3<F64>) -> F64 {
  a.cross(b).length().atan2(a.dot(b)).to_degrees()
}

pub fn any_direction(edit rng: Rng) -> Vec3<F64> {
  vec3(rng.float() - 0.5, rng.float() - 0.5, rng.float() - 0.5)
}

// From 1 down to 10 to the minus `digits`, with each size as likely as any other.
pub fn any_scale(edit rng: Rng, digits: F64) -> F64 { (0.1).pow(digits * rng.float()) }

// Points near the origin can be far closer together than those elsewhere, as a pole's are when
// sin(pi) isn't quite 0. So these triangles can be far thinner than an F64 can resolve.
pub fn awkward_triangle(edit rng: Rng) -> [Vec3<F32>; 3] {
  size = (2.0).powi(rng.below(160) - 60)
  line = vec3(F64(rng.below(15) - 7), F64(rng.below(15) - 7), F64(rng.below(15) - 7))
  is_near_line = rng.below(2) == 0
  var points = [Vec3<F32>.zero(); 3]
  for edit point in points {
    direction = if is_near_line and rng.below(4) > 0 {
      line.scale(F64(rng.below(2001) - 1000))
    } else {
      any_direction(edit rng)
    }

    point = direction.scale(size * (0.5).powi(rng.below(2) * rng.below(80))).to_f32()
  }

  points
}
