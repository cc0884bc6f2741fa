import random { Rng }
import vectors { vec3 }
import ./geometry { Degrees, unit_normal }

fn any_direction(edit rng: Rng) -> Vec3<F64> {
  vec3(rng.float() - 0.5, rng.float() - 0.5, rng.float() - 0.5)
}

// From 1 down to 10 to the minus `digits`, with each size as likely as any other.
fn any_scale(edit rng: Rng, digits: F64) -> F64 { (0.1).pow(digits * rng.float()) }

test "a grade never decides an edge differently from measuring it" (seed: u32) {
  var rng = random.new(seed)
  for _ in 0..50 {
    // Two triangles of any size, thin or not, whose shared edge is bent by any amount.
    size = 1e30 * any_scale(edit rng, 70.0)
    (along, across) =
      (any_direction(edit rng), any_direction(edit rng).scale(any_scale(edit rng, 9.0)))
    bent = any_direction(edit rng).scale(across.length() * 10.0 * any_scale(edit rng, 5.0)) - across
    [a, b, c, d] = [-along, along, across, bent].map(point => point.scale(size).to_f32())
      else panic("there are four")
    grade = grade_between(rounded_normal(a, b, c), rounded_normal(b, a, d))

    // The table rotates triangles, so they may be measured from other corners.
    (near, far) = (unit_normal(c, a, b), unit_normal(a, d, b))
    if near is none or far is none { expect grade == ungraded }
    (u, v) = (near else continue, far else continue)
    angle = u.cross(v).length().atan2(u.dot(v)).to_degrees()
    for degrees in [0.0, angle, angle - 1e-9, 2.0 * angle * rng.float(), 180.0] {
      limit = AngleLimit.new(Degrees.of(degrees) else continue)
      kept_bits = if rng.below(2) == 0 { grade_bits } else { rng.below(grade_bits) }
      lost = 1 << (grade_bits - kept_bits)
      link = u32(Int(grade).round_down(lost) + rng.below(lost)) << grade_shift
      verdicts = Verdicts.new(limit, kept_bits)
      if verdicts.needs_measuring(link) {
        expect verdicts.may_pass(link)
      } else {
        expect verdicts.may_pass(link) == limit.allows(u, v)
      }
    }
  }
}

test "flat edges and square ones needn't be measured at ordinary angles" {
  verdicts = Verdicts.new(AngleLimit.new(each(0.25, 1.0, 45.0)), grade_bits)
  (origin, x, y, z) = (Vec3<F32>.zero(), vec3(F32(1), 0, 0), vec3(F32(0), 1, 0), vec3(F32(0), 0, 1))
  other = each(-y, z)
  grade = grade_between(rounded_normal(origin, x, y), rounded_normal(x, origin, other))
  expect not verdicts.needs_measuring(u32(grade) << grade_shift)
}
