import math { pi }
import random
import vectors { vec3 }
import ../tests/support/random_geometry {
  any_direction, any_scale, awkward_triangle, borderline_triangle,
}
import ../tests/support/whole_geometry { exact_normal, exact_verdict }
import ./corners { corner_mask_for, pack_link }
import ./geometry { Degrees, unit_normal }

fn link_with(grade: Int) -> u32 { pack_link(0, u8(grade), corner_mask_for(0, grade_bits)) }

// Each normal may use up half of the error that a distance is allowed.
fn expect_near_or_untrusted(a: Vec3<F32>, b: Vec3<F32>, c: Vec3<F32>) {
  packed = rounded_normal(a, b, c)
  if packed == untrusted_normal { return }
  exact = exact_normal(a, b, c) else panic("a triangle with no area was trusted")
  unpacked = vec3(F64(packed & 1023), F64((packed >> 10) & 1023), F64(packed >> 20))
  error = unpacked - vec3(512.0, 512.0, 512.0) - exact.scale(normal_length)
  expect error.max_abs_component() <= 0.501
  expect error.length() <= distance_error / 2.0
}

test "a rounded normal is near the exact one, or else it isn't trusted" (seed: u32) {
  var rng = random.new(seed)
  for _ in 0..20 {
    [a, b, c] = awkward_triangle(edit rng)
    expect_near_or_untrusted(a, b, c)
  }
}

test "so is that of a needle of each width, from its far end" {
  var rng = random.new(1)
  for halvings in 0..100 {
    for _ in 0..20 {
      width = (0.5).powi(halvings)
      expect_near_or_untrusted(
        any_direction(edit rng).to_f32(),
        any_direction(edit rng).scale(width).to_f32(),
        any_direction(edit rng).scale(width).to_f32(),
      )
    }
  }
}

test "a sliver's normal is never trusted, and a plainly real triangle's is" (seed: u32) {
  var rng = random.new(seed)
  for _ in 0..20 {
    [a, b, c] = borderline_triangle(edit rng)
    is_sliver = exact_verdict(a, b, c) else (unit_normal(a, b, c) is none)
    expect (rounded_normal(a, b, c) == untrusted_normal) == is_sliver
  }
}

test "a grade never decides an edge differently from measuring it" (seed: u32) {
  var rng = random.new(seed)
  for _ in 0..50 {
    // Two triangles of any size, thin or not, whose shared edge is bent by any amount.
    size = 1e30 * any_scale(edit rng, 70.0)
    (along, across) =
      (any_direction(edit rng), any_direction(edit rng).scale(any_scale(edit rng, 9.0)))
    bent = any_direction(edit rng).scale(across.length() * 10.0 * any_scale(edit rng, 5.0)) - across
    [a, b, c, d] = [-along, along, across, bent].map(point => point.scale(size).to_f32())
      else panic("there are four")
    grade = grade_between(rounded_normal(a, b, c), rounded_normal(b, a, d))

    // The table rotates triangles, so they may be measured from other corners.
    (near, far) = (unit_normal(c, a, b), unit_normal(a, d, b))
    if near is none or far is none { expect grade == ungraded }
    (u, v) = (near else continue, far else continue)
    angle = u.cross(v).length().atan2(u.dot(v)).to_degrees()
    for degrees in [0.0, angle, angle - 1e-9, 2.0 * angle * rng.float(), 180.0] {
      limit = AngleLimit.new(Degrees.of(degrees) else continue)
      kept_bits = if rng.below(2) == 0 { grade_bits } else { rng.below(grade_bits) }
      lost = 1 << (grade_bits - kept_bits)
      link = link_with(Int(grade).round_down(lost) + rng.below(lost))
      verdicts = Verdicts.new(Bands.new(limit), kept_bits)
      if verdicts.needs_measuring(link) {
        expect verdicts.may_pass(link)
      } else {
        expect verdicts.may_pass(link) == limit.allows(u, v)
      }
    }
  }
}

test "what a grade decides is right for all of its distances, under the worst rounding" {
  kept_bits = each(0..=grade_bits)
  band = 1 << (grade_bits - kept_bits)
  for step in 0..=3000 {
    // The angles are close together near both 0 and 180 degrees.
    degrees = 180.0 * (F64(step) / 3000.0 * pi / 2.0).sin().powi(4)
    verdicts = Verdicts.new(Bands.new(AngleLimit.new(Degrees(degrees))), kept_bits)
    allowed = 2.0 * normal_length * (degrees.to_radians() / 2.0).sin()
    for bits in 0..32 {
      link = link_with(bits)
      if verdicts.needs_measuring(link) { continue }
      (lowest, highest) = (bits.round_down(band), bits.round_down(band) + band - 1)
      expect highest < ungraded
      if verdicts.may_pass(link) {
        expect F64((1 << highest) - 1).sqrt() + 1.74 <= allowed
      } else {
        expect F64((1 << lowest) / 2).sqrt() - 1.74 > allowed
      }
    }
  }
}

test "flat edges and square ones needn't be measured at ordinary angles" {
  verdicts = Verdicts.new(Bands.new(AngleLimit.new(each(0.25, 1.0, 45.0))), grade_bits)
  (origin, x, y, z) = (Vec3<F32>.zero(), vec3(F32(1), 0, 0), vec3(F32(0), 1, 0), vec3(F32(0), 0, 1))
  other = each(-y, z)
  grade = grade_between(rounded_normal(origin, x, y), rounded_normal(x, origin, other))
  expect not verdicts.needs_measuring(link_with(grade))
}

test "a grade is the bit width of the squared distance between rounded normals" {
  for x in 0..1024 {
    for y in 0..=min(x, 46) {
      far = u32(x | (y << 10) | ((x * y % 3) << 20))
      expect grade_between(0, far) == (x * x + y * y + (x * y % 3).pow(2)).bit_width()
      expect grade_between(far, 0) == grade_between(0, far)
    }
  }
}
