import random { Rng }
import vectors { vec3 }
import ../tests/support/whole_geometry { exactly_within }

fn any_coordinate(edit rng: Rng) -> F32 {
  if rng.below(4) == 0 { return 0.0 }
  size = F32.from_bits(u32(rng.below(0x7f80_0000)))
  if rng.below(2) == 0 { size } else { -size }
}

fn any_position(edit rng: Rng) -> Vec3<F32> {
  vec3(any_coordinate(edit rng), any_coordinate(edit rng), any_coordinate(edit rng))
}

// It's the same, a few steps away, or anywhere.
fn beside(coordinate: F32, edit rng: Rng) -> F32 {
  match rng.below(4) {
    0 => coordinate
    1 => any_coordinate(edit rng)
    else => F32.from_bits(coordinate.bits() ^ u32(rng.below(1 << rng.below(12))))
  }
}

test "two vertices of any size join just when they're within the gap, to its last bit" (seed: u32) {
  var rng = random.new(seed)
  a = any_position(edit rng)
  b = vec3(beside(a.x, edit rng), beside(a.y, edit rng), beside(a.z, edit rng))
  if a == b { return }
  distance = (a.to_f64() - b.to_f64()).length_squared().sqrt()
  var gaps = List.filled_by(5, step => F64.from_bits(distance.bits() + u64(step) - 2))
  gaps.extend([F64.from_bits(1), distance / 2.0, distance * 2.0, F64.max_value()])
  for gap in gaps {
    targets = find_targets([a, b, a], [[0, 1, 2]], gap)
    expect (targets[1] == 0) == exactly_within(a, b, gap)
    expect targets[2] == 0
  }
}

test "a distance is over the gap by however little" {
  tiny = F32.from_bits(1)
  expect is_within(vec3(3, 4, 0), vec3(0, 0, 0), 5.0)
  expect is_within(vec3(3, 4, 0), vec3(tiny, 0, 0), 5.0)
  expect not is_within(vec3(3, 4, 0), vec3(-tiny, 0, 0), 5.0)
  expect not is_within(vec3(3, 4, 0), vec3(0, 0, tiny), 5.0)
}

test "a vertex joins the earliest that's near enough, and not the nearest" {
  (first, second) = (F32(each(-3..=3)), F32(each(-1, 1)))
  positions = [vec3(first, 0, 0), vec3(first + 1.5 * second, 0, 0), vec3(first + second, 0, 0)]
  expect find_targets(positions, [[0, 1, 2]], 1.0) == [0, 1, 0]
}

test "a crowd of vertices joins as it would one at a time, however it's cut into batches" (
  seed: u32,
) {
  var rng = random.new(seed)
  gap = 1.0 + F64(rng.below(8)) / 2.0
  positions = List.filled_by(90, _ => Vec3<F32>.zero().map(_ => F32(rng.below(13) - 6)))
  triangles = List.filled_by(30, i => [u32(3 * i), u32(3 * i + 1), u32(3 * i + 2)])

  var wanted = List<Vertex>()
  for vertex, at in positions {
    earliest =
      wanted.first_where(target => F64((positions[target] - at).length_squared()) <= gap * gap)
    wanted.push(earliest else u32(vertex))
  }

  expect find_targets(positions, triangles, gap, each(1, 7, 90)) == wanted
}
