// Notes roughly how sharp each edge is, so that a click only has to measure the edges that are
// close to its angle. The notes go in bits of the links that would otherwise be unused.

import vectors { Vec3 }
import ./corners { Corner, Vertex, grade_bits, grade_field, triangle_of }
import ./geometry { AngleLimit, is_sliver, rotation_keeps_sliver }
import ./sides { is_rotation }

// An edge's grade is the bit width of the squared distance between its triangles' rounded normals.
// So each grade covers angles about 1.4 times those of the one before.
pub type Grade = u8

// The grade of an edge whose triangle is a sliver, or too thin for its normal to be trusted.
const ungraded: Grade = 31

// A rounded normal has this length, and its components take ten bits each.
const normal_length = 511.0
const untrusted_normal: u32 = 1 << 31

// Rounding moves each normal by up to half a unit on each axis, and so their distance by the square
// root of 3. What's over covers the error in computing the normals, here and in geometry.stet.
const distance_error = 1.75

const batch_size = 32

// This is the grade between two triangles, whichever of their corners the normals were taken from.
pub spec fn has_grade(
  positions: [Vec3<F32>],
  a: [Vertex; 3],
  b: [Vertex; 3],
  grade: Grade,
) -> Bool {
  opaque
  any near in rounded_normals(positions, a) {
    any far in rounded_normals(positions, b) { grade == grade_for(near, far) }
  }
}

spec fn rounded_normals(positions: [Vec3<F32>], triangle: [Vertex; 3]) -> [u32] {
  [a, b, c] = triangle
  [normal_for(positions, a, b, c), normal_for(positions, b, c, a), normal_for(positions, c, a, b)]
}

// These two hide the floats from the proofs, none of which depends on them.
spec fn normal_for(positions: [Vec3<F32>], a: Vertex, b: Vertex, c: Vertex) -> u32 {
  opaque
  if max(a, max(b, c)) < positions.size {
    rounded_normal(positions[a], positions[b], positions[c])
  } else {
    untrusted_normal
  }
}

spec fn grade_for(near: u32, far: u32) -> Grade {
  opaque

  claim result <= ungraded
  claim if near == untrusted_normal or far == untrusted_normal { result == ungraded }

  grade_between(near, far)
}

pub proof fn rotation_keeps_grade(
  positions: [Vec3<F32>],
  a: [Vertex; 3],
  b: [Vertex; 3],
  new_a: [Vertex; 3],
  new_b: [Vertex; 3],
  grade: Grade,
) {
  require is_rotation(new_a, a), is_rotation(new_b, b), has_grade(positions, a, b, grade)
  claim has_grade(positions, new_a, new_b, grade)
}

pub spec fn is_unmoved(before: [Vec3<F32>], positions: [Vec3<F32>], vertex: Vertex) -> Bool {
  identical(positions.get(vertex), before.get(vertex))
}

pub proof fn unmoved_edge_keeps_grade(
  before: [Vec3<F32>],
  positions: [Vec3<F32>],
  a: [Vertex; 3],
  b: [Vertex; 3],
  grade: Grade,
) {
  require has_grade(before, a, b, grade), positions.size == before.size
  claim has_grade(positions, a, b, grade) or any slot in 0..3 {
    not is_unmoved(before, positions, a[slot]) or not is_unmoved(before, positions, b[slot])
  }
}

proof fn grade_is_mutual(near: u32, far: u32) { claim grade_for(near, far) == grade_for(far, near) }

// Each side has the grade between its own triangle and its opposite's.
pub spec fn are_grades(
  positions: [Vec3<F32>],
  triangles: [[Vertex; 3]],
  opposites: [Corner],
  grades: [Grade],
) -> Bool {
  grades.size == opposites.size == 3 * triangles.size and every s, grade in grades {
    triangle_of(opposites[s]) < triangles.size
      and has_grade(positions, triangles[s / 3], triangles[triangle_of(opposites[s])], grade)
  }
}

// Returns the grade of the edge between two triangles, which is the same from either side.
pub inline fn grade_edge(positions: [Vec3<F32>], a: [Vertex; 3], b: [Vertex; 3]) -> Grade {
  claim has_grade(positions, a, b, result) and has_grade(positions, b, a, result)

  near = rounded_normal(positions[a[0]], positions[a[1]], positions[a[2]])
  far = rounded_normal(positions[b[0]], positions[b[1]], positions[b[2]])
  prove near == rounded_normals(positions, a)[0] and far == rounded_normals(positions, b)[0]
  proof grade_is_mutual(near, far)
  grade_between(near, far)
}

// Returns the grade of the edge that each corner faces.
pub fn grade_edges(
  positions: [Vec3<F32>],
  triangles: [[Vertex; 3]],
  opposites: [Corner],
) -> List<Grade> {
  proved require opposites.size == 3 * triangles.size
  claim are_grades(positions, triangles, opposites, result)

  // Two jobs keep up with the pairing, which runs meanwhile. More would take its cores.
  triangles_per_job = max(triangles.size.ceil_div(2), 1 << 14)
  var normals = List.filled(triangles.size, u32(0))
  normals.parallel_chunks(triangles_per_job, (start, edit job) => {
    invariant every t in 0..min(start, normals.size) {
      normals[t] == normal_for(positions, triangles[t][0], triangles[t][1], triangles[t][2])
    }

    round_normals(positions, triangles[start..start + job.size], edit job)
  })

  var grades = List.filled(opposites.size, Grade(0))
  grades.parallel_chunks(3 * triangles_per_job, (start, edit job) => {
    compare_normals(normals, start / 3, opposites[start..start + job.size], edit job)
  })

  grades
}

simd fn round_normals(positions: [Vec3<F32>], triangles: [[Vertex; 3]], edit normals: [u32]) {
  require normals.size == triangles.size
  claim every t, triangle in triangles {
    normals[t] == normal_for(positions, triangle[0], triangle[1], triangle[2])
  }

  // There's a row for each coordinate of each corner, so that the arithmetic can use vectors.
  var rows = [[F32(0); batch_size]; 9]
  for start in 0..triangles.size by batch_size {
    invariant every t in 0..min(start, normals.size) {
      normals[t] == normal_for(positions, triangles[t][0], triangles[t][1], triangles[t][2])
    }

    count = min(triangles.size - start, batch_size)
    for k in 0..count {
      invariant every done in 0..k {
        every slot in 0..3 {
          has_position(rows, done, slot, positions, triangles[start + done][slot])
        }
      }

      if triangles.get(start + k + 24) is some(upcoming) {
        // A position may end in the cache line where the next one starts.
        for slot in 0..3 {
          positions.prefetch(upcoming[slot])
          positions.prefetch(Int(upcoming[slot]) + 1)
        }
      }

      for slot in 0..3 {
        invariant every done in 0..k {
          every each in 0..3 {
            has_position(rows, done, each, positions, triangles[start + done][each])
          }
        }

        invariant every each in 0..slot {
          has_position(rows, k, each, positions, triangles[start + k][each])
        }

        position = positions[triangles[start + k][slot]]
        (rows[3 * slot][k], rows[3 * slot + 1][k], rows[3 * slot + 2][k]) =
          (position.x, position.y, position.z)
      }
    }

    edit batch = normals[start..start + count]
    for k in 0..count {
      invariant every done in 0..k {
        batch[done] == normal_for(
          positions,
          triangles[start + done][0],
          triangles[start + done][1],
          triangles[start + done][2],
        )
      }

      spec triangle = triangles[start + k]
      prove has_position(rows, k, 0, positions, triangle[0])
        and has_position(rows, k, 1, positions, triangle[1])
        and has_position(rows, k, 2, positions, triangle[2])
      proof unfold normal_for(positions, triangle[0], triangle[1], triangle[2])
      batch[k] = rounded_normal(
        Vec3 { x: rows[0][k], y: rows[1][k], z: rows[2][k] },
        Vec3 { x: rows[3][k], y: rows[4][k], z: rows[5][k] },
        Vec3 { x: rows[6][k], y: rows[7][k], z: rows[8][k] },
      )
    }
  }
}

spec fn has_position(
  rows: [[F32; batch_size]; 9],
  k: Int,
  slot: Int,
  positions: [Vec3<F32>],
  vertex: Vertex,
) -> Bool {
  0 <= k < batch_size
    and 0 <= slot < 3
    and vertex < positions.size
    and identical(rows[3 * slot][k], positions[vertex].x)
    and identical(rows[3 * slot + 1][k], positions[vertex].y)
    and identical(rows[3 * slot + 2][k], positions[vertex].z)
}

inline fn rounded_normal(a: Vec3<F32>, b: Vec3<F32>, c: Vec3<F32>) -> u32 {
  (u, v) = (b.to_f64() - a.to_f64(), c.to_f64() - a.to_f64())
  normal = u.cross(v)
  scaled = normal.scale(normal_length / normal.length_squared().sqrt())
  packed = rounded(scaled.x) | (rounded(scaled.y) << 10) | (rounded(scaled.z) << 20)

  // If the area is at least a billionth of the edges' squares, the normal is good to a few
  // millionths of a radian, whichever corner it's computed from.
  size = u.length_squared() + v.length_squared()
  is_accurate = normal.length_squared() > 1e-18 * size * size
  if is_accurate and not is_sliver(a, b, c) { packed } else { untrusted_normal }
}

// Rounds to a whole number and adds 512. An F32 of this size counts whole numbers in its low bits.
inline fn rounded(component: F64) -> u32 { (F32(component) + 8_389_120.0).bits() & 1023 }

simd fn compare_normals(
  normals: [u32],
  first_triangle: Size,
  opposites: [Corner],
  edit grades: [Grade],
) {
  require grades.size == opposites.size
  proved require opposites.size % 3 == 0
  claim every s, grade in grades {
    is_compared(normals, first_triangle + s / 3, opposites[s], grade)
  }

  var near = [u32(0); 3 * batch_size], far = [u32(0); 3 * batch_size]
  for start in 0..opposites.size by 3 * batch_size {
    invariant start % 3 == 0

    count = min(opposites.size - start, 3 * batch_size)
    for k, normal in normals[first_triangle + start / 3..][..count / 3] {
      invariant every done in 0..3 * k {
        normals.get(first_triangle + start / 3 + done / 3) == near[done]
      }

      near.chunk(k, 3).fill(normal)
    }

    for k in 0..count {
      invariant every done in 0..k {
        normals.get(triangle_of(opposites[start + done])) == far[done]
      }

      if opposites.get(start + k + 96) is some(upcoming) { normals.prefetch(triangle_of(upcoming)) }
      far[k] = normals[triangle_of(opposites[start + k])]
    }

    edit batch = grades[start..start + count]
    for k in 0..count { batch[k] = grade_between(near[k], far[k]) }
  }
}

spec fn is_compared(normals: [u32], triangle: Int, opposite: Corner, grade: Grade) -> Bool {
  normals.get(triangle) is some(near)
    and normals.get(triangle_of(opposite)) is some(far)
    and grade == grade_for(near, far)
}

inline fn grade_between(a: u32, b: u32) -> Grade {
  claim result <= ungraded

  var squared: i32 = 0
  for axis in 0..3 {
    difference = i32((a >> (10 * axis)) & 1023) - i32((b >> (10 * axis)) & 1023)
    squared += difference * difference
  }

  // A float's exponent gives the bit width, which most vectors have no instruction for.
  width = Grade(((F32(2 * squared + 1).bits() >> 23) -% 127) & 31)
  if (a | b) >= untrusted_normal { ungraded } else { width }
}

// At one angle, the grades below `smooth_count` are smooth, and those from `first_sharp` are sharp.
pub data Bands { smooth_count: Size, first_sharp: Size } where smooth_count <= ungraded

pub fn Bands.new(limit: AngleLimit) -> Bands {
  distance = normal_length * limit.chord()
  Bands {
    smooth_count: if distance < distance_error {
      0
    } else {
      (squared(distance - distance_error) + 1).bit_width()
    },
    first_sharp: squared(distance + distance_error).bit_width() + 1,
  }
}

// The grade between two triangles is in the smooth band.
pub spec fn Bands.are_smooth(self, positions: [Vec3<F32>], a: [Vertex; 3], b: [Vertex; 3]) -> Bool {
  any grade: Grade { has_grade(positions, a, b, grade) and grade < @smooth_count }
}

pub proof fn smooth_grade_rules_out_slivers(
  bands: Bands,
  positions: [Vec3<F32>],
  a: [Vertex; 3],
  b: [Vertex; 3],
) {
  require bands.are_smooth(positions, a, b)
  claim is_real(positions, a) and is_real(positions, b)

  trust_shows_real(positions, a)
  trust_shows_real(positions, b)
}

proof fn trust_shows_real(positions: [Vec3<F32>], triangle: [Vertex; 3]) {
  claim every normal in rounded_normals(positions, triangle) {
    normal == untrusted_normal or is_real(positions, triangle)
  }

  [a, b, c] = triangle
  if max(a, max(b, c)) < positions.size {
    rotation_keeps_sliver(positions[a], positions[b], positions[c])
    rotation_keeps_sliver(positions[b], positions[c], positions[a])
  }
}

// The triangle isn't a sliver.
pub spec fn is_real(positions: [Vec3<F32>], triangle: [Vertex; 3]) -> Bool {
  opaque
  [a, b, c] = triangle
  max(a, max(b, c)) < positions.size and not is_sliver(positions[a], positions[b], positions[c])
}

pub spec fn Bands.are_sharp(self, positions: [Vec3<F32>], a: [Vertex; 3], b: [Vertex; 3]) -> Bool {
  any grade: Grade {
    has_grade(positions, a, b, grade) and @first_sharp <= grade < ungraded
  }
}

// What the grades say at one angle. Each has a bit for every value of a link's five bits.
pub type Verdicts { passable: u32, unsure: u32 }

// `kept_bits` is how many of a grade's bits the links have room for.
pub fn Verdicts.new(bands: Bands, kept_bits: Int) -> Verdicts {
  require 0 <= kept_bits <= grade_bits
  claim result.follow(bands, kept_bits)

  band = 1 << (grade_bits - kept_bits)
  smooth = bits_below(bands.smooth_count.round_down(band))
  sharp = bits_below(Int(ungraded).round_down(band)) & ~bits_below(bands.first_sharp.round_up(band))
  verdicts = Verdicts { passable: ~sharp, unsure: ~(sharp | smooth) }
  prove every bits in 0..32 { verdicts.is_right(bands, band, bits) }
  verdicts
}

pub spec fn Verdicts.follow(self, bands: Bands, kept_bits: Int) -> Bool {
  0 <= kept_bits <= grade_bits
    and every bits in 0..32 { @is_right(bands, 1 << (grade_bits - kept_bits), bits) }
}

// A link's five bits could stand for any of `band` grades, and its verdict has to suit them all.
spec fn Verdicts.is_right(self, bands: Bands, band: Int, bits: Int) -> Bool {
  require band > 0, 0 <= bits < 32

  lowest = bits / band * band
  if not has_bit32(@passable, bits) {
    not has_bit32(@unsure, bits) and bands.first_sharp <= lowest and lowest + band <= ungraded
  } else {
    has_bit32(@unsure, bits) or lowest + band <= bands.smooth_count
  }
}

pub proof fn verdict_suits_grade(
  verdicts: Verdicts,
  bands: Bands,
  kept_bits: Int,
  link: u32,
  positions: [Vec3<F32>],
  a: [Vertex; 3],
  b: [Vertex; 3],
  grade: Grade,
) {
  require verdicts.follow(bands, kept_bits), has_grade(positions, a, b, grade)
  require grade_field(link) >> (grade_bits - kept_bits) == (grade & 31) >> (grade_bits - kept_bits)
  claim if not verdicts.may_pass(link) {
    not verdicts.needs_measuring(link) and bands.are_sharp(positions, a, b)
  }

  claim if verdicts.may_pass(link) and not verdicts.needs_measuring(link) {
    bands.are_smooth(positions, a, b)
  }

  prove verdicts.is_right(bands, 1 << (grade_bits - kept_bits), grade_field(link))
}

fn squared(distance: F64) -> Int {
  (distance * distance).to_int() else panic("a distance is finite")
}

fn bits_below(count: Int) -> u32 {
  claim every bit in 0..32 { has_bit32(result, bit) == (bit < count) }

  u32((1 << count) - 1)
}

pub inline fn Verdicts.may_pass(self, link: u32) -> Bool {
  (@passable >> grade_field(link)) & 1 == 1
}

pub inline fn Verdicts.needs_measuring(self, link: u32) -> Bool {
  (@unsure >> grade_field(link)) & 1 == 1
}
