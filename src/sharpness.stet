// Notes roughly how sharp each edge is, so that a click only has to measure the edges that are
// close to its angle. The notes go in bits of the links that would otherwise be unused.

import vectors { Vec3 }
import ./corners { Corner, Vertex, triangle_of }
import ./geometry { AngleLimit }

// An edge's grade is the bit width of the squared distance between its triangles' rounded normals.
// So each grade covers angles about 1.4 times those of the one before.
pub type Grade = u8

// The grade of an edge whose triangle is too thin for its normal to be trusted.
const ungraded: Grade = 31

// A link has its grade in the five bits below its slot. In a mesh of over 2^25 triangles, their
// numbers take the lowest of those, and what's left of a grade stands for a wider band of angles.
pub const grade_bits = 5
pub const grade_shift = 30 - grade_bits

// A rounded normal has this length, and its components take ten bits each.
const normal_length = 511.0
const untrusted_normal: u32 = 1 << 31

// Rounding moves each normal by up to half a unit on each axis, and so their distance by the square
// root of 3. What's over covers the error in computing the normals, here and in geometry.stet.
const distance_error = 1.75

const batch_size = 32

// Returns the grade of the edge that each corner faces.
pub fn grade_edges(
  positions: [Vec3<F32>],
  triangles: [[Vertex; 3]],
  opposites: [Corner],
) -> List<Grade> {
  claim result.size == opposites.size

  // Two jobs keep up with the pairing, which runs meanwhile. More would take its cores.
  triangles_per_job = max(triangles.size.ceil_div(2), 1 << 14)
  var normals = List.filled(triangles.size, u32(0))
  normals.parallel_chunks(triangles_per_job, (start, edit job) => {
    round_normals(positions, triangles[start..start + job.size], edit job)
  })

  var grades = List.filled(opposites.size, Grade(0))
  grades.parallel_chunks(3 * triangles_per_job, (start, edit job) => {
    compare_normals(normals, start / 3, opposites[start..start + job.size], edit job)
  })

  grades
}

simd fn round_normals(positions: [Vec3<F32>], triangles: [[Vertex; 3]], edit normals: [u32]) {
  require normals.size == triangles.size

  // There's a row for each coordinate of each corner, so that the arithmetic can use vectors.
  var rows = [[F32(0); batch_size]; 9]
  for start in 0..triangles.size by batch_size {
    count = min(triangles.size - start, batch_size)
    for k in 0..count {
      if triangles.get(start + k + 24) is some(upcoming) {
        // A position may end in the cache line where the next one starts.
        for slot in 0..3 {
          positions.prefetch(upcoming[slot])
          positions.prefetch(Int(upcoming[slot]) + 1)
        }
      }

      for slot in 0..3 {
        position = positions[triangles[start + k][slot]]
        (rows[3 * slot][k], rows[3 * slot + 1][k], rows[3 * slot + 2][k]) =
          (position.x, position.y, position.z)
      }
    }

    edit batch = normals[start..start + count]
    for k in 0..count {
      batch[k] = rounded_normal(
        Vec3 { x: rows[0][k], y: rows[1][k], z: rows[2][k] },
        Vec3 { x: rows[3][k], y: rows[4][k], z: rows[5][k] },
        Vec3 { x: rows[6][k], y: rows[7][k], z: rows[8][k] },
      )
    }
  }
}

inline fn rounded_normal(a: Vec3<F32>, b: Vec3<F32>, c: Vec3<F32>) -> u32 {
  (u, v) = (b.to_f64() - a.to_f64(), c.to_f64() - a.to_f64())
  normal = u.cross(v)
  scaled = normal.scale(normal_length / normal.length_squared().sqrt())
  packed = rounded(scaled.x) | (rounded(scaled.y) << 10) | (rounded(scaled.z) << 20)

  // If the area is at least a billionth of the edges' squares, the normal is good to a few
  // millionths of a radian, whichever corner it's computed from.
  size = u.length_squared() + v.length_squared()
  if normal.length_squared() > 1e-18 * size * size { packed } else { untrusted_normal }
}

// Rounds to a whole number and adds 512. An F32 of this size counts whole numbers in its low bits.
inline fn rounded(component: F64) -> u32 { (F32(component) + 8_389_120.0).bits() & 1023 }

simd fn compare_normals(
  normals: [u32],
  first_triangle: Size,
  opposites: [Corner],
  edit grades: [Grade],
) {
  require grades.size == opposites.size

  var near = [u32(0); 3 * batch_size], far = [u32(0); 3 * batch_size]
  for start in 0..opposites.size by 3 * batch_size {
    count = min(opposites.size - start, 3 * batch_size)
    for k, normal in normals[first_triangle + start / 3..][..count / 3] {
      near.chunk(k, 3).fill(normal)
    }

    for k in 0..count {
      if opposites.get(start + k + 96) is some(upcoming) { normals.prefetch(triangle_of(upcoming)) }
      far[k] = normals[triangle_of(opposites[start + k])]
    }

    edit batch = grades[start..start + count]
    for k in 0..count { batch[k] = grade_between(near[k], far[k]) }
  }
}

inline fn grade_between(a: u32, b: u32) -> Grade {
  var squared: i32 = 0
  for axis in 0..3 {
    difference = i32((a >> (10 * axis)) & 1023) - i32((b >> (10 * axis)) & 1023)
    squared += difference * difference
  }

  // A float's exponent gives the bit width, which most vectors have no instruction for.
  width = Grade.wrap(F32(2 * squared + 1).bits() >> 23) -% 127
  if (a | b) >= untrusted_normal { ungraded } else { width }
}

// What the grades say at one angle. Each has a bit for every value of a link's five bits.
pub type Verdicts { passable: u32, unsure: u32 }

// `kept_bits` is how many of a grade's bits the links have room for.
pub fn Verdicts.new(limit: AngleLimit, kept_bits: Int) -> Verdicts {
  require 0 <= kept_bits <= grade_bits

  distance = normal_length * limit.chord()
  smooth_count = if distance < distance_error {
    0
  } else {
    (squared(distance - distance_error) + 1).bit_width()
  }

  first_sharp = squared(distance + distance_error).bit_width() + 1

  band = 1 << (grade_bits - kept_bits)
  smooth = bits_below(smooth_count.round_down(band))
  sharp = bits_below(Int(ungraded).round_down(band)) & ~bits_below(first_sharp.round_up(band))
  Verdicts { passable: ~sharp, unsure: ~(sharp | smooth) }
}

fn squared(distance: F64) -> Int {
  (distance * distance).to_int() else panic("a distance is finite")
}

fn bits_below(count: Int) -> u32 { u32((1 << count) - 1) }

pub inline fn Verdicts.may_pass(self, link: u32) -> Bool {
  (@passable >> ((link >> grade_shift) & 31)) & 1 == 1
}

pub inline fn Verdicts.needs_measuring(self, link: u32) -> Bool {
  (@unsure >> ((link >> grade_shift) & 31)) & 1 == 1
}
