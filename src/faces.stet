// The words that claims use for a smooth face. None of this is compiled.

import vectors { Vec3 }
import ./corners { Vertex }
import ./geometry { AngleLimit, unit_normal }
import ./sharpness { Bands, is_real, smooth_grade_rules_out_slivers }
import ./sides { has_side }

// Judges the edges of a plain list of triangles at one angle. Triangles go by their numbers.
pub spec data Judge {
  positions: List<Vec3<F32>>,
  triangles: List<[Vertex; 3]>,
  limit: AngleLimit,
  bands: Bands,
}

pub spec fn Judge.new(
  positions: [Vec3<F32>],
  triangles: [[Vertex; 3]],
  limit: AngleLimit,
) -> Judge {
  Judge { positions, triangles, limit, bands: Bands.new(limit) }
}

// Each triangle after the first was reached from an earlier one, by an edge that's smooth.
pub spec fn Judge.is_smooth_face(self, face: [Int]) -> Bool {
  every i in 1..face.size {
    any earlier in 0..i { @joins(face[earlier], face[i]) }
  }
}

// The face only stops where an edge is sharp, or a neighbor is a sliver.
pub spec fn Judge.is_whole_face(self, face: [Int]) -> Bool {
  every inside in face {
    every beyond in 0..@triangles.size {
      if @are_neighbors(inside, beyond) { face.has(beyond) or @stops(inside, beyond) }
    }
  }
}

// It's smooth and whole, and has some triangles, with none twice and no slivers.
pub spec fn Judge.is_real_face(self, face: [Int]) -> Bool {
  opaque
  face.size > 0
    and face.all_distinct(triangle => triangle)
    and (every triangle in face { @is_real(triangle) })
    and @is_smooth_face(face)
    and @is_whole_face(face)
}

// A sliver is only ever selected alone.
pub spec fn Judge.keeps_out_slivers(self, face: [Int]) -> Bool {
  face.size == 1 or every triangle in face { @is_real(triangle) }
}

pub spec fn Judge.is_real(self, triangle: Int) -> Bool {
  @triangles.get(triangle) is some(vertices) and is_real(@positions, vertices)
}

// An edge is smooth by measuring it, or by its grade.
pub spec fn Judge.joins(self, inside: Int, beyond: Int) -> Bool {
  opaque
  @touches(inside, beyond) and @measures_smooth(inside, beyond)
    or @are_neighbors(inside, beyond)
      and @bands.are_smooth(@positions, @triangles[inside], @triangles[beyond])
}

pub spec fn Judge.stops(self, inside: Int, beyond: Int) -> Bool {
  opaque
  not @measures_smooth(inside, beyond)
    or @are_neighbors(inside, beyond)
      and @bands.are_sharp(@positions, @triangles[inside], @triangles[beyond])
}

// Neither triangle is a sliver, and their normals are within the limit.
pub spec fn Judge.measures_smooth(self, a: Int, b: Int) -> Bool {
  @normal(a) is some(one) and @normal(b) is some(other) and @allows(one, other)
}

pub spec fn Judge.allows(self, a: Vec3<F64>, b: Vec3<F64>) -> Bool {
  opaque
  @limit.allows(a, b)
}

pub spec fn Judge.normal(self, triangle: Int) -> Vec3<F64>? {
  opaque
  [a, b, c] = try @triangles.get(triangle)
  unit_normal(try @positions.get(a), try @positions.get(b), try @positions.get(c))
}

pub spec fn Judge.are_neighbors(self, a: Int, b: Int) -> Bool {
  opaque

  claim if result { 0 <= a < @triangles.size and 0 <= b < @triangles.size }

  [x, y, z] = @triangles.get(a) else return false
  other = @triangles.get(b) else return false
  has_side(other, y, x) or has_side(other, z, y) or has_side(other, x, z)
}

// They're neighbors, or have nothing but a chain of slivers between them.
pub spec fn Judge.touches(self, a: Int, b: Int) -> Bool {
  opaque
  any chain: Chain { @touches_across(a, b, chain.slivers) }
}

spec data Chain { slivers: Int }

spec fn Judge.touches_across(self, a: Int, b: Int, slivers: Int) -> Bool {
  opaque

  decreases slivers

  if slivers <= 0 { return @are_neighbors(a, b) }
  any last in 0..@triangles.size {
    @normal(last) is none and @are_neighbors(last, b) and @touches_across(a, last, slivers - 1)
  }
}

pub proof fn smooth_face_keeps_out_slivers(judge: Judge, face: [Int]) {
  require judge.is_smooth_face(face)
  claim judge.keeps_out_slivers(face)

  prove every inside in face {
    every beyond in face {
      if judge.joins(inside, beyond) { judge.is_real(inside) and judge.is_real(beyond) }
    }
  } by {
    joined_are_real(judge, inside, beyond)
  }

  if face.size > 1 { prove judge.joins(face[0], face[1]) }
}

proof fn joined_are_real(judge: Judge, a: Int, b: Int) {
  require judge.joins(a, b)
  claim judge.is_real(a) and judge.is_real(b)

  if not judge.measures_smooth(a, b) {
    smooth_grade_rules_out_slivers(
      judge.bands,
      judge.positions,
      judge.triangles[a],
      judge.triangles[b],
    )
  }
}

pub proof fn neighbors_touch(judge: Judge, a: Int, b: Int) {
  require judge.are_neighbors(a, b)
  claim judge.touches(a, b)
}

pub proof fn touch_goes_on(judge: Judge, a: Int, sliver: Int, b: Int) {
  require judge.touches(a, sliver), judge.normal(sliver) is none, judge.touches(sliver, b)
  claim judge.touches(a, b)

  prove every near: Chain {
    every far: Chain {
      if judge.touches_across(a, sliver, near.slivers)
          and judge.touches_across(sliver, b, far.slivers) {
        judge.touches(a, b)
      }
    }
  } by {
    chains_join(judge, a, sliver, b, near.slivers, far.slivers)
  }
}

proof fn chains_join(judge: Judge, a: Int, sliver: Int, b: Int, near: Int, far: Int) {
  require judge.touches_across(a, sliver, near), judge.touches_across(sliver, b, far)
  require judge.normal(sliver) is none
  decreases far

  spec total = max(near, 0) + 1 + max(far, 0)
  claim judge.touches_across(a, b, total)

  if far > 0 {
    prove every last in 0..judge.triangles.size {
      if judge.touches_across(sliver, last, far - 1) { judge.touches_across(a, last, total - 1) }
    } by {
      chains_join(judge, a, sliver, last, near, far - 1)
    }
  }
}
