// Why only the edges around the moved vertices need new grades.

part of opposite_table

// The tables differ in nothing but their grades.
pub spec fn OppositeTable.has_layout_of(self, other: OppositeTable) -> Bool {
  @triangles == other.triangles
    and @opposites == other.opposites
    and @numbering == other.numbering
    and @signposts.size == other.signposts.size
}

spec fn OppositeTable.is_graded_at(self, positions: [Vec3<F32>], s: Int) -> Bool {
  0 <= s < @grades.size
    and has_grade(positions, @triangles[s / 3], @triangles[triangle_of(@opposites[s])], @grades[s])
}

spec fn with_grade(grades: [Grade], s: Int, grade: Grade) -> [Grade] {
  opaque

  claim result.size == grades.size
  claim every other, each in result {
    each == if other == s { grade } else { grades[other] }
  }

  if 0 <= s < grades.size { grades[..s] + [grade] + grades[s + 1..] } else { grades }
}

// The triangle is one of the two at side s's edge.
spec fn OppositeTable.is_beside(self, triangle: Int, s: Int) -> Bool {
  0 <= s < @opposites.size and (triangle == s / 3 or triangle == triangle_of(@opposites[s]))
}

// A grade may only be out of date if one of its edge's triangles has one of these vertices.
pub spec fn OppositeTable.is_graded_away_from(
  self,
  positions: [Vec3<F32>],
  moved: [Vertex],
) -> Bool {
  opaque
  every s in 0..@grades.size {
    @is_graded_at(positions, s)
      or has_any_of(@triangles[s / 3], moved)
      or has_any_of(@triangles[triangle_of(@opposites[s])], moved)
  }
}

spec fn has_any_of(triangle: [Vertex; 3], vertices: [Vertex]) -> Bool {
  vertices.has(triangle[0]) or vertices.has(triangle[1]) or vertices.has(triangle[2])
}

pub proof fn moves_keep_far_grades(
  links: OppositeTable,
  before: [Vec3<F32>],
  positions: [Vec3<F32>],
  moved: [Vertex],
) {
  require links.is_graded(before), positions.size == before.size
  require every vertex: Vertex { moved.has(vertex) or is_unmoved(before, positions, vertex) }
  claim links.is_graded_away_from(positions, moved)

  prove every s in 0..links.grades.size {
    links.is_graded_at(positions, s)
      or has_any_of(links.triangles[s / 3], moved)
      or has_any_of(links.triangles[triangle_of(links.opposites[s])], moved)
  } by {
    (inside, beyond) = (links.triangles[s / 3], links.triangles[triangle_of(links.opposites[s])])
    unmoved_edge_keeps_grade(before, positions, inside, beyond, links.grades[s])
  }
}

proof fn ring_has_triangles(links: OppositeTable, vertex: Vertex) {
  require links.has_whole_rings()
  claim every t, triangle in links.triangles {
    every slot in 0..3 {
      if triangle[slot] == vertex { links.ring_at(vertex).has(3 * t + slot) }
    }
  }

  ring_is_whole(links, vertex)
}

proof fn opposites_are_mutual(links: OppositeTable) {
  claim every s, opposite in links.opposites {
    links.is_tip(opposite) and side_of(links.opposites[side_of(opposite)]) == s
  }
}
