// Brings the grades up to date after some vertices have moved. Nothing else in the table depends on
// positions.

part of opposite_table

// A moved vertex tilts each triangle around it, which changes all three of that triangle's edges.
pub fn OppositeTable.regrade_around(edit self, positions: [Vec3<F32>], take moved: List<Vertex>) {
  for triangle in without_repeats(@triangles_around(without_repeats(moved))) {
    @regrade(positions, triangle)
  }
}

fn without_repeats(take numbers: List<u32>) -> List<u32> {
  var kept = numbers
  kept.sort_by_int(number => Int(number))
  kept.dedup()
  kept
}

fn OppositeTable.triangles_around(self, vertices: [Vertex]) -> List<u32> {
  var found = List<u32>()
  for vertex in vertices {
    for corner in @corners_around(vertex) { found.push(triangle_of(corner)) }
  }

  found
}

// Grades a triangle's edges, from both sides.
fn OppositeTable.regrade(edit self, positions: [Vec3<F32>], triangle: u32) {
  inside = @vertices(triangle)
  for slot in 0..3 {
    tip = @opposite(triangle, slot)
    grade = grade_edge(positions, inside, @vertices(triangle_of(tip)))
    @set_grade(corner_at(triangle, slot), grade)
    @set_grade(tip, grade)
  }
}

fn OppositeTable.set_grade(edit self, corner: Corner, grade: Grade) {
  s = index_of(corner)
  opposite = @opposite(triangle_of(corner), slot_of(corner))
  link = opposite | ((u32(grade) << grade_shift) & ~@corner_mask)
  if @links[s] < first_signpost {
    @links[s] = link
  } else {
    @signposts[@links[s] - first_signpost].link = link
  }
}
