// Brings the grades up to date after some vertices have moved. Nothing else in the table depends on
// positions.

part of opposite_table

// A moved vertex tilts each triangle around it, which changes all three of that triangle's edges.
pub fn OppositeTable.regrade_around(edit self, positions: [Vec3<F32>], take moved: List<Vertex>) {
  proved require @has_whole_rings(), @is_graded_away_from(positions, moved)
  claim @has_layout_of(old self) and @is_graded(positions)

  tilted = without_repeats(@triangles_around(without_repeats(moved)))
  for i, triangle in tilted {
    invariant every s in 0..@grades.size {
      @is_graded_at(positions, s) or any later in i..tilted.size { @is_beside(tilted[later], s) }
    }

    @regrade(positions, triangle)
  }
}

fn without_repeats(take numbers: List<u32>) -> List<u32> {
  claim every number in old numbers { result.has(number) }

  var kept = numbers
  kept.sort_by_int(number => Int(number))
  kept.dedup()
  kept
}

fn OppositeTable.triangles_around(self, vertices: [Vertex]) -> List<u32> {
  proved require @has_whole_rings()
  claim every t, triangle in @triangles {
    if has_any_of(triangle, vertices) {
      any each in result { each == t }
    }
  }

  var found = List<u32>()
  for i, vertex in vertices {
    invariant every t, triangle in @triangles {
      if has_any_of(triangle, vertices[..i]) {
        any each in found { each == t }
      }
    }

    proof ring_has_triangles(self, vertex)
    spec earlier = found
    for corner in @corners_around(vertex) {
      invariant every each in earlier { found.has(each) }
      invariant every s in @ring_at(vertex) {
        _rest.remaining().has(s) or any each in found { each == s / 3 }
      }

      found.push(triangle_of(corner))
    }
  }

  found
}

// Grades a triangle's edges, from both sides.
fn OppositeTable.regrade(edit self, positions: [Vec3<F32>], triangle: u32) {
  claim @has_layout_of(old self)
  claim every s in 0..@grades.size {
    if (old self).is_graded_at(positions, s) or @is_beside(triangle, s) {
      @is_graded_at(positions, s)
    }
  }

  proof opposites_are_mutual(self)
  inside = @vertices(triangle)
  for slot in 0..3 {
    invariant every s in 0..@grades.size {
      if (old self).is_graded_at(positions, s) { @is_graded_at(positions, s) }
    }

    invariant every s in 3 * triangle..3 * triangle + slot {
      @is_graded_at(positions, s) and @is_graded_at(positions, side_of(@opposites[s]))
    }

    tip = @opposite(triangle, slot)
    grade = grade_edge(positions, inside, @vertices(triangle_of(tip)))
    @set_grade(corner_at(triangle, slot), grade)
    @set_grade(tip, grade)
  }
}

fn OppositeTable.set_grade(edit self, corner: Corner, grade: Grade) {
  claim @has_layout_of(old self)
  claim @grades == with_grade(old @grades, side_of(corner), grade)

  s = index_of(corner)
  opposite = @opposite(triangle_of(corner), slot_of(corner))
  link = pack_link(opposite, grade, @corner_mask)
  @grades = proof_only(with_grade(@grades, s, grade))
  if @links[s] < first_signpost {
    @links[s] = link
  } else {
    @signposts[@links[s] - first_signpost].link = link
  }
}
