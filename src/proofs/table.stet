// Why the sorted table is the same mesh.

part of opposite_table

proof fn kept_anchors_are_in_order(anchors: [Corner], vertices: [Vertex], kept: [Corner]) {
  require is_ascending(vertices),
    every vertex in vertices { vertex < anchors.size and anchors[vertex] != no_anchor }
  require every vertex in 0..anchors.size {
    if anchors[vertex] != no_anchor {
      any each in vertices { each == vertex }
    }
  }

  require kept == anchors.filter(anchor => anchor != no_anchor)
    or kept == anchors and vertices.size >= anchors.size
  claim kept.size == vertices.size and every t, vertex in vertices { kept[t] == anchors[vertex] }

  filter_follows_vertices(anchors, vertices)
}

proof fn filter_follows_vertices(anchors: [Corner], vertices: [Vertex]) {
  require is_ascending(vertices),
    every vertex in vertices { vertex < anchors.size and anchors[vertex] != no_anchor }
  require every vertex in 0..anchors.size {
    if anchors[vertex] != no_anchor {
      any each in vertices { each == vertex }
    }
  }

  decreases anchors.size

  spec kept = anchors.filter(anchor => anchor != no_anchor)
  claim kept.size == vertices.size and every t, vertex in vertices { kept[t] == anchors[vertex] }

  if anchors.size > 0 {
    last = anchors.size - 1
    if anchors[last] == no_anchor {
      filter_follows_vertices(anchors[..last], vertices)
    } else {
      filter_follows_vertices(anchors[..last], vertices[..vertices.size - 1])
    }
  }
}

// The mesh as it was given, with what the first stages found out about its sides.
spec data Unsorted { triangles: List<[Vertex; 3]>, opposites: List<Corner>, grades: List<Grade> }

// The triangle that ends up at this place.
spec fn source_of(destinations: [Corner], place: Int) -> Int {
  opaque

  claim result >= 0
  claim if any destination in destinations { triangle_of(destination) == place } {
    result < destinations.size and triangle_of(destinations[result]) == place
  }

  destinations.find_where(destination => triangle_of(destination) == place) else 0
}

// The side that becomes this one.
spec fn source_side(destinations: [Corner], s: Int) -> Int {
  opaque
  source = source_of(destinations, s / 3)
  3 * source + (s.abs() + 3 - Int(slot_field(destinations.get(source) else 0))) % 3
}

spec fn Unsorted.vertex(self, destinations: [Corner], s: Int) -> Vertex {
  source = source_side(destinations, s)
  if 0 <= source < 3 * @triangles.size { @triangles[source / 3][source % 3] } else { 0 }
}

spec fn Unsorted.sorted_triangles(self, destinations: [Corner]) -> [[Vertex; 3]] {
  opaque

  claim result.size == destinations.size
  claim every t, triangle in result {
    triangle[0] == @vertex(destinations, 3 * t)
      and triangle[1] == @vertex(destinations, 3 * t + 1)
      and triangle[2] == @vertex(destinations, 3 * t + 2)
  }

  range_list(0, destinations.size).map(t => @row(destinations, t))
}

spec fn Unsorted.row(self, destinations: [Corner], t: Int) -> [Vertex; 3] {
  [@vertex(destinations, 3 * t), @vertex(destinations, 3 * t + 1), @vertex(destinations, 3 * t + 2)]
}

spec fn Unsorted.sorted_opposites(self, destinations: [Corner]) -> [Corner] {
  opaque

  claim result.size == 3 * destinations.size
  claim every s, opposite in result {
    opposite == renamed(destinations, @opposites.get(source_side(destinations, s)) else 0)
  }

  range_list(0, 3 * destinations.size)
    .map(s => renamed(destinations, @opposites.get(source_side(destinations, s)) else 0))
}

spec fn Unsorted.sorted_grades(self, destinations: [Corner]) -> [Grade] {
  opaque

  claim result.size == 3 * destinations.size
  claim every s, grade in result { grade == (@grades.get(source_side(destinations, s)) else 0) }

  range_list(0, 3 * destinations.size).map(s => @grades.get(source_side(destinations, s)) else 0)
}

spec fn is_shuffle(destinations: [Corner]) -> Bool {
  opaque
  destinations.all_distinct(destination => triangle_of(destination))
    and (every destination in destinations {
      has_slot(destination) and triangle_of(destination) < destinations.size
    })
    and every place in 0..destinations.size {
      any destination in destinations { triangle_of(destination) == place }
    }
}

proof fn side_has_source(destinations: [Corner], s: Int) {
  require is_shuffle(destinations), 0 <= s < 3 * destinations.size

  spec source = source_side(destinations, s)
  claim 0 <= source < 3 * destinations.size and moved_side(destinations, source) == s
  claim source / 3 == source_of(destinations, s / 3)
  claim source_side(destinations, after(s)) == after(source)
  claim source_side(destinations, after(after(s))) == after(after(source))
}

proof fn side_has_destination(destinations: [Corner], s: Int) {
  require is_shuffle(destinations), 0 <= s < 3 * destinations.size

  spec moved = moved_side(destinations, s)
  claim moved < 3 * destinations.size and source_side(destinations, moved) == s
}

proof fn side_keeps_edge(given: Unsorted, destinations: [Corner], s: Int) {
  require is_shuffle(destinations),
    given.triangles.size == destinations.size,
    0 <= s < 3 * destinations.size

  spec source = source_side(destinations, s)
  claim 0 <= source < 3 * destinations.size and moved_side(destinations, source) == s
  claim sides_of(given.sorted_triangles(destinations))[s] == sides_of(given.triangles)[source]

  side_has_source(destinations, s)
}

proof fn side_keeps_opposite(given: Unsorted, destinations: [Corner], s: Int) {
  require is_shuffle(destinations),
    given.triangles.size == destinations.size,
    0 <= s < 3 * destinations.size
  require is_linked(sides_of(given.triangles), given.opposites)

  spec sides = sides_of(given.sorted_triangles(destinations))
  claim is_opposite(sides, s, given.sorted_opposites(destinations)[s])

  source = source_side(destinations, s)
  side_keeps_edge(given, destinations, s)
  across = side_of(given.opposites[source])
  side_has_destination(destinations, across)
  prove side_of(given.sorted_opposites(destinations)[s]) == moved_side(destinations, across)
  side_keeps_edge(given, destinations, moved_side(destinations, across))
  prove every other in 0..sides.size { other == s or sides[other] != sides[s] } by {
    side_keeps_edge(given, destinations, other)
  }
}

proof fn triangle_keeps_winding(given: Unsorted, destinations: [Corner], t: Int) {
  require is_shuffle(destinations),
    given.triangles.size == destinations.size,
    0 <= t < destinations.size
  claim source_of(destinations, t) < destinations.size
  claim is_rotation(
    given.sorted_triangles(destinations)[t],
    given.triangles[source_of(destinations, t)],
  )
}

proof fn sorting_keeps_mesh(
  given: Unsorted,
  anchors: [Corner],
  vertices: [Vertex],
  corner_mask: u32,
  destinations: [Corner],
  links: [u32],
) {
  require is_linked(sides_of(given.triangles), given.opposites),
    has_room(corner_mask, given.triangles.size)
  require is_sorted(given.opposites, anchors, given.grades, corner_mask, destinations, links)
  require anchors.size == vertices.size,
    every t, anchor in anchors { is_at(given.triangles, anchor, vertices[t]) }

  spec triangles = given.sorted_triangles(destinations)
  spec opposites = given.sorted_opposites(destinations)
  spec grades = given.sorted_grades(destinations)
  claim is_shuffle(destinations)
  claim are_same_triangles(triangles, given.triangles) and is_linked(sides_of(triangles), opposites)
  claim every t, destination in destinations {
    triangles.get(triangle_of(destination)) is some(one) and is_rotation(one, given.triangles[t])
  } by {
    triangle_keeps_winding(given, destinations, moved_side(destinations, 3 * t) / 3)
  }

  claim are_paired(triangles, vertices)
    and are_links(links, [], corner_mask, triangles, opposites, grades)

  destinations_are_a_shuffle(anchors, destinations)
  pigeonhole_in_range(destinations, destination => triangle_of(destination), 0, destinations.size)
  prove every s in 0..opposites.size { is_opposite(sides_of(triangles), s, opposites[s]) } by {
    side_keeps_opposite(given, destinations, s)
  }

  prove every t, one in triangles {
    any other in given.triangles { is_rotation(one, other) }
  } by {
    triangle_keeps_winding(given, destinations, t)
  }

  prove every t, other in given.triangles {
    any one in triangles { is_rotation(one, other) }
  } by {
    triangle_keeps_winding(given, destinations, moved_side(destinations, 3 * t) / 3)
  }

  prove are_same_triangles(triangles, given.triangles)

  prove every t, vertex in vertices { triangles[t][0] == vertex } by {
    side_has_destination(destinations, side_of(anchors[t]))
  }

  prove every s, link in links {
    link < first_signpost and link == link_of(opposites[s], grades[s], corner_mask)
  } by {
    side_has_source(destinations, s)
  }
}

proof fn sorting_keeps_grades(positions: [Vec3<F32>], given: Unsorted, destinations: [Corner]) {
  require is_shuffle(destinations), given.triangles.size == destinations.size
  require are_grades(positions, given.triangles, given.opposites, given.grades)

  spec triangles = given.sorted_triangles(destinations)
  spec opposites = given.sorted_opposites(destinations)
  spec grades = given.sorted_grades(destinations)
  claim are_grades(positions, triangles, opposites, grades)

  prove every s, grade in grades {
    triangle_of(opposites[s]) < triangles.size
      and has_grade(positions, triangles[s / 3], triangles[triangle_of(opposites[s])], grade)
  } by {
    source = source_side(destinations, s)
    side_has_source(destinations, s)
    (across, new_across) = (triangle_of(given.opposites[source]), triangle_of(opposites[s]))
    side_has_destination(destinations, 3 * across)
    side_has_source(destinations, moved_side(destinations, 3 * across))
    rotation_keeps_grade(
      positions,
      given.triangles[source / 3],
      given.triangles[across],
      triangles[s / 3],
      triangles[new_across],
      grade,
    )
  }
}

// Side s's link, whether or not a signpost has taken its place.
pub spec fn OppositeTable.link_at(self, s: Int) -> u32 {
  if 0 <= s < @grades.size { link_of(@opposites[s], @grades[s], @corner_mask) } else { 0 }
}

// What a link's spare bits say of its edge is what the whole grade says.
pub proof fn verdict_suits_link(
  links: OppositeTable,
  positions: [Vec3<F32>],
  verdicts: Verdicts,
  bands: Bands,
  s: Int,
) {
  require links.is_graded(positions),
    verdicts.follow(bands, links.kept_grade_bits()),
    0 <= s < links.grades.size

  spec link = links.link_at(s)
  spec inside = links.triangles[s / 3]
  spec beyond = links.triangles[triangle_of(links.opposites[s])]
  claim links.corner_in(link) == links.opposites[s]
  claim if not verdicts.may_pass(link) {
    not verdicts.needs_measuring(link) and bands.are_sharp(positions, inside, beyond)
  }

  claim if verdicts.may_pass(link) and not verdicts.needs_measuring(link) {
    bands.are_smooth(positions, inside, beyond)
  }

  read_link(links, s)
  link_has_grade(links.opposites[s], links.grades[s], links.corner_mask)
  verdict_suits_grade(
    verdicts,
    bands,
    links.kept_grade_bits(),
    link,
    positions,
    inside,
    beyond,
    links.grades[s],
  )
}

proof fn link_has_grade(corner: Corner, grade: Grade, corner_mask: u32) {
  require has_room(corner_mask, triangle_of(corner) + 1)

  spec lost = grade_bits - (~corner_mask).count_ones()
  claim 0 <= lost <= grade_bits
    and grade_field(link_of(corner, grade, corner_mask)) >> lost == (grade & 31) >> lost
}
