// Why a draft's triangles can be found again in the table that's built from it.

part of merging

proof fn any_gap_allows_no_move(draft: Draft, given: [LooseTriangle], gap: Gap) {
  require draft.is_of(given, 0.0)
  claim draft.is_of(given, gap)
}

proof fn left_out_have_collapsed(draft: Draft, given: [LooseTriangle], gap: Gap) {
  require draft.is_of(given, gap)
  claim every place in draft.left_out { may_collapse(given[place], gap) } by {
    corners_meet(given[place], draft.by_place[place], draft.positions, gap)
  }
}

proof fn corners_meet(
  given: LooseTriangle,
  vertices: [Vertex; 3],
  positions: [Vec3<F32>],
  gap: Gap,
) {
  require is_placed(given, vertices, positions, gap), is_collapsed(vertices)
  claim may_collapse(given, gap)

  slot = if vertices[0] == vertices[1] { 0 } else if vertices[1] == vertices[2] { 1 } else { 2 }
  point = positions[vertices[slot]]
  prove is_near(given[slot], point, gap) and is_near(given[(slot + 1) % 3], point, gap)
}

proof fn shuffle_keeps_places(
  before: [u32],
  after: [u32],
  sources: [u32],
  left_out: [u32],
  count: Int,
) {
  require are_all_places(before, left_out, count), after.size == sources.size == before.size
  require sources.all_distinct(source => source)
  require every t, source in sources { source < before.size and after[t] == before[source] }
  require every i in 0..before.size {
    any source in sources { source == i }
  }

  claim are_all_places(after, left_out, count)

  prove every place: u32 { after.has(place) == before.has(place) }
}

proof fn rotation_comes_back(
  given: LooseTriangle,
  before: [Vertex; 3],
  after: [Vertex; 3],
  positions: [Vec3<F32>],
  gap: Gap,
) {
  require is_placed(given, before, positions, gap), is_rotation(after, before)
  claim comes_back(given, after, positions, gap)
}
