// Turns loose triangles into a table, by the rules for merging in README.md.

part proofs/merging

import vectors { Vec3, vec3 }
import ./corners { Corner, Edge, Vertex, max_triangles }
import ./fans { number_fans }
import ./gaps { Gap, find_targets }
import ./jobs
import ./linking { find_opposites }
import ./loose { LooseEdge, LooseTriangle, Refusal, with_plain_zeros }
import ./opposite_table { OppositeTable }
import ./places {
  are_all_places, are_finite, comes_back, is_given_edge, is_near, is_placed, is_way_back,
  may_collapse, names_given,
}
import ./sides { is_linked, is_rotation, sides_of }

// `places` has the place of each of the table's triangles.
pub data Merged {
  positions: List<Vec3<F32>>,
  links: OppositeTable,
  places: List<u32>,
  left_out: List<u32>,
}

pub spec fn Merged.is_of(self, given: [LooseTriangle], gap: Gap) -> Bool {
  @links.has_whole_rings()
    and @links.is_graded(@positions)
    and is_way_back(given, gap, @positions, @links.triangles, @places, @left_out)
}

pub fn merge(given: [LooseTriangle], gap: Gap) -> Merged fails Refusal {
  claim if succeeds { result.is_of(given, gap) }
  claim are_finite(given) != fails :not_finite(_)
  claim if fails Refusal(refusal) { names_given(given, refusal) }

  if jobs.find_where(given, ([a, b, c]) => not (a.is_finite() and b.is_finite() and c.is_finite()))
      is some(place) {
    fail :not_finite(place)
  }

  if given.size > max_triangles { fail :too_many_triangles }
  var draft = Draft.exact(given)
  opposites = draft.link(given) catch refusal {
    if refusal is not :open_edge(_) or gap == 0.0 { fail refusal }
    draft = draft.joined(gap, given)
    draft.link(given)
  }

  draft.finish(opposites, given, gap)
}

// A part that's being merged. Its vertices are numbered in the order that they were first given.
type Draft {
  positions: List<Vec3<F32>>,
  by_place: List<[Vertex; 3]>,   // Every triangle, even those that are left out.
  triangles: List<[Vertex; 3]>,  // Those that remain.
  places: List<u32>,             // The place of each that remains.
  left_out: List<u32>,
}
  claim @by_place.size <= max_triangles and @triangles.size == @places.size <= @by_place.size
  claim are_all_places(@places, @left_out, @by_place.size)
  claim every t, place in @places {
    @triangles[t] == @by_place[place] and not is_collapsed(@triangles[t])
  }
  claim every place in @left_out { is_collapsed(@by_place[place]) }
  claim are_vertices(@by_place, @positions.size)

spec fn are_vertices(triangles: [[Vertex; 3]], count: Int) -> Bool {
  every triangle in triangles {
    triangle[0] < count and triangle[1] < count and triangle[2] < count
  }
}

// Each corner's vertex is near where the corner was given.
spec fn Draft.is_of(self, given: [LooseTriangle], gap: Gap) -> Bool {
  @by_place.size == given.size
    and every place, triangle in @by_place { is_placed(given[place], triangle, @positions, gap) }
}

// Leaves out the triangles that have one vertex twice.
fn Draft.new(take positions: List<Vec3<F32>>, take by_place: List<[Vertex; 3]>) -> Draft {
  proved require by_place.size <= max_triangles, are_vertices(by_place, positions.size)
  claim identical(result.positions, old positions) and result.by_place == old by_place

  var triangles = List<[Vertex; 3]>(), places = List<u32>(), left_out = List<u32>()
  for place, triangle in by_place {
    invariant triangles.size == places.size <= place and are_all_places(places, left_out, place)

    if is_collapsed(triangle) {
      left_out.push(u32(place))
    } else {
      triangles.push(triangle)
      places.push(u32(place))
    }
  }

  Draft { positions, by_place, triangles, places, left_out }
}

inline fn is_collapsed(triangle: [Vertex; 3]) -> Bool {
  [a, b, c] = triangle
  a == b or b == c or c == a
}

// Makes one vertex of the corners at equal positions.
fn Draft.exact(given: [LooseTriangle]) -> Draft {
  proved require given.size <= max_triangles, are_finite(given)
  claim result.is_of(given, 0.0)

  // A Map's hash has a random key, so no choice of positions can crowd it.
  var numbers = Map<PositionKey, ()>(), by_place = List<[Vertex; 3]>()
  for place, [a, b, c] in given {
    invariant by_place.size == place and every done, triangle in by_place {
      every slot in 0..3 {
        triangle[slot] < numbers.size
          and numbers.key_at(triangle[slot]) == key_of(given[done][slot])
      }
    }

    by_place.push([number(edit numbers, a), number(edit numbers, b), number(edit numbers, c)])
  }

  Draft.new(List.filled_by(numbers.size, vertex => position_of(numbers.key_at(vertex))), by_place)
}

inline fn number(edit numbers: Map<PositionKey, ()>, at: Vec3<F32>) -> Vertex {
  claim result < numbers.size and numbers.key_at(result) == key_of(at)
  claim numbers.size >= (old numbers).size
    and every i in 0..(old numbers).size { numbers.key_at(i) == (old numbers).key_at(i) }

  u32(numbers.position_or_insert(key_of(at), ()))
}

// Joins the vertices of open edges that are within the gap of each other.
fn Draft.joined(take self, gap: Gap, _given: [LooseTriangle]) -> Draft {
  require gap > 0.0
  proved require @is_of(_given, 0.0)
  claim result.is_of(_given, gap)

  targets = find_targets(@positions, @triangles, gap)
  Draft.new(@positions, @by_place.map(([a, b, c]) => [targets[a], targets[b], targets[c]]))
}

type PositionKey = (u32, u32, u32)

inline fn key_of(at: Vec3<F32>) -> PositionKey {
  claim if at.is_finite() { identical(position_of(result), with_plain_zeros(at)) }

  plain = with_plain_zeros(at)
  (plain.x.bits(), plain.y.bits(), plain.z.bits())
}

inline fn position_of(key: PositionKey) -> Vec3<F32> {
  vec3(F32.from_bits(key.0), F32.from_bits(key.1), F32.from_bits(key.2))
}

// Returns each corner's opposite, or refuses a bad edge in the caller's terms.
fn Draft.link(self, given: [LooseTriangle]) -> List<Corner> fails Refusal {
  claim if succeeds { is_linked(sides_of(@triangles), result) }
  claim if fails Refusal(refusal) {
    refusal is :open_edge(edge) | :branching_edge(edge) | :mixed_winding(edge)
      and is_given_edge(given, edge)
  }

  find_opposites(@triangles, @positions.size) catch problem {
    match problem {
      :open_edge(edge) => fail :open_edge(@as_given(edge, given))
      :branching_edge(edge) => fail :branching_edge(@as_given(edge, given))
      :mixed_winding(edge) => fail :mixed_winding(@as_given(edge, given))
      else => panic("linking only refuses edges")
    }
  }
}

// Names an edge by the first triangle that winds along it.
fn Draft.as_given(self, edge: Edge, given: [LooseTriangle]) -> LooseEdge {
  claim is_given_edge(given, result)

  for index, triangle in @triangles {
    for slot in 0..3 {
      if triangle[slot] == edge.from and triangle[(slot + 1) % 3] == edge.to {
        place = @places[index]
        return LooseEdge { place, from: given[place][slot], to: given[place][(slot + 1) % 3] }
      }
    }
  }

  panic("some triangle has the bad edge")
}

// Gives each fan a vertex, and builds the table.
fn Draft.finish(take self, opposites: [Corner], _given: [LooseTriangle], _gap: Gap) -> Merged
    fails Refusal {
  proved require @is_of(_given, _gap), is_linked(sides_of(@triangles), opposites)
  claim if succeeds { result.is_of(_given, _gap) }
  claim if fails Refusal(refusal) {
    refusal is :flat_shell(_, _) and names_given(_given, refusal)
  }

  (positions, triangles) = number_fans(@positions, @triangles, opposites)
  prove every t, place in @places { is_placed(_given[place], triangles[t], positions, _gap) }
  (links, order) = OppositeTable.with_order(positions, triangles) catch problem {
    :flat_shell(first, second) = problem else panic("fans keep their edges, and aren't pinched")
    fail Refusal.flat_shell(@places[first], @places[second])
  }

  sources = order.sources()
  places = sources.map(source => @places[source])
  proof shuffle_keeps_places(@places, places, sources, @left_out, _given.size)
  prove every t, place in places {
    comes_back(_given[place], links.triangles[t], positions, _gap)
  }

  Merged { positions, links, places, left_out: @left_out }
}
