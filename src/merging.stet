// Turns loose triangles into a table, by the rules for merging in README.md.

import vectors { Vec3, vec3 }
import ./corners { Corner, Edge, Vertex, max_triangles }
import ./fans { number_fans }
import ./gaps { Gap, find_targets }
import ./jobs
import ./linking { find_opposites }
import ./loose { LooseEdge, LooseTriangle, Refusal }
import ./opposite_table { OppositeTable }

// `places` has the place of each of the table's triangles.
pub data Merged {
  positions: List<Vec3<F32>>,
  links: OppositeTable,
  places: List<u32>,
  left_out: List<u32>,
}

pub fn merge(given: [LooseTriangle], gap: Gap) -> Merged fails Refusal {
  if jobs.find_where(given, ([a, b, c]) => not (a.is_finite() and b.is_finite() and c.is_finite()))
      is some(place) {
    fail :not_finite(place)
  }

  if given.size > max_triangles { fail :too_many_triangles }
  var draft = Draft.exact(given)
  opposites = draft.link(given) catch refusal {
    if refusal is not :open_edge(_) or gap == 0.0 { fail refusal }
    draft = draft.joined(gap)
    draft.link(given)
  }

  (positions, triangles) = number_fans(draft.positions, draft.triangles, opposites)
  (links, order) = OppositeTable.with_order(positions, triangles) catch problem {
    :flat_shell(first, second) = problem else panic("fans keep their edges, and aren't pinched")
    fail Refusal.flat_shell(draft.places[first], draft.places[second])
  }

  places = order.sources().map(source => draft.places[source])
  Merged { positions, links, places, left_out: draft.left_out }
}

// A part that's being merged. Its vertices are numbered in the order that they were first given.
type Draft {
  positions: List<Vec3<F32>>,
  by_place: List<[Vertex; 3]>,   // Every triangle, even those that are left out.
  triangles: List<[Vertex; 3]>,  // Those that remain.
  places: List<u32>,             // The place of each that remains.
  left_out: List<u32>,
}

// Leaves out the triangles that have one vertex twice.
fn Draft.new(take positions: List<Vec3<F32>>, take by_place: List<[Vertex; 3]>) -> Draft {
  var triangles = List<[Vertex; 3]>(), places = List<u32>(), left_out = List<u32>()
  for place, triangle in by_place {
    if is_collapsed(triangle) {
      left_out.push(u32(place))
    } else {
      triangles.push(triangle)
      places.push(u32(place))
    }
  }

  Draft { positions, by_place, triangles, places, left_out }
}

inline fn is_collapsed(triangle: [Vertex; 3]) -> Bool {
  [a, b, c] = triangle
  a == b or b == c or c == a
}

// Makes one vertex of the corners at equal positions.
fn Draft.exact(given: [LooseTriangle]) -> Draft {
  // A Map's hash has a random key, so no choice of positions can crowd it.
  var numbers = Map<PositionKey, ()>(), by_place = List<[Vertex; 3]>()
  for [a, b, c] in given {
    by_place.push([number(edit numbers, a), number(edit numbers, b), number(edit numbers, c)])
  }

  Draft.new(List.filled_by(numbers.size, vertex => position_of(numbers.key_at(vertex))), by_place)
}

inline fn number(edit numbers: Map<PositionKey, ()>, at: Vec3<F32>) -> Vertex {
  u32(numbers.position_or_insert(key_of(at), ()))
}

// Joins the vertices of open edges that are within the gap of each other.
fn Draft.joined(self, gap: Gap) -> Draft {
  require gap > 0.0

  targets = find_targets(@positions, @triangles, gap)
  Draft.new(@positions, @by_place.map(([a, b, c]) => [targets[a], targets[b], targets[c]]))
}

type PositionKey = (u32, u32, u32)

// Adding 0 turns -0 into 0, and changes no other number.
inline fn key_of(at: Vec3<F32>) -> PositionKey {
  ((at.x + 0.0).bits(), (at.y + 0.0).bits(), (at.z + 0.0).bits())
}

inline fn position_of(key: PositionKey) -> Vec3<F32> {
  vec3(F32.from_bits(key.0), F32.from_bits(key.1), F32.from_bits(key.2))
}

// Returns each corner's opposite, or refuses a bad edge in the caller's terms.
fn Draft.link(self, given: [LooseTriangle]) -> List<Corner> fails Refusal {
  find_opposites(@triangles, @positions.size) catch problem {
    match problem {
      :open_edge(edge) => fail :open_edge(@as_given(edge, given))
      :branching_edge(edge) => fail :branching_edge(@as_given(edge, given))
      :mixed_winding(edge) => fail :mixed_winding(@as_given(edge, given))
      else => panic("linking only refuses edges")
    }
  }
}

// Names an edge by the first triangle that winds along it.
fn Draft.as_given(self, edge: Edge, given: [LooseTriangle]) -> LooseEdge {
  for index, triangle in @triangles {
    for slot in 0..3 {
      if triangle[slot] == edge.from and triangle[(slot + 1) % 3] == edge.to {
        place = @places[index]
        return LooseEdge { place, from: given[place][slot], to: given[place][(slot + 1) % 3] }
      }
    }
  }

  panic("some triangle has the bad edge")
}
