// The words that claims use for what becomes of loose triangles. None of this is compiled.

import vectors { Vec3 }
import ./corners { Vertex }
import ./gaps { Gap, is_within }
import ./loose { LooseEdge, LooseTriangle, Refusal, with_plain_zeros }
import ./numbering { is_ascending }

// Each place below `count` is in just one of the lists, once, and they have no others.
pub spec fn are_all_places(places: [u32], left_out: [u32], count: Int) -> Bool {
  places.all_distinct(place => place)
    and is_ascending(left_out)
    and (every place in places { place < count })
    and (every place in left_out { place < count })
    and every place: u32 {
      if place < count { places.has(place) != left_out.has(place) }
    }
}

// The corner is where it was given, or has moved no further than the gap.
pub spec fn is_near(given: Vec3<F32>, placed: Vec3<F32>, gap: Gap) -> Bool {
  opaque
  identical(placed, with_plain_zeros(given))
    or gap > 0.0 and is_within(with_plain_zeros(given), placed, gap)
}

// Each vertex is near the given corner that's in the same slot.
pub spec fn is_placed(
  given: LooseTriangle,
  vertices: [Vertex; 3],
  positions: [Vec3<F32>],
  gap: Gap,
) -> Bool {
  every slot in 0..3 {
    vertices[slot] < positions.size and is_near(given[slot], positions[vertices[slot]], gap)
  }
}

// It's the given triangle in the same winding, whichever corner is first.
pub spec fn comes_back(
  given: LooseTriangle,
  vertices: [Vertex; 3],
  positions: [Vec3<F32>],
  gap: Gap,
) -> Bool {
  opaque
  [a, b, c] = vertices
  is_placed(given, [a, b, c], positions, gap)
    or is_placed(given, [b, c, a], positions, gap)
    or is_placed(given, [c, a, b], positions, gap)
}

// Two of its corners are near one point.
pub spec fn may_collapse(given: LooseTriangle, gap: Gap) -> Bool {
  opaque
  any point: Vec3<F32> {
    any slot in 0..3 {
      is_near(given[slot], point, gap) and is_near(given[(slot + 1) % 3], point, gap)
    }
  }
}

// Every given triangle comes back once, at its place, or else has collapsed and is left out.
pub spec fn is_way_back(
  given: [LooseTriangle],
  gap: Gap,
  positions: [Vec3<F32>],
  triangles: [[Vertex; 3]],
  places: [u32],
  left_out: [u32],
) -> Bool {
  are_all_places(places, left_out, given.size)
    and places.size == triangles.size
    and (every t, place in places { comes_back(given[place], triangles[t], positions, gap) })
    and every place in left_out { may_collapse(given[place], gap) }
}

pub spec fn are_finite(given: [LooseTriangle]) -> Bool {
  every corners in given {
    every at in corners { at.is_finite() }
  }
}

// The triangle at the edge's place was given with those two ends, in that winding.
pub spec fn is_given_edge(given: [LooseTriangle], edge: LooseEdge) -> Bool {
  given.get(edge.place) is some(corners) and any slot in 0..3 {
    identical(edge.from, corners[slot]) and identical(edge.to, corners[(slot + 1) % 3])
  }
}

// What the refusal names is there in the given triangles.
pub spec fn names_given(given: [LooseTriangle], refusal: Refusal) -> Bool {
  match refusal {
    :unreadable(_) => false
    :not_finite(place) =>
      0 <= place < given.size and are_finite(given[..place]) and not are_finite(given[..place + 1])
    :too_many_triangles => given.size > 1 << 30  // Spelled out, to check the code's limit.
    :open_edge(edge) | :branching_edge(edge) | :mixed_winding(edge) => is_given_edge(given, edge)
    :flat_shell(first, second) => 0 <= first < given.size and 0 <= second < given.size
  }
}
