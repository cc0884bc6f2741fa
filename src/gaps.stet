// Closes seams that miss by a little, by joining the vertices of open edges.

import math { exact_dot }
import parallel
import vectors { Vec3 }
import ./corners { Vertex }

pub type Gap = F64 where it.is_finite() and it >= 0.0

// Returns the vertex that each one joins, which is itself if it stays. The size of a batch changes
// no answer.
pub fn find_targets(
  positions: [Vec3<F32>],
  triangles: [[Vertex; 3]],
  gap: Gap,
  batch_size: Size = 1 << 13,
) -> List<Vertex> {
  require gap > 0.0, batch_size > 0
  claim result.size == positions.size
  claim every vertex, target in result { may_join(positions, vertex, target, gap) }

  is_open = find_open_vertices(triangles, positions.size)
  var targets = List.filled_by(positions.size, vertex => u32(vertex)), stayed = Grid { gap }

  // A search of a large grid mostly waits for memory, so a batch's searches share all the cores.
  // A vertex that finds nothing there then looks among those of its own batch.
  for batch in targets.filter(vertex => is_open[vertex]).chunks(batch_size) {
    invariant stayed.gap == gap and stayed.is_of(positions) and targets.size == positions.size

    found = parallel.map(batch, vertex => stayed.earliest_near(positions[vertex]))
    var recent = Grid { gap }
    for i, vertex in batch {
      invariant stayed.gap == gap and stayed.is_of(positions) and targets.size == positions.size
      invariant recent.gap == gap and recent.is_of(positions)
      invariant every each, target in targets { may_join(positions, each, target, gap) }

      if (found[i] else recent.earliest_near(positions[vertex])) is some(earlier) {
        targets[vertex] = earlier
      } else {
        recent.add(vertex, positions[vertex])
        stayed.add(vertex, positions[vertex])
      }
    }
  }

  targets
}

spec fn may_join(positions: [Vec3<F32>], vertex: Int, target: Vertex, gap: Gap) -> Bool {
  0 <= vertex < positions.size
    and target < positions.size
    and (target == vertex or is_within(positions[vertex], positions[target], gap))
}

// Says of each vertex whether it's on an edge that just one triangle has.
fn find_open_vertices(triangles: [[Vertex; 3]], vertex_count: Size) -> List<Bool> {
  var edges = parallel.filled_by(3 * triangles.size, side => {
    triangle = triangles[side / 3]
    (from, to) = (triangle[side % 3], triangle[(side + 1) % 3])
    (min(from, to), max(from, to))
  })

  parallel.sort_by(edit edges, edge => edge)
  var is_open = List.filled(vertex_count, false)
  for i, edge in edges {
    if edges.get(i - 1) != edge and edges.get(i + 1) != edge {
      (is_open[edge.0], is_open[edge.1]) = (true, true)
    }
  }

  is_open
}

// Says whether two finite positions are at most the gap apart. Rounding never changes the answer.
pub inline fn is_within(a: Vec3<F32>, b: Vec3<F32>, gap: Gap) -> Bool {
  (squared, limit) = ((a.to_f64() - b.to_f64()).length_squared(), gap * gap)
  if (squared - limit).abs() >= 1e-14 * squared { return squared <= limit }
  exact_excess(a.to_f64(), b.to_f64(), gap) <= 0.0
}

// The squared distance less the squared gap. It's multiplied out, since a difference could round.
fn exact_excess(a: Vec3<F64>, b: Vec3<F64>, gap: F64) -> F64 {
  exact_dot(
    [a.x, a.y, a.z, b.x, b.y, b.z, a.x, a.y, a.z, gap],
    [a.x, a.y, a.z, b.x, b.y, b.z, -2.0 * b.x, -2.0 * b.y, -2.0 * b.z, -gap],
  )
}

// The open vertices that have stayed, in cubic cells. They're all more than the gap apart, so only
// so many fit in a cell, however the vertices that join them are crowded.
type Grid { gap: Gap, cells: Map<Cell, List<Member>> = Map() }

type Cell = (u32, u32, u32)

type Member { vertex: Vertex, at: Vec3<F32> }

spec fn Grid.is_of(self, positions: [Vec3<F32>]) -> Bool {
  every _, members in @cells {
    every member in members {
      member.vertex < positions.size and identical(member.at, positions[member.vertex])
    }
  }
}

spec fn Grid.has_near(self, vertex: Vertex, at: Vec3<F32>) -> Bool {
  any _, members in @cells {
    any member in members { member.vertex == vertex and is_within(at, member.at, @gap) }
  }
}

// With wider cells a search looks in fewer of them, but each can hold more.
const gaps_per_cell = 4.0

// This many gaps from 0, the step from one F32 to the next is far more than the gap.
const far_gaps = 1e9

// Returns the row of cells that a coordinate is in once it's shifted by up to the gap. A far
// coordinate is only near itself, so it gets a row of its own, and no row's number can overflow.
inline fn Grid.row(self, coordinate: F32, shift: F64 = 0.0) -> Int {
  if F64(coordinate).abs() / far_gaps > @gap { return coordinate.bits() }
  ((F64(coordinate) + shift) / @gap / gaps_per_cell).round().to_int() else panic("it isn't far")
}

inline fn cell_at(x: Int, y: Int, z: Int) -> Cell { (u32.wrap(x), u32.wrap(y), u32.wrap(z)) }

fn Grid.add(edit self, vertex: Vertex, at: Vec3<F32>) {
  @cells.get_or_insert(cell_at(@row(at.x), @row(at.y), @row(at.z)), []).push(Member { vertex, at })
}

// Returns the lowest vertex that's within the gap of a position. Each cell's are in order.
fn Grid.earliest_near(self, at: Vec3<F32>) -> Vertex? {
  claim if result is some(vertex) { @has_near(vertex, at) }

  var earliest: Vertex? = none
  for x in @row(at.x, -@gap)..=@row(at.x, @gap) {
    for y in @row(at.y, -@gap)..=@row(at.y, @gap) {
      for z in @row(at.z, -@gap)..=@row(at.z, @gap) {
        members = @cells.get(cell_at(x, y, z)) else continue
        if members.first_where(member => is_within(at, member.at, @gap)) is some(member) {
          earliest = min(member.vertex, earliest else member.vertex)
        }
      }
    }
  }

  earliest
}
