// Moves, and why a list of them may be refused.

import vectors { Vec3 }
import ./corners { Vertex }

// A vertex and its new position.
pub data Move { vertex: Vertex, position: Vec3<F32> }

pub type BadMove = missing_vertex(Vertex) | not_finite(Vertex)

pub BadMove is Shown {
  fn text(self) -> Text {
    match self {
      :missing_vertex(vertex) => "vertex {vertex} can't be moved, because it has no position"
      :not_finite(vertex) => "vertex {vertex} can't be moved to a position that isn't finite"
    }
  }
}

pub spec fn Move.is_good(self, vertex_count: Int) -> Bool {
  @vertex < vertex_count and @position.is_finite()
}

// The refusal has the vertex of the first move that isn't good, and says what's wrong with it.
pub spec fn BadMove.is_first_of(self, moves: [Move], vertex_count: Int) -> Bool {
  first = moves.find_where(move => not move.is_good(vertex_count)) else return false
  match self {
    :missing_vertex(vertex) => vertex == moves[first].vertex and vertex >= vertex_count
    :not_finite(vertex) => vertex == moves[first].vertex and vertex < vertex_count
  }
}

// Each listed vertex is exactly where its last move puts it, and every other is where it was.
pub spec fn are_moved(before: [Vec3<F32>], moves: [Move], positions: [Vec3<F32>]) -> Bool {
  positions.size == before.size
    and (every i, move in moves {
      identical(positions.get(move.vertex), some(move.position))
        or any later in i + 1..moves.size { moves[later].vertex == move.vertex }
    })
    and every vertex, position in positions {
      identical(position, before[vertex]) or any move in moves { move.vertex == vertex }
    }
}

pub fn check_moves(moves: [Move], vertex_count: Size) fails BadMove {
  claim succeeds == every move in moves { move.is_good(vertex_count) }
  claim if fails BadMove(bad) { bad.is_first_of(moves, vertex_count) }

  for move in moves {
    if move.vertex >= vertex_count { fail :missing_vertex(move.vertex) }
    if not move.position.is_finite() { fail :not_finite(move.vertex) }
  }
}
