// Moves, and why a list of them may be refused.

import vectors { Vec3 }
import ./corners { Vertex }

// A vertex and its new position.
pub data Move { vertex: Vertex, position: Vec3<F32> }

pub type BadMove = missing_vertex(Vertex) | not_finite(Vertex)

pub BadMove is Shown {
  fn text(self) -> Text {
    match self {
      :missing_vertex(vertex) => "vertex {vertex} can't be moved, because it has no position"
      :not_finite(vertex) => "vertex {vertex} can't be moved to a position that isn't finite"
    }
  }
}

// Fails at the first bad move.
pub fn check_moves(moves: [Move], vertex_count: Size) fails BadMove {
  for move in moves {
    if move.vertex >= vertex_count { fail :missing_vertex(move.vertex) }
    if not move.position.is_finite() { fail :not_finite(move.vertex) }
  }
}
