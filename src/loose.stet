// Loose triangles, as an STL file has them. A triangle's place is its number in the file or list.

import vectors { Vec3, vec3 }
import ./corners { max_triangles }
import ./wording

// Three positions in winding order.
pub type LooseTriangle = [Vec3<F32>; 3]

// Adding 0 turns -0 into 0, and changes no other number.
pub inline fn with_plain_zeros(at: Vec3<F32>) -> Vec3<F32> {
  claim if at.is_finite() { result == at }

  vec3(at.x + 0.0, at.y + 0.0, at.z + 0.0)
}

// An edge of the triangle at `place`, in the direction that it winds. Its ends are as they were
// given, before any merging.
pub data LooseEdge { place: Int, from: Vec3<F32>, to: Vec3<F32> }

// Why a file or a list of loose triangles was refused. A triangle is named by its place.
pub type Refusal =
  | unreadable(line: Int?)  // Only text has a line, which counts from 1.
  | not_finite(place: Int)
  | too_many_triangles
  | open_edge(LooseEdge)
  | branching_edge(LooseEdge)
  | mixed_winding(LooseEdge)
  | flat_shell(first: Int, second: Int)

pub Refusal is Shown {
  fn text(self) -> Text {
    match self {
      :unreadable(none) => "the file isn't STL text, and its length doesn't fit a binary STL file"
      :unreadable(some(line)) => "the file can't be read as STL text at line {line}"
      :not_finite(place) => "triangle {place} has a coordinate that isn't finite"
      :too_many_triangles => "a part can have at most {max_triangles.with_commas()} triangles"
      :open_edge(edge) => wording.open_edge(describe(edge))
      :branching_edge(edge) => wording.branching_edge(describe(edge))
      :mixed_winding(edge) => wording.mixed_winding(describe(edge))
      :flat_shell(first, second) => wording.flat_shell(first, second)
    }
  }
}

fn describe(edge: LooseEdge) -> Text {
  "the edge of triangle {edge.place} from {point(edge.from)} to {point(edge.to)}"
}

fn point(at: Vec3<F32>) -> Text { "({at.x}, {at.y}, {at.z})" }
