import ./corners { Edge, Vertex, max_triangles }
import ./wording

// Why a mesh was refused. A triangle is named by its place in the caller's list.
pub type Problem =
  | too_many_triangles
  | not_finite(Vertex)
  | missing_vertex(triangle: Int, vertex: Vertex)
  | repeated_vertex(triangle: Int, vertex: Vertex)
  | open_edge(Edge)
  | branching_edge(Edge)
  | mixed_winding(Edge)
  | flat_shell(first: Int, second: Int)
  | pinched_vertex(Vertex)

pub Problem is Shown {
  fn text(self) -> Text {
    match self {
      :too_many_triangles => "a mesh can have at most {max_triangles.with_commas()} triangles"
      :not_finite(vertex) => "vertex {vertex} has a coordinate that isn't finite"
      :missing_vertex(triangle, vertex) =>
        "triangle {triangle} uses vertex {vertex}, which has no position"
      :repeated_vertex(triangle, vertex) =>
        "triangle {triangle} uses vertex {vertex} more than once"
      :open_edge(edge) => wording.open_edge(describe(edge))
      :branching_edge(edge) => wording.branching_edge(describe(edge))
      :mixed_winding(edge) => wording.mixed_winding(describe(edge))
      :flat_shell(first, second) => wording.flat_shell(first, second)
      :pinched_vertex(vertex) => "separate fans of triangles meet at vertex {vertex}"
    }
  }
}

fn describe(edge: Edge) -> Text { "the edge from vertex {edge.from} to vertex {edge.to}" }
