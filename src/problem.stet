import ./corners { Edge, Vertex, max_triangles }

// Why a mesh was refused. A triangle is named by its place in the caller's list.
pub type Problem =
  | too_many_triangles
  | not_finite(Vertex)
  | missing_vertex(triangle: Int, vertex: Vertex)
  | repeated_vertex(triangle: Int, vertex: Vertex)
  | open_edge(Edge)
  | branching_edge(Edge)
  | mixed_winding(Edge)
  | flat_shell(first: Int, second: Int)
  | pinched_vertex(Vertex)

pub Problem is Shown {
  fn text(self) -> Text {
    match self {
      :too_many_triangles => "a mesh can have at most {max_triangles.with_commas()} triangles"
      :not_finite(vertex) => "vertex {vertex} has a coordinate that isn't finite"
      :missing_vertex(triangle, vertex) =>
        "triangle {triangle} uses vertex {vertex}, which has no position"
      :repeated_vertex(triangle, vertex) =>
        "triangle {triangle} uses vertex {vertex} more than once"
      :open_edge(edge) => "{describe(edge)} is open: it has a triangle on only one side"
      :branching_edge(edge) => "{describe(edge)} has more than two triangles"
      :mixed_winding(edge) => "{describe(edge)} joins triangles that wind in opposite directions"
      :flat_shell(first, second) =>
        "triangles {first} and {second} lie back to back, and enclose nothing"
      :pinched_vertex(vertex) => "separate fans of triangles meet at vertex {vertex}"
    }
  }
}

fn describe(edge: Edge) -> Text { "the edge from vertex {edge.from} to vertex {edge.to}" }
