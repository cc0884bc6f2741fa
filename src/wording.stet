// The sentences that a Problem and a Refusal share. Each of those names an edge in its own way.

pub fn open_edge(edge: Str) -> Text { "{edge} is open: it has a triangle on only one side" }

pub fn branching_edge(edge: Str) -> Text { "{edge} has more than two triangles" }

pub fn mixed_winding(edge: Str) -> Text {
  "{edge} joins triangles that wind in opposite directions"
}

pub fn flat_shell(first: Int, second: Int) -> Text {
  "triangles {first} and {second} lie back to back, and enclose nothing"
}
