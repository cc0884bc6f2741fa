test "it agrees with a plain list of the vertices in use" (is_used: List<Bool>) {
  var numbering = Numbering.new(), used = List<Vertex>()
  for vertex in 0..is_used.size {
    if not is_used[vertex] { continue }
    expect numbering.add(u32(vertex)) == used.size
    used.push(u32(vertex))
  }

  for triangle, vertex in used { expect numbering.vertex(triangle) == vertex }
  for vertex in 0..=is_used.size {
    expect numbering.triangle(u32(vertex)).map(found => Int(found)) == used.find(u32(vertex))
  }
}

test "it doesn't grow while no vertex is skipped" {
  var numbering = Numbering.new()
  for vertex in 0..1000 { _ = numbering.add(u32(vertex)) }
  expect numbering.runs.size == 1
}
